// The names of facts, passages, topics and applications.
import ./refusal { Refusal }

const max_name_size = 40
const max_list_size = 20

pub type Name = Text where is_name(it)

fn is_name(text: Str) -> Bool {
  1 <= text.size <= max_name_size
    and text[0] != '-'
    and text.bytes.all(byte => byte is 'a'..='z' | '0'..='9' | '-')
}

pub fn parse(word: Str) -> Name {
  Name.of(word) else fail Refusal(
    :bad,
    "a name is 1 to {max_name_size} of a-z, 0-9 and -, and can't begin with -",
  )
}

// Parses names with commas between them, and drops any repeats.
pub fn parse_list(word: Str) -> List<Name> {
  var list = List<Name>()
  for part in word.split(',') {
    if part.is_empty() {
      fail Refusal(:bad, "a list has commas and no spaces, as in a,b,c")
    }

    list.push_unique(parse(part))
    if list.size > max_list_size {
      fail Refusal(:bad, "a list has at most {max_list_size} names")
    }
  }

  list
}

expect parse("families-2027") == "families-2027"
expect parse(each("", "-", "-a", "Families", "a,b", "é")) fails Refusal { reason: :bad, .. }
expect parse("a".repeat(41)) fails Refusal { reason: :bad, .. }
expect parse_list("need,budget,need") == ["need", "budget"]
expect parse_list(each("need,", ",need", "a,,b")) fails Refusal { reason: :bad, .. }

test "a list may have twenty names" {
  twenty = List.filled_by(20, at => "{at}").join(",")
  expect parse_list("{twenty},0").size == 20
  expect parse_list("{twenty},20") fails Refusal { reason: :bad, .. }
}
