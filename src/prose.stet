// Text that people write.
import unicode
import ./refusal { Refusal }

// Returns the words of a line with one plain space between them. Every line that a client sends
// comes through here, so the rest of the program needs to know only one kind of space.
pub fn tidy(line: [u8]) -> Text {
  text = line.utf8() else fail Refusal(:bad, "the line isn't UTF-8")
  tidied = unicode.words(text).join(" ")
  if tidied.char_list().any(char => char.is_unsafe_to_print()) {
    fail Refusal(:bad, "the line has a control character")
  }

  tidied
}

pub fn count_words(text: Str) -> Size {
  // A word begins at each byte that isn't a space, and is first or follows a space.
  claim result == range_list(0, text.size).count(at => begins_word(text.bytes, at))

  var words: Size = 0, is_in_word = false
  for at, byte in text.bytes {
    invariant is_in_word == (at > 0 and text[at - 1] != ' ')

    if byte != ' ' and not is_in_word { words += 1 }
    is_in_word = byte != ' '
  }

  words
}

spec fn begins_word(text: [u8], at: Int) -> Bool {
  (text.get(at) else ' ') != ' ' and (text.get(at - 1) else ' ') == ' '
}
