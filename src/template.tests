import time { Date }
import ./facts { Fact, Value }

fn families(value: Value) -> Facts {
  Map.of_pairs([("families", Fact(value, Date { year: 2027, month: 1, day: 1 }))])
}

test "each mention of a fact is filled in, even inside a word" {
  text = parse(`{families} families, a {families}-strong network`).fill(families("over 900"))
  expect text == "over 900 families, a over 900-strong network"
}

test "braces in a fact's value are just text" {
  expect parse(`{families}`).fill(families(`{families}!`)) == `{families}!`
}

test "a template isn't filled in without all of its facts" {
  expect parse(`{families} and {staff}`).fill(families("900")) is none
}

test "stray braces are refused" {
  expect parse(each(`a {b`, `a} b`, `{}`, `{{a}}`, `{a b}`, `{a}}`)) fails Refusal {
    reason: :bad,
    ..,
  }
}

test "neither a text nor a value can hide a word behind an unusual space" {
  expect parse("nine\u{a0}hundred") fails Refusal { reason: :bad, .. }
  expect facts.parse_value("nine\u{a0}hundred") fails Refusal { reason: :bad, .. }
}

test "a text may mention facts fifty times" {
  expect parse(`{a} `.repeat(50)).fact_names().size == 50
  expect parse(`{a}`.repeat(51)) fails Refusal { reason: :bad, .. }
}

test "a template keeps its source" (parts: List<(Text, Bool)>) {
  source = parts.map(((text, has_fact)) => if has_fact { text + `{a}` } else { text }).join("")
  template = parse(source) catch _ { return }
  expect template.source() == source
}
