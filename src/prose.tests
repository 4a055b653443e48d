test "a word is whatever stands between spaces" {
  expect count_words("") == 0
  expect count_words("A well-fed café—and $1.2 million - really.") == 7
}

test "tidied text has as many words as Unicode finds in the original" (words: List<Text>) {
  line = words.join(each(" ", "\u{a0}", "\t\u{3000}"))
  tidied = tidy(line) catch _ { return }
  expect count_words(tidied) == unicode.words(line).size
}

test "every kind of space becomes one plain space" {
  expect tidy("  We\tfeed\u{a0}1,240 \u{2003}families.\r") == "We feed 1,240 families."
  expect tidy(" \t") == ""
}

test "text that could garble a terminal is refused" {
  expect tidy(each("a\u{1b}[2Jb", "a\u{0}b", "a\u{202e}b")) fails Refusal { reason: :bad, .. }
  expect tidy([0xff]) fails Refusal { reason: :bad, .. }
}
