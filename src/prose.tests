test "every kind of space becomes one plain space" {
  expect tidy("  We\tfeed\u{a0}1,240 \u{2003}families.\r") == "We feed 1,240 families."
  expect tidy(" \t") == ""
}

test "text that could garble a terminal is refused" {
  expect tidy(each("a\u{1b}[2Jb", "a\u{0}b", "a\u{202e}b")) fails Refusal { reason: :bad, .. }
  expect tidy([0xff]) fails Refusal { reason: :bad, .. }
}
