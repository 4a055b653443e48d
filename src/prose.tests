test "a word is whatever stands between spaces" {
  expect count_words("") == 0
  expect count_words("A well-fed café—and $1.2 million - really.") == 7
}

test "tidied text has as many words as Unicode finds in the original" (words: List<Text>) {
  line = words.join(each(" ", "\u{a0}", "\t\u{3000}"))
  tidied = tidy(line) catch _ { return }
  expect count_words(tidied) == unicode.words(line).size
}

test "every kind of space becomes one plain space" {
  expect tidy("  We\tfeed\u{a0}1,240 \u{2003}families.\r") == "We feed 1,240 families."
  expect tidy(" \t") == ""
}

test "text that could garble a terminal is refused" {
  expect tidy(each("a\u{1b}[2Jb", "a\u{0}b", "a\u{202e}b")) fails Refusal { reason: :bad, .. }
  expect tidy([0xff]) fails Refusal { reason: :bad, .. }
}

test "whatever character a line has, it's refused or tidied into Prose" {
  set_time_limit(120s)
  var spaces = 0
  for code in 0..0x11_0000 {
    char = Char.of(u32(code)) else continue
    tidied = tidy("a{char}b") catch _ {
      expect char.is_unsafe_to_print()
      continue
    }

    expect Prose.of(tidied) is not none
    if count_words(tidied) == 2 { spaces += 1 }
  }

  expect spaces == 25  // as many as Unicode lists
}

test "text that wasn't tidied is refused, and not miscounted" {
  expect parse(each("a\tb", "a\nb", "a\u{a0}b", "a\u{2028}b")) fails Refusal { reason: :bad, .. }
}
