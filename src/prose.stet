// Text that people write.
import unicode
import ./refusal { Refusal }

// Text whose only white space is the plain space. So it hides no word from `count_words`, and can't
// begin a new line in a reply.
pub type Prose = Text where has_only_plain_spaces(it)

pub fn has_only_plain_spaces(text: Str) -> Bool {
  claim result == is_plainly_spaced(text)

  prove text.char_list().map(char => Int(u32(char))) == utf8_chars(text)
  text.chars.all(char => char == ' ' or not char.is_space())
}

pub spec fn is_plainly_spaced(text: [u8]) -> Bool {
  every code in utf8_chars(text) { code == ' ' or not is_white_space(code) }
}

// Unicode's White_Space property.
spec fn is_white_space(code: Int) -> Bool {
  code is 0x09..=0x0d | 0x20 | 0x85 | 0xa0 | 0x1680
    or code is 0x2000..=0x200a | 0x2028 | 0x2029 | 0x202f | 0x205f | 0x3000
}

pub fn parse(text: Str) -> Prose {
  Prose.of(text) else fail Refusal(:bad, "the only white space in a text is the plain space")
}

// Returns the words of a line with one plain space between them. Every line that a client sends
// comes through here, so the rest of the program needs to know only one kind of space.
pub fn tidy(line: [u8]) -> Prose {
  text = line.utf8() else fail Refusal(:bad, "the line isn't UTF-8")
  tidied = unicode.words(text).join(" ")
  if tidied.char_list().any(char => char.is_unsafe_to_print()) {
    fail Refusal(:bad, "the line has a control character")
  }

  tidied
}

pub fn count_words(text: Str) -> Size {
  // A word begins at each byte that isn't a space, and is first or follows a space.
  claim result == range_list(0, text.size).count(at => begins_word(text.bytes, at))

  // In Prose, that's the same as counting between all kinds of white space.
  claim if is_plainly_spaced(text) { result == words_in(text) } by {
    if is_plainly_spaced(text) { bytes_count_alike(text, true) }
  }

  var words: Size = 0, is_in_word = false
  for at, byte in text.bytes {
    invariant is_in_word == (at > 0 and text[at - 1] != ' ')
    invariant words + word_starts(text.bytes[at..].map(each => each == ' '), not is_in_word)
      == word_starts(text.bytes.map(each => each == ' '), true)

    if byte != ' ' and not is_in_word { words += 1 }
    is_in_word = byte != ' '
  }

  words
}

spec fn begins_word(text: [u8], at: Int) -> Bool {
  (text.get(at) else ' ') != ' ' and (text.get(at - 1) else ' ') == ' '
}

// The number of words, where any of Unicode's white space ends one.
pub spec fn words_in(text: [u8]) -> Int { word_starts(utf8_chars(text).map(is_white_space), true) }

spec fn word_starts(are_spaces: [Bool], follows_space: Bool) -> Int {
  is_space = are_spaces.first() else return 0
  word_starts(are_spaces[1..], is_space) + if follows_space and not is_space { 1 } else { 0 }
}

proof fn bytes_count_alike(text: [u8], follows_space: Bool) {
  require is_utf8(text), is_plainly_spaced(text)
  decreases text.size
  claim word_starts(text.map(byte => byte == ' '), follows_space)
    == word_starts(utf8_chars(text).map(is_white_space), follows_space)

  if text.size > 0 {
    utf8_rest(text)
    bytes_count_alike(text[utf8_width(text[0])..], text[0] == ' ')
  }
}
