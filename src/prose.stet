// Text that people write.
import unicode
import ./refusal { Refusal }

// Returns the words of a line with one plain space between them. Every line that a client sends
// comes through here, so the rest of the program needs to know only one kind of space.
pub fn tidy(line: [u8]) -> Text {
  text = line.utf8() else fail Refusal(:bad, "the line isn't UTF-8")
  tidied = unicode.words(text).join(" ")
  if tidied.char_list().any(char => char.is_unsafe_to_print()) {
    fail Refusal(:bad, "the line has a control character")
  }

  tidied
}
