// A funder's questions.
import ./names { Name }

pub const max_number = 50
pub const max_word_limit = 10_000

pub type Number = Int where 1 <= it <= max_number
pub type WordLimit = Int where 1 <= it <= max_word_limit

pub data Question {
  number: Number,
  limit: WordLimit,
  topics: List<Name>,  // what the answer has to cover, in the order that it should
  prompt: Text,
}
