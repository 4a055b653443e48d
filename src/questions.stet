// A funder's questions.
import ./facts { Facts }
import ./names { Name }
import ./passages { Version }

pub const max_number = 50
pub const max_word_limit = 10_000

pub type Number = Int where 1 <= it <= max_number
pub type WordLimit = Int where 1 <= it <= max_word_limit

pub data Question {
  number: Number,
  limit: WordLimit,
  topics: List<Name>,  // what the answer has to cover, in the order that it should
  prompt: Text,
  handwritten: Version? = none,  // the writer's own text, which ends the answer
}

// The topics that the handwritten text leaves for passages to cover.
pub fn Question.open_topics(self) -> List<Name> {
  @topics.filter(topic => not (@handwritten is some(own) and own.topics.has(topic)))
}

// The words that it leaves for them, which is negative if it's over the limit by itself.
pub fn Question.room(self, facts: Facts) -> Int { @limit - (@handwritten?.words(facts) else 0) }
