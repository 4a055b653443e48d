// A funder's questions.
import server/store
import ./facts { Facts }
import ./names { Name }
import ./passages { Version }
import ./refusal { Refusal }

pub const max_number = 50
pub const max_word_limit = 10_000

pub type Number = Int where 1 <= it <= max_number
pub type WordLimit = Int where 1 <= it <= max_word_limit

pub data Question {
  number: Number,
  limit: WordLimit,
  topics: List<Name>,  // what the answer has to cover, in the order that it should
  prompt: Text,
  handwritten: List<Version> = [],  // the writer's own texts, which end the answer in this order
}

pub Question is store.Row {
  version = 2

  fn upgrade(take old: QuestionV1) -> Question {
    QuestionV1 { number, limit, topics, prompt, handwritten } = take old
    Question {
      number,
      limit,
      topics,
      prompt,
      handwritten: if handwritten is some(own) { [own] } else { [] },
    }
  }
}

// A question as it was saved when it had room for just one text.
data QuestionV1 {
  number: Number,
  limit: WordLimit,
  topics: List<Name>,
  prompt: Text,
  handwritten: Version? = none,
}

pub QuestionV1 is store.Row

pub fn share_no_topic(texts: [Version]) -> Bool {
  texts.all(text => {
    text.topics.all(topic => texts.count(each => each.topics.has(topic)) == 1)
  })
}

// `facts` has those that the text mentions, and those that the earlier texts do.
pub fn Question.write(edit self, text: Version, facts: Facts) {
  @check_topics_of(text)
  texts = write_over(@handwritten, text)
  words = texts.sum(own => own.words(facts))
  if words > @limit {
    others = if texts.size > 1 { " with the question's other handwriting" } else { "" }
    fail Refusal(:over, "that's {words} words{others}, and the limit is {@limit}")
  }

  @set_handwriting(texts)
}

// Returns the texts with `text` in place of those whose topics are all among its own.
fn write_over(texts: [Version], text: Version) -> List<Version> {
  claim if succeeds and share_no_topic(texts) { share_no_topic(result) }
  claim if succeeds {
    every own: Version {
      is_replaced = every topic in own.topics { text.topics.has(topic) }
      result.has(own) == if is_replaced { own == text } else { texts.has(own) }
    }
  }

  left = texts.filter(own => own.topics.any(topic => not text.topics.has(topic)))
  if left.first_where(own => own.topics.any(topic => text.topics.has(topic))) is some(own) {
    topics = own.topics.join(",")
    fail Refusal(:used, "one text is on {topics}; WRITE over all of those, or ERASE it")
  }

  prove every topic: Name {
    left.count(each => each.topics.has(topic)) <= texts.count(each => each.topics.has(topic))
  }

  prove every own in left {
    every topic in own.topics {
      texts.has(own) and left.count(each => each.topics.has(topic)) >= 1
    }
  }

  prove if share_no_topic(texts) {
    every own in left {
      every topic in own.topics { texts.count(each => each.topics.has(topic)) == 1 }
    }
  }

  prove if share_no_topic(texts) { share_no_topic(left) }
  prove every topic in text.topics { left.count(each => each.topics.has(topic)) == 0 }
  left + [text]
}

// Each text is placed by whichever of its topics comes first in the question.
pub fn Question.set_handwriting(edit self, take texts: List<Version>) {
  claim share_no_topic(@handwritten) == share_no_topic(old texts)
  claim every own: Version { @handwritten.has(own) == (old texts).has(own) }

  texts.sort_by(text => @place_of(text))
  @handwritten = texts
}

// A text that an earlier build left without one of its topics comes last.
fn Question.place_of(self, text: Version) -> Size {
  if @stray_topic(text) is not none { return @topics.size }
  @topics.find_where(topic => text.topics.has(topic)) else @topics.size
}

// A topic of the text that the question doesn't have.
pub fn Question.stray_topic(self, text: Version) -> Name? {
  text.topics.first_where(topic => not @topics.has(topic))
}

pub fn Question.check_topics_of(self, text: Version) {
  if @stray_topic(text) is some(stray) {
    fail Refusal(:missing, "question {@number} has no topic {stray}")
  }
}

pub fn Question.handwritten_topics(self) -> List<Name> {
  @topics.filter(topic => @handwritten.any(own => own.topics.has(topic)))
}

// The topics that the handwriting leaves for passages to cover.
pub fn Question.open_topics(self) -> List<Name> {
  @topics.filter(topic => not @handwritten.any(own => own.topics.has(topic)))
}

// The words that it leaves for them, which is negative if it's over the limit by itself.
pub fn Question.room(self, facts: Facts) -> Int {
  @limit - @handwritten.sum(own => own.words(facts))
}
