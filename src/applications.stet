// One application to one funder.
import server/store
import ./choices { Choice, Choices, has_pin }
import ./facts { Facts }
import ./names { Name }
import ./passages { Version }
import ./questions { Number, Question }
import ./refusal { Refusal }
import ./releases { Release }

const max_choices = 1_000

pub type Application {
  pub readonly questions: List<Question> = [],
  pub release: Release? = none,
  pub readonly serial: Int = 0,  // tells it from discarded applications that had its name
  pub readonly choices: Choices = Map(),
}
  // The questions are in the order of their numbers, and no number comes twice.
  // allow(slow-guard): there are only 50 numbers.
  claim every later in 0..@questions.size {
    every earlier in 0..later { @questions[earlier].number < @questions[later].number }
  }
  // No two of a question's texts share a topic.
  // allow(slow-guard): a question has only 20 topics.
  claim every question in @questions { questions.share_no_topic(question.handwritten) }
  // Each pin has its question.
  // allow(slow-guard): there are only 50 numbers.
  claim every _, choice in @choices {
    if choice is :pin(number, _) {
      any question in @questions { question.number == number }
    }
  }
  // **Rule 11.** The three methods that can lose handwriting each say just what goes.
  claim every method except [write, erase, remove_question] {
    every at: Number {
      every own: Version {
        has_text(@questions, at, own) == has_text(old @questions, at, own)
      }
    }
  }
  // The three methods that can change a pin or a bar each say just how.
  claim every method except [choose, free, remove_question] { identical(@choices, old @choices) }
  // **Rule 12.** Data from an earlier build may break it, so this says that no change does.
  claim every method {
    every at: Number {
      every own: Version {
        if is_stranded(@questions, at, own) { is_stranded(old @questions, at, own) }
      }
    }
  }

pub Application is store.Row

// What a writer can change in an application that isn't released.
pub type Edit =
  | set_question(question: Question)
  | remove_question(number: Number)
  | write(number: Number, text: Version)
  | erase(number: Number, topic: Name?)
  | choose(passage: Name, choice: Choice)
  | free(passage: Name)

pub fn Application.new(serial: Int) -> Application { Application { serial } }

pub fn Application.copy_of(original: Application, serial: Int) -> Application {
  Application { questions: original.questions, choices: original.choices, serial }
}

// Adds a question, or replaces the one that has its number. That keeps what was handwritten for it,
// so correcting a limit loses no work, and the new question has to have those topics.
pub fn Application.set_question(edit self, take question: Question) {
  claim if succeeds {
    any saved in @questions {
      saved == Question { ..old question, handwritten: saved.handwritten }
    }
  }

  claim if fails { identical(self, old self) }
  claim @has_other_questions_of(old self, (old question).number)

  texts = @handwriting(question.number)
  for text in texts {
    stray = question.stray_topic(text) else continue
    advice = "question {question.number} has handwriting on {stray}; keep that topic, or ERASE it"
    fail Refusal(:used, advice)
  }

  question.set_handwriting(texts)
  @questions.retain(other => other.number != question.number)
  @questions.push(question)
  @questions.sort_by(each => each.number)
}

pub fn Application.remove_question(edit self, number: Number) {
  claim every question in @questions { question.number != number }
  claim @has_other_questions_of(old self, number)
  claim every passage: Name {
    @choices.get(passage)
      == if has_pin(old @choices, passage, number) { none } else { (old @choices).get(passage) }
  }

  _ = @questions.remove(@position_of(number))
  @choices.retain((_, choice) => not choice.is_pin_to(number))
}

spec fn Application.has_other_questions_of(self, earlier: Application, number: Number) -> Bool {
  every question: Question {
    question.number == number or @questions.has(question) == earlier.questions.has(question)
  }
}

pub spec fn has_text(asked: [Question], number: Number, text: Version) -> Bool {
  any question in asked { question.number == number and question.handwritten.has(text) }
}

// The question has this text, but not all of its topics.
spec fn is_stranded(asked: [Question], number: Number, text: Version) -> Bool {
  any question in asked {
    question.number == number
      and question.handwritten.has(text)
      and any topic in text.topics { not question.topics.has(topic) }
  }
}

pub fn Application.write(edit self, number: Number, text: Version, facts: Facts) {
  // An earlier text goes exactly when all of its topics are written over.
  claim if succeeds {
    every at: Number {
      every own: Version {
        is_replaced = at == number and every topic in own.topics { text.topics.has(topic) }
        has_text(@questions, at, own)
          == if is_replaced { own == text } else { has_text(old @questions, at, own) }
      }
    }
  }

  claim if fails { identical(self, old self) }

  @questions[@position_of(number)].write(text, facts)
}

// Removes the text that has the topic, or with no topic, all of the question's texts.
pub fn Application.erase(edit self, number: Number, topic: Name?) {
  claim if succeeds {
    every at: Number {
      every own: Version {
        is_erased = at == number and if topic is some(named) { own.topics.has(named) } else { true }
        has_text(@questions, at, own) == (has_text(old @questions, at, own) and not is_erased)
      }
    }
  }

  claim if fails { identical(self, old self) }

  edit texts = @questions[@position_of(number)].handwritten
  named = topic else return texts.clear()
  at = texts.find_where(own => own.topics.has(named))
    else fail Refusal(:missing, "question {number} has no handwriting on {named}")
  _ = texts.remove(at)
}

// Replaces any earlier choice about the passage.
pub fn Application.choose(edit self, passage: Name, choice: Choice) {
  claim if succeeds {
    @choices.get(passage) == choice and @has_other_choices_of(old self, passage)
  }

  claim if fails { identical(self, old self) }

  if choice is :pin(number, _) { _ = @position_of(number) }
  if @choices.size >= max_choices and not @choices.has(passage) {
    fail Refusal(:full, "there's room for only {max_choices} pins and bars")
  }

  @choices[passage] = choice
}

pub fn Application.free(edit self, passage: Name) {
  claim not @choices.has(passage) and @has_other_choices_of(old self, passage)

  _ = @choices.swap_remove(passage) else fail Refusal(:missing, "{passage} has no pin or bar")
}

spec fn Application.has_other_choices_of(self, earlier: Application, passage: Name) -> Bool {
  every other: Name {
    other == passage or @choices.get(other) == earlier.choices.get(other)
  }
}

pub fn Application.handwriting(self, number: Number) -> List<Version> {
  @questions.first_where(question => question.number == number)?.handwritten else []
}

// A release has its own copy of each fact.
pub fn Application.needs_fact(self, fact: Name) -> Bool {
  @release is none
    and @questions.any(question => question.handwritten.any(own => own.template.mentions(fact)))
}

pub fn Application.needs_passage(self, passage: Name) -> Bool {
  @release is none and @choices.get(passage) is some(:pin(_, _))
}

pub fn Application.position_of(self, number: Number) -> Size {
  @questions.find_where(question => question.number == number)
    else fail Refusal(:missing, "there's no question {number}")
}
