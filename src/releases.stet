// The finished text of an application. Only this module can make a Release, and only from a Draft.
import time { Date }
import server/store
import ./drafts { Answer, Draft, Unplaced }
import ./facts { Fact, Facts }
import ./names { Name }
import ./prose
import ./questions { Number, Question }
import ./targets { Target }

pub data FinalAnswer { question: Question, text: Text, uncovered: List<Name> }

pub type Release {
  pub readonly day: Date,
  pub readonly answers: List<FinalAnswer>,
  pub readonly facts: Facts,
  pub readonly made_for: Target? = none,  // Earlier builds didn't record it.
}
  // **Rule 1.** Every answer fits, as it reads with the facts filled in.
  claim every answer in @answers { prose.count_words(answer.text) <= answer.question.limit }
  claim every answer in @answers { prose.has_only_plain_spaces(answer.text) }
  // **Rule 6.** Every fact was still good on the day of release.
  claim every _, fact in @facts { fact.good_through >= @day }

pub Release is store.Row

// Rule 1 holds for a funder who also ends words at tabs, line breaks and no-break spaces.
pub proof fn no_word_is_hidden(release: Release) {
  claim every answer in release.answers { prose.words_in(answer.text) <= answer.question.limit }
}

// What the writer has to settle before a draft can be released.
pub type Obstacle =
  | stale(name: Name, fact: Fact)
  | over(question: Question, words: Size)
  | unplaced(number: Number, pin: Unplaced)

// Stale facts come first, since their new values may change what fits.
pub fn first_obstacle(draft: Draft, today: Date) -> Obstacle? {
  for name, fact in draft.facts {
    if fact.is_stale(today) { return :stale(name, fact) }
  }

  if draft.answers.first_where(answer => answer.words() > answer.question().limit) is some(long) {
    return :over(long.question(), long.words())
  }

  lacking = try draft.answers.first_where(answer => not answer.unplaced.is_empty())
  :unplaced(lacking.question().number, lacking.unplaced[0])
}

pub fn Release.new(draft: Draft, made_for: Target, today: Date) -> Release fails Obstacle {
  claim succeeds == is_ready(draft, today)
  claim if succeeds {
    result.day == today and result.made_for == made_for and result.is_of(draft)
  }

  claim if succeeds {
    every passage, choice in draft.choices { draft.honors(passage, choice) }
  }

  if first_obstacle(draft, today) is some(obstacle) { fail obstacle }
  prove every passage, choice in draft.choices { draft.honors(passage, choice) } by {
    drafts.is_honored_or_named(draft, passage, choice)
  }

  answers = draft.answers.map(answer => FinalAnswer {
    question: answer.question(),
    text: answer.text,
    uncovered: answer.uncovered,
  })

  Release { day: today, answers, facts: draft.facts, made_for }
}

// Nothing but a stale fact, an answer over its limit or an unplaced pin holds a draft back.
pub spec fn is_ready(draft: Draft, today: Date) -> Bool {
  (every _, fact in draft.facts { fact.good_through >= today }) and every answer in draft.answers {
    answer.words() <= answer.question().limit and answer.unplaced.is_empty()
  }
}

// The release says just what the draft does, so the draft's rules hold of it too.
pub spec fn Release.is_of(self, draft: Draft) -> Bool {
  @facts == draft.facts
    and @answers.size == draft.answers.size
    and every at, answer in draft.answers { says_the_same(@answers[at], answer) }
}

spec fn says_the_same(final: FinalAnswer, answer: Answer) -> Bool {
  final.question == answer.selection.question
    and final.text == answer.text
    and final.uncovered == answer.uncovered
    and answer.unplaced.is_empty()
}
