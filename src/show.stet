// The lines that describe things to a writer.
import time { Date }
import ./applications { Application }
import ./drafts { Answer, Draft }
import ./facts { Fact }
import ./names { Name }
import ./passages { Length, Passage }
import ./protocol { Verb }
import ./questions { Question }

pub fn help() -> List<Text> { Verb.all.map(verb => "HELP {verb.usage()}: {verb.purpose}") }

pub fn fact(name: Name, fact: Fact, today: Date) -> Text {
  keyword = if fact.is_stale(today) { "STALE" } else { "FACT" }
  "{keyword} {name} {fact.good_through} {fact.value}"
}

fn list(names: [Name]) -> Text { names.join(",") }

// The commands that would save this passage again.
pub fn passage(name: Name, passage: Passage) -> List<Text> {
  var lines = Length.all.filter_map(length => {
    version = try passage.version(length)
    "{length.name.upper_ascii()} {name} {list(version.topics)} {version.template.source()}"
  })

  if not passage.introductions.is_empty() {
    lines.push("NEEDS {name} {list(passage.introductions)}")
  }

  lines
}

pub fn passage_summary(name: Name, passage: Passage) -> Text {
  var line = "PASSAGE {name}"
  for length in Length.all {
    if passage.version(length) is some(version) {
      line.add(" {length.name}={list(version.topics)}")
    }
  }

  if not passage.introductions.is_empty() { line.add(" needs={list(passage.introductions)}") }
  line
}

pub fn application(name: Name, application: Application) -> Text {
  "APPLICATION {name} questions={application.questions.size}"
}

fn question(question: Question) -> Text {
  "QUESTION {question.number} {question.limit} {list(question.topics)} {question.prompt}"
}

// The commands that would save this question again.
pub fn question_source(asked: Question) -> List<Text> {
  own = asked.handwritten else return [question(asked)]
  [question(asked), "WRITE {asked.number} {list(own.topics)} {own.template.source()}"]
}

pub fn draft(draft: Draft, today: Date) -> List<Text> {
  draft.answers.flat_map(answer) + draft.facts.map((name, value) => fact(name, value, today))
}

fn answer(answer: Answer) -> List<Text> {
  Question { number, limit, handwritten, .. } = answer.question()
  var sources = answer.selection.picks.map(pick => "{pick.name}/{pick.length.name}")
  if handwritten is not none { sources.push("handwritten") }

  var lines: List<Text> = [question(answer.question())]
  if not answer.text.is_empty() {
    lines.push("ANSWER {number} {answer.text}")
    lines.push("USES {number} {sources.join(" ")}")
  }

  lines.push("WORDS {number} {answer.words()} of {limit}")
  if not answer.uncovered.is_empty() { lines.push("UNCOVERED {number} {list(answer.uncovered)}") }
  lines
}

pub fn coverage(draft: Draft) -> Text {
  uncovered = draft.answers.sum(each => each.uncovered.size)
  "{draft.answers.size.with_noun("answer", "answers")}, {uncovered.with_noun("topic", "topics")} uncovered"
}
