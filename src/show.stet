// The lines that describe things to a writer.
import time { Date }
import ./applications { Application }
import ./drafts { Answer, Draft }
import ./facts { Fact }
import ./names { Name }
import ./passages { Length, Passage }
import ./prose
import ./protocol { Verb }
import ./questions { Question }
import ./releases { Release }

pub fn help() -> List<Text> { Verb.all.map(verb => "HELP {verb.usage()}: {verb.purpose}") }

pub fn fact(name: Name, fact: Fact, today: Date) -> Text {
  keyword = if fact.is_stale(today) { "STALE" } else { "FACT" }
  "{keyword} {name} {fact.good_through} {fact.value}"
}

fn list(names: [Name]) -> Text { names.join(",") }

// The commands that would save this passage again.
pub fn passage(name: Name, passage: Passage) -> List<Text> {
  var lines = Length.all.filter_map(length => {
    version = try passage.version(length)
    "{length.name.upper_ascii()} {name} {list(version.topics)} {version.template.source()}"
  })

  if not passage.introductions.is_empty() {
    lines.push("NEEDS {name} {list(passage.introductions)}")
  }

  lines
}

pub fn passage_summary(name: Name, passage: Passage) -> Text {
  var line = "PASSAGE {name}"
  for length in Length.all {
    if passage.version(length) is some(version) {
      line.add(" {length.name}={list(version.topics)}")
    }
  }

  if not passage.introductions.is_empty() { line.add(" needs={list(passage.introductions)}") }
  line
}

pub fn application(name: Name, application: Application) -> Text {
  status = if application.release is some(done) { " released={done.day}" } else { "" }
  "APPLICATION {name} questions={application.questions.size}{status}"
}

fn question(question: Question) -> Text {
  "QUESTION {question.number} {question.limit} {list(question.topics)} {question.prompt}"
}

// The commands that would save this question again.
pub fn question_source(asked: Question) -> List<Text> {
  own = asked.handwritten else return [question(asked)]
  [question(asked), "WRITE {asked.number} {list(own.topics)} {own.template.source()}"]
}

pub fn draft(draft: Draft, today: Date) -> List<Text> {
  answers = draft.answers.flat_map(each => {
    answer(each.question(), each.text, sources(each), each.uncovered)
  })

  answers + draft.facts.map((name, value) => fact(name, value, today))
}

pub fn release(release: Release) -> List<Text> {
  answers = release.answers.flat_map(each => answer(each.question, each.text, [], each.uncovered))
  answers + release.facts.map((name, value) => fact(name, value, release.day))
}

fn answer(asked: Question, text: Str, sources: [Text], uncovered: [Name]) -> List<Text> {
  number = asked.number
  var lines: List<Text> = [question(asked)]
  if not text.is_empty() { lines.push("ANSWER {number} {text}") }
  if not sources.is_empty() { lines.push("USES {number} {sources.join(" ")}") }
  lines.push("WORDS {number} {prose.count_words(text)} of {asked.limit}")
  if not uncovered.is_empty() { lines.push("UNCOVERED {number} {list(uncovered)}") }
  lines
}

fn sources(answer: Answer) -> List<Text> {
  var sources = answer.selection.picks.map(pick => "{pick.name}/{pick.length.name}")
  if answer.question().handwritten is not none { sources.push("handwritten") }
  sources
}

// Sums up the answers, given how many topics each leaves uncovered.
pub fn coverage(uncovered: [Size]) -> Text {
  topics = uncovered.sum().with_noun("topic", "topics")
  "{uncovered.size.with_noun("answer", "answers")}, {topics} uncovered"
}
