// The lines that describe things to a writer.
import time { Date }
import ./applications { Application }
import ./choices { Choice }
import ./drafts { Answer, Draft, Unplaced }
import ./facts { Fact, Facts }
import ./names { Name }
import ./passages { Length, Passage }
import ./proposals { Proposal }
import ./prose
import ./protocol { Verb }
import ./questions { Number, Question }
import ./releases { Release }
import ./spares { Spare }

pub fn help() -> List<Text> { Verb.all.map(verb => "HELP {verb.usage()}: {verb.purpose}") }

// A fact in the library. If it's good, this is the command that would save it again.
pub fn fact(name: Name, fact: Fact, today: Date) -> Text {
  "{if fact.is_stale(today) { "STALE" } else { "FACT" }} {fact_arguments(name, fact)}"
}

// **Rule 16.** A fact in a draft, a review or a release. This is never a command, since a writer
// may paste it back after the fact has changed.
pub fn citation(name: Name, fact: Fact, today: Date) -> Text {
  claim not is_key_line(result)

  "{if fact.is_stale(today) { "STALE" } else { "CITES" }} {fact_arguments(name, fact)}"
}

fn fact_arguments(name: Name, fact: Fact) -> Text { "{name} {fact.good_through} {fact.value}" }

fn list(names: [Name]) -> Text { names.join(",") }

// The commands that would save this passage again.
pub fn passage(name: Name, passage: Passage) -> List<Text> {
  var lines = Length.all.filter_map(length => {
    version = try passage.version(length)
    "{length.name.upper_ascii()} {name} {list(version.topics)} {version.template.source()}"
  })

  if not passage.introductions.is_empty() {
    lines.push("NEEDS {name} {list(passage.introductions)}")
  }

  lines
}

pub fn passage_summary(name: Name, passage: Passage) -> Text {
  var line = "PASSAGE {name}"
  for length in Length.all {
    if passage.version(length) is some(version) {
      line.add(" {length.name}={list(version.topics)}")
    }
  }

  if not passage.introductions.is_empty() { line.add(" needs={list(passage.introductions)}") }
  line
}

pub fn application(name: Name, application: Application) -> Text {
  status = if application.release is some(done) { " released={done.day}" } else { "" }
  "APPLICATION {name} questions={application.questions.size}{status}"
}

fn question(question: Question) -> Text {
  claim not is_key_line(result)

  "QUESTION {question.number} {question.limit} {list(question.topics)} {question.prompt}"
}

// The commands that would save this question again.
pub fn question_source(asked: Question) -> List<Text> {
  [question(asked)] + asked.handwritten.map(
    own => "WRITE {asked.number} {list(own.topics)} {own.template.source()}"
  )
}

// The commands that would save its questions, pins and bars again.
pub fn application_source(saved: Application) -> List<Text> {
  chosen = saved.choices.entry_list().sorted_by(entry => entry.key[..])
  asked = saved.questions.flat_map(each => {
    pins = chosen.filter(entry => entry.value.is_pin_to(each.number))
    question_source(each) + pins.map(entry => choice(entry.key, entry.value))
  })

  asked + chosen.filter(entry => entry.value is :bar).map(entry => choice(entry.key, entry.value))
}

fn choice(passage: Name, choice: Choice) -> Text {
  match choice {
    :pin(number, none) => "PIN {number} {passage}"
    :pin(number, some(length)) => "PIN {number} {passage}/{length.name}"
    :bar => "BAR {passage}"
  }
}

pub fn spare(spare: Spare) -> Text {
  "SPARE {spare.passage}/{spare.length.name} {spare.words} {list(spare.topics)}"
}

pub fn unplaced(number: Number, pin: Unplaced) -> Text {
  claim result.bytes == key_line_for(number, pin) and is_key_line(result)

  "UNPLACED {number} {pin.passage} {pin.reason}"
}

// The ANSWER, UNPLACED and UNCOVERED lines, on which a writer judges an application.
spec fn key_lines(lines: [[u8]]) -> List<List<u8>> { lines.filter(is_key_line) }

spec fn is_key_line(line: [u8]) -> Bool {
  appears_at(line, "ANSWER ", 0)
    or appears_at(line, "UNPLACED ", 0)
    or appears_at(line, "UNCOVERED ", 0)
}

spec fn key_line_for(number: Int, pin: Unplaced) -> List<u8> {
  "UNPLACED " + signed_decimal(number) + " " + pin.passage.bytes + " " + pin.reason.bytes
}

spec fn key_lines_for(
  number: Int,
  text: [u8],
  pins: [Unplaced],
  uncovered: [Name],
) -> List<List<u8>> {
  var lines = List<List<u8>>()
  if not text.is_empty() { lines += ["ANSWER " + signed_decimal(number) + " " + text] }
  lines += pins.map(pin => key_line_for(number, pin))
  if not uncovered.is_empty() {
    lines += ["UNCOVERED " + signed_decimal(number) + " " + uncovered.join(",")]
  }

  lines
}

// **Rules 4 and 13, as they're read.** The lines give each answer's whole text and name all of its
// unplaced pins and uncovered topics, under its question's number. No other line could be taken for
// one of those.
pub spec fn shows_draft(lines: [Text], draft: Draft) -> Bool {
  key_lines(lines) == draft.answers.flat_map(
    each => key_lines_for(each.selection.question.number, each.text, each.unplaced, each.uncovered)
  )
}

pub spec fn shows_release(lines: [Text], release: Release) -> Bool {
  key_lines(lines) == release.answers.flat_map(
    each => key_lines_for(each.question.number, each.text, [], each.uncovered)
  )
}

// **Rule 7, as it's read.**
pub proof fn release_reads_as_its_draft(lines: [Text], release: Release, draft: Draft) {
  require release.is_of(draft)
  claim shows_release(lines, release) == shows_draft(lines, draft)

  flat_map_same(
    release.answers,
    each => key_lines_for(each.question.number, each.text, [], each.uncovered),
    draft.answers,
    each => key_lines_for(each.selection.question.number, each.text, each.unplaced, each.uncovered),
  )
}

const cut_short = "NOTE the search was cut short, so another choice might cover more"

// If the search was cut short, the last of these lines says so.
pub spec fn is_noted(lines: [Text], made: Proposal) -> Bool {
  made.is_best or lines.last() == cut_short
}

pub fn with_note(take lines: List<Text>, made: Proposal) -> List<Text> {
  if not made.is_best { lines.push(cut_short) }
  lines
}

pub fn proposal(made: Proposal, today: Date) -> List<Text> {
  claim shows_draft(result, made.draft)

  with_note(draft(made.draft, today), made)
}

fn draft(draft: Draft, today: Date) -> List<Text> {
  claim shows_draft(result, draft)

  var lines = List<Text>()
  for at, each in draft.answers {
    invariant key_lines(lines) == draft.answers[..at].flat_map(
      it => key_lines_for(it.selection.question.number, it.text, it.unplaced, it.uncovered)
    )

    lines.append(answer(each.question(), each.text, sources(each), each.unplaced, each.uncovered))
  }

  lines + citations(draft.facts, today)
}

pub fn release(release: Release) -> List<Text> {
  claim shows_release(result, release)

  var lines = List<Text>()
  for at, each in release.answers {
    invariant key_lines(lines) == release.answers[..at].flat_map(
      it => key_lines_for(it.question.number, it.text, [], it.uncovered)
    )

    lines.append(answer(each.question, each.text, [], [], each.uncovered))
  }

  lines + citations(release.facts, release.day)
}

fn citations(facts: Facts, today: Date) -> List<Text> {
  claim key_lines(result).is_empty()

  facts.map((name, fact) => citation(name, fact, today))
}

fn answer(
  asked: Question,
  text: Str,
  sources: [Text],
  pins: [Unplaced],
  uncovered: [Name],
) -> List<Text> {
  claim key_lines(result) == key_lines_for(asked.number, text, pins, uncovered)

  number = asked.number
  var lines = answer_text(asked, text, sources) + unplaced_lines(number, pins)
  if not uncovered.is_empty() { lines.push("UNCOVERED {number} {list(uncovered)}") }
  lines
}

fn answer_text(asked: Question, text: Str, sources: [Text]) -> List<Text> {
  claim key_lines(result) == key_lines_for(asked.number, text, [], [])

  number = asked.number
  var lines: List<Text> = [question(asked)]
  if not text.is_empty() { lines.push("ANSWER {number} {text}") }
  prove key_lines(lines) == key_lines_for(number, text, [], [])
  if not sources.is_empty() { lines.push("USES {number} {sources.join(" ")}") }
  lines.push("WORDS {number} {prose.count_words(text)} of {asked.limit}")
  lines
}

fn unplaced_lines(number: Number, pins: [Unplaced]) -> List<Text> {
  claim key_lines(result) == pins.map(pin => key_line_for(number, pin))

  pins.map(pin => unplaced(number, pin))
}

fn sources(answer: Answer) -> List<Text> {
  var sources = answer.selection.picks.map(pick => "{pick.name}/{pick.length.name}")
  if not answer.question().handwritten.is_empty() { sources.push("handwritten") }
  sources
}

pub fn draft_coverage(draft: Draft) -> Text {
  coverage(draft.answers.map(each => each.uncovered.size))
}

pub fn release_coverage(release: Release) -> Text {
  coverage(release.answers.map(each => each.uncovered.size))
}

// Sums up the answers, given how many topics each leaves uncovered.
fn coverage(uncovered: [Size]) -> Text {
  topics = uncovered.sum().with_noun("topic", "topics")
  "{uncovered.size.with_noun("answer", "answers")}, {topics} uncovered"
}
