import ./drafts
import ./samples { choices, library, question, version }

// The chosen passages, with a bar between answers, and a star after each long version.
fn chosen(commands: [Str], questions: [Question], pins: Str = "") -> Text {
  answers = plan(library(commands), questions, choices(pins)).selections.map(selection => {
    selection.picks.map(pick => pick.name + if pick.length is :long { "*" } else { "" }).join(" ")
  })

  answers.join("|")
}

test "an answer follows the order of its topics, and leaves other passages out" {
  passages = ["SHORT a staff A.", "SHORT b mission B.", "SHORT c history C."]
  expect chosen(passages, [question(1, 50, "mission,staff")]) == "b a"
}

test "a passage is measured with its facts filled in" {
  passages = ["FACT n 2099-12-31 more than nine hundred", `SHORT a need Fed {n}.`]
  expect chosen(passages, [question(1, 5, "need")]) == "a"
  expect chosen(passages, [question(1, 4, "need")]) == ""
}

test "a passage is used once, even if it has two versions" {
  passages = ["LONG a need One two three.", "SHORT a need One."]
  expect chosen(passages, [question(1, 1, "need"), question(2, 50, "need")]) == "a|"
}

test "an early question leaves a passage for a later one that has no other" {
  passages = ["SHORT brief need One.", "SHORT wordy need One two three."]
  expect chosen(passages, [question(1, 3, "need"), question(2, 1, "need")]) == "wordy|brief"
}

const pantry: List<Str> = [
  "SHORT about mission We feed people.",
  "SHORT pantry programs We run a pantry.",
  "SHORT impact outcomes It helps.",
  "NEEDS pantry about",
  "NEEDS impact pantry",
]

test "a passage brings its introductions, or stays out if they don't fit" {
  expect chosen(pantry, [question(1, 9, "outcomes")]) == "about pantry impact"
  expect chosen(pantry, [question(1, 9, "outcomes,mission")]) == "about pantry impact"
  expect chosen(pantry, [question(1, 8, "outcomes")]) == ""
}

test "an introduction may be in an earlier answer, but not in a later or an unrelated one" {
  outcomes = question(2, 2, "outcomes")
  expect chosen(pantry, [question(1, 7, "programs"), outcomes]) == "about pantry|impact"
  expect chosen(pantry, [outcomes, question(3, 7, "programs")]) == "|about pantry"
  expect chosen(pantry, [question(1, 50, "budget"), outcomes]) == "|"
}

test "a conflict between the first question and the last is found, among many choices" {
  var passages: List<Text> = ["SHORT brief need One.", "SHORT wordy need One two three."]
  var questions: List<Question> = [question(1, 3, "need")]
  for number in 2..50 {
    passages.push("SHORT a{number} t{number} One.")
    passages.push("SHORT b{number} t{number} One.")
    questions.push(question(number, 1, "t{number}"))
  }

  questions.push(question(50, 1, "need"))
  found = plan(library(passages.map(it => it[..])), questions, Choices())
  expect found.is_best and found.selections.all(selection => selection.picks.size == 1)
}

test "long versions are used where they fit, but never at the cost of a topic" {
  passages = [
    "LONG a x One two three.",
    "SHORT a x One.",
    "LONG b y One two three.",
    "SHORT b y One.",
  ]
  expect chosen(passages, [question(1, 3, "x,y")]) == "a b"
  expect chosen(passages, [question(1, 5, "x,y")]) == "a* b"
  expect chosen(passages, [question(1, 6, "x,y")]) == "a* b*"
  expect chosen(["LONG a x One two.", "SHORT a x,y One."], [question(1, 9, "x,y")]) == "a"
}

test "a passage that adds no topic is dropped, along with its introduction" {
  passages = [
    "SHORT hello greeting Hello.",
    "SHORT motto mission Food for all.",
    "NEEDS motto hello",
    "SHORT about mission We feed all of our neighbors.",
    "SHORT impact outcomes They thrive.",
    "SHORT survey outcomes They say they thrive.",
    "NEEDS impact about",
    "NEEDS survey about",
  ]
  expect chosen(passages, [question(1, 50, "mission,outcomes")]) == "about impact"
}

// ## Pins

test "two pins are placed rather than one, whatever topics that loses" {
  passages = ["SHORT a x,y,z One two.", "SHORT b off One.", "SHORT c off One."]
  expect chosen(passages, [question(1, 2, "x,y,z")], "1:a 1:b 1:c") == "b c"
  expect chosen(passages, [question(1, 2, "x,y,z")], "1:a 1:b") == "a"
}

test "a pin that doesn't fit its own answer isn't used in another" {
  asked = [question(1, 1, "x"), question(2, 9, "x")]
  expect chosen(["SHORT a x One two."], asked, "1:a") == "|"
}

test "a pin's introduction goes in an earlier answer that it suits, at the cost of a topic" {
  passages = pantry + ["SHORT all mission,need We feed all."]
  asked = [question(1, 3, "mission,need"), question(2, 4, "staff")]
  expect chosen(passages, asked) == "all|"
  expect chosen(passages, asked, "2:pantry") == "about|pantry"
}

test "pins follow the topics, and those on none come last by name, after their introductions" {
  passages = [
    "SHORT a off A.", "SHORT b off B.", "SHORT c y C.", "SHORT d x D.", "SHORT e w,z E.",
    "SHORT f off F.", "SHORT g w G.", "NEEDS b f",
  ]
  asked = Question { ..question(1, 50, "w,x,y,z"), handwritten: [version("w", "Mine.")] }
  expect chosen(passages, [asked]) == "d c e"
  expect chosen(passages, [asked], "1:b 1:a 1:c 1:e 1:g") == "g d c e a f b"
}

fn why_not_impact(pins: Str) -> Text? {
  asked = [question(1, 50, "x"), question(2, 50, "x"), question(3, 4, "x")]
  plan(library(pantry), asked, choices(pins)).reasons.get("impact")
}

test "an unplaced pin's reason names whatever keeps its introductions out" {
  expect why_not_impact("2:impact -:about 3:pantry")
    == "it needs about, which is barred, and pantry, which is pinned too late, to answer 3"
  expect why_not_impact("2:impact 1:pantry 2:about")
    == "it needs pantry, whose own pin isn't placed"
  expect why_not_impact("3:impact") == "no room was found for it after its introductions"
  expect why_not_impact("3:impact 1:pantry") == none
}

// ## Introductions on a handwritten topic

// A question with one handwritten word, which is on the topics in `written`.
fn handwritten(
  number: questions.Number,
  limit: questions.WordLimit,
  topics: Str,
  written: Str,
) -> Question {
  Question { ..question(number, limit, topics), handwritten: [version(written, "Mine.")] }
}

test "an introduction may be on a handwritten topic, whether it's needed directly or not" {
  expect chosen(pantry, [handwritten(1, 50, "programs", "programs"), question(2, 2, "outcomes")])
    == "about pantry|impact"
  expect chosen(pantry, [handwritten(1, 50, "mission", "mission"), question(2, 6, "outcomes")])
    == "about|pantry impact"
  expect chosen(pantry, [handwritten(1, 50, "budget", "budget"), question(2, 6, "outcomes")]) == "|"
}

test "just what doesn't fit in the later answer stays behind, each in the order of its topic" {
  passages = pantry + ["SHORT staff staff We are six."]
  first = handwritten(1, 50, "mission,staff,programs", "mission,programs")
  expect chosen(passages, [first, question(2, 2, "outcomes")]) == "about staff pantry|impact"
  expect chosen(passages, [first, question(2, 6, "outcomes")]) == "about staff|pantry impact"
  expect chosen(passages, [first, question(2, 9, "outcomes")]) == "staff|about pantry impact"
}

test "handwriting displaces an introduction if that costs only a long version or a briefer passage" {
  first = handwritten(1, 50, "mission", "mission")
  expect chosen(pantry + ["LONG pantry programs We run a large food pantry."], [
    first,
    question(2, 7, "programs"),
  ]) == "|about pantry"
  expect chosen(pantry + ["SHORT van programs We drive a big van."], [
    first,
    question(2, 5, "programs"),
  ]) == "|van"
}

// ## When the search is cut short

test "an introduction on a handwritten topic is found, though other questions use up the search" {
  passages = List.filled_by(11, at => "SHORT p{at} need Hunger.")
  asked = List.filled_by(12, at => question(at + 1, 1, "need"))
    + [handwritten(13, 50, "mission", "mission"), question(14, 4, "programs")]
  found =
    plan(library(pantry + passages.map(it => it[..])), asked, Choices(), Budget { total: 100_000 })
  expect not found.is_best
  expect found.selections[12..].map(each => each.picks.map(pick => pick.name).join(" "))
    == ["about", "pantry"]
}

fn uncovered(commands: [Text], questions: [Question]) -> Int {
  saved = library(commands.map(it => it[..]))
  found = plan(saved, questions, Choices())
  draft = drafts.assemble(found.selections, saved.facts, Choices(), found.reasons)
  draft.answers.sum(answer => answer.uncovered.size)
}

// Each passage's topics, words and introductions.
const busy_library: List<(Str, Size, Str)> = [
  ("13,1,11", 56, ""),
  ("0,11", 20, ""),
  ("3", 81, "01"),
  ("8,2", 54, ""),
  ("2", 94, "03"),
  ("5,7", 91, ""),
  ("1,11,6", 33, ""),
  ("10,11", 67, ""),
  ("12,9", 47, ""),
  ("8,10", 42, "06,08"),
  ("6,12", 91, "09"),
  ("3", 81, ""),
  ("0,11,8", 44, "11"),
  ("10,9", 52, ""),
  ("2,11", 49, ""),
  ("3", 43, "14,12"),
  ("13,14,7", 55, "13"),
  ("10,14,5", 30, "16"),
  ("2,3", 120, "17"),
  ("3", 81, "16"),
  ("5", 75, ""),
  ("7", 75, "20"),
  ("5", 70, "21"),
  ("11,4,6", 71, "21,20"),
  ("14,13", 119, "23"),
  ("0,13,3", 32, "24"),
  ("2", 116, ""),
  ("5,9", 34, "25"),
  ("11,7", 98, "27"),
  ("6,9", 54, ""),
  ("4,8", 55, ""),
  ("7", 93, ""),
]

// The search's own best leaves nine uncovered, though passage 17 fits in answer 8 for topic 14.
test "a passage that the search passed over is used if it fits" {
  var commands = List<Text>()
  for at, (topics, words, needs) in busy_library {
    commands.push("SHORT {at.zero_pad(2)} {topics} {"word ".repeat(words)}")
    commands.push("NEEDS {at.zero_pad(2)} {needs}")
  }

  questions = [
    question(1, 500, "11,8,9,13"),
    question(2, 250, "13,8,6"),
    question(3, 300, "4"),
    question(4, 250, "2,12,14,5"),
    question(5, 300, "0,1,14"),
    question(6, 300, "10,8,6,13,14"),
    question(7, 100, "8,14,7,2"),
    question(8, 250, "13,0,1,6,14"),
    question(9, 150, "14,8,5,9,7"),
  ]
  expect uncovered(commands, questions) < 9
}

test "a story whose passages each need the last is shared out in order" {
  var commands = List<Text>()
  for at in 0..25 {
    commands.push("SHORT {at} {at % 5} Word.")
    if at > 0 { commands.push("NEEDS {at} {at - 1}") }
  }

  expect uncovered(commands, List.filled_by(5, at => question(at + 1, 500, "0,1,2,3,4"))) == 0
}
