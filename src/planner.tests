import ./samples { library, question }

// The chosen passages, with a bar between answers, and a star after each long version.
fn chosen(commands: [Str], questions: [Question]) -> Text {
  answers = plan(library(commands), questions).selections.map(selection => {
    selection.picks.map(pick => pick.name + if pick.length is :long { "*" } else { "" }).join(" ")
  })

  answers.join("|")
}

test "an answer follows the order of its topics, and leaves other passages out" {
  passages = ["SHORT a staff A.", "SHORT b mission B.", "SHORT c history C."]
  expect chosen(passages, [question(1, 50, "mission,staff")]) == "b a"
}

test "a passage is measured with its facts filled in" {
  passages = ["FACT n 2099-12-31 more than nine hundred", `SHORT a need Fed {n}.`]
  expect chosen(passages, [question(1, 5, "need")]) == "a"
  expect chosen(passages, [question(1, 4, "need")]) == ""
}

test "a passage is used once, even if it has two versions" {
  passages = ["LONG a need One two three.", "SHORT a need One."]
  expect chosen(passages, [question(1, 1, "need"), question(2, 50, "need")]) == "a|"
}

test "an early question leaves a passage for a later one that has no other" {
  passages = ["SHORT brief need One.", "SHORT wordy need One two three."]
  expect chosen(passages, [question(1, 3, "need"), question(2, 1, "need")]) == "wordy|brief"
}

const pantry: List<Str> = [
  "SHORT about mission We feed people.",
  "SHORT pantry programs We run a pantry.",
  "SHORT impact outcomes It helps.",
  "NEEDS pantry about",
  "NEEDS impact pantry",
]

test "a passage brings its introductions, or stays out if they don't fit" {
  expect chosen(pantry, [question(1, 9, "outcomes")]) == "about pantry impact"
  expect chosen(pantry, [question(1, 9, "outcomes,mission")]) == "about pantry impact"
  expect chosen(pantry, [question(1, 8, "outcomes")]) == ""
}

test "an introduction may be in an earlier answer, but not in a later or an unrelated one" {
  outcomes = question(2, 2, "outcomes")
  expect chosen(pantry, [question(1, 7, "programs"), outcomes]) == "about pantry|impact"
  expect chosen(pantry, [outcomes, question(3, 7, "programs")]) == "|about pantry"
  expect chosen(pantry, [question(1, 50, "budget"), outcomes]) == "|"
}

test "a conflict between the first question and the last is found, among many choices" {
  var passages: List<Text> = ["SHORT brief need One.", "SHORT wordy need One two three."]
  var questions: List<Question> = [question(1, 3, "need")]
  for number in 2..50 {
    passages.push("SHORT a{number} t{number} One.")
    passages.push("SHORT b{number} t{number} One.")
    questions.push(question(number, 1, "t{number}"))
  }

  questions.push(question(50, 1, "need"))
  found = plan(library(passages.map(it => it[..])), questions)
  expect found.is_best and found.selections.all(selection => selection.picks.size == 1)
}

test "long versions are used where they fit, but never at the cost of a topic" {
  passages = [
    "LONG a x One two three.",
    "SHORT a x One.",
    "LONG b y One two three.",
    "SHORT b y One.",
  ]
  expect chosen(passages, [question(1, 3, "x,y")]) == "a b"
  expect chosen(passages, [question(1, 5, "x,y")]) == "a* b"
  expect chosen(passages, [question(1, 6, "x,y")]) == "a* b*"
  expect chosen(["LONG a x One two.", "SHORT a x,y One."], [question(1, 9, "x,y")]) == "a"
}

test "a passage that adds no topic is dropped, along with its introduction" {
  passages = [
    "SHORT hello greeting Hello.",
    "SHORT motto mission Food for all.",
    "NEEDS motto hello",
    "SHORT about mission We feed all of our neighbors.",
    "SHORT impact outcomes They thrive.",
    "SHORT survey outcomes They say they thrive.",
    "NEEDS impact about",
    "NEEDS survey about",
  ]
  expect chosen(passages, [question(1, 50, "mission,outcomes")]) == "about impact"
}
