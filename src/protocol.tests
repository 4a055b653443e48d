test "a fact's value is the rest of the line" {
  fact = Fact("about 1,240", Date { year: 2027, month: 6, day: 30 })
  expect parse("FACT  families 2027-06-30 about\t1,240 ") == :library(:set_fact("families", fact))
}

test "a command with too few or too many arguments is told its usage" {
  expect parse(each("FACT", "FACT a", "FACT a 2027-06-30 ")) fails Refusal {
    reason: :usage,
    advice: "FACT name good-through value",
  }

  expect parse("FACTS please") fails Refusal { reason: :usage, advice: "FACTS" }
}

test "a fact needs a real date and a value that isn't huge" {
  expect parse("FACT a 2027-02-30 1") fails Refusal { reason: :bad, .. }
  expect parse("FACT a 2027-02-28 {"9".repeat(501)}") fails Refusal { reason: :bad, .. }
}

test "prose isn't taken for a command" {
  expect parse(each("", "Facts", "quit")) fails Refusal { reason: :unknown, .. }
}

test "no line makes the parser panic" (verb: Verb, words: List<Text>) {
  _ = parse("{verb.name.upper_ascii()} {words.join(" ")}") catch _ { return }
}

test "a question's number and limit are checked" {
  expect parse("QUESTION 50 10000 need Why?") is :application(:make_edit(:set_question(_)))
  expect parse(
    "QUESTION {each("0", "51", "-1", "99999999999999999999")} 9 need Why?"
  ) fails Refusal { reason: :bad, advice: "a question's number is from 1 to 50" }
  expect parse("QUESTION 1 {each("0", "10001", "ten")} need Why?") fails Refusal {
    reason: :bad,
    advice: "a word limit is from 1 to 10000",
  }
}
