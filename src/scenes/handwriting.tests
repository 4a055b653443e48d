// A writer's own texts, and how they share an answer with passages.
import server/scenarios
import ../main { cut_power_and_restart, drafted, ending, race, send, send_all, with_server }
import ./food_bank { budget_gap, budget_gap_draft, set_up_oak, tight_answer }

with scenarios

// ## One text

test "handwritten text fills a gap, after the passages" {
  with_server(() => {
    set_up_oak(budget_gap)
    send_all("ann", [`WRITE 2 budget We ask $50 for each of the {families}.`])
    draft = send("ann", "DRAFT")
    expect draft.contains("""
      ANSWER 2 Fresh Wheels is our van. Fresh Wheels reached 900 homes. We ask $50 for each of the 900.
      USES 2 van/short results/short handwritten
      WORDS 2 18 of 20
      """)
    expect draft.ends_with("0 topics uncovered")

    send_all("ann", ["ERASE 2"])
    expect send("ann", "DRAFT").starts_with(budget_gap_draft)
  })
}

test "handwritten text replaces the passages on its topics, and takes their room" {
  with_server(() => {
    set_up_oak(budget_gap)
    send_all("ann", ["WRITE 1 mission,history We have always fed people."])
    expect send("ann", "DRAFT")
      .contains("ANSWER 1 We have always fed people.\nUSES 1 handwritten\n")
    send_all("ann", ["ERASE 1", "WRITE 1 history We are old."])
    expect send("ann", "DRAFT").contains("ANSWER 1 We feed 900 families. We are old.\n")
  })
}

test "handwritten text has to fit, and to name real topics and facts" {
  with_server(() => {
    send_all("ann", ["FACT n 2099-12-31 nine hundred", "NEW oak", "QUESTION 1 3 need Why?"])
    expect send("ann", `WRITE 1 need We feed {n}.`) == "ERR over that's 4 words, and the limit is 3"
    expect send("ann", "WRITE 1 needs Hunger.") == "ERR missing question 1 has no topic needs"
    expect send("ann", "WRITE 2 need Hunger.") == "ERR missing there's no question 2"
    expect send("ann", `WRITE 1 need Feed {m}.`) == "ERR missing there's no fact m"

    send_all("ann", [`WRITE 1 need Feed {n}.`, "QUESTION 1 30 need Why?"])
    expect send("ann", "FORGET n") == "ERR used application oak mentions n"
    expect send("ann", "QUESTIONS")
      == "QUESTION 1 30 need Why?\nWRITE 1 need Feed \{n}.\nOK 1 question"
  })
}

// ## Several texts

// Ann fills two gaps in one answer.
const two_gaps: List<Str> = [
  "QUESTION 2 20 programs,budget,staff What will you do?",
  "WRITE 2 staff Two drivers run it.",
  "WRITE 2 budget We ask for $5,000.",
]

const two_gaps_draft = """
  QUESTION 2 20 programs,budget,staff What will you do?
  ANSWER 2 Fresh Wheels is our van. We ask for $5,000. Two drivers run it.
  USES 2 van/short handwritten
  WORDS 2 13 of 20
  OK draft: 1 answer, 0 topics uncovered
  """

const two_gaps_questions = """
  QUESTION 2 20 programs,budget,staff What will you do?
  WRITE 2 budget We ask for $5,000.
  WRITE 2 staff Two drivers run it.
  OK 1 question
  """

test "filling a second gap keeps the first, and the texts follow the question's topics" {
  with_server(() => {
    set_up_oak(two_gaps)
    expect send("ann", "DRAFT") == two_gaps_draft
    expect send("ann", "QUESTIONS") == two_gaps_questions

    cut_power_and_restart()
    send_all("bo", ["OPEN oak"])
    expect send("bo", "DRAFT") == two_gaps_draft
    expect send("bo", "QUESTIONS") == two_gaps_questions
  })
}

test "a question's texts have to fit together, and one that's written over doesn't count" {
  with_server(() => {
    set_up_oak(two_gaps)
    expect send("ann", "WRITE 2 budget {"word ".repeat(17)}")
      == "ERR over that's 21 words with the question's other handwriting, and the limit is 20"
    expect send("ann", "DRAFT") == two_gaps_draft

    expect send("ann", "WRITE 2 budget {"word ".repeat(16)}") == "OK saved"
    expect send("ann", "DRAFT").contains("\nWORDS 2 20 of 20\nUNCOVERED 2 programs\n")
  })
}

test "a text is written over on all of its topics, or not at all" {
  with_server(() => {
    set_up_oak(two_gaps)
    send_all("ann", ["WRITE 2 staff,budget Two drivers cost $5,000."])
    draft = send("ann", "DRAFT")
    expect draft.contains("\nANSWER 2 Fresh Wheels is our van. Two drivers cost $5,000.\n")
    expect send("ann", "WRITE 2 staff We have three.")
      == "ERR used one text is on staff,budget; WRITE over all of those, or ERASE it"

    too_long = "word ".repeat(21)
    expect ending(send("ann", "WRITE 2 staff,history {too_long}")) == "ERR missing"
    expect ending(send("ann", "WRITE 2 staff \{drivers} {too_long}")) == "ERR missing"
    expect ending(send("ann", "WRITE 2 staff,programs {too_long}")) == "ERR used"
    expect send("ann", "DRAFT") == draft
  })
}

test "ERASE removes the whole text that has a topic, or else all of the texts" {
  with_server(() => {
    set_up_oak(two_gaps)
    send_all("ann", ["WRITE 2 staff,budget Two drivers cost $5,000."])
    expect send("ann", "ERASE 2 programs")
      == "ERR missing question 2 has no handwriting on programs"
    expect send("ann", "ERASE 3 staff") == "ERR missing there's no question 3"
    expect send("ann", "ERASE 2 staff budget") == "ERR usage ERASE number [topic]"
    expect send("ann", "ERASE 2 staff") == "OK removed"
    expect send("ann", "DRAFT").contains("\nUNCOVERED 2 budget,staff\n")

    send_all("ann", [
      "WRITE 2 staff Two drivers.",
      "WRITE 2 budget Some money.",
      "ERASE 2",
      "ERASE 2",
    ])
    expect send("ann", "DRAFT").contains("\nUNCOVERED 2 budget,staff\n")
  })
}

test "a question has to keep the topics of its handwriting, which then follows their new order" {
  with_server(() => {
    set_up_oak(two_gaps)
    expect send("ann", "QUESTION 2 30 history When did you begin?")
      == "ERR used question 2 has handwriting on budget; keep that topic, or ERASE it"
    expect send("ann", "QUESTION 2 30 programs,budget What will it cost?")
      == "ERR used question 2 has handwriting on staff; keep that topic, or ERASE it"
    expect send("ann", "QUESTIONS") == two_gaps_questions

    expect send("ann", "QUESTION 2 30 staff,budget What will it take?") == "OK saved"
    expect send("ann", "DRAFT").contains("\nANSWER 2 Two drivers run it. We ask for $5,000.\n")
  })
}

test "a text that races with a new question is never left without its topic" {
  with_server(() => {
    send_all("ann", ["NEW oak", "QUESTION 1 9 staff Who?"])
    send_all("bo", ["OPEN oak"])
    expect race("WRITE 1 staff Two drivers.", "QUESTION 1 9 history When?") is (
      "OK saved",
      "ERR used",
    ) | ("ERR missing", "OK saved")
  })
}

test "two writers who fill gaps at once both keep their texts, if they fit together" {
  with_server(() => {
    limit = each(3, 4)
    send_all("ann", ["NEW oak", "QUESTION 1 {limit} budget,staff What will it take?"])
    send_all("bo", ["OPEN oak"])
    endings = race("WRITE 1 staff Two drivers.", "WRITE 1 budget Some money.")
    answer = match (limit, endings) {
      (4, ("OK saved", "OK saved")) => "Some money. Two drivers."
      (3, ("OK saved", "ERR over")) => "Two drivers."
      (3, ("ERR over", "OK saved")) => "Some money."
      else => panic("the replies were {endings}")
    }

    expect send("ann", "DRAFT").contains("\nANSWER 1 {answer}\n")
  })
}

// ## An introduction on a handwritten topic

test "handwriting in one answer doesn't push out the introduction that a later one needs" {
  with_server(() => {
    set_up_oak(tight_answer)
    send_all("ann", ["WRITE 1 programs We also run a pantry."])
    answers: List<Text> = [
      "ANSWER 1 Fresh Wheels is our van. We also run a pantry.",
      "USES 1 van/short handwritten",
      "WORDS 1 10 of 100",
      "ANSWER 2 Fresh Wheels reached 900 homes.",
      "USES 2 results/short",
      "WORDS 2 5 of 5",
    ]
    expect drafted("ANSWER USES WORDS UNCOVERED NOTE") == answers

    review = send("ann", "PIN 2 results\nREVIEW")
    expect ending(review) == "ASK ready" and answers.all(line => review.contains("\n{line}\n"))
  })
}

test "handwriting displaces an introduction that fits later, doesn't fit, is barred or isn't needed" {
  with_server(() => {
    set_up_oak(tight_answer)
    (command, line) = each(
      (
        "QUESTION 2 10 outcomes What came of it?",
        "ANSWER 2 Fresh Wheels is our van. Fresh Wheels reached 900 homes.",
      ),
      ("QUESTION 1 9 programs What do you do?", "UNCOVERED 2 outcomes"),
      ("BAR van", "UNCOVERED 2 outcomes"),
      ("DROP 2", "OK draft: 1 answer, 0 topics uncovered"),
    )
    send_all("ann", ["WRITE 1 programs We also run a pantry.", command])
    draft = send("ann", "DRAFT").lines()
    expect draft.has("ANSWER 1 We also run a pantry.") and draft.has(line)
  })
}

test "an introduction that suits two handwritten answers goes in the later one, if it has room" {
  with_server(() => {
    set_up_oak(tight_answer)
    send_all("ann", [
      "LONG van programs Fresh Wheels is our bright green van.",
      "QUESTION 2 100 programs What else?",
      "QUESTION 3 5 outcomes What came of it?",
      "WRITE 1 programs We cook.",
      "WRITE 2 programs We teach.",
    ])
    for (limit, first, second) in [
      (100, "USES 1 handwritten", "USES 2 van/long handwritten"),
      (7, "USES 1 handwritten", "USES 2 van/short handwritten"),
      (6, "USES 1 van/long handwritten", "USES 2 handwritten"),
    ] {
      send_all("ann", ["QUESTION 2 {limit} programs What else?"])
      expect drafted("USES") == [first, second, "USES 3 results/short"]
    }
  })
}
