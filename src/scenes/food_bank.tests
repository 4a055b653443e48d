// The library that the scenes draft from, and the two applications that several files share.
import ../main { send_all }

// Ann saves the library, starts the application oak, and then sends these lines.
pub fn set_up_oak(lines: [Str]) {
  send_all("ann", [
    "FACT families 2030-12-31 900",
    `LONG about mission,history We began in a garage, and now feed {families} families.`,
    `SHORT about mission We feed {families} families.`,
    "SHORT van programs Fresh Wheels is our van.",
    `SHORT results outcomes Fresh Wheels reached {families} homes.`,
    "NEEDS results van",
    "NEW oak",
  ])
  send_all("ann", lines)
}

// The second answer has no room for the introduction that it needs.
pub const tight_answer: List<Str> = [
  "QUESTION 1 100 programs What do you do?",
  "QUESTION 2 5 outcomes What came of it?",
]

// No passage is on the second answer's budget.
pub const budget_gap: List<Str> = [
  "QUESTION 1 10 mission,history Who are you?",
  "QUESTION 2 20 outcomes,budget What will you do?",
]

pub const budget_gap_draft = """
  QUESTION 1 10 mission,history Who are you?
  ANSWER 1 We began in a garage, and now feed 900 families.
  USES 1 about/long
  WORDS 1 10 of 10
  QUESTION 2 20 outcomes,budget What will you do?
  ANSWER 2 Fresh Wheels is our van. Fresh Wheels reached 900 homes.
  USES 2 van/short results/short
  WORDS 2 10 of 20
  UNCOVERED 2 budget
  CITES families 2030-12-31 900
  """

pub const budget_gap_ready =
  "ASK ready with 2 answers, 1 topic uncovered. WRITE a replacement, or RELEASE?"

pub const budget_gap_release = """
  QUESTION 1 10 mission,history Who are you?
  ANSWER 1 We began in a garage, and now feed 900 families.
  WORDS 1 10 of 10
  QUESTION 2 20 outcomes,budget What will you do?
  ANSWER 2 Fresh Wheels is our van. Fresh Wheels reached 900 homes.
  WORDS 2 10 of 20
  UNCOVERED 2 budget
  CITES families 2030-12-31 900
  OK released 2027-03-01: 2 answers, 1 topic uncovered
  """
