// Starting an application from an earlier one.
import server/scenarios { set_disk_fault, wait }
import ../main {
  cut_power_and_restart, drafted, ending, race, review_and_release, send, send_all, token_of,
  with_server,
}
import ./food_bank { set_up_oak, tight_answer }

with scenarios

// It has handwriting, a pin and a bar.
const original: List<Str> = [
  "FACT amount 2030-12-31 $5,000",
  "SHORT seniors programs We bring hot meals to older adults.",
  "QUESTION 1 12 mission Who are you?",
  "QUESTION 2 15 programs,budget What will you do?",
  `WRITE 2 budget We ask for {amount}.`,
  "PIN 1 about/short",
  "BAR van",
]

const original_questions = """
  QUESTION 1 12 mission Who are you?
  PIN 1 about/short
  QUESTION 2 15 programs,budget What will you do?
  WRITE 2 budget We ask for \{amount}.
  BAR van
  OK 2 questions
  """

// ## What a copy has

test "a copy has its original's questions, handwriting, pins and bars, and is saved" {
  with_server(() => {
    set_up_oak(original)
    expect drafted("ANSWER") == [
      "ANSWER 1 We feed 900 families.",
      "ANSWER 2 We bring hot meals to older adults. We ask for $5,000.",
    ]
    draft = send("ann", "DRAFT")
    expect send("ann", "COPY oak pine") == "OK pine is open"
    expect send("ann", "QUESTIONS") == original_questions and send("ann", "DRAFT") == draft

    cut_power_and_restart()
    send_all("ann", ["OPEN pine"])
    expect send("ann", "QUESTIONS") == original_questions and send("ann", "DRAFT") == draft
  })
}

test "a copy of a released application has today's facts, and needs a review of its own" {
  with_server(() => {
    set_up_oak(original)
    review_and_release()
    send_all("ann", ["FACT amount 2030-12-31 $8,000"])
    expect send("bo", "COPY oak oak-2028") == "OK oak-2028 is open"
    for command in ["TEXT", "RELEASE"] { expect ending(send("bo", command)) == "ERR order" }

    review = send("bo", "REVIEW")
    expect ending(review) == "ASK ready" and review.contains(" We ask for $8,000.\nUSES 2 ")
    expect ending(send("bo", "RELEASE")) == "OK released"
    expect send("bo", "OPEN oak\nTEXT").contains(" We ask for $5,000.\n")
  })
}

test "editing or discarding a copy or its original leaves the other alone" {
  with_server(() => {
    set_up_oak(original)
    edits: List<Str> = ["DROP 1", "ERASE 2", "FREE van"]
    send_all("ann", ["COPY oak pine"] + edits)
    expect drafted("ANSWER UNCOVERED")
      == ["ANSWER 2 Fresh Wheels is our van.", "UNCOVERED 2 budget"]
    expect send("ann", "OPEN oak\nQUESTIONS") == "OK oak is open\n{original_questions}"

    send_all("ann", ["COPY oak elm"])
    send_all("bo", ["OPEN oak"] + edits)
    expect send("ann", "QUESTIONS") == original_questions
    send_all("ann", ["DISCARD oak"])
    expect send("ann", "QUESTIONS") == original_questions
  })
}

test "whatever fails, a copy is saved whole or not at all, and a confirmed one is kept" {
  with_server(() => {
    set_up_oak(original)
    response = simulate(() => send("ann", "COPY oak pine"))
    wait(10s)  // If Ann was cut off, her copy may still be on its way to a slow disk.

    listed = send("later", "HELLO {token_of("ann")}\nOPEN pine\nQUESTIONS")
    if not listed.ends_with(original_questions) {
      expect listed.contains("\nERR missing ") and not response.starts_with("OK ")
    }

    expect send("later", "OPEN oak\nQUESTIONS") == "OK oak is open\n{original_questions}"
  })
}

// ## Reviewing a copy

test "COPY ends its writer's review, and not a colleague's" {
  with_server(() => {
    set_up_oak(original)
    expect ending(send("ann", "REVIEW")) == "ASK ready"
    expect ending(send("bo", "OPEN oak\nREVIEW")) == "ASK ready"
    send_all("ann", ["COPY oak pine"])
    expect ending(send("ann", "RELEASE")) == "ERR order"
    expect ending(send("bo", "RELEASE")) == "OK released"
    expect send("ann", "APPLICATIONS") == """
      APPLICATION oak questions=2 released=2027-03-01
      APPLICATION pine questions=2
      OK 2 applications
      """
  })
}

test "a copy's review asks about a fact that has gone stale since the original's release" {
  with_server(() => {
    set_up_oak(original)
    review_and_release()
    send_all("ann", ["FACT amount 2020-01-01 $5,000"])
    expect send("ann", "COPY oak pine") == "OK pine is open"
    expect send("ann", "REVIEW").contains("\nASK fact amount ")
    review = send("ann", "REPLACE 2030-12-31 nearly $9,000")
    expect ending(review) == "ASK ready" and review.contains("\nWORDS 2 12 of 15\n")
  })
}

test "a fact that's replaced in a copy's review changes in its unreleased original too" {
  with_server(() => {
    set_up_oak(tight_answer)
    send_all("ann", [
      "FACT amount 2020-01-01 $5,000",
      "QUESTION 3 9 budget How much?",
      `WRITE 3 budget We ask for {amount}.`,
      "COPY oak pine",
    ])
    expect send("ann", "REVIEW").contains("\nASK fact amount ")
    expect ending(send("ann", "REPLACE 2030-12-31 $50,000")) == "ASK ready"
    review = send("ann", "OPEN oak\nREVIEW")
    expect ending(review) == "ASK ready" and review.contains("\nANSWER 3 We ask for $50,000.\n")
  })
}

test "an overlong answer and an unplaced pin are copied, for the copy's review to ask about" {
  with_server(() => {
    set_up_oak(original)
    send_all("ann", ["QUESTION 1 1 mission Who?", "QUESTION 2 3 budget What?", "COPY oak pine"])
    expect ending(send("ann", "REVIEW")) == "ASK answer"
    expect ending(send("ann", "ERASE 2")) == "ASK pin"
  })
}

// ## Refusals

// Ann sends the line while oak is open, and oak is the only application.
fn expect_refused_copy(line: Str, refusal: Str) {
  listed = send("ann", "APPLICATIONS")
  expect listed.starts_with("APPLICATION oak ") and ending(listed) == "OK 1"
  _ = send("ann", "OPEN oak\nREVIEW")
  expect send("ann", line).starts_with(refusal)
  for command in ["RELEASE", "QUESTION 1 5 mission Why?"] {
    expect ending(send("ann", command)) == "ERR order"
  }

  expect send("ann", "APPLICATIONS") == listed
}

test "a COPY that's refused saves nothing, and leaves no application open" {
  with_server(() => {
    set_up_oak(original)
    expect_refused_copy("COPY elm pine", "ERR missing ")
    expect_refused_copy("COPY elm oak", "ERR missing ")
    expect_refused_copy("COPY oak oak", "ERR exists ")
    expect_refused_copy("COPY oak", "ERR usage COPY original name")
    expect_refused_copy("COPY oak pine fund", "ERR usage ")
    expect_refused_copy("COPY oak Pine", "ERR bad ")
    expect_refused_copy("copy oak pine", "ERR unknown ")
    set_disk_fault(:full)
    expect_refused_copy("COPY oak pine", "ERR down ")
  })
}

test "a released application isn't copied while a fact or a pinned version of its is gone" {
  with_server(() => {
    set_up_oak(original)
    review_and_release()
    send_all("ann", ["FORGET amount", "RETIRE about", "RETIRE results", "RETIRE van"])
    expect_refused_copy("COPY oak oak", "ERR exists ")

    for (lack, remedy) in [
      ("there's no fact amount", "FACT amount 2030-12-31 $8,000"),
      ("there's no passage about", "LONG about mission We began in a garage."),
      ("passage about has no short version", "SHORT about mission We feed people."),
    ] {
      expect_refused_copy("COPY oak pine", "ERR missing oak can't be copied, since {lack}")
      send_all("ann", [remedy])
    }

    // The barred passage is still gone.
    expect send("ann", "COPY oak pine\nQUESTIONS") == "OK pine is open\n{original_questions}"
    expect drafted("ANSWER")[0] == "ANSWER 1 We feed people."
    expect send("ann", "FORGET amount") == "ERR used application pine mentions amount"
    expect send("ann", "RETIRE about") == "ERR used application pine pins about"
  })
}

test "a copy that races with FORGET or RETIRE is never left without its fact or passage" {
  with_server(() => {
    set_up_oak(original)
    review_and_release()
    expect race("COPY oak pine", each("FORGET amount", "RETIRE about")) is ("OK pine", "ERR used")
      | ("ERR missing", "OK removed")
  })
}

test "of two writers who take one name at once, just one gets it" {
  with_server(() => {
    set_up_oak(original)
    listed = match race("COPY oak pine", "NEW pine") {
      ("OK pine", "ERR exists") => original_questions
      ("ERR exists", "OK pine") => "OK 0 questions"
      endings => panic("the replies were {endings}")
    }

    expect send("ann", "OPEN pine\nQUESTIONS") == "OK pine is open\n{listed}"
  })
}
