// Choosing passages with PIN, BAR, FREE and SPARE.
import server/scenarios
import ../main { cut_power_and_restart, drafted, ending, race, send, send_all, with_server }
import ./food_bank { set_up_oak, tight_answer }

with scenarios

const oak_questions: List<Str> = [
  "QUESTION 1 12 mission Who are you?",
  "QUESTION 2 15 programs What do you do for older adults?",
]

// The draft has the van, though the funder asks about older adults.
const older_adults: List<Str> = [
  "SHORT seniors programs We bring hot meals to older adults.",
  "SHORT thanks closing Thank you.",
] + oak_questions

test "with no pin or bar, the draft takes the briefest passage on a topic" {
  with_server(() => {
    set_up_oak(older_adults)
    expect drafted("USES") == ["USES 1 about/long", "USES 2 van/short"]
  })
}

// ## Bars

test "a bar keeps a passage out of one application, and outlasts it" {
  with_server(() => {
    set_up_oak(older_adults)
    expect send("ann", "BAR van") == "OK saved"
    expect drafted("USES") == ["USES 1 about/long", "USES 2 seniors/short"]
    expect send("ann", "BAR seniors") == "OK saved"
    expect drafted("UNCOVERED") == ["UNCOVERED 2 programs"]
    expect send("ann", "SPARE 2") == "OK 15 words left"
    expect send("ann", "QUESTIONS").ends_with("adults?\nBAR seniors\nBAR van\nOK 2 questions")

    expect send("ann", "RETIRE seniors") == "OK removed"
    send_all("ann", ["SHORT seniors programs We bring hot meals to older adults."])
    expect drafted("UNCOVERED") == ["UNCOVERED 2 programs"]
    send_all("ann", ["NEW pine"] + oak_questions)
    expect drafted("USES") == ["USES 1 about/long", "USES 2 van/short"]
  })
}

test "a barred passage isn't even an introduction, until it's freed" {
  with_server(() => {
    set_up_oak(older_adults)
    send_all("ann", ["QUESTION 2 15 outcomes What came of it?", "BAR van"])
    expect drafted("USES UNCOVERED") == ["USES 1 about/long", "UNCOVERED 2 outcomes"]
    expect send("ann", "FREE van") == "OK removed"
    expect drafted("USES") == ["USES 1 about/long", "USES 2 van/short results/short"]
  })
}

test "a bar can be freed after its passage has gone" {
  with_server(() => {
    set_up_oak(older_adults)
    send_all("ann", ["BAR thanks", "RETIRE thanks"])
    expect send("ann", "BAR thanks") == "ERR missing there's no passage thanks"
    expect send("ann", "FREE thanks") == "OK removed"
    expect send("ann", "FREE thanks") == "ERR missing thanks has no pin or bar"
  })
}

test "a colleague's bar stops a release, even if the text would be the same" {
  with_server(() => {
    set_up_oak(older_adults)
    expect ending(send("ann", "REVIEW")) == "ASK ready"
    send_all("bo", ["OPEN oak", "BAR thanks"])
    expect ending(send("ann", "RELEASE")) == "ERR changed"
    expect ending(send("ann", "REVIEW")) == "ASK ready"
    expect send("ann", "SPARE 2") == "SPARE seniors/short 7 programs\nOK 10 words left"
    expect ending(send("ann", "RELEASE")) == "OK released"
  })
}

test "a release that races with a bar doesn't have the barred passage" {
  with_server(() => {
    set_up_oak(older_adults)
    send_all("bo", ["OPEN oak"])
    expect ending(send("ann", "REVIEW")) == "ASK ready"
    expect race("RELEASE", "BAR van") is ("OK released", "ERR released")
      | ("ERR changed", "OK saved")
  })
}

// ## Pins

test "a pin takes the place of the draft's own choice, or joins it" {
  with_server(() => {
    set_up_oak(older_adults)
    expect send("ann", "SPARE 2") == "SPARE seniors/short 7 programs\nOK 10 words left"
    expect send("ann", "PIN 2 seniors") == "OK saved"
    expect send("ann", "DRAFT").contains("\nUSES 2 seniors/short\nWORDS 2 7 of 15\n")
    expect send("ann", "SPARE 2") == "SPARE van/short 5 programs\nOK 8 words left"
    send_all("ann", ["PIN 2 van"])
    expect send("ann", "DRAFT").contains("\nUSES 2 seniors/short van/short\nWORDS 2 12 of 15\n")
  })
}

test "pins stay though they add no topic, come before the handwriting, and are saved" {
  with_server(() => {
    set_up_oak(older_adults)
    send_all("ann", ["PIN 1 thanks", "PIN 1 about/short", "WRITE 1 mission We end hunger."])
    draft = send("ann", "DRAFT")
    expect draft.contains("\nANSWER 1 We feed 900 families. Thank you. We end hunger.\n")
    questions = """
      QUESTION 1 12 mission Who are you?
      WRITE 1 mission We end hunger.
      PIN 1 about/short
      PIN 1 thanks
      QUESTION 2 15 programs What do you do for older adults?
      OK 2 questions
      """
    expect send("ann", "QUESTIONS") == questions

    cut_power_and_restart()
    send_all("ann", ["OPEN oak"])
    expect send("ann", "DRAFT") == draft and send("ann", "QUESTIONS") == questions
    send_all("ann", ["FREE about"])
    expect drafted("ANSWER")[0] == "ANSWER 1 Thank you. We end hunger."
    expect send("ann", "SPARE 1")
      == "SPARE about/long 10 mission,history\nSPARE about/short 4 mission\nOK 7 words left"
  })
}

const results_first: List<Text> = [
  "ANSWER 1 Fresh Wheels is our van. Fresh Wheels reached 900 homes.",
  "USES 1 van/short results/short",
  "UNCOVERED 1 mission",
  "ANSWER 2 We bring hot meals to older adults.",
  "USES 2 seniors/short",
]

test "a pin brings its introduction, in its own answer or an earlier one" {
  with_server(() => {
    set_up_oak(older_adults)
    send_all("ann", ["PIN 1 results"])
    expect drafted("ANSWER USES UNPLACED UNCOVERED") == results_first
    send_all("ann", [
      "PIN 2 results",
      "QUESTION 1 12 mission,programs Who are you?",
      "QUESTION 2 5 outcomes What came of it?",
    ])
    expect drafted("USES UNPLACED UNCOVERED")
      == ["USES 1 about/short van/short", "USES 2 results/short"]
  })
}

test "a review stops at a pin whose introduction is late or barred, until that's settled" {
  with_server(() => {
    set_up_oak(older_adults)
    send_all("ann", ["PIN 1 results", "PIN 2 van"])
    late = "UNPLACED 1 results it needs van, which is pinned too late, to answer 2"
    asked = "ASK pin results isn't placed. PIN it another way, FREE it, or make room?"
    expect drafted("USES UNPLACED") == ["USES 1 about/long", late, "USES 2 van/short"]
    expect send("ann", "REVIEW") == "{late}\n{asked}"
    expect ending(send("ann", "RELEASE")) == "ERR order"
    expect send("ann", "BAR van") == "UNPLACED 1 results it needs van, which is barred\n{asked}"

    review = send("ann", "FREE van")
    expect ending(review) == "ASK ready"
      and results_first.all(line => review.contains("\n{line}\n"))
    expect ending(send("ann", "RELEASE")) == "OK released"
    for command in [
      "FREE results", "FREE van", "PIN 1 van", "PIN 3 bus", "BAR van", "BAR bus", "SPARE 1",
      "SPARE 3",
    ] {
      expect ending(send("ann", command)) == "ERR released"
    }

    expect send("ann", "RETIRE results") == "OK removed"
    expect send("ann", "QUESTIONS").contains("\nPIN 1 results\n")
  })
}

test "a fixed version that a fact has outgrown is named, and isn't swapped for the other" {
  with_server(() => {
    set_up_oak(older_adults)
    send_all("ann", ["PIN 1 about/long", "FACT families 2020-01-01 900"])
    expect send("ann", "REVIEW").contains("\nASK fact families ")
    review = send("ann", "REPLACE 2030-12-31 very nearly 1,000")
    expect ending(review) == "ASK ready" and review.contains("\nWORDS 1 12 of 12\n")

    send_all("ann", ["FACT families 2030-12-31 a little over 1,000"])
    expect send("ann", "DRAFT").contains(
      "\nWORDS 1 0 of 12\nUNPLACED 1 about no room was found for it\nUNCOVERED 1 mission\n"
    )
    expect send("ann", "REVIEW").contains("\nASK pin about ")
    settled = send("ann", "PIN 1 about")
    expect ending(settled) == "ASK ready"
      and settled.contains("\nUSES 1 about/short\nWORDS 1 7 of 12\n")
  })
}

test "a pin needs its question, passage and version, and goes only with its question" {
  with_server(() => {
    set_up_oak(older_adults)
    for command in ["PIN 3 van", "PIN 2 bus", "PIN 2 van/long", "BAR bus", "FREE van", "SPARE 3"] {
      expect ending(send("ann", command)) == "ERR missing"
    }

    for command in [
      "PIN 2 van/tiny", "PIN 2 van/", "PIN 2 /short", "PIN 2 van/short/", "BAR van/short",
    ] {
      expect ending(send("ann", command)) == "ERR bad"
    }

    send_all("ann", ["PIN 2 seniors"])
    expect send("ann", "RETIRE seniors") == "ERR used application oak pins seniors"
    send_all("ann", ["QUESTION 2 20 budget What will it cost?"])
    expect drafted("USES UNCOVERED")
      == ["USES 1 about/long", "USES 2 seniors/short", "UNCOVERED 2 budget"]
    send_all("ann", ["DROP 2"])
    expect send("ann", "RETIRE seniors") == "OK removed"
  })
}

test "a pin that races with RETIRE or DROP is never left without its passage or question" {
  with_server(() => {
    set_up_oak(older_adults)
    send_all("bo", ["OPEN oak"])
    if each(false, true) {
      expect race("PIN 2 seniors", "RETIRE seniors") is ("OK saved", "ERR used")
        | ("ERR missing", "OK removed")
    } else {
      expect race("PIN 2 seniors", "DROP 2") is ("OK saved" | "ERR missing", "OK removed")
      expect send("ann", "FREE seniors") == "ERR missing seniors has no pin or bar"
    }
  })
}

// ## SPARE

test "SPARE lists what wouldn't fit, and counts no words left in an overlong answer" {
  with_server(() => {
    set_up_oak(older_adults)
    send_all("ann", ["WRITE 2 programs We cook meals.", "QUESTION 2 2 programs What?"])
    expect send("ann", "SPARE 2")
      == "SPARE seniors/short 7 programs\nSPARE van/short 5 programs\nOK 0 words left"
    expect send("ann", "NEW elm\nSPARE 1") == "OK elm is open\nERR missing there's no question 1"
  })
}

test "SPARE drafts afresh, and leaves the draft under review to be released" {
  with_server(() => {
    set_up_oak(tight_answer)
    expect ending(send("ann", "REVIEW")) == "ASK ready"
    send_all("bo", ["SHORT bus programs We drive.", "SHORT meals outcomes People ate."])
    expect send("ann", "SPARE 1") == "SPARE van/short 5 programs\nOK 98 words left"

    release = send("ann", "RELEASE")
    expect ending(release) == "OK released"
    expect release.contains("\nANSWER 1 Fresh Wheels is our van.\n")
    expect release.contains("\nANSWER 2 Fresh Wheels reached 900 homes.\n")
  })
}
