// A review's questions, and what ends it. pins.tests has its question about a pin.
import server/scenarios
import ../main { ending, race, send, send_all, with_server }
import ./food_bank {
  budget_gap, budget_gap_draft, budget_gap_ready, budget_gap_release, set_up_oak, tight_answer,
}

with scenarios

// ## Stale facts

test "a review stops at a stale fact until it's confirmed, and then releases" {
  with_server(() => {
    set_up_oak(budget_gap + ["FACT families 2027-02-28 900"])
    expect send("ann", "RELEASE") == "ERR order first finish a REVIEW"
    expect send("ann", "KEEP 2030-12-31") == "ERR order no REVIEW is asking about a fact"
    expect send("ann", "REVIEW") == """
      STALE families 2027-02-28 900
      ASK fact families is out of date. KEEP good-through, or REPLACE good-through value?
      """
    expect send("ann", "RELEASE") == "ERR order first finish a REVIEW"
    expect send("ann", "KEEP 2027-02-28") == "ERR stale 2027-02-28 has already passed"
    expect send("ann", "KEEP 2030-12-31") == "{budget_gap_draft}\n{budget_gap_ready}"
    expect send("ann", "TEXT") == "ERR order first REVIEW and RELEASE it"
    expect send("ann", "RELEASE") == budget_gap_release
  })
}

test "a review asks about each stale fact, and then about handwriting that no longer fits" {
  with_server(() => {
    set_up_oak(budget_gap + ["FACT families 2027-02-28 900"])
    send_all("ann", [
      "FACT staff 2026-12-31 six",
      `WRITE 1 mission,history Our {staff} staff have always fed all of {families} families.`,
    ])
    expect send("ann", "REVIEW").starts_with("STALE staff ")
    expect send("ann", "KEEP 2027-03-01").starts_with("STALE families ")
    expect send("ann", "REPLACE 2027-12-31 over 1,000")
      .ends_with("\nASK answer 1 has 11 words of 10. WRITE it again, or ERASE it?")
    expect ending(send("ann", "RELEASE")) == "ERR order"
    expect send("ann", `WRITE 1 mission,history We always fed {families}.`)
      .ends_with(budget_gap_ready)

    expect send("ann", "RELEASE").lines().filter(line => line.starts_with("ANSWER")) == [
      "ANSWER 1 We always fed over 1,000.",
      "ANSWER 2 Fresh Wheels is our van. Fresh Wheels reached over 1,000 homes.",
    ]
    expect send("bo", "FACTS").starts_with("FACT families 2027-12-31 over 1,000\n")
  })
}

test "a typo in REPLACE is corrected by FACT and another review, and not by a second REPLACE" {
  with_server(() => {
    set_up_oak(tight_answer)
    expect ending(send("ann", "FACT families 2020-01-01 900\nREVIEW")) == "ASK fact"
    expect ending(send("ann", "REPLACE 2030-12-31 1,20")) == "ASK ready"
    expect ending(send("ann", "REPLACE 2030-12-31 1,200")) == "ERR order"
    expect send("ann", "FACT families 2030-12-31 1,200") == "OK saved"
    expect ending(send("ann", "RELEASE")) == "ERR changed"
    expect ending(send("ann", "REVIEW")) == "ASK ready"
    expect send("ann", "RELEASE").contains("\nANSWER 2 Fresh Wheels reached 1,200 homes.\n")
  })
}

test "of two writers who answer about the same fact at once, the second is told that it changed" {
  with_server(() => {
    set_up_oak(budget_gap + ["FACT families 2027-02-28 900"])
    for writer in ["ann", "bo"] {
      expect ending(send(writer, "OPEN oak\nREVIEW")) == "ASK fact"
    }

    endings = race("KEEP 2030-12-31", "REPLACE 2030-12-31 950")
    expect endings is ("ASK ready", "ERR changed") | ("ERR changed", "ASK ready")
    value = if endings.0 == "ASK ready" { 900 } else { 950 }
    expect send("ann", "FACTS") == "FACT families 2030-12-31 {value}\nOK 1 fact"
  })
}

// ## Overlong answers

test "a review shows all the texts of an overlong answer, and goes on when one is erased" {
  with_server(() => {
    set_up_oak([
      "QUESTION 2 8 programs,budget,staff What will you do?",
      `WRITE 2 budget We feed {families}.`,
      `WRITE 2 staff Two drivers serve {families}.`,
      "FACT families 2030-12-31 well over 900",
    ])
    expect send("ann", "REVIEW") == """
      QUESTION 2 8 programs,budget,staff What will you do?
      WRITE 2 budget We feed \{families}.
      WRITE 2 staff Two drivers serve \{families}.
      ASK answer 2 has 11 words of 8. WRITE it again, or ERASE it?
      """
    expect send("ann", "ERASE 2 staff") == """
      QUESTION 2 8 programs,budget,staff What will you do?
      ANSWER 2 We feed well over 900.
      USES 2 handwritten
      WORDS 2 5 of 8
      UNCOVERED 2 programs,staff
      CITES families 2030-12-31 well over 900
      ASK ready with 1 answer, 2 topics uncovered. WRITE a replacement, or RELEASE?
      """

    send_all("ann", ["RETIRE about", "RETIRE results"])
    expect send("ann", "FORGET families") == "ERR used application oak mentions families"
  })
}

// ## What ends a review

test "another draft or application ends the review" {
  with_server(() => {
    set_up_oak(budget_gap)
    for command in ["DRAFT", "OPEN oak", "NEW elm"] {
      expect send("ann", "REVIEW").ends_with(budget_gap_ready)
      expect ending(send("ann", "{command}\nRELEASE")) == "ERR order"
    }
  })
}

test "QUESTION and DROP leave a review where it was, so it can release once they're undone" {
  with_server(() => {
    set_up_oak(tight_answer)
    expect ending(send("ann", "REVIEW")) == "ASK ready"
    (command, response) =
      each(("QUESTION 2 6 outcomes What came of it?", "OK saved"), ("DROP 2", "OK removed"))
    expect send("ann", command) == response
    expect ending(send("ann", "RELEASE")) == "ERR changed"
    expect send("ann", "QUESTION 2 5 outcomes What came of it?") == "OK saved"
    expect ending(send("ann", "RELEASE")) == "OK released"
  })
}
