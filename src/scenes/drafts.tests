// What a draft shows, in any reply that has one.
import server/scenarios
import ../main { drafted, ending, send, send_all, with_server }
import ./food_bank { budget_gap, budget_gap_draft, set_up_oak, tight_answer }

with scenarios

test "a draft shows each answer, where it came from and what it misses" {
  with_server(() => {
    set_up_oak(budget_gap)
    expect send("ann", "DRAFT") == "{budget_gap_draft}\nOK draft: 2 answers, 1 topic uncovered"
    expect send("ann", "NEW elm\nDRAFT") == "OK elm is open\nERR order first enter a QUESTION"
  })
}

test "a fact that grows changes everywhere, and the answers are fitted again" {
  with_server(() => {
    set_up_oak(budget_gap)
    send_all("bo", ["FACT families 2027-01-31 over 1,000"])
    expect send("ann", "DRAFT") == """
      QUESTION 1 10 mission,history Who are you?
      ANSWER 1 We feed over 1,000 families.
      USES 1 about/short
      WORDS 1 5 of 10
      UNCOVERED 1 history
      QUESTION 2 20 outcomes,budget What will you do?
      ANSWER 2 Fresh Wheels is our van. Fresh Wheels reached over 1,000 homes.
      USES 2 van/short results/short
      WORDS 2 11 of 20
      UNCOVERED 2 budget
      STALE families 2027-01-31 over 1,000
      OK draft: 2 answers, 2 topics uncovered
      """
  })
}

test "pasting a release to reuse its questions doesn't turn its facts back" {
  with_server(() => {
    set_up_oak(tight_answer)
    responses: List<Text> = [send("ann", "DRAFT"), send("ann", "REVIEW"), send("ann", "RELEASE")]
    send_all("ann", ["FACT families 2031-12-31 1,500"])
    text = send("ann", "TEXT")
    send_all("ann", ["NEW pine"])
    _ = send("ann", text)
    expect send("ann", "QUESTIONS").ends_with("\nOK 2 questions")
    expect send("ann", "FACTS") == "FACT families 2031-12-31 1,500\nOK 1 fact"

    cites = "CITES families 2030-12-31 900"
    expect ending(send("ann", cites)) == "ERR unknown"
    for response in responses + [text] {
      expect response.contains("\n{cites}\n") and not response.contains("\nFACT")
    }
  })
}

// ## When the search is cut short

test "a review that asks about a pin says if the search was cut short" {
  set_time_limit(120s)
  with_server(() => {
    set_up_oak(tight_answer)
    for at in 1..=11 { send_all("ann", ["SHORT p{at} need Hunger."]) }
    send_all("ann", ["NEW elm"])
    for number in 1..=12 { send_all("ann", ["QUESTION {number} 1 need Why?"]) }
    send_all("ann", ["PIN 1 van"])
    note = "NOTE the search was cut short, so another choice might cover more"
    expect drafted("NOTE") == [note]
    expect send("ann", "REVIEW")
      .starts_with("UNPLACED 1 van no room was found for it\n{note}\nASK pin van ")

    send_all("ann", ["OPEN oak", "PIN 2 results", "BAR van"])
    expect drafted("NOTE").is_empty()
    expect send("ann", "REVIEW")
      .starts_with("UNPLACED 2 results it needs van, which is barred\nASK pin results ")
  })
}

test "a review that's ready says if the search was cut short, and its release doesn't" {
  set_time_limit(120s)
  with_server(() => {
    set_up_oak(tight_answer)
    for at in 1..=11 { send_all("ann", ["SHORT p{at} need Hunger."]) }
    send_all("ann", ["NEW elm"])
    for number in 1..=12 { send_all("ann", ["QUESTION {number} 1 need Why?"]) }
    expect send("ann", "REVIEW").ends_with("""
      UNCOVERED 12 need
      NOTE the search was cut short, so another choice might cover more
      ASK ready with 12 answers, 1 topic uncovered. WRITE a replacement, or RELEASE?
      """)

    release = send("ann", "RELEASE")
    expect release.contains("\nUNCOVERED 12 need\n") and not release.contains("NOTE")
  })
}
