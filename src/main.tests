// These tests run the real main on a simulated network, disk and clock. Each begins on 2027-03-01.
import random
import tasks
import server/scenarios {
  close, day, move_clock, power_loss, set_disk_fault, start, wait, write_bytes,
}
import ./model { Model }
import ./scenes/food_bank {
  budget_gap, budget_gap_draft, budget_gap_ready, budget_gap_release, set_up_oak, tight_answer,
}

with scenarios

pub fn with_server(scene: fn()) {
  tokens = "TOKENS=ann:{token_of("ann")},bo:{token_of("bo")}"
  scenarios.run(main, settings: ["--listen", "127.0.0.1:8090", tokens], () => {
    sign_in()
    scene()
  })
}

pub fn token_of(writer: Str) -> Text { "a-token-for-testing-{writer}" }

// Opens a connection for each of the two writers.
fn sign_in() {
  for writer in ["ann", "bo"] {
    expect send(writer, "HELLO {token_of(writer)}") == "OK hello {writer}; HELP lists the commands"
  }
}

fn reconnect() {
  for writer in ["ann", "bo"] { close(writer) }
  sign_in()
}

pub fn cut_power_and_restart() {
  power_loss()
  start([])
  reconnect()
}

// Sends lines on the writer's connection, and returns the replies.
pub fn send(writer: Str, lines: Str) -> Text {
  write_bytes(writer, "{lines}\n", 10s).bytes().utf8_lossy().trim_end()
}

// Sends commands that all have to succeed.
pub fn send_all(writer: Str, commands: [Str]) {
  for command in commands { expect send(writer, command).starts_with("OK ") }
}

// Sends a command from each writer at once, in many orders. Returns how each reply ended, as the
// first two words of its last line.
pub fn race(from_ann: Str, from_bo: Str) -> (Text, Text) {
  simulate(only: [], () => {
    tasks.all(() => ending(send("ann", from_ann)), () => ending(send("bo", from_bo)))
  })
}

pub fn ending(response: Str) -> Text {
  (response.lines().last() else "").words().list().first_items(2).join(" ")
}

// The lines of Ann's draft that begin with any of these words.
pub fn drafted(keywords: Str) -> List<Text> {
  send("ann", "DRAFT")
    .lines()
    .filter(line => keywords.words().has(line.cut(' ').0))
    .map(line => copy line)
}

pub fn review_and_release() {
  expect ending(send("ann", "REVIEW\nRELEASE")) == "OK released"
}

// ## Drafts

test "a draft shows each answer, where it came from and what it misses" {
  with_server(() => {
    set_up_oak(budget_gap)
    expect send("ann", "DRAFT") == "{budget_gap_draft}\nOK draft: 2 answers, 1 topic uncovered"
    expect send("ann", "NEW elm\nDRAFT") == "OK elm is open\nERR order first enter a QUESTION"
  })
}

test "a fact that grows changes everywhere, and the answers are fitted again" {
  with_server(() => {
    set_up_oak(budget_gap)
    send_all("bo", ["FACT families 2027-01-31 over 1,000"])
    expect send("ann", "DRAFT") == """
      QUESTION 1 10 mission,history Who are you?
      ANSWER 1 We feed over 1,000 families.
      USES 1 about/short
      WORDS 1 5 of 10
      UNCOVERED 1 history
      QUESTION 2 20 outcomes,budget What will you do?
      ANSWER 2 Fresh Wheels is our van. Fresh Wheels reached over 1,000 homes.
      USES 2 van/short results/short
      WORDS 2 11 of 20
      UNCOVERED 2 budget
      STALE families 2027-01-31 over 1,000
      OK draft: 2 answers, 2 topics uncovered
      """
  })
}

// ## Review and release

test "a review stops at a stale fact until it's confirmed, and then releases" {
  with_server(() => {
    set_up_oak(budget_gap + ["FACT families 2027-02-28 900"])
    expect send("ann", "RELEASE") == "ERR order first finish a REVIEW"
    expect send("ann", "KEEP 2030-12-31") == "ERR order no REVIEW is asking about a fact"
    expect send("ann", "REVIEW") == """
      STALE families 2027-02-28 900
      ASK fact families is out of date. KEEP good-through, or REPLACE good-through value?
      """
    expect send("ann", "RELEASE") == "ERR order first finish a REVIEW"
    expect send("ann", "KEEP 2027-02-28") == "ERR stale 2027-02-28 has already passed"
    expect send("ann", "KEEP 2030-12-31") == "{budget_gap_draft}\n{budget_gap_ready}"
    expect send("ann", "TEXT") == "ERR order first REVIEW and RELEASE it"
    expect send("ann", "RELEASE") == budget_gap_release
  })
}

test "a review asks about each stale fact, and then about handwriting that no longer fits" {
  with_server(() => {
    set_up_oak(budget_gap + ["FACT families 2027-02-28 900"])
    send_all("ann", [
      "FACT staff 2026-12-31 six",
      `WRITE 1 mission,history Our {staff} staff have always fed all of {families} families.`,
    ])
    expect send("ann", "REVIEW").starts_with("STALE staff ")
    expect send("ann", "KEEP 2027-03-01").starts_with("STALE families ")
    expect send("ann", "REPLACE 2027-12-31 over 1,000")
      .ends_with("\nASK answer 1 has 11 words of 10. WRITE it again, or ERASE it?")
    expect ending(send("ann", "RELEASE")) == "ERR order"
    expect send("ann", `WRITE 1 mission,history We always fed {families}.`)
      .ends_with(budget_gap_ready)

    expect send("ann", "RELEASE").lines().filter(line => line.starts_with("ANSWER")) == [
      "ANSWER 1 We always fed over 1,000.",
      "ANSWER 2 Fresh Wheels is our van. Fresh Wheels reached over 1,000 homes.",
    ]
    expect send("bo", "FACTS").starts_with("FACT families 2027-12-31 over 1,000\n")
  })
}

test "a review shows all the texts of an overlong answer, and goes on when one is erased" {
  with_server(() => {
    set_up_oak([
      "QUESTION 2 8 programs,budget,staff What will you do?",
      `WRITE 2 budget We feed {families}.`,
      `WRITE 2 staff Two drivers serve {families}.`,
      "FACT families 2030-12-31 well over 900",
    ])
    expect send("ann", "REVIEW") == """
      QUESTION 2 8 programs,budget,staff What will you do?
      WRITE 2 budget We feed \{families}.
      WRITE 2 staff Two drivers serve \{families}.
      ASK answer 2 has 11 words of 8. WRITE it again, or ERASE it?
      """
    expect send("ann", "ERASE 2 staff") == """
      QUESTION 2 8 programs,budget,staff What will you do?
      ANSWER 2 We feed well over 900.
      USES 2 handwritten
      WORDS 2 5 of 8
      UNCOVERED 2 programs,staff
      CITES families 2030-12-31 well over 900
      ASK ready with 1 answer, 2 topics uncovered. WRITE a replacement, or RELEASE?
      """

    send_all("ann", ["RETIRE about", "RETIRE results"])
    expect send("ann", "FORGET families") == "ERR used application oak mentions families"
  })
}

test "released text outlasts new facts, new passages, time and a power failure" {
  with_server(() => {
    set_up_oak(budget_gap)
    expect send("ann", "REVIEW\nRELEASE").ends_with(budget_gap_release)
    send_all("bo", ["FACT families 2028-06-30 5", "RETIRE about"])
    for command in ["DRAFT", "REVIEW", "DROP 1", "WRITE 2 budget Less.", "QUESTION 3 9 need Why?"] {
      expect send("ann", command) == "ERR released oak was released on 2027-03-01"
    }

    move_clock(day * 2_000)  // By now, the release's fact is out of date.
    cut_power_and_restart()
    expect send("bo", "OPEN oak\nTEXT") == "OK oak is open\n{budget_gap_release}"
    expect send("bo", "APPLICATIONS")
      == "APPLICATION oak questions=2 released=2027-03-01\nOK 1 application"
    expect send("bo", "DISCARD oak") == "OK removed"
  })
}

test "a new application has no release, whatever it's called" {
  with_server(() => {
    set_up_oak([
      "QUESTION 2 20 programs,budget What will you do?",
      `WRITE 2 budget We feed {families}.`,
    ])
    review_and_release()
    send_all("ann", ["FACT families 2020-01-01 900", "NEW oak-again"])
    expect ending(send("ann", "TEXT")) == "ERR order"
    expect send("ann", "APPLICATIONS") == """
      APPLICATION oak questions=1 released=2027-03-01
      APPLICATION oak-again questions=0
      OK 2 applications
      """
  })
}

test "a fact that goes stale during a review stops the release" {
  with_server(() => {
    set_up_oak(budget_gap + ["FACT families 2027-03-01 900"])
    expect send("ann", "REVIEW").ends_with(budget_gap_ready)
    move_clock(day)
    expect send("ann", "RELEASE") == "ERR stale families is out of date; REVIEW the draft again"
  })
}

test "another draft or application ends the review" {
  with_server(() => {
    set_up_oak(budget_gap)
    for command in ["DRAFT", "OPEN oak", "NEW elm"] {
      expect send("ann", "REVIEW").ends_with(budget_gap_ready)
      expect ending(send("ann", "{command}\nRELEASE")) == "ERR order"
    }
  })
}

test "two writers' random commands get the replies that a plain model predicts" (seed: u64) {
  set_time_limit(120s)
  with_server(() => {
    send_all("ann", ["NEW oak"])
    var expected = Model(seed), rng = random.new(~seed)
    for _ in 0..2 {
      for writer in ["ann", "bo"] { expected.open(writer, lines => send(writer, lines)) }
      for _ in 0..205 {
        writer = if rng.below(2) == 0 { "ann" } else { "bo" }
        expected.step(writer, lines => send(writer, lines))
        if rng.below(20) == 0 { move_clock(day) }
      }

      cut_power_and_restart()
    }
  })
}

// ## Pins and bars

test "a review that asks about a pin says if the search was cut short" {
  set_time_limit(120s)
  with_server(() => {
    set_up_oak(tight_answer)
    for at in 1..=11 { send_all("ann", ["SHORT p{at} need Hunger."]) }
    send_all("ann", ["NEW elm"])
    for number in 1..=12 { send_all("ann", ["QUESTION {number} 1 need Why?"]) }
    send_all("ann", ["PIN 1 van"])
    note = "NOTE the search was cut short, so another choice might cover more"
    expect drafted("NOTE") == [note]
    expect send("ann", "REVIEW")
      .starts_with("UNPLACED 1 van no room was found for it\n{note}\nASK pin van ")

    send_all("ann", ["OPEN oak", "PIN 2 results", "BAR van"])
    expect drafted("NOTE").is_empty()
    expect send("ann", "REVIEW")
      .starts_with("UNPLACED 2 results it needs van, which is barred\nASK pin results ")
  })
}

// ## Pasting a reply back

test "pasting a release to reuse its questions doesn't turn its facts back" {
  with_server(() => {
    set_up_oak(tight_answer)
    responses: List<Text> = [send("ann", "DRAFT"), send("ann", "REVIEW"), send("ann", "RELEASE")]
    send_all("ann", ["FACT families 2031-12-31 1,500"])
    text = send("ann", "TEXT")
    send_all("ann", ["NEW pine"])
    _ = send("ann", text)
    expect send("ann", "QUESTIONS").ends_with("\nOK 2 questions")
    expect send("ann", "FACTS") == "FACT families 2031-12-31 1,500\nOK 1 fact"

    cites = "CITES families 2030-12-31 900"
    expect ending(send("ann", cites)) == "ERR unknown"
    for response in responses + [text] {
      expect response.contains("\n{cites}\n") and not response.contains("\nFACT")
    }
  })
}

// ## Fine points that a change could disturb

test "a released application refuses every edit as released, unless it mentions an unknown fact" {
  with_server(() => {
    set_up_oak(tight_answer)
    review_and_release()
    expect send("ann", `WRITE 1 programs We have {staff}.`) == "ERR missing there's no fact staff"
    for command in [
      "WRITE 1 need Mine.",
      "WRITE 9 programs Mine.",
      "ERASE 9",
      "DROP 9",
      "PIN 1 bus",
    ] {
      expect ending(send("ann", command)) == "ERR released"
    }
  })
}

test "a typo in REPLACE is corrected by FACT and another review, and not by a second REPLACE" {
  with_server(() => {
    set_up_oak(tight_answer)
    expect ending(send("ann", "FACT families 2020-01-01 900\nREVIEW")) == "ASK fact"
    expect ending(send("ann", "REPLACE 2030-12-31 1,20")) == "ASK ready"
    expect ending(send("ann", "REPLACE 2030-12-31 1,200")) == "ERR order"
    expect send("ann", "FACT families 2030-12-31 1,200") == "OK saved"
    expect ending(send("ann", "RELEASE")) == "ERR changed"
    expect ending(send("ann", "REVIEW")) == "ASK ready"
    expect send("ann", "RELEASE").contains("\nANSWER 2 Fresh Wheels reached 1,200 homes.\n")
  })
}

test "QUESTION and DROP leave a review where it was, so it can release once they're undone" {
  with_server(() => {
    set_up_oak(tight_answer)
    expect ending(send("ann", "REVIEW")) == "ASK ready"
    (command, response) =
      each(("QUESTION 2 6 outcomes What came of it?", "OK saved"), ("DROP 2", "OK removed"))
    expect send("ann", command) == response
    expect ending(send("ann", "RELEASE")) == "ERR changed"
    expect send("ann", "QUESTION 2 5 outcomes What came of it?") == "OK saved"
    expect ending(send("ann", "RELEASE")) == "OK released"
  })
}

test "a review that's ready says if the search was cut short, and its release doesn't" {
  set_time_limit(120s)
  with_server(() => {
    set_up_oak(tight_answer)
    for at in 1..=11 { send_all("ann", ["SHORT p{at} need Hunger."]) }
    send_all("ann", ["NEW elm"])
    for number in 1..=12 { send_all("ann", ["QUESTION {number} 1 need Why?"]) }
    expect send("ann", "REVIEW").ends_with("""
      UNCOVERED 12 need
      NOTE the search was cut short, so another choice might cover more
      ASK ready with 12 answers, 1 topic uncovered. WRITE a replacement, or RELEASE?
      """)

    release = send("ann", "RELEASE")
    expect release.contains("\nUNCOVERED 12 need\n") and not release.contains("NOTE")
  })
}

// ## Races and failures

test "of two writers who answer about the same fact at once, the second is told that it changed" {
  with_server(() => {
    set_up_oak(budget_gap + ["FACT families 2027-02-28 900"])
    for writer in ["ann", "bo"] {
      expect ending(send(writer, "OPEN oak\nREVIEW")) == "ASK fact"
    }

    endings = race("KEEP 2030-12-31", "REPLACE 2030-12-31 950")
    expect endings is ("ASK ready", "ERR changed") | ("ERR changed", "ASK ready")
    value = if endings.0 == "ASK ready" { 900 } else { 950 }
    expect send("ann", "FACTS") == "FACT families 2030-12-31 {value}\nOK 1 fact"
  })
}

test "a release that races with a new fact is the reviewed text, or is refused" {
  with_server(() => {
    set_up_oak(budget_gap)
    expect send("ann", "REVIEW").ends_with(budget_gap_ready)

    endings = race("RELEASE", "FACT families 2030-12-31 far more than 900")
    expect endings is ("OK released" | "ERR changed", "OK saved")
    text = send("ann", "TEXT")
    expect if endings.0 == "OK released" {
      text == budget_gap_release
    } else {
      ending(text) == "ERR order"
    }
  })
}

test "two writers can't both release an application" {
  with_server(() => {
    set_up_oak(budget_gap)
    for writer in ["ann", "bo"] {
      expect send(writer, "OPEN oak\nREVIEW").ends_with(budget_gap_ready)
    }

    expect race("RELEASE", "RELEASE") is ("OK released", "ERR released")
      | ("ERR released", "OK released")
  })
}

test "a release isn't shown until it's on disk, and gets there even if its writer leaves" {
  with_server(() => {
    set_up_oak(budget_gap)
    for writer in ["ann", "bo"] {
      expect send(writer, "OPEN oak\nREVIEW").ends_with(budget_gap_ready)
    }

    set_disk_fault(:slow(2s))
    expect write_bytes("ann", "RELEASE\n", 100ms).bytes().is_empty()
    close("ann")

    expect send("bo", "TEXT") == "ERR order first REVIEW and RELEASE it"
    expect send("bo", "RELEASE") == "ERR released oak was released on 2027-03-01"
    expect send("bo", "TEXT") == budget_gap_release
  })
}

test "whatever fails, a release is saved whole or not at all, and a confirmed one is kept" {
  with_server(() => {
    set_up_oak(budget_gap)
    expect send("ann", "REVIEW").ends_with(budget_gap_ready)
    response = simulate(() => send("ann", "RELEASE"))
    wait(10s)  // If Ann was cut off, her release may still be on its way to a slow disk.

    text = send("later", "HELLO {token_of("ann")}\nOPEN oak\nTEXT")
    if not text.ends_with(budget_gap_release) {
      expect ending(text) == "ERR order" and not response.contains("ANSWER")
      expect send("later", "REVIEW\nRELEASE").ends_with(budget_gap_release)
    }
  })
}
