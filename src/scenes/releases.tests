// Releasing the reviewed text, and keeping it.
import server/scenarios { close, day, move_clock, set_disk_fault, wait, write_bytes }
import ../main {
  cut_power_and_restart, ending, race, review_and_release, send, send_all, token_of, with_server,
}
import ./food_bank { budget_gap, budget_gap_ready, budget_gap_release, set_up_oak, tight_answer }

with scenarios

// ## What's released

test "a fact that goes stale during a review stops the release" {
  with_server(() => {
    set_up_oak(budget_gap + ["FACT families 2027-03-01 900"])
    expect send("ann", "REVIEW").ends_with(budget_gap_ready)
    move_clock(day)
    expect send("ann", "RELEASE") == "ERR stale families is out of date; REVIEW the draft again"
  })
}

test "a release that races with a new fact is the reviewed text, or is refused" {
  with_server(() => {
    set_up_oak(budget_gap)
    expect send("ann", "REVIEW").ends_with(budget_gap_ready)

    endings = race("RELEASE", "FACT families 2030-12-31 far more than 900")
    expect endings is ("OK released" | "ERR changed", "OK saved")
    text = send("ann", "TEXT")
    expect if endings.0 == "OK released" {
      text == budget_gap_release
    } else {
      ending(text) == "ERR order"
    }
  })
}

test "two writers can't both release an application" {
  with_server(() => {
    set_up_oak(budget_gap)
    for writer in ["ann", "bo"] {
      expect send(writer, "OPEN oak\nREVIEW").ends_with(budget_gap_ready)
    }

    expect race("RELEASE", "RELEASE") is ("OK released", "ERR released")
      | ("ERR released", "OK released")
  })
}

test "a new application has no release, whatever it's called" {
  with_server(() => {
    set_up_oak([
      "QUESTION 2 20 programs,budget What will you do?",
      `WRITE 2 budget We feed {families}.`,
    ])
    review_and_release()
    send_all("ann", ["FACT families 2020-01-01 900", "NEW oak-again"])
    expect ending(send("ann", "TEXT")) == "ERR order"
    expect send("ann", "APPLICATIONS") == """
      APPLICATION oak questions=1 released=2027-03-01
      APPLICATION oak-again questions=0
      OK 2 applications
      """
  })
}

// ## What's kept

test "released text outlasts new facts, new passages, time and a power failure" {
  with_server(() => {
    set_up_oak(budget_gap)
    expect send("ann", "REVIEW\nRELEASE").ends_with(budget_gap_release)
    send_all("bo", ["FACT families 2028-06-30 5", "RETIRE about"])
    for command in ["DRAFT", "REVIEW", "DROP 1", "WRITE 2 budget Less.", "QUESTION 3 9 need Why?"] {
      expect send("ann", command) == "ERR released oak was released on 2027-03-01"
    }

    move_clock(day * 2_000)  // By now, the release's fact is out of date.
    cut_power_and_restart()
    expect send("bo", "OPEN oak\nTEXT") == "OK oak is open\n{budget_gap_release}"
    expect send("bo", "APPLICATIONS")
      == "APPLICATION oak questions=2 released=2027-03-01\nOK 1 application"
    expect send("bo", "DISCARD oak") == "OK removed"
  })
}

test "a released application refuses every edit as released, unless it mentions an unknown fact" {
  with_server(() => {
    set_up_oak(tight_answer)
    review_and_release()
    expect send("ann", `WRITE 1 programs We have {staff}.`) == "ERR missing there's no fact staff"
    for command in [
      "WRITE 1 need Mine.",
      "WRITE 9 programs Mine.",
      "ERASE 9",
      "DROP 9",
      "PIN 1 bus",
    ] {
      expect ending(send("ann", command)) == "ERR released"
    }
  })
}

test "a release isn't shown until it's on disk, and gets there even if its writer leaves" {
  with_server(() => {
    set_up_oak(budget_gap)
    for writer in ["ann", "bo"] {
      expect send(writer, "OPEN oak\nREVIEW").ends_with(budget_gap_ready)
    }

    set_disk_fault(:slow(2s))
    expect write_bytes("ann", "RELEASE\n", 100ms).bytes().is_empty()
    close("ann")

    expect send("bo", "TEXT") == "ERR order first REVIEW and RELEASE it"
    expect send("bo", "RELEASE") == "ERR released oak was released on 2027-03-01"
    expect send("bo", "TEXT") == budget_gap_release
  })
}

test "whatever fails, a release is saved whole or not at all, and a confirmed one is kept" {
  with_server(() => {
    set_up_oak(budget_gap)
    expect send("ann", "REVIEW").ends_with(budget_gap_ready)
    response = simulate(() => send("ann", "RELEASE"))
    wait(10s)  // If Ann was cut off, her release may still be on its way to a slow disk.

    text = send("later", "HELLO {token_of("ann")}\nOPEN oak\nTEXT")
    if not text.ends_with(budget_gap_release) {
      expect ending(text) == "ERR order" and not response.contains("ANSWER")
      expect send("later", "REVIEW\nRELEASE").ends_with(budget_gap_release)
    }
  })
}
