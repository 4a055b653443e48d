// Saving facts and passages.
import random
import server/scenarios { set_disk_fault }
import ../main { cut_power_and_restart, ending, race, send, send_all, with_server }

with scenarios

// ## Facts

test "facts survive a power failure, and are stale after their last good day" {
  with_server(() => {
    expect send("ann", "FACT families 2027-02-28 1,240") == "OK saved"
    expect send("ann", "FACT budget 2027-03-01 $1.2 million") == "OK saved"
    cut_power_and_restart()
    expect send("bo", "FACTS") == """
      FACT budget 2027-03-01 $1.2 million
      STALE families 2027-02-28 1,240
      OK 2 facts
      """
  })
}

test "a change that can't be saved is reported, and isn't seen later" {
  with_server(() => {
    set_disk_fault(:full)
    expect send("ann", "FACT families 2027-06-30 1,240").starts_with("ERR down ")
    set_disk_fault(:ok)
    expect send("ann", "FACTS") == "OK 0 facts"
  })
}

test "a passage mentions only facts that exist" {
  with_server(() => {
    passage = `SHORT about history Founded in {founded}.`
    expect send("ann", passage) == "ERR missing there's no fact founded"
    send_all("ann", ["FACT founded 2099-12-31 1998", passage])
    expect send("ann", "FORGET founded") == "ERR used passage about mentions founded"

    send_all("ann", ["RETIRE about", "FORGET founded"])
    expect send("ann", "RETIRE about") == "ERR missing there's no passage about"
    expect send("ann", "FORGET founded") == "ERR missing there's no fact founded"
  })
}

test "a fact's value can't mention another fact" {
  with_server(() => {
    send_all("ann", ["FACT families 2099-12-31 900"])
    expect ending(send("ann", `FACT reach 2099-12-31 {families} families`)) == "ERR bad"
    expect send("ann", "FACTS") == "FACT families 2099-12-31 900\nOK 1 fact"
  })
}

test "whichever command brings a brace, no answer is released with one" (seed: u64) {
  set_time_limit(120s)
  with_server(() => {
    var rng = random.new(seed)
    parts = [`{n}`, `{m}`, `{`, `}`, "n", "word", "word", " "]
    send_all("ann", ["FACT n 2099-12-31 900", `SHORT a x {n}`, `SHORT b y {n}`])
    for round in 0..5 {
      send_all("ann", ["FACT m 2000-01-01 old", "NEW {round}", "QUESTION 1 999 x,y,z Well?"])
      send_all("ann", [`WRITE 1 z {m}`, `SHORT b y {m}`])
      expect ending(send("ann", "REVIEW")) == "ASK fact"
      for command in ["REPLACE 2099-12-31", "FACT n 2099-12-31", "LONG a x", "WRITE 1 z"] {
        text = List.filled_by(1 + rng.below(3), _ => parts[rng.below(parts.size)]).join("")
        was_refused = send("ann", "{command} w{text}").starts_with("ERR ")
        if not (text.has('{') or text.has('}')) { expect not was_refused }
      }

      release = send("ann", "KEEP 2099-12-31\nREVIEW\nRELEASE")
      expect ending(release) == "OK released"
      expect not (release.has('{') or release.has('}'))
    }
  })
}

// ## Passages

test "a passage keeps a long and a short version, each with its own topics" {
  with_server(() => {
    send_all("ann", [
      "FACT founded 2099-12-31 1998",
      `LONG about mission,history Since {founded} we have fed our neighbors.`,
      "SHORT about mission We feed people.",
      "SHORT about mission We feed neighbors.",
    ])
    expect send("bo", "PASSAGES")
      == "PASSAGE about long=mission,history short=mission\nOK 1 passage"
    expect send("bo", "PASSAGE about") == """
      LONG about mission,history Since \{founded} we have fed our neighbors.
      SHORT about mission We feed neighbors.
      OK about
      """
  })
}

test "an introduction has to exist, stay, and not need what it introduces" {
  with_server(() => {
    send_all("ann", ["SHORT a x A.", "SHORT b x B.", "SHORT c x C.", "NEEDS b a", "NEEDS c b"])
    expect send("ann", "PASSAGE c") == "SHORT c x C.\nNEEDS c b\nOK c"
    expect send("ann", "NEEDS a d") == "ERR missing there's no passage d"
    expect send("ann", "NEEDS a a") == "ERR cycle a would have to come before itself"
    expect send("ann", "NEEDS a c") == "ERR cycle a would have to come before itself"

    send_all("ann", ["LONG b x A new version keeps the introductions."])
    expect send("ann", "RETIRE a") == "ERR used passage b needs a"
    send_all("ann", ["NEEDS b", "RETIRE a"])
    expect send("ann", "PASSAGES")
      == "PASSAGE b long=x short=x\nPASSAGE c short=x needs=b\nOK 2 passages"
  })
}

test "two writers can't make a cycle between them" {
  with_server(() => {
    send_all("ann", ["SHORT a x A.", "SHORT b x B."])
    expect race("NEEDS a b", "NEEDS b a") is ("OK saved", "ERR cycle") | ("ERR cycle", "OK saved")
  })
}
