// An open application that's discarded, and whose name may then be taken by another.
import server/scenarios { set_disk_fault }
import ../main { ending, race, send, send_all, with_server }
import ../protocol { Verb }
import ./food_bank { budget_gap, set_up_oak, tight_answer }

with scenarios

// ## Once it's discarded

test "a question needs an open application that still exists" {
  with_server(() => {
    question = "QUESTION 1 10 need Why?"
    expect send("ann", question) == "ERR order first choose an application, with NEW or OPEN"
    expect send("ann", "OPEN oak") == "ERR missing there's no application oak"
    send_all("ann", ["NEW oak"])
    expect ending(send("bo", "NEW oak")) == "ERR exists"
    send_all("bo", ["DISCARD oak"])
    expect send("ann", question) == "ERR missing there's no application oak"
  })
}

test "an answer about a fact is saved even if a colleague has discarded the application" {
  with_server(() => {
    set_up_oak(budget_gap + ["FACT families 2027-02-28 900"])
    expect ending(send("ann", "REVIEW")) == "ASK fact"
    send_all("bo", ["DISCARD oak"])
    expect send("ann", "KEEP 2030-12-31\nKEEP 2027-07-31\nFACTS") == """
      OK saved, but the review has ended: there's no application oak
      ERR order no REVIEW is asking about a fact
      FACT families 2030-12-31 900
      OK 1 fact
      """
  })
}

// ## Once its name is taken

const oak_is_another = "ERR changed oak was discarded, and another has its name; OPEN it again"

test "a review of a discarded application can't release the next one to have its name" {
  with_server(() => {
    entry: List<Str> = ["NEW oak", "QUESTION 1 9 need Why?"]
    send_all("ann", entry)
    expect ending(send("ann", "REVIEW")) == "ASK ready"
    send_all("bo", ["DISCARD oak"] + entry)
    expect send("ann", "RELEASE") == "ERR changed oak has been begun again; REVIEW the new one"
    expect ending(send("bo", "TEXT")) == "ERR order"
    expect ending(send("ann", "OPEN oak\nREVIEW\nRELEASE")) == "OK released"
  })
}

test "a review of a discarded application can't release a copy that takes its name" {
  with_server(() => {
    set_up_oak(budget_gap + ["WRITE 2 budget We ask for $5,000.", "PIN 1 about/short", "BAR van"])
    expect ending(send("ann", "REVIEW")) == "ASK ready"
    send_all("bo", ["COPY oak pine", "DISCARD oak", "COPY pine oak"])
    expect send("ann", "RELEASE") == "ERR changed oak has been begun again; REVIEW the new one"
  })
}

test "a review doesn't move on to a colleague's application of the same name" {
  with_server(() => {
    set_up_oak(tight_answer)
    expect ending(send("ann", "REVIEW")) == "ASK ready"
    entered: List<Str> = [
      "QUESTION 1 100 programs What do you do?",
      "WRITE 1 programs We run a pantry.",
    ]
    send_all("bo", ["DISCARD oak", "NEW oak"])
    send_all("bo", entered)
    for command in ["WRITE 1 programs We deliver.", "BAR van", "RELEASE", "REVIEW"] {
      expect ending(send("ann", command)) == "ERR changed"
    }

    expect send("bo", "QUESTIONS") == "{entered.join("\n")}\nOK 1 question"
    review = send("ann", "OPEN oak\nREVIEW")
    expect ending(review) == "ASK ready" and review.contains("\nANSWER 1 We run a pantry.\n")
    expect ending(send("ann", "RELEASE")) == "OK released"
  })
}

test "once my application's name is taken, my commands are refused, but KEEP still saves its fact" {
  with_server(() => {
    set_up_oak(tight_answer)
    send_all("ann", ["COPY oak pine", "OPEN oak", "FACT families 2020-01-01 900"])
    expect send("ann", "REVIEW").contains("\nASK fact families ")
    send_all("bo", ["DISCARD oak", "COPY pine oak"])
    expect send("ann", "KEEP 2030-12-31").starts_with("OK saved, but the review has ended: ")
    expect send("ann", "FACTS") == "FACT families 2030-12-31 900\nOK 1 fact"
    for command in ["DROP 2", "DROP 9", "QUESTIONS", "DRAFT", "SPARE 1", "TEXT"] {
      expect send("ann", command) == oak_is_another
    }

    expect send("bo", "QUESTIONS").ends_with("\nOK 2 questions")

    send_all("ann", ["OPEN oak", "DISCARD oak"])
    expect ending(send("ann", "DROP 2")) == "ERR missing"
    send_all("bo", ["NEW oak", "QUESTION 2 5 outcomes Why?"])
    expect send("ann", "DROP 2") == oak_is_another
  })
}

// Arguments for each command that reads or changes the open application, apart from RELEASE. Some
// suit oak, and some name what it lacks. A new command has to be listed here.
fn arguments_about_oak(verb: Verb) -> List<Text> {
  match verb {
    :question => ["2 9 need Why?", "3 9 need Why?"]
    :drop | :spare => ["1", "9"]
    :write => ["1 programs Mine.", "1 need Mine.", `1 programs {staff}`, "2 outcomes 1 2 3 4 5 6"]
    :erase => ["1", "1 need", "9"]
    :pin => ["1 van", "1 van/long", "1 bus", "9 van"]
    :bar | :free => ["van", "bus"]
    :questions | :draft | :review | :text => [""]
    :fact | :facts | :forget | :long | :short | :needs | :passages | :passage | :retire => []
    :new | :copy | :open | :applications | :discard | :keep | :replace | :release => []
    :help | :quit => []
  }
}

test "whatever I was doing, and whatever takes my application's name, no command reaches it" {
  set_time_limit(120s)
  with_server(() => {
    set_up_oak(tight_answer)
    send_all("ann", ["PIN 1 van", "COPY oak pine", "OPEN oak"])
    (before, asked) = each(
      ("DRAFT", "OK draft:"),
      ("FACT families 2020-01-01 900\nREVIEW\nFACT families 2030-12-31 900", "OK saved"),
      ("WRITE 1 programs We cook.\nQUESTION 1 1 programs What?\nREVIEW", "ASK answer"),
      ("PIN 2 van\nPIN 1 results\nREVIEW", "ASK pin"),
      ("REVIEW", "ASK ready"),
    )
    expect ending(send("ann", before)) == asked

    commands = Verb.all.flat_map(verb => {
      arguments_about_oak(verb).map(arguments => "{verb.name.upper_ascii()} {arguments}")
    })

    for taking in ["NEW oak", "COPY pine oak", "COPY pine oak\nREVIEW\nRELEASE"] {
      send_all("bo", ["DISCARD oak"])
      for command in commands { expect ending(send("ann", command)) == "ERR missing" }

      expect not send("bo", taking).contains("ERR ")
      theirs = send("bo", "QUESTIONS\nTEXT")
      for command in commands { expect send("ann", command) == oak_is_another }
      refusal = match (asked, taking.ends_with("RELEASE")) {
        ("ASK ready", true) => "ERR released"
        ("ASK ready", false) => "ERR changed"
        else => "ERR order"
      }

      expect ending(send("ann", "RELEASE")) == refusal
      expect send("bo", "QUESTIONS\nTEXT") == theirs
    }
  })
}

test "an edit that races with a new application of its name is never made in that one" {
  with_server(() => {
    set_up_oak(tight_answer)
    if each(false, true) { set_disk_fault(:slow(100ms)) }
    edits = List.filled(4, "QUESTION 3 9 need Why?").join("\n")
    expect race(edits, "DISCARD oak\nNEW oak")
      is ("OK saved" | "ERR missing" | "ERR changed", "OK oak")
    expect send("bo", "QUESTIONS") == "OK 0 questions"
  })
}
