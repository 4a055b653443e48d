// Choosing an application and entering its questions, even after a mistaken line.
import random
import server/scenarios { write_bytes }
import ../main { cut_power_and_restart, ending, send, send_all, with_server }
import ./food_bank { budget_gap, budget_gap_ready, budget_gap_release, set_up_oak, tight_answer }

with scenarios

test "questions are kept in the order of their numbers, and can be corrected" {
  with_server(() => {
    send_all("ann", [
      "NEW oak",
      "QUESTION 7 90 budget What will it cost?",
      "QUESTION 3 10 need Why?",
      "QUESTION 1 50 mission,history Who are you?",
      "QUESTION 7 100 budget What will it cost?",
      "DROP 3",
    ])
    expect send("ann", "DROP 3") == "ERR missing there's no question 3"

    cut_power_and_restart()
    expect send("bo", "APPLICATIONS\nOPEN oak\nQUESTIONS") == """
      APPLICATION oak questions=2
      OK 1 application
      OK oak is open
      QUESTION 1 50 mission,history Who are you?
      QUESTION 7 100 budget What will it cost?
      OK 2 questions
      """
  })
}

// ## Mistaken lines

test "questions that follow a mistaken NEW or OPEN don't overwrite the last application's" {
  with_server(() => {
    send_all("ann", ["NEW elm", "NEW oak"])
    for mistake in ["NEW elm", "NEW Pine Fund", "OPEN pine"] {
      expect ending(send("ann", "OPEN oak\n{mistake}\nQUESTION 1 10 need Why?")) == "ERR order"
    }
  })
}

test "questions that follow a NEW whose line can't be read don't overwrite the last application's" {
  with_server(() => {
    send_all("ann", ["NEW oak", "QUESTION 1 50 mission Who are you?"])
    expect send("ann", "NEW pine\u{200e}") == "ERR bad the line has a control character"
    _ = send("ann", "QUESTION 1 9 budget What will it cost?")
    expect send("bo", "OPEN oak\nQUESTIONS").contains("QUESTION 1 50 mission Who are you?")
  })
}

test "a NEW or an OPEN in small letters closes the application, unless more letters follow" {
  with_server(() => {
    entered: List<Str> = [
      "QUESTION 2 20 programs,budget,staff What will you do?",
      "WRITE 2 budget We ask for $5,000.",
      "WRITE 2 staff Two drivers run it.",
    ]
    set_up_oak(entered)
    questions = "{entered.join("\n")}\nOK 1 question"
    for mistake in ["draft", "Newton said so"] {
      expect ending(send("ann", mistake)) == "ERR unknown"
      expect send("ann", "QUESTIONS") == questions
    }

    for mistake in ["new pine", "Open pine"] {
      expect ending(send("ann", mistake)) == "ERR unknown"
      expect ending(send("ann", "QUESTION 2 100 programs,budget,staff Why you?")) == "ERR order"
      expect send("ann", "OPEN oak\nQUESTIONS") == "OK oak is open\n{questions}"
    }
  })
}

test "a NEW, COPY or OPEN in capitals that lacks its space leaves no application open" {
  with_server(() => {
    set_up_oak(tight_answer)
    questions = send("ann", "QUESTIONS")
    for mistake in ["COPYoak pine", "NEWpine", "OPENpine", "NEWS"] {
      expect ending(send("ann", "OPEN oak\nREVIEW\n{mistake}")) == "ERR unknown"
      for command in ["QUESTION 1 5 need Why?", "RELEASE"] {
        expect ending(send("ann", command)) == "ERR order"
      }
    }

    send_all("ann", ["OPEN oak"])
    for mistake in ["Newton said so", "newpine", "NWE pine"] {
      expect ending(send("ann", mistake)) == "ERR unknown"
      expect send("ann", "QUESTIONS") == questions
    }
  })
}

// What a paste or a slip of the keyboard can leave in a line.
type Stray = space | tab | comma | escape | direction_mark | byte_order_mark | latin_1 | flood

fn Stray.bytes(self) -> List<u8> {
  match self {
    :space => concat([" "])
    :tab => concat(["\t"])
    :comma => concat([","])
    :escape => concat(["\u{1b}"])
    :direction_mark => concat(["\u{200e}"])
    :byte_order_mark => concat(["\u{feff}"])
    :latin_1 => [0xe9]
    :flood => concat([" ", "x".repeat(20_000)])
  }
}

test "however a NEW, COPY or OPEN is garbled, what follows goes to that application or to none" (
  seed: u64,
) {
  set_time_limit(120s)
  with_server(() => {
    var rng = random.new(seed)
    send_all("ann", ["NEW elm", "NEW oak"])
    for number in 1..=20 {
      verb = ["NEW", "COPY", "OPEN"][rng.below(3)]
      name = if verb == "OPEN" { "elm" } else { "pine-{number}" }
      var arguments = if verb == "COPY" { " oak {name}" } else { " {name}" }
      var typed = ""
      has_slipped = rng.below(2) == 0
      for letter in verb.bytes {
        typed.push(if has_slipped and rng.below(2) == 0 { letter.lower_ascii() } else { letter })
      }

      // After capitals, any other character may stand for the space, or none.
      if typed == verb and rng.below(2) == 0 {
        if rng.below(2) == 0 { typed.push(u8('!' + rng.below(94))) }
        arguments = arguments.trim_start()
      }

      var line = List<u8>()
      for part in [typed[..], if rng.below(4) == 0 { "" } else { arguments }, "\n"] {
        stray = Stray.all[rng.below(Stray.all.size)]
        if rng.below(3) == 0 and not (line.is_empty() and stray is :flood) {
          line.append(stray.bytes())
        }

        line.extend(part)
      }

      send_all("ann", ["OPEN oak"])
      is_open = write_bytes("ann", line, 10s).bytes() == "OK {name} is open\n"
      question = "QUESTION {number} 9 need Why?"
      expect ending(send("ann", question)) == if is_open { "OK saved" } else { "ERR order" }
      expect send("bo", "OPEN oak\nQUESTIONS") == "OK oak is open\nOK 0 questions"
      if is_open {
        expect send("bo", "OPEN {name}\nQUESTIONS").contains(question)
      }
    }
  })
}

test "a mistake that doesn't begin with NEW, COPY or OPEN keeps the application and its review" {
  with_server(() => {
    set_up_oak(budget_gap)
    expect send("ann", "REVIEW").ends_with(budget_gap_ready)
    for mistake in [
      "", "Newton came.", "NWE pine", "News", "NEwS", "RENEW", "opened", "DROP",
      "WRITE 2 budget NEW", "Copyright",
    ] {
      for stray in Stray.all {
        expect write_bytes("ann", concat([mistake, stray.bytes(), "}\n"]), 10s)
          .bytes()
          .starts_with("ERR ")
      }
    }

    expect send("ann", "RELEASE") == budget_gap_release
  })
}
