// Signing in, reading lines, and HELP.
import server/scenarios { wait, write_bytes }
import ../main { send, token_of, with_server }
import ./food_bank { budget_gap, set_up_oak }

with scenarios

test "a stranger is shut out, and their commands aren't run" {
  with_server(() => {
    for first_line in ["FACTS", "HELLO", "HELLO {token_of("eve")}"] {
      response = write_bytes("eve", "{first_line}\nFACT families 2027-06-30 0\n", 10s)
      expect response.bytes().starts_with("ERR denied ") and response.is_closed()
    }

    expect send("ann", "FACTS") == "OK 0 facts"
  })
}

test "a stranger is told nothing about the tokens or the saved data" {
  with_server(() => {
    if each(false, true) { set_up_oak(budget_gap) }
    for guess in [
      "ann",
      token_of("an"),
      token_of("anna"),
      token_of("ANN"),
      "ann:{token_of("ann")}",
    ] {
      expect send("eve", "HELLO {guess}\nFACTS") == "ERR denied that token isn't known"
    }

    for first_line in ["OPEN oak", "OPEN elm", "PASSAGE about", "HELLO {token_of("ann")} please"] {
      expect send("eve", first_line) == "ERR denied begin with HELLO token"
    }
  })
}

test "a writer may think for an hour" {
  with_server(() => {
    wait(1h, jumps: 4)
    expect send("ann", "FACTS") == "OK 0 facts"
  })
}

test "a mistake doesn't end the dialogue, and QUIT does" {
  with_server(() => {
    expect send("ann", "facts") == "ERR unknown commands are in capitals, and HELP lists them"
    expect send("ann", "FACT {"a".repeat(20_000)}") == "ERR bad a line is at most 16384 bytes"
    expect send("ann", "HELP").contains("HELP FACTS: lists the facts\n")

    goodbye = write_bytes("ann", "QUIT\r\nFACTS\r\n", 1s)
    expect goodbye.bytes() == "OK goodbye\n" and goodbye.is_closed()
  })
}

test "a line at the limit is run, and no part of a longer one is" {
  with_server(() => {
    line_end = each("", "\r")
    expect send("ann", "SHORT a x ".pad_end(16_384, 'w') + line_end) == "OK saved"
    for extra in ["w", "\rw", " FACTS"] {
      expect send("ann", "SHORT b x ".pad_end(16_384, 'w') + extra + line_end)
        == "ERR bad a line is at most 16384 bytes"
    }

    expect send("ann", "PASSAGES") == "PASSAGE a short=x\nOK 1 passage"
  })
}

test "HELP gives the commands that choose passages" {
  with_server(() => {
    usage = each("PIN number passage[/version]", "BAR passage", "FREE passage", "SPARE number")
    expect send("ann", "HELP").contains("\nHELP {usage}: ")
  })
}

test "HELP gives COPY" {
  with_server(() => {
    expect send("ann", "HELP").contains("\nHELP COPY original name: ")
  })
}
