// A scene runs the real main on a simulated network, disk and clock, and begins on 2027-03-01.
// These are the steps that all scenes share. The scenes themselves are in scenes/, with a file for
// each subject, apart from the model's, which is about them all.
import random
import tasks
import server/scenarios { close, day, move_clock, power_loss, start, write_bytes }
import ./model { Model }

with scenarios

pub fn with_server(scene: fn()) {
  tokens = "TOKENS=ann:{token_of("ann")},bo:{token_of("bo")}"
  scenarios.run(main, settings: ["--listen", "127.0.0.1:8090", tokens], () => {
    sign_in()
    scene()
  })
}

pub fn token_of(writer: Str) -> Text { "a-token-for-testing-{writer}" }

// Opens a connection for each of the two writers.
fn sign_in() {
  for writer in ["ann", "bo"] {
    expect send(writer, "HELLO {token_of(writer)}") == "OK hello {writer}; HELP lists the commands"
  }
}

fn reconnect() {
  for writer in ["ann", "bo"] { close(writer) }
  sign_in()
}

pub fn cut_power_and_restart() {
  power_loss()
  start([])
  reconnect()
}

// Sends lines on the writer's connection, and returns the replies.
pub fn send(writer: Str, lines: Str) -> Text {
  write_bytes(writer, "{lines}\n", 10s).bytes().utf8_lossy().trim_end()
}

// Sends commands that all have to succeed.
pub fn send_all(writer: Str, commands: [Str]) {
  for command in commands { expect send(writer, command).starts_with("OK ") }
}

// Sends a command from each writer at once, in many orders. Returns how each reply ended, as the
// first two words of its last line.
pub fn race(from_ann: Str, from_bo: Str) -> (Text, Text) {
  simulate(only: [], () => {
    tasks.all(() => ending(send("ann", from_ann)), () => ending(send("bo", from_bo)))
  })
}

pub fn ending(response: Str) -> Text {
  (response.lines().last() else "").words().list().first_items(2).join(" ")
}

// The lines of Ann's draft that begin with any of these words.
pub fn drafted(keywords: Str) -> List<Text> {
  send("ann", "DRAFT")
    .lines()
    .filter(line => keywords.words().has(line.cut(' ').0))
    .map(line => copy line)
}

pub fn review_and_release() {
  expect ending(send("ann", "REVIEW\nRELEASE")) == "OK released"
}

// ## The model

test "two writers' random commands get the replies that a plain model predicts" (seed: u64) {
  set_time_limit(120s)
  with_server(() => {
    send_all("ann", ["NEW oak"])
    var expected = Model(seed), rng = random.new(~seed)
    for _ in 0..2 {
      for writer in ["ann", "bo"] { expected.open(writer, lines => send(writer, lines)) }
      for _ in 0..205 {
        writer = if rng.below(2) == 0 { "ann" } else { "bo" }
        expected.step(writer, lines => send(writer, lines))
        if rng.below(20) == 0 { move_clock(day) }
      }

      cut_power_and_restart()
    }
  })
}
