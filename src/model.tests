// A plain model of the whole dialogue about one application and a copy of it, written from
// README.md and NOTES.md. It sends random commands and predicts their replies. It takes the choice
// of passages from a draft's USES lines, and works out every other line for itself. main.tests runs
// it.
import random
import time { Date }
import ./protocol

// With so few of each, commands often collide.
const fact_names: List<Text> = ["f", "g"]
const passage_names: List<Text> = ["a", "b", "c", "d"]
const topic_names: List<Text> = ["x", "y", "z"]

type Figure { value: Text, good_through: Date }
type Wording { topics: List<Text>, words: Text, facts: List<Text> }
type Ask { limit: Int, topics: List<Text>, own: List<Wording> = [] }

type Pin { number: Int, version: Text }  // The version is as it was typed, as in "a" or "a/long".

// The application "elm", which is a copy of "oak" as it once was.
type Elm { asks: Map<Int, Ask>, pins: Map<Text, Pin>, bars: Set<Text>, is_released: Bool }

// All that a draft was made from.
type Sources {
  discards: Int,
  questions: List<Text>,
  passages: List<(Wording?, List<Text>?)>,
  facts: List<Figure?>,
}

type Shown {
  lines: List<Text> = [],
  uses: List<Text> = [],
  facts: List<Text> = [],
  overlong: List<Int> = [],
  words: Map<Int, Int> = Map(),
}

type Review = fact(Text, Figure) | rewrite | pin | ready(Shown, Sources)

pub type Model {
  rng: random.Rng,
  facts: Map<Text, Figure> = Map(),
  versions: Map<Text, Wording> = Map(),  // by passage and length, as in "a/long"
  needs: Map<Text, List<Text>> = Map(),  // Every passage has an entry.
  asks: Map<Int, Ask> = Map(),
  pins: Map<Text, Pin> = Map(),
  bars: Set<Text> = Set(),
  reviews: Map<Text, Review> = Map(),  // by writer
  discards: Int = 0,
  opened: Map<Text, Int> = Map(),  // how many discards there had been when each writer opened oak
  elm: Elm? = none,
}

pub fn Model.new(seed: u64) -> Model { Model { rng: random.new(seed) } }

// Opens the application "oak", which ends any review.
pub fn Model.open(edit self, writer: Str, send: fn(Str) -> Text) {
  expect send("OPEN oak\nRELEASE") == "OK oak is open\nERR order first finish a REVIEW"
  _ = @reviews.swap_remove(writer)
  @opened[writer] = @discards
}

// Sends one random command. The writer has to have opened "oak".
pub fn Model.step(edit self, writer: Str, send: fn(Str) -> Text) {
  if @has_lost_oak(writer) { @meet_another_oak(writer, send) }
  match @rng.below(45) {
    0..=1 => @save_fact(send)
    2 => @forget(send)
    3..=6 => @save_version(send)
    7..=8 => @set_needs(send)
    9 => @retire(send)
    10..=12 => @save_question(send)
    13..=21 => @write(writer, send)
    22..=23 => @erase(writer, send)
    24 => @drop(send)
    25 => @begin_again(writer, send)
    26..=28 => @pin(writer, send)
    29 => @bar(writer, send)
    30..=31 => @free(writer, send)
    32 => @spare(writer, send)
    33 => @set_aside(writer, send)
    34..=35 => @go_back(writer, send)
    else => match @reviews.get(writer) {
      some(:fact(name, asked)) => @renew(writer, name, asked, send)
      some(:ready(shown, sources)) => @release(writer, shown, sources, send)
      _ if @asks.is_empty() => expect send("REVIEW") == "ERR order first enter a QUESTION"
      some(:rewrite | :pin) | none => _ = @review(writer, send)
    }
  }

  // Whatever the command was, no handwriting, pin or bar has changed unless the model says so.
  summary = "OK {@asks.size.with_noun("question", "questions")}"
  expect send("QUESTIONS") == (@source() + [summary]).join("\n")
}

fn Model.source(self) -> List<Text> {
  asked = @asks.keys().sorted().flat_map(number => {
    @ask(number).source(number) + @pins_of(number).map(pin => "PIN {number} {pin.version}")
  })

  asked + @bars.keys().sorted().map(name => "BAR {name}")
}

fn today() -> Date { time.date(Clock.now()) }

// Expects the first of the refusals that applies, or else no refusal.
fn is_accepted(response: Str, refusals: [(Str, Bool)]) -> Bool {
  refusal = refusals.first_where(each => each.1)
  expect response.strip_prefix("ERR ").map(rest => rest.cut(' ').0) == refusal.map(each => each.0)
  expect not response.is_empty()
  refusal is none
}

// A writer may paste a draft, a review or a release back, to reuse its questions. None of its other
// lines may then be taken for a command, or close their application.
fn expect_safe_to_paste(response: Str) {
  for line in response.lines() {
    expect not protocol.leaves_application(line)
    request = protocol.parse(line) catch _ { continue }
    expect request is :application(:make_edit(:set_question(_) | :write(_, _)))
  }
}

// ## Random arguments

fn Model.one_of(edit self, names: [Text]) -> Text { names[@rng.below(names.size)] }

fn Model.some_of(edit self, names: [Text], at_least: Size) -> List<Text> {
  var chosen = copy names
  @rng.shuffle(edit chosen)
  chosen.truncate(at_least + @rng.below(2))
  chosen
}

// A question's number. It's often the lowest in use, so that one question gathers several texts.
fn Model.number(edit self) -> Int {
  if @rng.below(2) == 0 and @asks.keys().min() is some(lowest) { return lowest }
  1 + @rng.below(3)
}

fn Model.words(edit self) -> Text {
  count = 1 + @rng.below(3)
  List.filled_by(count, _ => "é{@rng.below(9)}").join(" ")
}

fn Model.wording(edit self, topics: [Text] = topic_names) -> Wording {
  Wording { topics: @some_of(topics, 1), words: @words(), facts: @some_of(fact_names, 0) }
}

fn Model.figure(edit self) -> Figure {
  Figure { value: @words(), good_through: time.date(Clock.now() + 24h * (@rng.below(4) - 1)) }
}

// Text that's pasted from a word processor has all kinds of spaces.
fn pasted(text: Str) -> Text { text.replace(" ", "\u{a0}") }

fn Figure.typed(self) -> Text { "{@good_through} {pasted(@value)}" }

fn Wording.source(self) -> Text {
  "{@topics.join(",")} {@words}" + @facts.map(name => " \{{name}}").join("")
}

fn Wording.typed(self) -> Text { pasted(@source().replace(` {`, "\t\{")) }

// ## The library

fn Model.save_fact(edit self, send: fn(Str) -> Text) {
  (name, figure) = (@one_of(fact_names), @figure())
  expect send("FACT {name} {figure.typed()}") == "OK saved"
  @facts[name] = figure
}

fn Model.forget(edit self, send: fn(Str) -> Text) {
  name = @one_of(fact_names)
  var texts = @versions.values() + @asks.values().flat_map(ask => ask.own)
  if @elm is some(elm) and not elm.is_released { texts.append(elm.texts()) }
  is_used = texts.any(text => text.facts.has(name))
  if is_accepted(send("FORGET {name}"), [("missing", not @facts.has(name)), ("used", is_used)]) {
    _ = @facts.swap_remove(name)
  }
}

fn Model.lacks_a_fact(self, text: Wording) -> Bool { text.facts.any(name => not @facts.has(name)) }

fn Model.save_version(edit self, send: fn(Str) -> Text) {
  (name, length, text) = (@one_of(passage_names), @one_of(["long", "short"]), @wording())
  response = send("{length.upper_ascii()} {name} {text.typed()}")
  if is_accepted(response, [("missing", @lacks_a_fact(text))]) {
    @versions["{name}/{length}"] = text
    if not @needs.has(name) { @needs[name] = [] }
  }
}

fn Model.leads_to(self, name: Str, goal: Str) -> Bool {
  // allow(may-not-terminate): the model refuses circles too.
  name == goal or @needs.get(name) is some(needed) and needed.any(next => @leads_to(next, goal))
}

fn Model.set_needs(edit self, send: fn(Str) -> Text) {
  (name, needed) = (@one_of(passage_names), @some_of(passage_names, 0))
  is_missing = not (@needs.has(name) and needed.all(each => @needs.has(each)))
  is_circle = needed.any(each => @leads_to(each, name))
  response = send("NEEDS {name} {needed.join(",")}")
  if is_accepted(response, [("missing", is_missing), ("cycle", is_circle)]) {
    @needs[name] = needed
  }
}

fn Model.retire(edit self, send: fn(Str) -> Text) {
  name = @one_of(passage_names)
  is_used = @needs.any((_, needed) => needed.has(name))
    or @pins.has(name)
    or (@elm is some(elm) and not elm.is_released and elm.pins.has(name))
  if is_accepted(send("RETIRE {name}"), [("missing", not @needs.has(name)), ("used", is_used)]) {
    _ = @needs.swap_remove(name)
    @versions.retain((key, _) => passage_of(key) != name)
  }
}

fn passage_of(version: Str) -> Text { version.cut('/').0 }

// ## Drafts

fn Model.save_question(edit self, send: fn(Str) -> Text) {
  (number, limit) = (1 + @rng.below(3), 1 + @rng.below(12))
  topics = @some_of(topic_names, 1 + @rng.below(2))
  own = @ask(number).own
  is_used = own.any(text => text.topics.any(topic => not topics.has(topic)))
  if is_accepted(send("QUESTION {number} {limit} {topics.join(",")} Well?"), [("used", is_used)]) {
    @asks[number] = Ask { limit, topics, own }
  }
}

fn Model.drop(edit self, send: fn(Str) -> Text) {
  number = 1 + @rng.below(3)
  if is_accepted(send("DROP {number}"), [("missing", not @asks.has(number))]) {
    _ = @asks.swap_remove(number)
    @pins.retain((_, pin) => pin.number != number)
  }
}

fn Model.discard(edit self, writer: Str, send: fn(Str) -> Text) {
  expect send("DISCARD oak\nNEW oak") == "OK removed\nOK oak is open"
  @asks.clear()
  @pins.clear()
  @bars.clear()
  @discards += 1
  @opened[writer] = @discards
}

// Makes another application that's just like this one, less its pins, its bars and any question
// that's overlong.
fn Model.begin_again(edit self, writer: Str, send: fn(Str) -> Text) {
  asks = copy @asks
  @discard(writer, send)
  _ = @reviews.swap_remove(writer)
  for number, ask in asks {
    if @word_count(ask.own) > ask.limit { continue }
    for line in ask.source(number) { expect send(line) == "OK saved" }
    @asks[number] = ask
  }
}

// A question that doesn't exist has no topics.
fn Model.ask(self, number: Int) -> Ask { @asks.get(number) else Ask { limit: 0, topics: [] } }

// Each text is read when the first of its topics comes up.
fn Ask.texts(self) -> List<Wording> {
  var texts = List<Wording>()
  for topic in @topics {
    if @own.first_where(text => text.topics.has(topic)) is some(text) { texts.push_unique(text) }
  }

  texts
}

fn Ask.source(self, number: Int) -> List<Text> {
  ["QUESTION {number} {@limit} {@topics.join(",")} Well?"]
    + @texts().map(text => "WRITE {number} {text.source()}")
}

fn Model.filled(self, text: Wording) -> Text {
  text.words + text.facts.map(name => " {@figure_of(name).value}").join("")
}

fn Model.word_count(self, texts: [Wording]) -> Int {
  texts.sum(text => @filled(text).words().count())
}

fn Model.figure_of(self, name: Str) -> Figure { @facts.get(name) else panic("the fact is in use") }

fn Model.is_stale(self, name: Str) -> Bool { @figure_of(name).good_through < today() }

fn Model.write(edit self, writer: Str, send: fn(Str) -> Text) {
  number = @number()
  ask = @ask(number)
  text =
    @wording(if ask.topics.is_empty() or @rng.below(4) == 0 { topic_names } else { ask.topics })
  left = ask.own.filter(earlier => earlier.topics.any(topic => not text.topics.has(topic)))
  is_missing = @lacks_a_fact(text) or not text.topics.all(topic => ask.topics.has(topic))
  is_used = left.any(earlier => earlier.topics.any(topic => text.topics.has(topic)))
  is_over = not is_missing and @word_count(left + [text]) > ask.limit
  response = send("WRITE {number} {text.typed()}")
  if is_accepted(response, [("missing", is_missing), ("used", is_used), ("over", is_over)]) {
    @asks[number] = Ask { ..ask, own: left + [text] }
    expect response == @going_on("OK saved", writer, send)
  }
}

fn Model.erase(edit self, writer: Str, send: fn(Str) -> Text) {
  number = @number()
  ask = @ask(number)
  topic = if @rng.below(4) == 0 { "" } else { @one_of(topic_names) }
  left = ask.own.filter(text => not topic.is_empty() and not text.topics.has(topic))
  is_missing = not @asks.has(number) or (not topic.is_empty() and left == ask.own)
  response = send("ERASE {number} {topic}")
  if is_accepted(response, [("missing", is_missing)]) {
    @asks[number] = Ask { ..ask, own: left }
    expect response == @going_on("OK removed", writer, send)
  }
}

fn Model.going_on(edit self, outside_a_review: Str, writer: Str, send: fn(Str) -> Text) -> Text {
  if @reviews.swap_remove(writer) is none { return outside_a_review }
  if @has_lost_oak(writer) {
    return "{outside_a_review}, but the review has ended: {oak_is_another}"
  }

  if @asks.is_empty() {
    return "{outside_a_review}, but the review has ended: first enter a QUESTION"
  }

  @review(writer, send)
}

fn Model.draft(self, send: fn(Str) -> Text) -> Shown {
  response = send("DRAFT")
  expect_safe_to_paste(response)
  var shown = Shown {}
  for number in @asks.keys().sorted() {
    chosen = response.lines().filter_map(line => line.strip_prefix("USES {number} ")).join(" ")
    @add_answer(edit shown, number, chosen.words().filter(each => each != "handwritten"), response)
  }

  for name in copy shown.facts {
    Figure { value, good_through } = @figure_of(name)
    shown.lines.push(
      "{if @is_stale(name) { "STALE" } else { "CITES" }} {name} {good_through} {value}"
    )
  }

  expect response == "{shown.lines.join("\n")}\nOK draft: {shown.summary()}"
  shown
}

fn Model.add_answer(self, edit shown: Shown, number: Int, chosen: [Str], response: Str) {
  for version in chosen {
    earlier = shown.uses.map(each => passage_of(each))
    expect not earlier.has(passage_of(version))
    expect @needs.get(passage_of(version)) is some(needed) and needed.all(each => earlier.has(each))
    expect not @bars.has(passage_of(version))
    if @pins.get(passage_of(version)) is some(pin) {
      expect pin.number == number and (pin.version == version or pin.version == passage_of(version))
    }

    shown.uses.push(version)
  }

  ask = @ask(number)
  var texts: List<Wording> =
    chosen.map(version => @versions.get(version) else panic("{version} isn't saved"))
  var sources = copy chosen
  if not ask.own.is_empty() {
    texts.append(ask.texts())
    sources.push("handwritten")
  }

  answer = texts.map(text => @filled(text)).join(" ")
  uncovered = ask.topics.filter(topic => not texts.any(text => text.topics.has(topic)))
  shown.lines.push("QUESTION {number} {ask.limit} {ask.topics.join(",")} Well?")
  if not texts.is_empty() {
    shown.lines.append(["ANSWER {number} {answer}", "USES {number} {sources.join(" ")}"])
  }

  shown.lines.push("WORDS {number} {answer.words().count()} of {ask.limit}")
  shown.words[number] = answer.words().count()
  for name in @pins_of(number).map(pin => passage_of(pin.version)) {
    if chosen.any(version => passage_of(version) == name) { continue }
    shown.lines.push(@unplaced_line(number, name, response))
  }

  if not uncovered.is_empty() { shown.lines.push("UNCOVERED {number} {uncovered.join(",")}") }
  if answer.words().count() > ask.limit { shown.overlong.push(number) }
  for name in texts.flat_map(text => text.facts) { shown.facts.push_unique(name) }
}

fn Shown.summary(self) -> Text {
  answers = @lines.count(line => line.starts_with("QUESTION "))
  topics =
    @lines.filter(line => line.starts_with("UNCOVERED ")).sum(line => line.split(',').count())
  "{answers.with_noun("answer", "answers")}, {topics.with_noun("topic", "topics")} uncovered"
}

// ## Pins and bars

fn Model.pins_of(self, number: Int) -> List<Pin> {
  @pins.values().filter(pin => pin.number == number).sorted_by(pin => passage_of(pin.version))
}

fn Model.can_pin(self, version: Str) -> Bool { @needs.has(version) or @versions.has(version) }

fn Model.pin(edit self, writer: Str, send: fn(Str) -> Text) {
  (number, name) = (@number(), @one_of(passage_names))
  version = name + @one_of(["", "", "/long", "/short"])
  exists = @asks.has(number) and @can_pin(version)
  response = send("PIN {number} {version}")
  if is_accepted(response, [("missing", not exists)]) {
    _ = @bars.swap_remove(name)
    @pins[name] = Pin { number, version }
    expect response == @going_on("OK saved", writer, send)
  }
}

fn Model.bar(edit self, writer: Str, send: fn(Str) -> Text) {
  name = @one_of(passage_names)
  response = send("BAR {name}")
  if is_accepted(response, [("missing", not @needs.has(name))]) {
    _ = @pins.swap_remove(name)
    @bars.add(name)
    expect response == @going_on("OK saved", writer, send)
  }
}

fn Model.free(edit self, writer: Str, send: fn(Str) -> Text) {
  name = @one_of(passage_names)
  response = send("FREE {name}")
  if is_accepted(response, [("missing", not @pins.has(name) and not @bars.has(name))]) {
    _ = @pins.swap_remove(name)
    _ = @bars.swap_remove(name)
    expect response == @going_on("OK removed", writer, send)
  }
}

// Takes the reason from the reply, and checks that it names what's in the way.
fn Model.unplaced_line(self, number: Int, name: Str, response: Str) -> Text {
  start = "UNPLACED {number} {name} "
  reason = response.lines().filter_map(line => line.strip_prefix(start)).join("")
  for other in passage_names.filter(each => @leads_to(name, each)) {
    is_late = @pins.get(other) is some(pin) and pin.number > number
    expect reason.contains(" {other}, which is barred") == @bars.has(other)
    expect reason.contains(" {other}, which is pinned too late") == is_late
  }

  start + reason
}

fn Model.spare(edit self, writer: Str, send: fn(Str) -> Text) {
  number = @number()
  response = send("SPARE {number}")
  if not is_accepted(response, [("missing", not @asks.has(number))]) { return }

  (ask, shown) = (@ask(number), @draft(send))
  _ = @reviews.swap_remove(writer)  // That DRAFT ended it.
  taken = shown.uses.map(each => passage_of(each)) + @pins.keys() + @bars.keys()
  lines = @versions.keys().sorted().filter_map(version => {
    text = try @versions.get(version)
    if taken.has(passage_of(version)) or not text.topics.any(topic => ask.topics.has(topic)) {
      return none
    }

    "SPARE {version} {@word_count([text])} {text.topics.join(",")}\n"
  })

  words = shown.words.get(number) else panic("each question has an answer")
  expect response == "{lines.join("")}OK {max(ask.limit - words, 0)} words left"
}

// ## Copies

fn Elm.texts(self) -> List<Wording> { @asks.values().flat_map(ask => ask.own) }

// Copies oak to elm, and releases the copy if it's ready.
fn Model.set_aside(edit self, writer: Str, send: fn(Str) -> Text) {
  if not is_accepted(send("COPY oak elm"), [("exists", @elm is not none)]) {
    expect send("DISCARD elm\nCOPY oak elm") == "OK removed\nOK elm is open"
  }

  is_released = not @asks.is_empty() and @review(writer, send).contains("\nASK ready ")
  if is_released { expect send("RELEASE").contains("\nOK released ") }
  @elm = Elm { asks: @asks, pins: @pins, bars: @bars, is_released }
  @open(writer, send)
}

// Replaces oak with a copy of elm, which nothing should have changed meanwhile.
fn Model.go_back(edit self, writer: Str, send: fn(Str) -> Text) {
  // Once oak is empty, what only a release has used can leave the library.
  if @elm is some(elm) and elm.is_released {
    @discard(writer, send)
    @retire(send)
    @forget(send)
  }

  is_whole = @elm is some(elm)
    and not elm.texts().any(text => @lacks_a_fact(text))
    and elm.pins.all((_, pin) => @can_pin(pin.version))
  if is_accepted(send("COPY elm pine"), [("missing", not is_whole)]) and @elm is some(elm) {
    expect send("DISCARD oak\nCOPY pine oak\nDISCARD pine")
      == "OK removed\nOK oak is open\nOK removed"
    @asks = elm.asks
    @pins = elm.pins
    @bars = elm.bars
    @discards += 1
  }

  @open(writer, send)
}

// ## Reviews

// Returns the review's reply, which has to be about the same draft that DRAFT shows.
fn Model.review(edit self, writer: Str, send: fn(Str) -> Text) -> Text {
  shown = @draft(send)
  response = send("REVIEW")
  expect_safe_to_paste(response)
  if shown.facts.first_where(name => @is_stale(name)) is some(name) {
    expect response.contains("\nASK fact {name} ")
    @reviews[writer] = :fact(name, @figure_of(name))
  } else if shown.overlong.first() is some(number) {
    expect response.starts_with("{@ask(number).source(number).join("\n")}\nASK answer {number} ")
    @reviews[writer] = :rewrite
  } else if shown.lines.first_where(line => line.starts_with("UNPLACED ")) is some(line) {
    expect response.starts_with("{line}\nASK pin {line.words().get(2) else ""} ")
    @reviews[writer] = :pin
  } else {
    expect response.starts_with("{shown.lines.join("\n")}\nASK ready with {shown.summary()}.")
    @reviews[writer] = :ready(shown, @sources(shown))
  }

  response
}

fn Model.sources(self, shown: Shown) -> Sources {
  Sources {
    discards: @discards,
    questions: @source(),
    passages: shown.uses.map(each => (@versions.get(each), @needs.get(passage_of(each)))),
    facts: shown.facts.map(name => @facts.get(name)),
  }
}

fn Model.has_lost_oak(self, writer: Str) -> Bool { @opened.get(writer) != @discards }

const oak_is_another = "oak was discarded, and another has its name; OPEN it again"

// The oak that this writer opened is gone, so they can only answer about a fact until they open the
// new one.
fn Model.meet_another_oak(edit self, writer: Str, send: fn(Str) -> Text) {
  (number, name) = (@number(), @one_of(passage_names))
  command = @one_of([
    "QUESTION {number} 9 x,y,z Well?",
    "DROP {number}",
    "WRITE {number} {@wording().typed()}",
    "ERASE {number}",
    "PIN {number} {name}",
    "FREE {name}",
    "REVIEW",
  ])
  expect send(command) == "ERR changed {oak_is_another}"

  match @reviews.get(writer) {
    some(:fact(fact, asked)) => @renew(writer, fact, asked, send)
    some(:ready(shown, sources)) => @release(writer, shown, sources, send)
    some(:rewrite | :pin) | none => expect send("RELEASE") == "ERR order first finish a REVIEW"
  }

  @open(writer, send)
}

fn Model.renew(edit self, writer: Str, name: Str, asked: Figure, send: fn(Str) -> Text) {
  figure = @figure()
  response = send("REPLACE {figure.typed()}")
  (has_passed, has_changed) = (figure.good_through < today(), @facts.get(name) != asked)
  if not is_accepted(response, [("stale", has_passed), ("changed", has_changed)]) {
    return @open(writer, send)
  }

  @facts[name] = figure
  expect response == @going_on("OK saved", writer, send)
}

// After a release, the application is begun again, perhaps under a colleague who's still reviewing.
fn Model.release(edit self, writer: Str, shown: Shown, sources: Sources, send: fn(Str) -> Text) {
  has_changed = @sources(shown) != sources
  is_stale = not has_changed and shown.facts.any(name => @is_stale(name))
  if @rng.below(2) == 0 { _ = send("SPARE {@number()}") }
  response = send("RELEASE")
  expect_safe_to_paste(response)
  if is_accepted(response, [("changed", has_changed), ("stale", is_stale)]) {
    text = shown.lines.filter(line => not line.starts_with("USES ")).join("\n")
    expect response == "{text}\nOK released {today()}: {shown.summary()}"
    @save_fact(send)
    expect send("TEXT") == response
    @discard(writer, send)
  }

  @open(writer, send)
}
