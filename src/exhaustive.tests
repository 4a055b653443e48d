// Checks the planner against a slow model that tries every way to place the passages. The model is
// written from the rules, and shares no code with the planner.
import random
import sim
import ./board { Board }
import ./choices { Choice, Choices }
import ./drafts { Selection }
import ./names
import ./passages { Length }
import ./planner
import ./puzzle { Library, Puzzle }
import ./questions { Question, WordLimit }
import ./samples
import ./search { Budget }

type Wording { words: Size, mentions: List<Size> = [] }  // some plain words, and then some facts
type Variant { length: Length, topics: List<Int>, wording: Wording }
type Pin { ask: Size, length: Length? }

type Item {
  variants: List<Variant>,
  introductions: List<Size>,
  pin: Pin? = none,
  is_barred: Bool = false,
}

type Handwriting { topics: List<Int>, wording: Wording }
type Ask { limit: WordLimit, topics: List<Int>, handwriting: List<Handwriting> = [] }
type Case { items: List<Item>, asks: List<Ask>, fact_words: List<Size> = [] }
type Placed { item: Size, variant: Variant, ask: Size }

type Shape { items: Size, asks: Size, topics: Size, words: Size, limit: Size }

const small = Shape { items: 5, asks: 3, topics: 5, words: 4, limit: 9 }
const roomy = Shape { items: 8, asks: 2, topics: 6, words: 3, limit: 25 }
const lifelike = Shape { items: 60, asks: 10, topics: 20, words: 120, limit: 400 }

// ## The model

fn Case.words_in(self, wording: Wording) -> Int {
  wording.words + wording.mentions.sum(fact => @fact_words[fact])
}

fn Case.answer_words(self, placed: [Placed], ask: Size) -> Int {
  handwritten = @asks[ask].handwriting.sum(own => @words_in(own.wording))
  handwritten + placed.filter(each => each.ask == ask).sum(each => @words_in(each.variant.wording))
}

fn Ask.wants(self, topic: Int) -> Bool {
  @topics.has(topic) and not @handwriting.any(own => own.topics.has(topic))
}

// The versions that its pin or bar leaves for an answer.
fn Item.variants_for(self, ask: Size) -> List<Variant> {
  if @is_barred { return [] }
  pin = @pin else return @variants
  @variants.filter(each => pin.ask == ask and (pin.length is none or pin.length == each.length))
}

// Returns true if one passage needs another, directly or not.
fn Case.needs(self, item: Size, introduction: Size) -> Bool {
  // allow(may-not-terminate): no case has a circle.
  @items[item].introductions.any(each => each == introduction or @needs(each, introduction))
}

fn Case.is_wanted(self, chosen: Placed) -> Bool {
  @items[chosen.item].pin is not none
    or chosen.variant.topics.any(topic => @asks[chosen.ask].wants(topic))
}

fn Case.serves_its_answer(self, chosen: Placed, placed: [Placed]) -> Bool {
  @is_wanted(chosen)
    or placed.any(
      other => other.ask == chosen.ask and @items[other.item].introductions.has(chosen.item)
    )
}

// For a later answer's sake, even a handwritten topic will do.
fn Case.has_a_reason(self, chosen: Placed, placed: [Placed]) -> Bool {
  @serves_its_answer(chosen, placed)
    or (chosen.variant.topics.any(topic => @asks[chosen.ask].topics.has(topic))
      and placed.any(other => other.ask > chosen.ask and @needs(other.item, chosen.item)))
}

fn Case.is_allowed(self, placed: [Placed]) -> Bool {
  placed.all(each => {
    ask = @asks[each.ask]
    is_introduced = @items[each.item].introductions.all(needed => {
      placed.any(other => other.item == needed and other.ask <= each.ask)
    })

    is_introduced
      and @has_a_reason(each, placed)
      and @items[each.item].variants_for(each.ask).has(each.variant)
      and placed.count(other => other.item == each.item) == 1
      and @answer_words(placed, each.ask) <= ask.limit
  })
}

fn Case.uncovered(self, placed: [Placed], ask: Size) -> List<Int> {
  @asks[ask].topics.filter(topic => {
    @asks[ask].wants(topic)
      and not placed.any(each => each.ask == ask and each.variant.topics.has(topic))
  })
}

fn Case.pins_in(self, placed: [Placed]) -> Int {
  placed.count(each => @items[each.item].pin is not none)
}

// The pins that are placed, and then the topics that are covered.
fn Case.score(self, placed: [Placed]) -> (Int, Int) {
  var covered = 0
  for at, ask in @asks { covered += ask.topics.size - @uncovered(placed, at).size }
  (@pins_in(placed), covered)
}

fn Case.best_score(self, item: Size = 0, placed: List<Placed> = []) -> (Int, Int) {
  if item == @items.size {
    return if @is_allowed(placed) { @score(placed) } else { (0, 0) }
  }

  var best = @best_score(item + 1, placed)
  for ask in 0..@asks.size {
    for variant in @items[item].variants {
      score = @best_score(item + 1, placed + [Placed { item, variant, ask }])
      if score > best { best = score }
    }
  }

  best
}

// Returns true if `other` keeps the rules, and scores as well as `placed` does.
fn Case.does_as_well(self, other: [Placed], placed: [Placed]) -> Bool {
  @score(other) >= @score(placed) and @is_allowed(other)
}

fn Case.can_drop_one(self, placed: [Placed]) -> Bool {
  placed.any(dropped => @does_as_well(placed.filter(each => each != dropped), placed))
}

// This tries every subset, so it's only for small cases.
fn Case.can_drop_some(self, placed: [Placed], decided: Size = 0, kept: List<Placed> = []) -> Bool {
  next = placed.get(decided) else return kept.size < placed.size and @does_as_well(kept, placed)
  @can_drop_some(placed, decided + 1, kept) or @can_drop_some(placed, decided + 1, kept + [next])
}

fn Case.can_lengthen(self, placed: [Placed]) -> Bool {
  placed.any(chosen => {
    long = @items[chosen.item].variants.first_where(each => each.length is :long) else return false
    others = placed.filter(each => each != chosen)
    chosen.variant != long and @does_as_well(others + [Placed { ..chosen, variant: long }], placed)
  })
}

// Returns true if a passage that's there only for a later answer would fit in that answer.
fn Case.can_postpone(self, placed: [Placed]) -> Bool {
  placed.any(each => not @serves_its_answer(each, placed) and @is_allowed(@postponed(each, placed)))
}

// Moves a passage to the first answer that needs it, and so too any that this leaves with no
// reason.
fn Case.postponed(self, chosen: Placed, placed: [Placed]) -> List<Placed> {
  ask = placed.filter(each => @needs(each.item, chosen.item)).map(each => each.ask).min()
    else panic("something needs it")
  variant = @briefest(chosen.item, ask) else panic("it's neither pinned nor barred")
  moved = placed.filter(each => each != chosen) + [Placed { ..chosen, variant, ask }]

  // allow(may-not-terminate): passages only move later.
  @postponed(moved.first_where(each => not @has_a_reason(each, moved)) else return moved, moved)
}

// Returns true if one more passage would place a pin or cover another topic, with any
// introductions that it lacks.
fn Case.can_cover_more(self, placed: [Placed]) -> Bool {
  for ask in 0..@asks.size {
    missing = @uncovered(placed, ask)
    for item, unused in @items {
      for variant in unused.variants_for(ask) {
        if unused.pin is none and not variant.topics.any(topic => missing.has(topic)) { continue }
        if @is_allowed(@introduced(placed + [Placed { item, variant, ask }], ask)) { return true }
      }
    }
  }

  false
}

// Adds each introduction that isn't anywhere yet to one answer, in its briefest version.
fn Case.introduced(self, take placed: List<Placed>, ask: Size) -> List<Placed> {
  loop {
    needed = placed.flat_map(each => @items[each.item].introductions)
    item = needed.first_where(it => not placed.any(each => each.item == it)) else return placed
    variant = @briefest(item, ask) else return placed
    placed.push(Placed { item, variant, ask })
  }
}

fn Case.briefest(self, item: Size, ask: Size) -> Variant? {
  @items[item].variants_for(ask).min_by(each => @words_in(each.wording))
}

// Returns true if every pin fits at its briefest, with each unpinned introduction in the first
// answer that needs it.
fn Case.all_pins_fit(self) -> Bool {
  var placed = List<Placed>()
  for ask in 0..@asks.size {
    for item in 0..@items.size {
      if @items[item].pin?.ask != ask { continue }
      placed.push(Placed {
        item,
        variant: @briefest(item, ask) else panic("a pin's version exists"),
        ask,
      })
    }

    placed = @introduced(placed, ask)
  }

  @is_allowed(placed)
}

// The position of the first topic that a passage serves in its answer, by covering it or by
// introducing a passage that serves it. A pin that serves none may be on a handwritten topic, and
// so may a passage that's there only for a later answer.
fn Case.first_topic(self, chosen: Placed, placed: [Placed]) -> Int {
  ask = @asks[chosen.ask]
  served = ask.topics.find_where(topic => ask.wants(topic) and chosen.variant.topics.has(topic))
  is_pinned = @items[chosen.item].pin is not none
  shared_topic = ask.topics.find_where(topic => {
    chosen.variant.topics.has(topic) and (is_pinned or @is_only_for_later(chosen, placed))
  })

  var first: Int = served else shared_topic else ask.topics.size
  for other in placed {
    if other.ask == chosen.ask and @items[other.item].introductions.has(chosen.item) {
      first = min(first, @first_topic(other, placed))
    }
  }

  first
}

fn Case.is_only_for_later(self, chosen: Placed, placed: [Placed]) -> Bool {
  not @is_wanted(chosen)
    and not placed.any(
      other => other.ask == chosen.ask and @is_wanted(other) and @needs(other.item, chosen.item)
    )
}

fn Case.follows_the_topics(self, placed: [Placed]) -> Bool {
  placed.map(each => (each.ask, @first_topic(each, placed))).is_sorted()
}

// ## Making cases, and giving them to the planner

fn random_topics(edit rng: random.Rng, shape: Shape, most: Size) -> List<Int> {
  Set.of(List.filled_by(1 + rng.below(most), _ => Int(rng.below(shape.topics)))).keys()
}

// A plain case has no facts or handwriting. Each of its passages has a long version, and comes
// after its introductions in the library. A varied case has none of those limits. A chosen case is
// a varied one with pins and bars.
type Kind = plain | varied | chosen

fn random_case(seed: u64, shape: Shape, kind: Kind) -> Case {
  var rng = random.new(seed)
  var case = plain_case(edit rng, shape)
  if kind is not :plain {
    case.vary_texts(edit rng, shape)
    case.shuffle_library(edit rng)
  }

  if kind is :chosen { case.choose(edit rng) }
  case
}

fn plain_case(edit rng: random.Rng, shape: Shape) -> Case {
  items = List.filled_by(shape.items, at => {
    lengths = if rng.below(3) == 0 { Length.all[..1] } else { Length.all[..] }
    variants = lengths.map(length => Variant {
      length,
      topics: random_topics(edit rng, shape, 2),
      wording: Wording { words: 1 + rng.below(shape.words) },
    })

    count = if at == 0 or rng.below(2) == 0 { 0 } else { 1 + rng.below(2) }
    Item { variants, introductions: List.filled_by(count, _ => Size(rng.below(at))) }
  })

  asks = List.filled_by(shape.asks, _ => Ask {
    limit: 1 + rng.below(shape.limit),
    topics: random_topics(edit rng, shape, 4),
  })

  Case { items, asks }
}

const fact_count = 3

fn random_mentions(edit rng: random.Rng) -> List<Size> {
  count = if rng.below(2) == 0 { 0 } else { 1 + rng.below(2) }
  List.filled_by(count, _ => Size(rng.below(fact_count)))
}

// Handwriting may be over its limit, as it is when a fact has grown since it was written.
fn Case.vary_texts(edit self, edit rng: random.Rng, shape: Shape) {
  @fact_words = List.filled_by(fact_count, _ => Size(1 + rng.below(3)))
  for edit item in @items {
    if item.variants.size == 2 and rng.below(3) == 0 {
      item.variants.retain(each => each.length is :short)
    }

    for edit variant in item.variants { variant.wording.mentions = random_mentions(edit rng) }
  }

  for edit ask in @asks {
    ask.limit += rng.below(shape.limit)  // The facts and the handwriting take room.
    if rng.below(3) > 0 { continue }
    var topics = copy ask.topics
    rng.shuffle(edit topics)
    for own_topics in topics.chunks(1 + rng.below(2)).list().first_items(1 + rng.below(2)) {
      wording = Wording { words: 1 + rng.below(shape.words), mentions: random_mentions(edit rng) }
      ask.handwriting.push(Handwriting { topics: own_topics, wording })
    }
  }
}

fn Case.shuffle_library(edit self, edit rng: random.Rng) {
  var places = List.filled_by(@items.size, at => Size(at))
  rng.shuffle(edit places)
  for at, item in copy @items {
    @items[places[at]] = Item {
      ..item,
      introductions: item.introductions.map(each => places[each]),
    }
  }
}

fn Case.choose(edit self, edit rng: random.Rng) {
  for _ in 0..1 + rng.below(2 * @asks.size) {
    (at, ask) = (rng.below(@items.size), rng.below(@asks.size))
    edit item = @items[at]
    length = item.variants.get(rng.below(4))?.length
    item.is_barred = rng.below(5) == 0
    item.pin = if item.is_barred { none } else { Pin { ask, length } }
  }
}

// The brackets touch the fact, so they add no words.
fn Wording.text(self) -> Text {
  "word ".repeat(@words) + @mentions.map(fact => "(\{{fact}})").join(" ")
}

fn commas(numbers: [Int]) -> Text { numbers.map(number => "{number}").join(",") }

fn Case.library(self) -> Library {
  var commands = List<Text>()
  for at, words in @fact_words {
    commands.push("FACT {at} 2099-12-31 {"many ".repeat(words)}")
  }

  for at, item in @items {
    for each in item.variants {
      verb = each.length.name.upper_ascii()
      commands.push("{verb} {at} {commas(each.topics)} {each.wording.text()}")
    }
  }

  for at, item in @items {
    commands.push("NEEDS {at} {commas(item.introductions.map(each => Int(each)))}")
  }

  samples.library(commands.map(command => command[..]))
}

fn Case.questions(self) -> List<Question> {
  List.filled_by(@asks.size, at => {
    ask = @asks[at]
    handwritten =
      ask.handwriting.map(own => samples.version(commas(own.topics), own.wording.text()))
    Question { ..samples.question(at + 1, ask.limit, commas(ask.topics)), handwritten }
  })
}

fn Case.choices(self) -> Choices {
  var chosen = Choices()
  for at, item in @items {
    if item.is_barred { chosen[names.parse("{at}")] = Choice.bar }
    if item.pin is some(pin) { chosen[names.parse("{at}")] = :pin(pin.ask + 1, pin.length) }
  }

  chosen
}

type Found { placed: List<Placed>, is_best: Bool }

// Runs the planner, and checks all that has to hold of its draft however far the search got.
fn Case.checked_plan(self, budget: Budget = Budget {}) -> Found {
  library = @library()
  plan = planner.plan(library, @questions(), @choices(), budget)
  placed = @read_back(plan.selections)
  expect @is_allowed(placed)
  expect not @can_cover_more(placed)
  expect not @can_drop_one(placed)
  expect not @can_lengthen(placed)
  expect not @can_postpone(placed)
  expect @follows_the_topics(placed)
  if @all_pins_fit() {
    expect @pins_in(placed) == @items.count(item => item.pin is not none)
  }

  for ask, answer in drafts.assemble(
    plan.selections,
    library.facts,
    @choices(),
    plan.reasons,
  ).answers {
    left_out = List
      .filled_by(@items.size, item => item)
      .filter(item => @items[item].pin?.ask == ask and not placed.any(each => each.item == item))
    expect answer.unplaced.map(pin => "{pin.passage}") == left_out.map(item => "{item}").sorted()
    expect answer.words() == @answer_words(placed, ask)
    expect answer.uncovered.join(",") == commas(@uncovered(placed, ask))
  }

  Found { placed, is_best: plan.is_best }
}

// Also checks that each introduction is read before what it introduces.
fn Case.read_back(self, selections: [Selection]) -> List<Placed> {
  var placed = List<Placed>()
  for ask, selection in selections {
    for pick in selection.picks {
      item = Size(pick.name.to_int() else panic("each name is a number"))
      expect @items[item].introductions.all(needed => placed.any(each => each.item == needed))
      variant = @items[item].variants.first_where(each => each.length == pick.length)
        else panic("the version exists")
      placed.push(Placed { item, variant, ask })
    }
  }

  placed
}

// ## Tests

test "the planner places as many pins as any allowed choice does, and then covers as many topics" {
  set_time_limit(120s)
  kind = each(Kind.all)
  for seed in 0..400 {
    case = random_case(u64(seed), small, kind)
    found = case.checked_plan()
    expect found.is_best
    expect case.score(found.placed) == case.best_score()
  }
}

test "a search that's cut short keeps the rules, and doesn't pass for the best" (
  seed: u64,
  round: u8,
  total: u8,
) {
  set_time_limit(120s)
  case = random_case(seed, small, each(Kind.all))
  found = case.checked_plan(Budget { round, total })
  if found.is_best { expect case.score(found.placed) == case.best_score() }
}

test "however soon the search of a real application is cut short, no passage that fits is missed" {
  set_time_limit(120s)
  budget = Budget { round: 100, total: each(0, 1_000, 20_000) }
  kind = each(Kind.varied, Kind.chosen)
  for seed in 0..40 {
    _ = random_case(u64(seed), lifelike, kind).checked_plan(budget)
  }
}

// With words to spare, the search often leaves passages that add no topic.
test "no group of passages could be dropped without losing a topic" {
  set_time_limit(120s)
  kind = each(Kind.all)
  for seed in 0..1_000 {
    case = random_case(u64(seed), roomy, kind)
    expect not case.can_drop_some(case.checked_plan().placed)
  }
}

test "applications of a real size keep the rules, and most are searched to the end" {
  set_time_limit(120s)
  kind = each(Kind.all)
  var finished = 0
  for seed in 0..30 {
    if random_case(u64(seed), lifelike, kind).checked_plan().is_best { finished += 1 }
  }

  expect finished >= 25
}

// The earlier answers have words to spare and are mostly handwritten, and the last is tight. Most
// passages need another.
fn handwritten_case(seed: u64, shape: Shape) -> Case {
  var rng = random.new(seed), case = plain_case(edit rng, shape)
  for at in 1..case.items.size {
    if rng.below(3) > 0 { case.items[at].introductions.push_unique(rng.below(at)) }
  }

  for edit ask in case.asks[..shape.asks - 1] {
    ask.limit += rng.below(shape.limit)
    topics = ask.topics.filter(_ => rng.below(4) > 0)
    if topics.is_empty() { continue }
    ask.handwriting.push(Handwriting { topics, wording: Wording { words: 1 } })
  }

  case.shuffle_library(edit rng)
  if rng.below(2) == 0 { case.choose(edit rng) }
  case
}

test "the search counts an introduction on a handwritten topic like any other way to do better" {
  set_time_limit(120s)
  first = each(0, 500, 1_000)
  var with_one = 0
  for seed in first..first + 500 {
    case = handwritten_case(u64(seed), small)
    (found, best) = (case.checked_plan(), case.best_score())
    expect found.is_best and case.score(found.placed) == best
    if found.placed.any(each => case.is_only_for_later(each, found.placed)) { with_one += 1 }

    hurried = case.checked_plan(Budget { round: seed % 7, total: seed % 50 })
    if hurried.is_best { expect case.score(hurried.placed) == best }
  }

  expect with_one >= 25
}

test "an introduction on a handwritten topic is ordered as a pin is, and goes later if it fits" {
  set_time_limit(120s)
  (shape, count) = each((Shape { ..roomy, asks: 4, limit: 9 }, 1_000), (lifelike, 20))
  for seed in 0..count {
    _ = handwritten_case(u64(seed), shape).checked_plan(Budget { total: 100_000 })
  }
}

// A round or a better board may allocate, but those are few. A step mustn't, since a hard draft
// takes millions.
test "whatever the application, the search allocates less than a byte for each step it may take" {
  set_time_limit(120s)
  crowded = Shape { ..lifelike, asks: 20, limit: 200 }
  budget = Budget { total: 300_000 }
  var cut_short = 0
  for seed in 0..10 {
    for case in [random_case(u64(seed), crowded, :chosen), handwritten_case(u64(seed), crowded)] {
      puzzle = Puzzle(case.library(), case.questions(), case.choices())
      empty = Board(puzzle)
      expect sim.bytes_allocated(() => {
        if not search.run(puzzle, budget).is_best { cut_short += 1 }
      }) < budget.total

      expect sim.bytes_allocated(() => { _ = search.improve(puzzle, budget, empty) }) < budget.total
    }
  }

  expect cut_short >= 10
}

// A case that can be covered in full, with only a few words to spare. Half of its passages need the
// first, as they would the one that introduces the organization. Two in three are decoys.
fn coverable_case(seed: u64) -> Case {
  var rng = random.new(seed), items = List<Item>(), asks = List<Ask>()
  for _ in 0..lifelike.asks {
    topics = random_topics(edit rng, lifelike, 4)
    for topic in topics { add_item(edit items, edit rng, topic) }

    words = items.last_items(topics.size).sum(item => item.variants[0].wording.words)
    asks.push(Ask { limit: words + rng.below(10), topics })
  }

  for _ in 0..2 * items.size {
    topic = rng.below(lifelike.topics)
    add_item(edit items, edit rng, topic)
  }

  Case { items, asks }
}

// Half of those after the first need it.
fn add_item(edit items: List<Item>, edit rng: random.Rng, topic: Int) {
  var item = random_item(edit rng, topic)
  if not items.is_empty() and rng.below(2) == 1 { item.introductions = [0] }
  items.push(item)
}

fn random_item(edit rng: random.Rng, topic: Int) -> Item {
  words = 20 + rng.below(lifelike.words)
  short = Variant { length: :short, topics: [topic], wording: Wording { words } }
  long = Variant { ..short, length: :long, wording: Wording { words: 2 * words } }
  Item { variants: [short, long], introductions: [] }
}

test "tight applications of a real size are covered in full when they can be" {
  set_time_limit(120s)
  for seed in 0..100 {
    case = coverable_case(u64(seed))
    expect case.score(case.checked_plan().placed).1 == case.asks.sum(ask => ask.topics.size)
  }
}

// A case with words to spare, in which each passage needs the last and perhaps an earlier one. It
// can be covered in full, by giving each question the next few passages.
fn story_case(seed: u64) -> Case {
  var rng = random.new(seed), items = List<Item>(), asks = List<Ask>()
  shape = Shape { ..lifelike, topics: 3 + rng.below(lifelike.topics) }
  for _ in 0..2 + rng.below(shape.asks) {
    var topics = random_topics(edit rng, shape, 6)
    for topic in topics {
      var item = random_item(edit rng, topic)
      if not items.is_empty() { item.introductions = [items.size - 1, rng.below(items.size)] }
      items.push(item)
    }

    rng.shuffle(edit topics)
    asks.push(Ask { limit: 10_000, topics })
  }

  var case = Case { items, asks }
  case.shuffle_library(edit rng)
  case
}

test "a story that can be told in order is covered in full" {
  set_time_limit(120s)
  budget = each(Budget {}, Budget { round: 0, total: 0 })
  for seed in 0..40 {
    case = story_case(u64(seed))
    found = case.checked_plan(budget)
    expect case.score(found.placed).1 == case.asks.sum(ask => ask.topics.size)
    expect found.is_best
  }
}

// Every limit is just what its pins and their introductions take, so one wasted word loses a pin.
fn packed_case(seed: u64) -> Case {
  var rng = random.new(seed), case = random_case(~seed, lifelike, :varied), placed = List<Placed>()
  for ask in 0..case.asks.size {
    for _ in 0..3 {
      item = rng.below(case.items.size)
      if placed.any(each => each.item == item) { continue }
      case.items[item].pin = Pin {
        ask,
        length: case.items[item].variants.get(rng.below(4))?.length,
      }

      variant = case.briefest(item, ask) else panic("a pin's version exists")
      placed.push(Placed { item, variant, ask })
    }

    placed = case.introduced(placed, ask)
    case.asks[ask].limit = max(case.answer_words(placed, ask), 1)
  }

  case
}

test "however soon the search is cut short, pins that only just fit are all placed" {
  set_time_limit(120s)
  budget = Budget { round: 100, total: each(0, 1_000, 20_000) }
  for seed in 0..40 {
    case = packed_case(u64(seed))
    expect case.all_pins_fit()
    _ = case.checked_plan(budget)
  }
}
