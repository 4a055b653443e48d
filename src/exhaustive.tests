// Checks the planner against a slow model that tries every way to place the passages. The model is
// written from the rules, and shares no code with the planner.
import random
import ./drafts { Selection }
import ./passages { Length }
import ./planner
import ./questions { WordLimit }
import ./samples
import ./search { Budget }

type Variant { length: Length, topics: List<Int>, words: Size }
type Item { variants: List<Variant>, introductions: List<Size> }
type Ask { limit: WordLimit, topics: List<Int> }
type Case { items: List<Item>, asks: List<Ask> }
type Placed { item: Size, variant: Variant, ask: Size }

type Shape { items: Size, asks: Size, topics: Size, words: Size, limit: Size }

const small = Shape { items: 5, asks: 3, topics: 5, words: 4, limit: 9 }
const lifelike = Shape { items: 60, asks: 10, topics: 20, words: 120, limit: 400 }

// ## The model

fn Case.is_allowed(self, placed: [Placed]) -> Bool {
  placed.all(each => {
    ask = @asks[each.ask]
    answer = placed.filter(other => other.ask == each.ask)
    is_introduced = @items[each.item].introductions.all(needed => {
      placed.any(other => other.item == needed and other.ask <= each.ask)
    })

    has_a_reason = each.variant.topics.any(topic => ask.topics.has(topic))
      or answer.any(other => @items[other.item].introductions.has(each.item))

    is_introduced
      and has_a_reason
      and placed.count(other => other.item == each.item) == 1
      and answer.sum(other => other.variant.words) <= ask.limit
  })
}

fn Case.score(self, placed: [Placed]) -> Int {
  var covered = 0
  for at, ask in @asks {
    answer = placed.filter(each => each.ask == at)
    covered += ask.topics.count(topic => answer.any(each => each.variant.topics.has(topic)))
  }

  covered
}

fn Case.best_score(self, item: Size = 0, placed: List<Placed> = []) -> Int {
  if item == @items.size {
    return if @is_allowed(placed) { @score(placed) } else { 0 }
  }

  var best = @best_score(item + 1, placed)
  for ask in 0..@asks.size {
    for variant in @items[item].variants {
      best = max(best, @best_score(item + 1, placed + [Placed { item, variant, ask }]))
    }
  }

  best
}

// ## Making cases, and giving them to the planner

fn random_topics(edit rng: random.Rng, shape: Shape, most: Size) -> List<Int> {
  Set.of(List.filled_by(1 + rng.below(most), _ => Int(rng.below(shape.topics)))).keys()
}

fn random_case(seed: u64, shape: Shape) -> Case {
  var rng = random.new(seed)
  items = List.filled_by(shape.items, at => {
    lengths = if rng.below(3) == 0 { Length.all[..1] } else { Length.all[..] }
    variants = lengths.map(length => Variant {
      length,
      topics: random_topics(edit rng, shape, 2),
      words: 1 + rng.below(shape.words),
    })

    count = if at == 0 or rng.below(2) == 0 { 0 } else { 1 + rng.below(2) }
    Item { variants, introductions: List.filled_by(count, _ => Size(rng.below(at))) }
  })

  asks = List.filled_by(shape.asks, _ => Ask {
    limit: 1 + rng.below(shape.limit),
    topics: random_topics(edit rng, shape, 4),
  })

  Case { items, asks }
}

fn commas(numbers: [Int]) -> Text { numbers.map(number => "{number}").join(",") }

fn Case.plan(self, budget: Budget) -> planner.Plan {
  var commands = List<Text>()
  for at, item in @items {
    for each in item.variants {
      verb = each.length.name.upper_ascii()
      commands.push("{verb} {at} {commas(each.topics)} {"word ".repeat(each.words)}")
    }

    commands.push("NEEDS {at} {commas(item.introductions.map(each => Int(each)))}")
  }

  questions = List.filled_by(@asks.size, at => {
    samples.question(at + 1, @asks[at].limit, commas(@asks[at].topics))
  })

  planner.plan(samples.library(commands.map(command => command[..])), questions, budget)
}

// Also checks that each introduction is read before what it introduces.
fn Case.read_back(self, selections: [Selection]) -> List<Placed> {
  var placed = List<Placed>()
  for ask, selection in selections {
    for pick in selection.picks {
      item = Size(pick.name.to_int() else panic("each name is a number"))
      expect @items[item].introductions.all(needed => placed.any(each => each.item == needed))
      variant = @items[item].variants.first_where(each => each.length == pick.length)
        else panic("the version exists")
      placed.push(Placed { item, variant, ask })
    }
  }

  placed
}

// ## Tests

test "the planner covers as many topics as any allowed choice does" {
  set_time_limit(120s)
  for seed in 0..400 {
    case = random_case(u64(seed), small)
    found = case.plan(Budget {})
    placed = case.read_back(found.selections)
    expect found.is_best and case.is_allowed(placed)
    expect case.score(placed) == case.best_score()
  }
}

test "a search that's cut short keeps the rules, and doesn't pass for the best" (
  seed: u64,
  round: u8,
  total: u8,
) {
  set_time_limit(120s)
  case = random_case(seed, small)
  found = case.plan(Budget { round, total })
  placed = case.read_back(found.selections)
  expect case.is_allowed(placed)
  if found.is_best { expect case.score(placed) == case.best_score() }
}

test "applications of a real size keep the rules, and most are searched to the end" {
  set_time_limit(120s)
  var finished = 0
  for seed in 0..30 {
    case = random_case(u64(seed), lifelike)
    found = case.plan(Budget {})
    expect case.is_allowed(case.read_back(found.selections))
    if found.is_best { finished += 1 }
  }

  expect finished >= 25
}

// A case that can be covered in full, with only a few words to spare. Half of its passages need the
// first, as they would the one that introduces the organization. Two in three are decoys.
fn coverable_case(seed: u64) -> Case {
  var rng = random.new(seed), items = List<Item>(), asks = List<Ask>()
  for _ in 0..lifelike.asks {
    topics = random_topics(edit rng, lifelike, 4)
    for topic in topics {
      items.push(random_item(edit rng, topic, is_first: items.is_empty()))
    }

    words = items.last_items(topics.size).sum(item => item.variants[0].words)
    asks.push(Ask { limit: words + rng.below(10), topics })
  }

  for _ in 0..2 * items.size {
    topic = rng.below(lifelike.topics)
    items.push(random_item(edit rng, topic, is_first: false))
  }

  Case { items, asks }
}

fn random_item(edit rng: random.Rng, topic: Int, is_first: Bool) -> Item {
  short = Variant { length: :short, topics: [topic], words: 20 + rng.below(lifelike.words) }
  long = Variant { ..short, length: :long, words: 2 * short.words }
  Item {
    variants: [short, long],
    introductions: if is_first or rng.below(2) == 0 { [] } else { [0] },
  }
}

test "tight applications of a real size are covered in full when they can be" {
  set_time_limit(120s)
  for seed in 0..100 {
    case = coverable_case(u64(seed))
    placed = case.read_back(case.plan(Budget {}).selections)
    expect case.is_allowed(placed)
    expect case.score(placed) == case.asks.sum(ask => ask.topics.size)
  }
}
