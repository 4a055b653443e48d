// The choice of passages, reduced to numbers for the search.
//
// A *demand* is one pin, or one required topic of one question, and a *move* puts one version of a
// passage in one answer. Passages, questions, demands and moves are all known by their positions.
//
// A move that covers no demand has to introduce something in its own answer, unless it's *early*.
// An early move is on one of the question's handwritten topics, and may be there for a later
// answer.
import ./choices { Choice, Choices }
import ./facts { Facts }
import ./names { Name }
import ./passages { Length, Passage, Pick }
import ./questions { max_number, Number, Question }

// The organization's facts and passages at one moment.
pub data Library { facts: Facts, passages: List<(Name, Frozen<Passage>)> }

pub spec fn Library.has_pick(self, pick: Pick) -> Bool {
  any (name, passage) in @passages { name == pick.name and pick.is_from(passage) }
}

pub data Move {
  passage: Size,
  length: Length,
  question_at: Size,
  words: Size,
  demands: List<Size>,  // the ones that it covers
  is_early: Bool = false,
}

pub data Node {
  introductions: List<Size> = [],
  all_introductions: List<Size> = [],  // its introductions, and theirs in turn
  dependents: List<Size> = [],         // the passages that it introduces
  moves: List<Size> = [],
  choice: Choice? = none,
  first_answer: Int = 1,  // The pins and bars keep it out of any that has a lower number.
}

pub fn Node.is_pinned(self) -> Bool { @choice is some(:pin(_, _)) }

pub fn Node.is_held_back(self, number: Number) -> Bool { @choice?.holds_back(number) else false }

// Each list of moves has the most promising first.
pub type Puzzle {
  pub readonly moves: List<Move> = [],
  pub readonly passages: List<Node>,
  pub readonly demands: List<List<Size>> = [],  // the moves that cover each
  pub readonly worths: List<Size>,  // A topic is worth 1, and a pin more than all of them.
  pub readonly rooms: List<Int>,  // the words that each question has for passages
  answers: List<Wanted>,
  measures: List<List<Measure>>,  // each passage's versions
}

pub fn Puzzle.new(library: Library, questions: [Question], choices: Choices) -> Puzzle {
  var passages = link_passages(library)
  apply_choices(edit passages, library, choices)
  measures = library.passages.map(((_, passage)) => measure(passage, library.facts))
  pin_worth = questions.sum(question => question.topics.size) + 1
  var worths = List<Size>(), answers = List<Wanted>()
  for at, question in questions {
    var wanted = Wanted {
      question_at: at,
      number: question.number,
      handwritten: question.handwritten_topics(),
    }

    for topic in question.open_topics() {
      wanted.topics[topic] = worths.size
      worths.push(1)
    }

    for passage, node in passages {
      if node.choice is some(choice) and choice.is_pin_to(question.number) {
        wanted.pins[passage] = worths.size
        worths.push(pin_worth)
      }
    }

    answers.push(wanted)
  }

  rooms = questions.map(question => question.room(library.facts))
  var puzzle = Puzzle { passages, worths, rooms, answers, measures }
  puzzle.list_moves()
  puzzle
}

// This lists the moves afresh. Filtering them would keep the introductions that only an early move
// needs, and could put tied moves in another order, which would change the draft.
pub fn Puzzle.without_early_moves(self) -> Puzzle {
  answers = @answers.map(wanted => Wanted { ..wanted, handwritten: [] })
  var plain = Puzzle { ..self, moves: [], demands: [], answers }
  plain.list_moves()
  plain
}

fn Puzzle.list_moves(edit self) {
  @moves = all_moves(@answers, @passages, @measures)
  @moves.sort_by(move => (-move.demands.size, move.words, -move.question_at))
  @demands = List.filled(@worths.size, List<Size>())
  for edit node in @passages { node.moves.clear() }
  for at, move in @moves {
    @passages[move.passage].moves.push(at)
    for demand in move.demands { @demands[demand].push(at) }
  }
}

fn link_passages(library: Library) -> List<Node> {
  var positions = Map<Name, Size>(), nodes = List.filled(library.passages.size, Node {})
  for at, (name, _) in library.passages { positions[name] = at }
  for at, (_, passage) in library.passages {
    for name in passage.introductions {
      introduction = positions.get(name) else panic("an introduction in use can't be removed")
      nodes[at].introductions.push(introduction)
      nodes[introduction].dependents.push(at)
    }
  }

  for at in 0..nodes.size {
    nodes[at].all_introductions = all_introductions_of(nodes, at)
  }

  nodes
}

fn all_introductions_of(nodes: [Node], passage: Size) -> List<Size> {
  var found = List<Size>(), pending: List<Size> = [passage]
  var is_seen = List.filled(nodes.size, false)
  while pending.pop() is some(next) {
    for introduction in nodes[next].introductions {
      if is_seen[introduction] { continue }
      is_seen[introduction] = true
      found.push(introduction)
      pending.push(introduction)
    }
  }

  found
}

// What the choices rule out gets no move, so that the search spends nothing on it.
fn apply_choices(edit nodes: List<Node>, library: Library, choices: Choices) {
  for at, (name, _) in library.passages { nodes[at].choice = choices.get(name) }

  no_answer = max_number + 1
  own = nodes.map(node => match node.choice {
    none => 1
    some(:bar) => no_answer
    some(:pin(number, _)) => {
      is_blocked = node.all_introductions.any(each => nodes[each].is_held_back(number))
      if is_blocked { no_answer } else { number }
    }
  })

  for at in 0..nodes.size {
    nodes[at].first_answer =
      max(own[at], nodes[at].all_introductions.map(each => own[each]).max() else 1)
  }
}

// A version of a passage, with its size once the facts are filled in.
type Measure { length: Length, topics: List<Name>, words: Size }

fn measure(passage: Passage, facts: Facts) -> List<Measure> {
  Length.all.filter_map(length => {
    version = try passage.version(length)
    Measure { length, topics: version.topics, words: version.words(facts) }
  })
}

// One question's demands, by topic and by pinned passage.
type Wanted {
  question_at: Size,
  number: Number,
  topics: Map<Name, Size> = Map(),
  pins: Map<Size, Size> = Map(),
  handwritten: List<Name>,  // the topics that an early move may be on
}

fn Wanted.has_written_on(self, version: Measure) -> Bool {
  @handwritten.any(topic => version.topics.has(topic))
}

fn all_moves(answers: [Wanted], passages: [Node], measures: [List<Measure>]) -> List<Move> {
  var moves = List<Move>(), is_needed_later = List.filled(passages.size, false)
  for wanted in reverse answers {
    for move in moves_for(wanted, passages, measures, is_needed_later) {
      for introduction in passages[move.passage].introductions {
        is_needed_later[introduction] = true
      }

      moves.push(move)
    }
  }

  moves
}

// An answer can use the passages that are pinned to it or on its open topics, those on its
// handwritten topics that a later answer may need, and whatever introduces any of them.
fn moves_for(
  wanted: Wanted,
  passages: [Node],
  measures: [List<Measure>],
  is_needed_later: [Bool],
) -> List<Move> {
  var pending = List<Size>(), seen = Set<Size>(), moves = List<Move>()
  for passage, versions in reverse measures {
    is_on_topic = versions.any(version => version.topics.any(topic => wanted.topics.has(topic)))
    may_be_early =
      is_needed_later[passage] and versions.any(version => wanted.has_written_on(version))
    if is_on_topic or may_be_early or wanted.pins.has(passage) { pending.push(passage) }
  }

  while pending.pop() is some(passage) {
    node = passages[passage]
    is_pinned_elsewhere = node.is_pinned() and not wanted.pins.has(passage)
    if node.first_answer > wanted.number or is_pinned_elsewhere or not seen.add(passage) {
      continue
    }

    pending.extend(node.introductions)
    for version in measures[passage] {
      Measure { length, words, .. } = version
      if node.choice is some(choice) and not choice.allows(wanted.number, length) { continue }
      var demands = version.topics.filter_map(topic => wanted.topics.get(topic))
      if wanted.pins.get(passage) is some(pin) { demands.push(pin) }
      is_early = demands.is_empty() and is_needed_later[passage] and wanted.has_written_on(version)
      moves.push(Move {
        passage,
        length,
        question_at: wanted.question_at,
        words,
        demands,
        is_early,
      })
    }
  }

  moves
}
