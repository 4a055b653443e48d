// The choice of passages, reduced to numbers for the search.
//
// A *demand* is one required topic of one question, and a *move* puts one version of a passage in
// one answer. Passages, questions, demands and moves are all known by their positions.
import ./choices { Choices }
import ./facts { Facts }
import ./names { Name }
import ./passages { Length, Passage, Pick }
import ./questions { Question }

// The organization's facts and passages at one moment.
pub data Library { facts: Facts, passages: List<(Name, Frozen<Passage>)> }

pub spec fn Library.has_pick(self, pick: Pick) -> Bool {
  any (name, passage) in @passages { name == pick.name and pick.is_from(passage) }
}

pub data Move {
  passage: Size,
  length: Length,
  question: Size,
  words: Size,
  demands: List<Size>,  // the ones that it covers
}

pub data Node {
  introductions: List<Size> = [],
  earlier: List<Size> = [],     // its introductions, and theirs in turn
  dependents: List<Size> = [],  // the passages that it introduces
  moves: List<Size> = [],
}

// Each list of moves has the most promising first.
pub type Puzzle {
  pub readonly moves: List<Move>,
  pub readonly passages: List<Node>,
  pub readonly demands: List<List<Size>>,  // the moves that cover each
  pub readonly rooms: List<Int>,           // the words that each question has for passages
}

pub fn Puzzle.new(library: Library, questions: [Question], choices: Choices = Map()) -> Puzzle {
  var passages = link_passages(library), moves = List<Move>(), demands = List<List<Size>>()
  measures = library.passages.map(((_, passage)) => measure(passage, library.facts))
  barred = library.passages.map(((name, _)) => choices.has(name))
  usable = List.filled_by(passages.size, at => {
    not barred[at] and not passages[at].earlier.any(each => barred[each])
  })

  for at, question in questions {
    var wanted = Map<Name, Size>()
    for topic in question.open_topics() {
      wanted[topic] = demands.size
      demands.push([])
    }

    moves.append(moves_for(at, wanted, passages, measures, usable))
  }

  moves.sort_by(move => (-move.demands.size, move.words, -move.question))
  for at, move in moves {
    passages[move.passage].moves.push(at)
    for demand in move.demands { demands[demand].push(at) }
  }

  Puzzle {
    moves,
    passages,
    demands,
    rooms: questions.map(question => question.room(library.facts)),
  }
}

fn link_passages(library: Library) -> List<Node> {
  var positions = Map<Name, Size>(), nodes = List.filled(library.passages.size, Node {})
  for at, (name, _) in library.passages { positions[name] = at }
  for at, (_, passage) in library.passages {
    for name in passage.introductions {
      introduction = positions.get(name) else panic("an introduction in use can't be removed")
      nodes[at].introductions.push(introduction)
      nodes[introduction].dependents.push(at)
    }
  }

  for at in 0..nodes.size { nodes[at].earlier = earlier_than(nodes, at) }
  nodes
}

fn earlier_than(nodes: [Node], passage: Size) -> List<Size> {
  var earlier = List<Size>(), pending: List<Size> = [passage]
  var is_seen = List.filled(nodes.size, false)
  while pending.pop() is some(next) {
    for introduction in nodes[next].introductions {
      if is_seen[introduction] { continue }
      is_seen[introduction] = true
      earlier.push(introduction)
      pending.push(introduction)
    }
  }

  earlier
}

// A version of a passage, with its size once the facts are filled in.
type Measure { length: Length, topics: List<Name>, words: Size }

fn measure(passage: Passage, facts: Facts) -> List<Measure> {
  Length.all.filter_map(length => {
    version = try passage.version(length)
    Measure { length, topics: version.topics, words: version.words(facts) }
  })
}

// An answer can use the passages that are on its topics, and whatever introduces those.
fn moves_for(
  question: Size,
  wanted: Map<Name, Size>,
  passages: [Node],
  measures: [List<Measure>],
  usable: [Bool],
) -> List<Move> {
  var pending = List<Size>(), seen = Set<Size>(), moves = List<Move>()
  for passage, versions in reverse measures {
    if versions.any(version => version.topics.any(topic => wanted.has(topic))) {
      pending.push(passage)
    }
  }

  while pending.pop() is some(passage) {
    if not usable[passage] or not seen.add(passage) { continue }
    pending.extend(passages[passage].introductions)
    for version in measures[passage] {
      demands = version.topics.filter_map(topic => wanted.get(topic))
      moves.push(Move { passage, length: version.length, question, words: version.words, demands })
    }
  }

  moves
}
