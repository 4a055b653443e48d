// Chooses the passages for all of an application's questions together.
import ./board { Board }
import ./choices { Choices }
import ./drafts { Selection }
import ./names { Name }
import ./passages { Pick, Version }
import ./polish
import ./puzzle { Library, Move, Node, Puzzle }
import ./questions { Number, Question }
import ./search { Budget }

pub data Plan {
  selections: List<Selection>,
  reasons: Map<Name, Text>,  // why each unplaced pin was left out
  is_best: Bool,             // whether it's certain that no other choice does better
}

pub fn plan(
  library: Library,
  questions: [Question],
  choices: Choices = Map(),
  budget: Budget = Budget {},
) -> Plan {
  claim result.selections.map(selection => selection.question) == questions
  claim every selection in result.selections {
    every pick in selection.picks { library.has_pick(pick) }
  }

  puzzle = Puzzle(library, questions, choices)
  outcome = if puzzle.moves.any(move => move.is_early) {
    // Handwriting displaces the passages on its topics unless that loses a pin or a topic, so a
    // board with early moves has to beat the best without them.
    plain = puzzle.without_early_moves()
    search.improve(puzzle, budget, search.run(plain, budget).board.carried_over(plain, puzzle))
  } else {
    search.run(puzzle, budget)
  }

  var board = polish.run(puzzle, outcome.board)
  if not outcome.is_best {
    // The search tends to put introductions late, which is bad for a long chain of them. Filling
    // an empty board goes through the questions in order, and may do far better. It also places
    // every pin if all fit at their briefest, which a search that's cut short may not.
    in_order = polish.run(puzzle, Board(puzzle))
    if in_order.score > board.score { board = in_order }
  }

  selections = List.filled_by(questions.size, at => {
    question = questions[at]
    moves =
      reading_order(puzzle, board, at, move => place_in(question, pick_of(library, move).version))
    Selection { question, picks: moves.map(move => pick_of(library, move)) }
  })

  var reasons = Map<Name, Text>()
  for at, node in puzzle.passages {
    if node.choice is some(:pin(number, _)) and board.played[at] is none {
      reasons[library.passages[at].0] = why_unplaced(library, puzzle, board, node, number)
    }
  }

  Plan { selections, reasons, is_best: outcome.is_best or board.is_complete(puzzle) }
}

fn why_unplaced(
  library: Library,
  puzzle: Puzzle,
  board: Board,
  pinned: Node,
  number: Number,
) -> Text {
  needed = pinned.all_introductions.sorted()
  held_back = needed.filter(at => puzzle.passages[at].is_held_back(number)).map(at => {
    name = library.passages[at].0
    if puzzle.passages[at].choice is some(:pin(later, _)) {
      "{name}, which is pinned too late, to answer {later}"
    } else {
      "{name}, which is barred"
    }
  })

  if not held_back.is_empty() { return "it needs {held_back.join(", and ")}" }
  if needed.first_where(at => puzzle.passages[at].is_pinned() and board.played[at] is none)
      is some(at) {
    return "it needs {library.passages[at].0}, whose own pin isn't placed"
  }

  if needed.is_empty() {
    "no room was found for it"
  } else {
    "no room was found for it after its introductions"
  }
}

// An answer follows the order of its question's topics, with each introduction just before the
// first passage that needs it. Pins that are on none of them come last. Ties go by name. A passage
// that's there only for a later answer is placed as a pin is.
fn reading_order(
  puzzle: Puzzle,
  board: Board,
  at: Size,
  place: fn(Move) -> List<Int>,
) -> List<Move> {
  moves =
    board.played.filter_map(move => puzzle.moves[try move]).filter(move => move.question_at == at)
  needed_here = Set.of(
    moves
      .filter(move => not move.demands.is_empty())
      .flat_map(move => puzzle.passages[move.passage].all_introductions)
  )
  wanted = moves.filter(
    move => not move.demands.is_empty() or (move.is_early and not needed_here.has(move.passage))
  )

  var ordered = List<Move>()
  for move in wanted.sorted_by(place) {
    push_after_introductions(puzzle, board, move, edit ordered)
  }

  ordered
}

// The positions of a version's topics in a question. A handwritten topic counts only for a version
// that has no other, which can only be a pinned or an early one.
fn place_in(question: Question, version: Version) -> List<Int> {
  for topics in [question.open_topics(), question.topics] {
    places = version.topics
      .filter(topic => topics.has(topic))
      .filter_map(topic => question.topics.find(topic))
    if not places.is_empty() { return places.sorted() }
  }

  [question.topics.size]
}

fn pick_of(library: Library, move: Move) -> Pick {
  (name, passage) = library.passages[move.passage]
  passage.pick(name, move.length) else panic("each move is of a version that exists")
}

fn push_after_introductions(puzzle: Puzzle, board: Board, move: Move, edit ordered: List<Move>) {
  if ordered.any(other => other.passage == move.passage) { return }
  for passage in puzzle.passages[move.passage].introductions {
    if board.move_of(puzzle, passage) is some(first) and first.question_at == move.question_at {
      // allow(may-not-terminate): State.set_introductions refuses cycles.
      push_after_introductions(puzzle, board, first, edit ordered)
    }
  }

  ordered.push(move)
}
