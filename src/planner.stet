// Chooses the passages for all of an application's questions together.
import ./board { Board }
import ./choices { Choices }
import ./drafts { Selection }
import ./passages { Pick, Version }
import ./polish
import ./puzzle { Library, Move, Puzzle }
import ./questions { Question }
import ./search { Budget }

pub data Plan {
  selections: List<Selection>,
  // whether it's certain that no other choice places more pins, or covers more topics
  is_best: Bool,
}

pub fn plan(
  library: Library,
  questions: [Question],
  choices: Choices = Map(),
  budget: Budget = Budget {},
) -> Plan {
  claim result.selections.map(selection => selection.question) == questions
  claim every selection in result.selections {
    every pick in selection.picks { library.has_pick(pick) }
  }

  puzzle = Puzzle(library, questions, choices)
  outcome = search.run(puzzle, budget)
  var board = polish.run(puzzle, outcome.board)
  if not outcome.is_best {
    // The search tends to put introductions late, which is bad for a long chain of them. Filling
    // an empty board goes through the questions in order, and may do far better. It also places
    // every pin if all fit at their briefest, which a search that's cut short may not.
    in_order = polish.run(puzzle, Board(puzzle))
    if in_order.score > board.score { board = in_order }
  }

  selections = List.filled_by(questions.size, at => {
    question = questions[at]
    moves =
      reading_order(puzzle, board, at, move => place_in(question, pick_of(library, move).version))
    Selection { question, picks: moves.map(move => pick_of(library, move)) }
  })

  Plan { selections, is_best: outcome.is_best or board.is_complete(puzzle) }
}

// An answer follows the order of its question's topics, with each introduction just before the
// first passage that needs it. Pins that are on none of them come last. Ties go by name.
fn reading_order(
  puzzle: Puzzle,
  board: Board,
  at: Size,
  place: fn(Move) -> List<Int>,
) -> List<Move> {
  wanted = board.played
    .filter_map(move => puzzle.moves[try move])
    .filter(move => move.question == at and not move.demands.is_empty())

  var ordered = List<Move>()
  for move in wanted.sorted_by(place) {
    push_after_introductions(puzzle, board, move, edit ordered)
  }

  ordered
}

// The positions of a version's topics in a question. A handwritten topic counts only for a version
// that has no other, which can only be a pinned one.
fn place_in(question: Question, version: Version) -> List<Int> {
  for topics in [question.open_topics(), question.topics] {
    places = version.topics
      .filter(topic => topics.has(topic))
      .filter_map(topic => question.topics.find(topic))
    if not places.is_empty() { return places.sorted() }
  }

  [question.topics.size]
}

fn pick_of(library: Library, move: Move) -> Pick {
  (name, passage) = library.passages[move.passage]
  passage.pick(name, move.length) else panic("each move is of a version that exists")
}

fn push_after_introductions(puzzle: Puzzle, board: Board, move: Move, edit ordered: List<Move>) {
  if ordered.any(other => other.passage == move.passage) { return }
  for passage in puzzle.passages[move.passage].introductions {
    if board.move_of(puzzle, passage) is some(first) and first.question == move.question {
      // allow(may-not-terminate): State.set_introductions refuses cycles.
      push_after_introductions(puzzle, board, first, edit ordered)
    }
  }

  ordered.push(move)
}
