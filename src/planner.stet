// Chooses the passages for all of an application's questions together.
import ./board { Board }
import ./choices { Choices }
import ./drafts { Selection }
import ./polish
import ./puzzle { Library, Move, Puzzle }
import ./questions { Question }
import ./search { Budget }

pub data Plan {
  selections: List<Selection>,
  is_best: Bool,  // whether it's certain that no other choice covers more topics
}

pub fn plan(
  library: Library,
  questions: [Question],
  choices: Choices = Map(),
  budget: Budget = Budget {},
) -> Plan {
  claim result.selections.map(selection => selection.question) == questions
  claim every selection in result.selections {
    every pick in selection.picks { library.has_pick(pick) }
  }

  puzzle = Puzzle(library, questions, choices)
  outcome = search.run(puzzle, budget)
  var board = polish.run(puzzle, outcome.board)
  if not outcome.is_best {
    // The search tends to put introductions late, which is bad for a long chain of them. Filling
    // an empty board goes through the questions in order, and may do far better.
    in_order = polish.run(puzzle, Board(puzzle))
    if in_order.covered > board.covered { board = in_order }
  }

  selections = List.filled_by(questions.size, at => {
    picks = reading_order(puzzle, board, at).map(move => {
      (name, passage) = library.passages[move.passage]
      passage.pick(name, move.length) else panic("each move is of a version that exists")
    })

    Selection { question: questions[at], picks }
  })

  Plan { selections, is_best: outcome.is_best or board.is_complete(puzzle) }
}

// An answer follows the order of its question's topics, with each introduction just before the
// first passage that needs it.
fn reading_order(puzzle: Puzzle, board: Board, question: Size) -> List<Move> {
  on_topic = board.played
    .filter_map(at => puzzle.moves[try at])
    .filter(move => move.question == question and not move.demands.is_empty())

  var ordered = List<Move>()
  for move in on_topic.sorted_by(move => move.demands.sorted()) {
    push_after_introductions(puzzle, board, move, edit ordered)
  }

  ordered
}

fn push_after_introductions(puzzle: Puzzle, board: Board, move: Move, edit ordered: List<Move>) {
  if ordered.any(other => other.passage == move.passage) { return }
  for passage in puzzle.passages[move.passage].introductions {
    if board.move_of(puzzle, passage) is some(first) and first.question == move.question {
      // allow(may-not-terminate): State.set_introductions refuses cycles.
      push_after_introductions(puzzle, board, first, edit ordered)
    }
  }

  ordered.push(move)
}
