// Chooses the passages for all of an application's questions together.
import ./board { Board }
import ./choices { Choices }
import ./drafts { Selection }
import ./names { Name }
import ./passages { Pick }
import ./polish
import ./puzzle { Library, Move, Puzzle }
import ./questions { Question }
import ./reading_order
import ./search { Budget, Outcome }
import ./unplaced

pub data Plan {
  selections: List<Selection>,
  reasons: Map<Name, Text>,  // why each unplaced pin was left out
  is_best: Bool,             // whether it's certain that no other choice does better
}

pub fn plan(
  library: Library,
  questions: [Question],
  choices: Choices,
  budget: Budget = Budget {},
) -> Plan {
  claim result.selections.map(selection => selection.question) == questions
  claim every selection in result.selections {
    every pick in selection.picks { library.has_pick(pick) }
  }

  puzzle = Puzzle(library, questions, choices)
  Outcome { board, is_best } = solve(puzzle, budget)
  selections = List.filled_by(questions.size, at => {
    question = questions[at]
    moves =
      reading_order.of_answer(puzzle, board, at, question, move => pick_of(library, move).version)
    Selection { question, picks: moves.map(move => pick_of(library, move)) }
  })

  Plan { selections, reasons: unplaced.reasons(library, puzzle, board), is_best }
}

// The best board that can be found within the budget, polished.
fn solve(puzzle: Puzzle, budget: Budget) -> Outcome {
  found = search_preferring_plain_moves(puzzle, budget)
  var board = polish.run(puzzle, found.board)
  if not found.is_best {
    // The search tends to put introductions late, which is bad for a long chain of them. Filling
    // an empty board goes through the questions in order, and may do far better. It also places
    // every pin if all fit at their briefest, which a search that's cut short may not.
    in_order = polish.run(puzzle, Board(puzzle))
    if in_order.score > board.score { board = in_order }
  }

  is_best = found.is_best or board.is_complete(puzzle)
  Outcome { board, is_best }
}

// Handwriting displaces the passages on its topics unless that loses a pin or a topic, so a board
// with early moves has to beat the best without them.
fn search_preferring_plain_moves(puzzle: Puzzle, budget: Budget) -> Outcome {
  if not puzzle.moves.any(move => move.is_early) { return search.run(puzzle, budget) }

  plain = puzzle.without_early_moves()
  search.improve(puzzle, budget, search.run(plain, budget).board.carried_over(plain, puzzle))
}

fn pick_of(library: Library, move: Move) -> Pick {
  (name, passage) = library.passages[move.passage]
  passage.pick(name, move.length) else panic("each move is of a version that exists")
}
