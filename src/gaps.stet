// Covers the demands that a board leaves open, without moving anything that's on it.
import ./board { Board }
import ./puzzle { Puzzle }

// Goes through the questions in order, and gives each its cheapest pins, and then the cheapest
// passages that add a topic. On an empty board, that places every pin if all fit at their briefest.
pub fn fill(puzzle: Puzzle, take board: Board) -> Board {
  for question_at in 0..puzzle.rooms.size { fill_answer(puzzle, edit board, question_at) }
  board
}

// A move, and the introductions that it lacks.
type Addition { moves: List<Size>, words: Int }

fn fill_answer(puzzle: Puzzle, edit board: Board, question_at: Size) {
  var moves = List<Size>(), briefest = List<Size?>.filled(puzzle.passages.size, none)
  for at, move in puzzle.moves {
    if move.question_at != question_at { continue }
    moves.push(at)
    if briefest[move.passage] is some(other) and puzzle.moves[other].words <= move.words {
      continue
    }

    briefest[move.passage] = at
  }

  // One pass is enough, since an addition that doesn't fit now won't fit after another.
  costs = moves.filter_map(at => {
    added = try addition(puzzle, board, briefest, at)
    (not puzzle.passages[puzzle.moves[at].passage].is_pinned(), added.words, at)
  })

  for (_, _, at) in costs.sorted() {
    added = addition(puzzle, board, briefest, at) else continue
    for move in added.moves {
      if not board.play(puzzle, move) { panic("the addition was just measured") }
    }
  }
}

// Returns none if the move adds no demand, or can't be made. `briefest` has each passage's briefest
// move in the same answer.
fn addition(puzzle: Puzzle, board: Board, briefest: [Size?], at: Size) -> Addition? {
  move = puzzle.moves[at]
  if not board.allows(puzzle, at) or move.demands.all(demand => board.is_covered(demand)) {
    return none
  }

  var added = Addition { moves: [at], words: move.words }
  for passage in puzzle.passages[move.passage].all_introductions {
    if board.move_of(puzzle, passage) is some(placed) {
      if placed.question_at > move.question_at { return none }
      continue
    }

    // It has no move here if it's pinned to an earlier answer, or comes before one that is.
    introduction = try briefest[passage]
    added.moves.push(introduction)
    added.words += puzzle.moves[introduction].words
    if added.words > board.rooms[move.question_at] { return none }
  }

  added
}
