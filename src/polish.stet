// The search cares only about coverage, and may be cut short. This finishes its board, and never
// lowers its score.
import ./board { Board, needs_of }
import ./gaps
import ./puzzle { Puzzle }

// Drops the passages that add no demand, adds any that fit and do, and spends the spare words on
// long versions.
pub fn run(puzzle: Puzzle, take board: Board) -> Board {
  claim result.score >= (old board).score

  loop {
    before = copy board.played
    for passage in 0..puzzle.passages.size {
      if without(puzzle, board, passage) is some(trial) { adopt(puzzle, edit board, trial) }
    }

    // All that can be dropped goes first, so that no words are spent on it.
    if board.played != before { continue }
    adopt(puzzle, edit board, gaps.fill(puzzle, board))

    if board.played != before { continue }
    for passage in 0..puzzle.passages.size {
      if lengthened(puzzle, board, passage) is some(trial) { adopt(puzzle, edit board, trial) }
    }

    if board.played == before { return board }
  }
}

fn adopt(puzzle: Puzzle, edit board: Board, take trial: Board) {
  if trial.score < board.score { return }
  for passage in 0..puzzle.passages.size {
    if has_unmet_need(puzzle, trial, passage) { return }
  }

  board = trial
}

fn has_unmet_need(puzzle: Puzzle, board: Board, passage: Size) -> Bool {
  board.move_of(puzzle, passage) is some(move)
    and not needs_of(puzzle, move).all(need => board.meets(puzzle, need))
}

// The board without a passage, or the introductions that were there only for its sake.
fn without(puzzle: Puzzle, board: Board, passage: Size) -> Board? {
  is_needed = puzzle.passages[passage].dependents.any(each => board.played[each] is not none)
  if is_needed or board.played[passage] is none { return none }

  var trial = board, pending = copy puzzle.passages[passage].introductions
  trial.remove(puzzle, passage)
  while pending.pop() is some(introduction) {
    if not has_unmet_need(puzzle, trial, introduction) { continue }
    trial.remove(puzzle, introduction)
    pending.extend(puzzle.passages[introduction].introductions)
  }

  trial
}

// The board with a passage's long version in place of its short one, if that fits.
fn lengthened(puzzle: Puzzle, board: Board, passage: Size) -> Board? {
  short = try board.move_of(puzzle, passage)
  if short.length is :long { return none }
  long = try puzzle.passages[passage].moves.first_where(at => {
    puzzle.moves[at].length is :long and puzzle.moves[at].question == short.question
  })

  var trial = board
  trial.remove(puzzle, passage)
  if trial.play(puzzle, long) { trial } else { none }
}
