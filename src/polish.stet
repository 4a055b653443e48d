// The search cares only about coverage, and may be cut short. This finishes its board, and never
// lowers its score.
import ./board { Board, needs_of }
import ./gaps
import ./puzzle { Move, Puzzle }

// In the order that they're tried. Each runs only when those before it have nothing left to do.
type Pass =
  // Drops the passages that add no demand, so that no words are spent on them.
  | drop
  // Adds any that fit and do, since a pin or a topic counts for more than what follows.
  | fill
  // Moves early ones to the answers that need them, before long versions take the room there.
  | postpone
  // Spends the words that are left on long versions.
  | lengthen

pub fn run(puzzle: Puzzle, take board: Board) -> Board {
  claim result.score >= (old board).score

  while take_step(puzzle, edit board) {}
  board
}

// Runs the passes until one changes the board, which may give those before it more to do. Returns
// false if none does.
fn take_step(puzzle: Puzzle, edit board: Board) -> Bool {
  claim board.score >= (old board).score

  before = copy board.played
  for pass in Pass.all {
    pass.run(puzzle, edit board)
    if board.played != before { return true }
  }

  false
}

fn Pass.run(self, puzzle: Puzzle, edit board: Board) {
  claim board.score >= (old board).score

  match self {
    :drop => for passage in 0..puzzle.passages.size {
      if without(puzzle, board, passage) is some(trial) { adopt(puzzle, edit board, trial) }
    }
    :fill => adopt(puzzle, edit board, gaps.fill(puzzle, board))
    :postpone => for move in early_moves(puzzle, board) {
      if postponed(puzzle, board, move.passage) is some(trial) { adopt(puzzle, edit board, trial) }
    }
    :lengthen => for passage in 0..puzzle.passages.size {
      if lengthened(puzzle, board, passage) is some(trial) { adopt(puzzle, edit board, trial) }
    }
  }
}

fn adopt(puzzle: Puzzle, edit board: Board, take trial: Board) {
  if trial.score < board.score { return }
  for passage in 0..puzzle.passages.size {
    if has_unmet_need(puzzle, trial, passage) { return }
  }

  board = trial
}

fn has_unmet_need(puzzle: Puzzle, board: Board, passage: Size) -> Bool {
  claim never allocates  // It's asked of every passage, for every trial.

  board.move_of(puzzle, passage) is some(move)
    and not needs_of(puzzle, move).all(need => board.meets(puzzle, need))
}

// The board without a passage, or the introductions that were there only for its sake.
fn without(puzzle: Puzzle, board: Board, passage: Size) -> Board? {
  is_needed = puzzle.passages[passage].dependents.any(each => board.played[each] is not none)
  if is_needed or board.played[passage] is none { return none }

  var trial = board, pending = copy puzzle.passages[passage].introductions
  trial.remove(puzzle, passage)
  while pending.pop() is some(introduction) {
    if not has_unmet_need(puzzle, trial, introduction) { continue }
    trial.remove(puzzle, introduction)
    pending.extend(puzzle.passages[introduction].introductions)
  }

  trial
}

// The last answer's come first, and each passage before its introductions, since moving one can
// let those that follow it here move too.
fn early_moves(puzzle: Puzzle, board: Board) -> List<Move> {
  board.played
    .filter_map(at => puzzle.moves[try at])
    .filter(move => move.is_early)
    .sorted_by(move => (-move.question_at, -puzzle.passages[move.passage].all_introductions.size))
}

// The board with a passage in the first answer that needs it, if that's a later one and has room.
// The introductions that were there only for its sake move in the same way.
fn postponed(puzzle: Puzzle, board: Board, passage: Size) -> Board? {
  early = try board.move_of(puzzle, passage)
  if board.meets(puzzle, :dependent(passage, early.question_at, early.question_at)) { return none }

  var trial = board, pending: List<Size> = [passage]
  while pending.pop() is some(next) {
    if next != passage and not has_unmet_need(puzzle, trial, next) { continue }
    node = puzzle.passages[next]
    question_at =
      try node.dependents.filter_map(each => trial.move_of(puzzle, each)?.question_at).min()
    there = node.moves.filter(at => puzzle.moves[at].question_at == question_at)
    trial.remove(puzzle, next)
    if not trial.play(puzzle, try there.min_by(at => puzzle.moves[at].words)) { return none }
    pending.extend(node.introductions)
  }

  trial
}

// The board with a passage's long version in place of its short one, if that fits.
fn lengthened(puzzle: Puzzle, board: Board, passage: Size) -> Board? {
  short = try board.move_of(puzzle, passage)
  if short.length is :long { return none }
  long = try puzzle.passages[passage].moves.first_where(at => {
    puzzle.moves[at].length is :long and puzzle.moves[at].question_at == short.question_at
  })

  var trial = board
  trial.remove(puzzle, passage)
  if trial.play(puzzle, long) { trial } else { none }
}
