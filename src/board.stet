// The moves that have been made in a puzzle, and what each move obliges.
import ./puzzle { Move, Puzzle }

pub type Board {
  pub readonly played: List<Size?>,  // each passage's move
  pub readonly score: Size = 0,      // what the covered demands are worth
  covers: List<Size>,                // how many moves cover each demand
  pub readonly rooms: List<Int>,     // the words left in each answer
}

pub fn Board.new(puzzle: Puzzle) -> Board {
  Board {
    played: List.filled(puzzle.passages.size, none),
    covers: List.filled(puzzle.demands.size, 0),
    rooms: puzzle.rooms,
  }
}

// The same placements, in a puzzle that has more moves.
pub fn Board.carried_over(self, puzzle: Puzzle, larger: Puzzle) -> Board {
  var board = Board(larger)
  for passage, node in larger.passages {
    move = @move_of(puzzle, passage) else continue
    same = node.moves.first_where(at => {
      larger.moves[at].question_at == move.question_at and larger.moves[at].length == move.length
    })

    if not (same is some(at) and board.play(larger, at)) {
      panic("the larger puzzle has that move")
    }
  }

  board
}

pub fn Board.is_covered(self, demand: Size) -> Bool { @covers[demand] > 0 }

// Returns true if it covers every demand that any passage is on.
pub fn Board.is_complete(self, puzzle: Puzzle) -> Bool {
  for demand, moves in puzzle.demands {
    if not moves.is_empty() and not @is_covered(demand) { return false }
  }

  true
}

// A move is allowed if its passage isn't in use, and its answer has room for it.
pub fn Board.allows(self, puzzle: Puzzle, at: Size) -> Bool {
  move = puzzle.moves[at]
  @played[move.passage] is none and move.words <= @rooms[move.question_at]
}

// Makes a move, if it's allowed.
pub fn Board.play(edit self, puzzle: Puzzle, at: Size) -> Bool {
  if not @allows(puzzle, at) { return false }
  move = puzzle.moves[at]
  @played[move.passage] = at
  @rooms[move.question_at] -= move.words
  for demand in move.demands {
    if @covers[demand] == 0 { @score += puzzle.worths[demand] }
    @covers[demand] += 1
  }

  true
}

pub fn Board.remove(edit self, puzzle: Puzzle, passage: Size) {
  move = puzzle.moves[@played[passage].take() else panic("the passage is on the board")]
  @rooms[move.question_at] += move.words
  for demand in move.demands {
    @covers[demand] -= 1
    if @covers[demand] == 0 { @score -= puzzle.worths[demand] }
  }
}

pub fn Board.move_of(self, puzzle: Puzzle, passage: Size) -> read Move? {
  puzzle.moves[try @played[passage]]
}

pub type Need =
  // The passage has to be in this answer or an earlier one.
  | introduction(passage: Size, question_at: Size)
  // The passage has to introduce something in one of the answers from `first_at` to `last_at`.
  | dependent(passage: Size, first_at: Size, last_at: Size)

// Gives a move's needs one at a time, so that no list has to be built.
pub type Needs { introductions: [Size], question_at: Size, dependent: Need? = none }

pub Needs is Iterator {
  fn next(edit self) -> Need? {
    passage = @introductions.first() else return @dependent.take()
    @introductions = @introductions[1..]
    :introduction(passage, @question_at)
  }
}

// A move needs its introductions. One that covers no demand also needs a dependent, which has to be
// in its own answer unless the move is early.
pub fn needs_of(puzzle: Puzzle, move: Move) -> Needs {
  introductions = puzzle.passages[move.passage].introductions
  var needs = Needs { introductions, question_at: move.question_at }
  if move.demands.is_empty() {
    last_at = if move.is_early { puzzle.rooms.size - 1 } else { move.question_at }
    needs.dependent = :dependent(move.passage, move.question_at, last_at)
  }

  needs
}

pub fn Board.meets(self, puzzle: Puzzle, need: Need) -> Bool {
  match need {
    :introduction(passage, question_at) =>
      @move_of(puzzle, passage) is some(move) and move.question_at <= question_at
    :dependent(passage, first_at, last_at) => puzzle.passages[passage].dependents.any(
      each => @move_of(puzzle, each) is some(move) and first_at <= move.question_at <= last_at
    )
  }
}

pub fn push_moves_that_meet(puzzle: Puzzle, need: Need, edit moves: List<Size>) {
  match need {
    :introduction(passage, question_at) => for at in puzzle.passages[passage].moves {
      if puzzle.moves[at].question_at <= question_at { moves.push(at) }
    }
    :dependent(passage, first_at, last_at) => for each in puzzle.passages[passage].dependents {
      for at in puzzle.passages[each].moves {
        if first_at <= puzzle.moves[at].question_at <= last_at { moves.push(at) }
      }
    }
  }
}
