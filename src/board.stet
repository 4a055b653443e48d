// The moves that have been made in a puzzle, and what each move obliges.
import ./puzzle { Move, Puzzle }

pub type Board {
  pub readonly played: List<Size?>,  // each passage's move
  pub readonly score: Size = 0,      // what the covered demands are worth
  covers: List<Size>,                // how many moves cover each demand
  pub readonly rooms: List<Int>,     // the words left in each answer
}

pub fn Board.new(puzzle: Puzzle) -> Board {
  Board {
    played: List.filled(puzzle.passages.size, none),
    covers: List.filled(puzzle.demands.size, 0),
    rooms: puzzle.rooms,
  }
}

// The same placements, in a puzzle that has more moves.
pub fn Board.carried_over(self, puzzle: Puzzle, larger: Puzzle) -> Board {
  var board = Board(larger)
  for passage, node in larger.passages {
    move = @move_of(puzzle, passage) else continue
    same = node.moves.first_where(at => {
      larger.moves[at].question_at == move.question_at and larger.moves[at].length == move.length
    })

    if not (same is some(at) and board.play(larger, at)) {
      panic("the larger puzzle has that move")
    }
  }

  board
}

pub fn Board.is_covered(self, demand: Size) -> Bool { @covers[demand] > 0 }

// Returns true if it covers every demand that any passage is on.
pub fn Board.is_complete(self, puzzle: Puzzle) -> Bool {
  for demand, moves in puzzle.demands {
    if not moves.is_empty() and not @is_covered(demand) { return false }
  }

  true
}

// A move is allowed if its passage isn't in use, and its answer has room for it.
pub fn Board.allows(self, puzzle: Puzzle, at: Size) -> Bool {
  move = puzzle.moves[at]
  @played[move.passage] is none and move.words <= @rooms[move.question_at]
}

// Makes a move, if it's allowed.
pub fn Board.play(edit self, puzzle: Puzzle, at: Size) -> Bool {
  if not @allows(puzzle, at) { return false }
  move = puzzle.moves[at]
  @played[move.passage] = at
  @rooms[move.question_at] -= move.words
  for demand in move.demands {
    if @covers[demand] == 0 { @score += puzzle.worths[demand] }
    @covers[demand] += 1
  }

  true
}

pub fn Board.remove(edit self, puzzle: Puzzle, passage: Size) {
  move = puzzle.moves[@played[passage].take() else panic("the passage is on the board")]
  @rooms[move.question_at] += move.words
  for demand in move.demands {
    @covers[demand] -= 1
    if @covers[demand] == 0 { @score -= puzzle.worths[demand] }
  }
}

pub fn Board.move_of(self, puzzle: Puzzle, passage: Size) -> read Move? {
  puzzle.moves[try @played[passage]]
}

pub type Need =
  // The passage has to be in this answer or an earlier one.
  | introduction(passage: Size, question_at: Size)
  // The passage is neither pinned nor on this answer's topics, so it has to introduce something in
  // it.
  | sequel(passage: Size, question_at: Size)
  // The passage is early, so it has to introduce something in this answer or a later one.
  | dependent(passage: Size, question_at: Size)

pub fn needs_of(puzzle: Puzzle, move: Move) -> List<Need> {
  introductions = puzzle.passages[move.passage].introductions
  var needs = introductions.map(passage => Need.introduction(passage, move.question_at))
  if move.is_early {
    needs.push(:dependent(move.passage, move.question_at))
  } else if move.demands.is_empty() {
    needs.push(:sequel(move.passage, move.question_at))
  }

  needs
}

pub fn Board.meets(self, puzzle: Puzzle, need: Need) -> Bool {
  match need {
    :introduction(passage, question_at) =>
      @move_of(puzzle, passage) is some(move) and move.question_at <= question_at
    :sequel(passage, question_at) => puzzle.passages[passage].dependents.any(
      each => @move_of(puzzle, each)?.question_at == question_at
    )
    :dependent(passage, question_at) => puzzle.passages[passage].dependents.any(
      each => @move_of(puzzle, each) is some(move) and move.question_at >= question_at
    )
  }
}

pub fn moves_that_meet(puzzle: Puzzle, need: Need) -> List<Size> {
  match need {
    :introduction(passage, question_at) =>
      puzzle.passages[passage].moves.filter(at => puzzle.moves[at].question_at <= question_at)
    :sequel(passage, question_at) => puzzle.passages[passage].dependents.flat_map(each => {
      puzzle.passages[each].moves.filter(at => puzzle.moves[at].question_at == question_at)
    })
    :dependent(passage, question_at) => puzzle.passages[passage].dependents.flat_map(each => {
      puzzle.passages[each].moves.filter(at => puzzle.moves[at].question_at >= question_at)
    })
  }
}
