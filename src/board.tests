import ./choices { Choices }
import ./questions { Question }
import ./samples { library, question, version }

fn pantry_puzzle(first: Question = question(1, 4, "programs")) -> Puzzle {
  passages = library([
    "FACT families 2099-12-31 well over 900",
    "SHORT pantry programs We run a pantry.",
    `SHORT results outcomes It fed {families}.`,
    "SHORT staff staff We are six.",
    "NEEDS results pantry",
  ])
  Puzzle(passages, [first, question(2, 8, "budget,outcomes")], Choices())
}

fn moves_that_meet(puzzle: Puzzle, need: Need) -> List<Size> {
  var moves = List<Size>()
  push_moves_that_meet(puzzle, need, edit moves)
  moves
}

test "the moves are passages on topic and their introductions, measured with facts filled in" {
  puzzle = pantry_puzzle()
  expect puzzle.moves == [
    Move { passage: 0, length: :short, question_at: 0, words: 4, demands: [0] },
    Move { passage: 1, length: :short, question_at: 1, words: 5, demands: [2] },
    Move { passage: 0, length: :short, question_at: 1, words: 4, demands: [] },
  ]
}

test "a move needs room and an unused passage, and can be taken back" {
  puzzle = pantry_puzzle()
  var board = Board(puzzle)
  expect board.play(puzzle, 2)
  expect not board.play(puzzle, 0) and not board.play(puzzle, 1)

  board.remove(puzzle, 0)
  expect board == Board(puzzle)
  expect board.play(puzzle, 0) and board.play(puzzle, 1) and board.score == 2
}

test "an introduction serves its own answer and later ones" {
  puzzle = pantry_puzzle()
  expect needs_of(puzzle, puzzle.moves[1]).list() == [:introduction(0, 1)]
  expect moves_that_meet(puzzle, :introduction(0, 1)) == [0, 2]

  var board = Board(puzzle)
  expect board.play(puzzle, 2)
  expect board.meets(puzzle, :introduction(0, 1)) and not board.meets(puzzle, :introduction(0, 0))
}

test "a passage that's off topic needs something to introduce" {
  puzzle = pantry_puzzle()
  expect needs_of(puzzle, puzzle.moves[2]).list() == [:dependent(0, 1, 1)]
  expect moves_that_meet(puzzle, :dependent(0, 1, 1)) == [1]
}

const handwritten = Question {
  ..question(1, 5, "programs"),
  handwritten: [version("programs", "Mine.")],
}

test "a passage on a handwritten topic may introduce something in a later answer" {
  puzzle = pantry_puzzle(handwritten)
  [early] = puzzle.moves.filter(move => move.is_early) else panic("one early move")
  expect needs_of(puzzle, early).list() == [:dependent(0, 0, 1)]
  expect moves_that_meet(puzzle, :dependent(0, 0, 1)) == [0]
  expect moves_that_meet(puzzle, :dependent(0, 0, 0)).is_empty()
}

test "a puzzle without its early moves still has those that serve their own answers" {
  plain = pantry_puzzle(handwritten).without_early_moves()
  expect plain.moves == [
    Move { passage: 1, length: :short, question_at: 1, words: 5, demands: [1] },
    Move { passage: 0, length: :short, question_at: 1, words: 4, demands: [] },
  ]
  expect plain.passages.map(node => node.moves) == [[1], [0], []] and plain.demands == [[], [0]]
}
