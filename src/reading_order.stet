// The order in which an answer's passages are read.
import ./board { Board }
import ./passages { Version }
import ./puzzle { Move, Puzzle }
import ./questions { Question }

// An answer follows the order of its question's topics, with each introduction just before the
// first passage that needs it. Pins that are on none of them come last. Ties go by name. A passage
// that's there only for a later answer is placed as a pin is.
pub fn of_answer(
  puzzle: Puzzle,
  board: Board,
  question_at: Size,
  question: Question,
  version_of: fn(Move) -> Version,
) -> List<Move> {
  moves = board.played
    .filter_map(at => puzzle.moves[try at])
    .filter(move => move.question_at == question_at)
  needed_here = Set.of(
    moves
      .filter(move => not move.demands.is_empty())
      .flat_map(move => puzzle.passages[move.passage].all_introductions)
  )
  wanted = moves.filter(
    move => not move.demands.is_empty() or (move.is_early and not needed_here.has(move.passage))
  )

  var ordered = List<Move>()
  for move in wanted.sorted_by(each => place_in(question, version_of(each))) {
    push_after_introductions(puzzle, board, move, edit ordered)
  }

  ordered
}

// The positions of a version's topics in a question. A handwritten topic counts only for a version
// that has no other, which can only be a pinned or an early one.
fn place_in(question: Question, version: Version) -> List<Int> {
  for topics in [question.open_topics(), question.topics] {
    places = version.topics
      .filter(topic => topics.has(topic))
      .filter_map(topic => question.topics.find(topic))
    if not places.is_empty() { return places.sorted() }
  }

  [question.topics.size]
}

fn push_after_introductions(puzzle: Puzzle, board: Board, move: Move, edit ordered: List<Move>) {
  if ordered.any(other => other.passage == move.passage) { return }
  for passage in puzzle.passages[move.passage].introductions {
    if board.move_of(puzzle, passage) is some(first) and first.question_at == move.question_at {
      // allow(may-not-terminate): State.set_introductions refuses cycles.
      push_after_introductions(puzzle, board, first, edit ordered)
    }
  }

  ordered.push(move)
}
