// Finds the board whose covered demands are worth the most, by branch and bound.
//
// The problem is NP-hard, so the search has a budget. That's counted in steps and not in time, so
// that the same library and questions always give the same draft.
//
// A single long search would spend its budget on the last few demands, and never reconsider an
// early choice that spoils a late one. So it runs in rounds, and each round starts with the demands
// that have been hardest to cover.
import ./board { Board, Need, needs_of, push_moves_that_meet }
import ./puzzle { Puzzle }

pub data Budget {
  round: Size = 10_000,  // After this many steps, the first round finishes without backtracking.
  total: Size = 10_000_000,  // After this many, the last round also stops placing introductions.
}

pub data Outcome {
  board: Board,
  is_best: Bool,  // false if the budget ran out before every better board was ruled out
}

pub fn run(puzzle: Puzzle, budget: Budget) -> Outcome {
  var search = Search(puzzle, budget, Board(puzzle))
  search.finish()
}

// Returns `start` unless it finds a better board. Its first round only adds to `start`, since a
// search that's cut short might never find one as good again.
pub fn improve(puzzle: Puzzle, budget: Budget, start: Board) -> Outcome {
  if start.is_complete(puzzle) { return Outcome { board: start, is_best: true } }

  var search = Search(puzzle, budget, start)
  _ = search.run_round()
  search.board = Board(puzzle)
  search.finish()
}

// `needs` and `ways` are stacks that all the levels share, so that a step needn't allocate.
type Search {
  puzzle: read Puzzle,
  budget: Budget,
  total_worth: Int,
  board: Board,
  best: Board,
  order: List<Size>,       // the demands, in the order that this round decides them
  failures: List<Int>,     // how often each demand couldn't be covered
  needs: List<Need> = [],  // those of the moves on the board, oldest first
  ways: List<Size> = [],   // the moves that would meet each need that's being worked on
  steps: Int = 0,
  round_ends: Int = 0,
}

fn Search.new(puzzle: Puzzle, budget: Budget, start: Board) -> Search {
  Search {
    puzzle,
    budget,
    total_worth: puzzle.worths.sum(),
    board: start,
    best: start,
    order: List.filled_by(puzzle.demands.size, demand => demand),
    failures: List.filled(puzzle.demands.size, 0),
  }
}

fn Search.finish(edit self) -> Outcome {
  loop {
    is_best = @run_round()
    if is_best or @is_spent() { return Outcome { board: @best, is_best } }
  }
}

// How far one branch of the search has got.
type Progress {
  decided: Size = 0,   // how many demands of `order` are covered or given up
  given_up: Size = 0,  // what those that are given up are worth
  needs_met: Size = 0,
}

// Returns true if no board can beat the best one so far.
fn Search.run_round(edit self) -> Bool {
  @order.sort_by(
    demand => (-@failures[demand], -@puzzle.worths[demand], @puzzle.demands[demand].size, demand)
  )

  // Short rounds soon find a good order, but it can take a long one to rule out a better board.
  @round_ends = min(@steps + @budget.round + @steps / 5, @budget.total)
  @decide_demands(Progress {})
  not @is_hurried() or @best.is_complete(@puzzle)
}

fn Search.is_hurried(self) -> Bool { @steps > @round_ends }

fn Search.is_spent(self) -> Bool { @steps > @budget.total }

fn Search.can_beat_best(self, given_up: Int) -> Bool { @total_worth - given_up > @best.score }

// Tries each way to cover the next demand, and then tries giving it up. Every need on the board has
// been met by now, so the board would do as an answer.
fn Search.decide_demands(edit self, progress: Progress) {
  if @board.score > @best.score { @best = @board }
  demand = @order.get(progress.decided) else return
  next = Progress { ..progress, decided: progress.decided + 1 }
  @steps += 1

  // allow(may-not-terminate): each level decides a demand, or places an unused passage.
  if @board.is_covered(demand) { return @decide_demands(next) }

  var was_covered = false
  for move in @puzzle.demands[demand] {
    if not @try_move(move, next) { continue }
    if @is_hurried() or not @can_beat_best(next.given_up) { return }
    was_covered = true
  }

  if not was_covered { @failures[demand] += 1 }
  given_up = next.given_up + @puzzle.worths[demand]
  if @can_beat_best(given_up) { @decide_demands(Progress { ..next, given_up }) }
}

// Searches on from a move, and takes it back. Returns false if the move can't be made, or no way
// was found to meet the board's needs after it.
fn Search.try_move(edit self, at: Size, progress: Progress) -> Bool {
  @steps += 1
  if not @board.play(@puzzle, at) { return false }

  move = @puzzle.moves[at]
  node = @puzzle.passages[move.passage]
  @steps += move.demands.size + node.introductions.size + node.dependents.size

  earlier_needs = @needs.size
  for need in needs_of(@puzzle, move) { @needs.push(need) }
  were_met = @meet_needs(progress)
  @needs.truncate(earlier_needs)
  @board.remove(@puzzle, move.passage)
  were_met
}

fn Search.meet_needs(edit self, progress: Progress) -> Bool {
  skipped = @needs[progress.needs_met..].find_where(need => not @board.meets(@puzzle, need)) else {
    @decide_demands(Progress { ..progress, needs_met: @needs.size })
    return true
  }

  if @is_spent() { return false }
  unmet = progress.needs_met + skipped
  earlier_ways = @ways.size
  push_moves_that_meet(@puzzle, @needs[unmet], edit @ways)
  @steps += @ways.size - earlier_ways

  var were_met = false
  for at in earlier_ways..@ways.size {
    move = @ways[at]
    if not @board.allows(@puzzle, move) { continue }
    if @try_move(move, Progress { ..progress, needs_met: unmet + 1 }) { were_met = true }
    if @is_hurried() or not @can_beat_best(progress.given_up) { break }
  }

  @ways.truncate(earlier_ways)
  were_met
}
