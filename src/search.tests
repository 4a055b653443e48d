import sim
import ./choices { Choices }
import ./samples { library, question }

// Sixty passages, most of which need another, for 24 questions with little room.
fn crowded_puzzle() -> Puzzle {
  var commands = List<Text>()
  for at in 0..60 {
    topics = Set.of([at, 7 * at + 3].map(topic => "t{topic % 15}")).keys().join(",")
    words = "w ".repeat(20 + 13 * at % 35)
    commands.push("SHORT p{at} {topics} {words}")
    commands.push("LONG p{at} {topics} {words.repeat(3)}")
    if at > 1 and at % 3 != 0 {
      commands.push("NEEDS p{at} p{at / 2}" + if at % 2 == 0 { ",p{at / 3}" } else { "" })
    }
  }

  questions = List.filled_by(24, at => {
    number = at + 1
    topics = [0, 1, 2].map(each => "t{(3 * number + each) % 15}")
    question(number, 40 + 17 * number % 100, topics.join(","))
  })

  Puzzle(library(commands.map(it => it[..])), questions, Choices())
}

test "a search that's cut short allocates less than a byte for each step" {
  puzzle = crowded_puzzle()
  budget = Budget { total: 1_000_000 }
  expect sim.bytes_allocated(() => { expect not run(puzzle, budget).is_best }) < budget.total
}
