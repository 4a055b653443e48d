// Explains the pins that a board leaves out.
import ./board { Board }
import ./names { Name }
import ./puzzle { Library, Node, Puzzle }
import ./questions { Number }

// By passage.
pub fn reasons(library: Library, puzzle: Puzzle, board: Board) -> Map<Name, Text> {
  var found = Map<Name, Text>()
  for at, node in puzzle.passages {
    if node.choice is some(:pin(number, _)) and board.played[at] is none {
      found[library.passages[at].0] = reason(library, puzzle, board, node, number)
    }
  }

  found
}

fn reason(library: Library, puzzle: Puzzle, board: Board, pinned: Node, number: Number) -> Text {
  needed = pinned.all_introductions.sorted()
  held_back = needed.filter(at => puzzle.passages[at].is_held_back(number)).map(at => {
    name = library.passages[at].0
    if puzzle.passages[at].choice is some(:pin(later, _)) {
      "{name}, which is pinned too late, to answer {later}"
    } else {
      "{name}, which is barred"
    }
  })

  if not held_back.is_empty() { return "it needs {held_back.join(", and ")}" }
  if needed.first_where(at => puzzle.passages[at].is_pinned() and board.played[at] is none)
      is some(at) {
    return "it needs {library.passages[at].0}, whose own pin isn't placed"
  }

  if needed.is_empty() {
    "no room was found for it"
  } else {
    "no room was found for it after its introductions"
  }
}
