// What else a writer could use in an answer.
import cores
import ./drafts { Draft }
import ./names { Name }
import ./passages { Length }
import ./proposals
import ./puzzle { Library }
import ./questions { Number, Question }
import ./state { State }
import ./targets { Target }

pub data Spare { passage: Name, length: Length, words: Size, topics: List<Name> }

pub data Spares { versions: List<Spare>, words_left: Size }

// This drafts afresh, so it may not describe the draft that's under review.
pub fn for_answer(state: State, target: Target, number: Number) -> Spares {
  at = state.unreleased(target).position_of(number)
  draft = proposals.propose(state, target).draft
  answer = draft.answers[at]
  library = state.library()
  versions =
    cores.compute(() => find(library, draft, answer.question())) else fail proposals.unfinished()
  Spares { versions, words_left: max(answer.question().limit - answer.words(), 0) }
}

// Each version on one of the question's topics, unless its passage is in the draft, pinned or
// barred. They're in the library's order, which is by name.
fn find(library: Library, draft: Draft, question: Question) -> List<Spare> {
  used = Set.of(draft.answers.flat_map(answer => answer.selection.picks.map(pick => pick.name)))
  var spares = List<Spare>()
  for (name, passage) in library.passages {
    if used.has(name) or draft.choices.has(name) { continue }
    for length in Length.all {
      version = passage.version(length) else continue
      if not version.topics.any(topic => question.topics.has(topic)) { continue }
      words = version.words(library.facts)
      spares.push(Spare { passage: name, length, words, topics: version.topics })
    }
  }

  spares
}
