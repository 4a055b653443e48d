// What else a writer could use in an answer.
import ./drafts { Draft }
import ./names { Name }
import ./passages { Length }
import ./puzzle { Library }
import ./questions { Question }

pub data Spare { passage: Name, length: Length, words: Size, topics: List<Name> }

// Each version on one of the question's topics, unless its passage is in the draft, pinned or
// barred. They're in the library's order, which is by name.
pub fn find(library: Library, draft: Draft, question: Question) -> List<Spare> {
  used = Set.of(draft.answers.flat_map(answer => answer.selection.picks.map(pick => pick.name)))
  var spares = List<Spare>()
  for (name, passage) in library.passages {
    if used.has(name) or draft.choices.has(name) { continue }
    for length in Length.all {
      version = passage.version(length) else continue
      if not version.topics.any(topic => question.topics.has(topic)) { continue }
      words = version.words(library.facts)
      spares.push(Spare { passage: name, length, words, topics: version.topics })
    }
  }

  spares
}
