// Turns chosen passages into the text of an application. Only this module can make an Answer or a
// Draft, so their claims hold of everything that's shown or released.
import ./choices { Choice, Choices, has_pin, pinned_to }
import ./facts { Facts }
import ./names { Name }
import ./passages { Pick, Version }
import ./prose
import ./questions { Question }
import ./template { Piece, Template }

// The passages that were chosen for one question, in the order that they're read.
pub data Selection { question: Question, picks: List<Pick> }

fn Selection.versions(self) -> List<Version> {
  // The text has each passage in its place, then all of the handwriting, and nothing else.
  claim result.size == @picks.size + @question.handwritten.size
  claim every at, pick in @picks { result.get(at) == pick.version }
  claim every at, own in @question.handwritten { result.get(@picks.size + at) == own }

  @picks.map(pick => pick.version) + @question.handwritten
}

fn Selection.template(self) -> Template {
  claim if @versions().is_empty() {
    result.pieces.is_empty()
  } else {
    [Piece.literal(" ")] + result.pieces
      == @versions().flat_map(each => [Piece.literal(" ")] + each.template.pieces)
  }

  templates = @versions().map(version => version.template)
  proof flat_map_same(
    templates,
    each => [Piece.literal(" ")] + each.pieces,
    @versions(),
    each => [Piece.literal(" ")] + each.template.pieces,
  )
  template.join(templates)
}

spec fn Selection.covers(self, topic: Name) -> Bool {
  (any own in @question.handwritten { own.topics.has(topic) })
    or any pick in @picks { pick.version.topics.has(topic) }
}

fn Selection.uncovered(self) -> List<Name> {
  claim every topic: Name {
    result.has(topic) == (@question.topics.has(topic) and not @covers(topic))
  }

  @question.open_topics().filter(topic => not @picks.any(pick => pick.version.topics.has(topic)))
}

// A pin that a draft doesn't place.
pub data Unplaced { passage: Name, reason: Text }

// These are exactly the answer's pins that aren't in it.
spec fn Selection.leaves_out_just(self, pins: [Unplaced], choices: Choices) -> Bool {
  every name: Name {
    (any pin in pins { pin.passage == name })
      == (has_pin(choices, name, @question.number) and not appears_in(@picks, name))
  }
}

fn Selection.unplaced(self, choices: Choices, reasons: Map<Name, Text>) -> List<Unplaced> {
  claim @leaves_out_just(result, choices)

  pinned_to(choices, @question.number)
    .filter(passage => not @picks.any(pick => pick.name == passage))
    .map(passage => Unplaced {
      passage,
      reason: reasons.get(passage) else panic("the planner says why it left a pin out"),
    })
}

pub type Answer {
  pub readonly selection: Selection,
  pub readonly text: Text,
  pub readonly uncovered: List<Name>,
  pub readonly unplaced: List<Unplaced>,
}
  // It's made of Prose, so `words` misses none.
  claim prose.is_plainly_spaced(@text)
  // **Rule 4.** Exactly the required topics that it doesn't cover are named.
  claim every topic: Name {
    @uncovered.has(topic)
      == (@selection.question.topics.has(topic) and not @selection.covers(topic))
  }

pub fn Answer.question(self) -> read Question { @selection.question }

pub fn Answer.words(self) -> Size { prose.count_words(@text) }

pub type Draft {
  pub readonly answers: List<Answer>,
  pub readonly facts: Facts,  // the ones that it mentions, in the order that they're read
  pub readonly choices: Choices,
}
  // **Rule 2.** Every mention of a fact, in every answer, reads as the one value in `facts`.
  claim every answer in @answers { answer.selection.template().reads_as(answer.text, @facts) }
  // **Rules 3 and 5.**
  claim is_well_ordered(@answers.flat_map(answer => answer.selection.picks))
  // No passage is barred, pinned to another answer, or pinned in its other version.
  claim every answer in @answers { answer.selection.obeys(@choices) }
  // **Rule 13.** Each pin has an answer, which either places it or names it.
  claim every _, choice in @choices {
    if choice is :pin(number, _) {
      any answer in @answers { answer.selection.question.number == number }
    }
  }
  claim every answer in @answers { answer.selection.leaves_out_just(answer.unplaced, @choices) }

fn Selection.obeys(self, choices: Choices) -> Bool {
  @picks.all(pick => choices.get(pick.name)?.allows(@question.number, pick.length) else true)
}

// **Rule 13,** in the writer's terms. This shares no code with `obeys`.
pub spec fn Draft.honors(self, passage: Name, choice: Choice) -> Bool {
  match choice {
    :pin(number, length) => any answer in @answers {
      answer.selection.question.number == number and any pick in answer.selection.picks {
        pick.name == passage and (length is none or length == pick.length)
      }
    }
    :bar => every answer in @answers { not appears_in(answer.selection.picks, passage) }
  }
}

pub proof fn is_honored_or_named(draft: Draft, passage: Name, choice: Choice) {
  require draft.choices.get(passage) == choice
  claim draft.honors(passage, choice)
    or any answer in draft.answers { not answer.unplaced.is_empty() }
}

// A passage that's named as unplaced is neither in its own answer nor in one with another number.
pub proof fn unplaced_appears_nowhere(draft: Draft) {
  claim every answer in draft.answers {
    every pin in answer.unplaced {
      not appears_in(answer.selection.picks, pin.passage) and every other in draft.answers {
        other.selection.question.number == answer.selection.question.number
          or not appears_in(other.selection.picks, pin.passage)
      }
    }
  }
}

// Each passage comes after all of its introductions, and not after itself.
spec fn is_well_ordered(picks: [Pick]) -> Bool {
  every at, pick in picks {
    not appears_in(picks[..at], pick.name)
      and every introduction in pick.introductions { appears_in(picks[..at], introduction) }
  }
}

spec fn appears_in(picks: [Pick], name: Name) -> Bool {
  any pick in picks { pick.name == name }
}

fn check_order(picks: [Pick]) -> Bool {
  claim result == is_well_ordered(picks)

  var seen = Set<Name>()
  for at, pick in picks {
    invariant every name: Name { seen.has(name) == appears_in(picks[..at], name) }

    if seen.has(pick.name) or not pick.introductions.all(name => seen.has(name)) { return false }
    seen.add(pick.name)
  }

  true
}

// The planner isn't proved, so its order and its choice are checked here on every call.
pub fn assemble(
  selections: [Selection],
  known_facts: Facts,
  choices: Choices,
  reasons: Map<Name, Text>,
) -> Draft {
  proved require every _, choice in choices {
    if choice is :pin(number, _) {
      any selection in selections { selection.question.number == number }
    }
  }

  claim result.answers.map(answer => answer.selection) == selections
  claim result.choices == choices
  claim every name, fact in result.facts { known_facts.get(name) == fact }

  facts = mentioned_facts(selections, known_facts)
  answers = selections.map(selection => Answer {
    selection,
    text: selection.template().fill(facts) else panic("the mentioned facts were just gathered"),
    uncovered: selection.uncovered(),
    unplaced: selection.unplaced(choices, reasons),
  })

  if not check_order(answers.flat_map(answer => answer.selection.picks)) {
    panic("the planner repeated a passage, or left out an introduction")
  }

  if not answers.all(answer => answer.selection.obeys(choices)) {
    panic("the planner went against a pin or a bar")
  }

  Draft { answers, facts, choices }
}

fn mentioned_facts(selections: [Selection], known_facts: Facts) -> Facts {
  names = selections.flat_map(selection => selection.template().fact_names())
  Map.of(names, name => (name, known_facts.get(name) else panic("a fact in use can't be removed")))
}
