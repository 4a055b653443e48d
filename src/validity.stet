// What drafting relies on in the saved data. A new server's state is valid, and `State.rules`
// proves that every change keeps it so.
part of state

spec fn State.is_valid(self) -> Bool {
  @has_mentioned_facts() and @has_needed_passages() and @has_no_circle() and @has_pinned_passages()
}

pub proof fn new_state_is_valid() { claim State {}.is_valid() }

spec fn State.has_mentioned_facts(self) -> Bool {
  (every name: Name {
    if @passages.row(name) is some(passage) {
      @has_facts_of(passage.long) and @has_facts_of(passage.short)
    }
  })
    and every name: Name {
      if @applications.row(name) is some(application) and application.release is none {
        every question in application.questions {
          every own in question.handwritten { @has_facts_of(own) }
        }
      }
    }
}

spec fn State.has_facts_of(self, text: Version?) -> Bool {
  version = text else return true
  every piece in version.template.pieces {
    if piece is :fact(name) { @facts.row(name) is not none }
  }
}

spec fn State.needs(self, name: Name, introduction: Name) -> Bool {
  @passages.row(name) is some(passage) and passage.introductions.has(introduction)
}

spec fn State.has_needed_passages(self) -> Bool {
  every name: Name {
    every introduction: Name {
      if @needs(name, introduction) { @passages.row(introduction) is not none }
    }
  }
}

spec fn State.has_pinned_passages(self) -> Bool {
  every name: Name {
    if @applications.row(name) is some(application) and application.release is none {
      every passage: Name {
        if application.choices.get(passage) is some(:pin(_, length)) {
          @has_version(passage, length)
        }
      }
    }
  }
}

spec fn State.has_version(self, name: Name, length: Length?) -> Bool {
  passage = @passages.row(name) else return false
  match length {
    none => true
    some(:long) => passage.long is not none
    some(:short) => passage.short is not none
  }
}

// Each of these passages needs one of them, so none could come first.
spec fn State.is_circle(self, names: [Name]) -> Bool {
  not names.is_empty() and every name in names {
    any next in names { @needs(name, next) }
  }
}

spec fn State.has_no_circle(self) -> Bool {
  every names: List<Name> { not @is_circle(names) }
}

// New introductions for `name` make no circle, if all that they lead to is in `reached`, and `name`
// isn't. The part of a new circle that's in `reached` would have been a circle already.
proof fn adds_no_circle(before: State, after: State, name: Name, reached: Set<Name>) {
  require before.has_no_circle(), before.needs_nothing_outside(reached), not reached.has(name)
  require after.passages.differs_only_at(before.passages, name)
  require every next: Name {
    if after.needs(name, next) { reached.has(next) }
  }

  claim after.has_no_circle()

  prove every names: List<Name> { not after.is_circle(names) } by {
    if after.is_circle(names) and names.has(name) {
      prove before.is_circle(names.filter(each => reached.has(each)))
    }
  }
}

spec fn State.needs_nothing_outside(self, names: Set<Name>) -> Bool {
  every name in names {
    every next: Name {
      if @needs(name, next) { names.has(next) }
    }
  }
}
