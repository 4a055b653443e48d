// The passages that a writer has pinned to an answer, or barred from an application.
import ./names { Name }
import ./passages { Length }
import ./questions { Number }

pub type Choice =
  | pin(number: Number, length: Length?)  // With no length, either version will do.
  | bar

// By passage, so that none has two.
pub type Choices = Map<Name, Choice>

// Returns true if this version of its passage may be in this answer.
pub fn Choice.allows(self, number: Number, length: Length) -> Bool {
  self == :pin(number, none) or self == :pin(number, length)
}

// Returns true if it keeps its passage out of this answer and all earlier ones.
pub fn Choice.holds_back(self, number: Number) -> Bool {
  match self {
    :pin(own, _) => own > number
    :bar => true
  }
}

pub fn Choice.is_pin_to(self, number: Number) -> Bool { self is :pin(own, _) and own == number }

pub spec fn has_pin(choices: Choices, passage: Name, number: Number) -> Bool {
  choices.get(passage) is some(:pin(own, _)) and own == number
}

// The passages that are pinned to an answer, by name.
pub fn pinned_to(choices: Choices, number: Number) -> List<Name> {
  claim every name: Name { result.has(name) == has_pin(choices, name, number) }

  choices.keys()
    .filter(name => choices.get(name) is some(choice) and choice.is_pin_to(number))
    .sorted()
}
