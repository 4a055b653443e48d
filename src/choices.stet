// The passages that a writer has chosen to keep out of one application.
import ./names { Name }

pub type Choice = bar

// By passage, so that none has two.
pub type Choices = Map<Name, Choice>
