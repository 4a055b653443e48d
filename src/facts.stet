// Named facts, such as the number of families served.
import time { Date }
import server/store
import ./names { Name }
import ./prose
import ./refusal { Refusal }

const max_value_size = 500

pub type Value = Text where 1 <= it.size <= max_value_size

pub type Fact { pub readonly value: Value, pub readonly good_through: Date }
  claim prose.has_only_plain_spaces(@value)

pub Fact is store.Row

pub fn Fact.new(value: Value, good_through: Date) -> Fact {
  require prose.has_only_plain_spaces(value)

  Fact { value, good_through }
}

pub type Facts = Map<Name, Fact>

pub fn Fact.is_stale(self, today: Date) -> Bool { @good_through < today }

pub fn parse_value(text: Str) -> Value {
  // A value isn't filled in, so a mention in it would be released just as it was typed.
  if text.has('{') or text.has('}') {
    fail Refusal(:bad, "a fact's value can't have braces, or mention another fact")
  }

  Value.of(prose.parse(text))
    else fail Refusal(:bad, "a fact's value is 1 to {max_value_size} bytes")
}
