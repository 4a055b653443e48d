// Named facts, such as the number of families served.
import time { Date }
import ./names { Name }
import ./refusal { Refusal }

const max_value_size = 500

pub type Value = Text where 1 <= it.size <= max_value_size

pub data Fact { value: Value, good_through: Date }

pub type Facts = Map<Name, Fact>

pub fn Fact.is_stale(self, today: Date) -> Bool { @good_through < today }

pub fn parse_value(text: Str) -> Value {
  Value.of(text) else fail Refusal(:bad, "a fact's value is 1 to {max_value_size} bytes")
}
