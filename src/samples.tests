// Short ways for tests to make values.
import time { Date }
import ./choices { Choices }
import ./facts { Fact, Value }
import ./names
import ./passages { Pick, Version }
import ./protocol
import ./puzzle { Library }
import ./questions { Number, Question, WordLimit }
import ./state { State }
import ./template

pub fn date(text: Str) -> Date { Date.parse(text) else panic("not a date") }

pub fn fact(value: Value, good_through: Str = "2099-12-31") -> Fact {
  Fact(value, date(good_through))
}

pub fn version(topics: Str, text: Str) -> Version {
  Version { topics: names.parse_list(topics), template: template.parse(text) }
}

pub fn pick(name: names.Name, topics: Str, text: Str, needs: List<names.Name> = []) -> Pick {
  Pick { name, length: :short, version: version(topics, text), introductions: needs }
}

pub fn question(number: Number, limit: WordLimit, topics: Str) -> Question {
  Question { number, limit, topics: names.parse_list(topics), prompt: "Well?" }
}

// Pins such as "1:about 2:van", and bars such as "-:staff".
pub fn choices(listed: Str) -> Choices {
  var chosen = Choices()
  for each in listed.words() {
    (number, name) = each.cut(':')
    chosen[names.parse(name else "")] = if number.to_int() is some(at) {
      :pin(at, none)
    } else {
      :bar
    }
  }

  chosen
}

// The library that these commands would save.
pub fn library(commands: [Str]) -> Library {
  var state = State()
  for command in commands {
    match protocol.parse(command) {
      :library(:set_fact(name, value)) => state.set_fact(name, value)
      :library(:set_version(name, length, text)) => state.set_version(name, length, text)
      :library(:set_introductions(name, needs)) => state.set_introductions(name, needs)
      else => panic("not a command that adds to the library")
    }
  }

  state.library()
}
