// The lines that describe things to a writer.
import time { Date }
import ./facts { Fact }
import ./names { Name }
import ./protocol { Verb }

pub fn help() -> List<Text> { Verb.all.map(verb => "HELP {verb.usage()}: {verb.purpose}") }

pub fn fact(name: Name, fact: Fact, today: Date) -> Text {
  keyword = if fact.is_stale(today) { "STALE" } else { "FACT" }
  "{keyword} {name} {fact.good_through} {fact.value}"
}
