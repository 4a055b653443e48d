// The commands that keep the organization's facts and passages.
import ./calendar
import ./protocol { LibraryRequest }
import ./refusal { Refusal }
import ./reply { Reply }
import ./show
import ./state { change, database, State }

pub fn run(request: LibraryRequest) -> Reply {
  match request {
    :set_fact(name, fact) => save("saved", state => state.set_fact(name, fact))
    :list_facts => {
      today = calendar.today()
      lines = database.state().facts.all().map(row => show.fact(row.key(), row.value(), today))
      reply.ok(lines.size.with_noun("fact", "facts"), lines)
    }
    :remove_fact(name) => save("removed", state => state.remove_fact(name))
    :set_version(name, length, version) =>
      save("saved", state => state.set_version(name, length, version))
    :set_introductions(name, introductions) =>
      save("saved", state => state.set_introductions(name, introductions))
    :list_passages => {
      lines =
        database.state().passages.all().map(row => show.passage_summary(row.key(), row.value()))
      reply.ok(lines.size.with_noun("passage", "passages"), lines)
    }
    :show_passage(name) => reply.ok(name, show.passage(name, database.state().passage(name)))
    :remove_passage(name) => save("removed", state => state.remove_passage(name))
  }
}

fn save(summary: Str, apply: pure fn(edit State) fails Refusal uses nothing) -> Reply {
  change(apply)
  reply.ok(summary)
}
