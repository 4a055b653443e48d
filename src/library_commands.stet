// The commands that keep the organization's facts and passages.
import time
import server/rules
import ./protocol { LibraryRequest }
import ./reply { Reply }
import ./show
import ./state { database }

pub fn run(request: LibraryRequest) -> Reply {
  match request {
    :set_fact(name, fact) => {
      database.change(rules.no_caller(), (state, _) => state.set_fact(name, fact))
      reply.ok("saved")
    }
    :list_facts => {
      today = time.date(Clock.now())
      lines = database.state().facts.all().map(row => show.fact(row.key(), row.value(), today))
      reply.ok(lines.size.with_noun("fact", "facts"), lines)
    }
  }
}
