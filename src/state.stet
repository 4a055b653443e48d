// What's saved, and the changes that can be made to it. A change that fails is discarded whole.
import server/saved_state
import server/store
import ./facts { Fact }
import ./names { Name }
import ./refusal { Refusal }

const max_facts = 2_000

pub type State { pub readonly facts: store.Table<Name, Fact> = store.Table() }

pub State is store.Tables

pub const database = saved_state.Database<State>.new()

pub State is saved_state.Stored {
  fn rules(_before: State, _after: State, edit _tx: saved_state.Tx) {}
}

fn check_quota(count: Size, quota: Size, things: Str) {
  if count > quota {
    fail Refusal(:full, "there's room for only {quota} {things}")
  }
}

// ## Facts

pub fn State.set_fact(edit self, name: Name, fact: Fact) {
  @facts.put(name, fact)
  check_quota(@facts.size(), max_facts, "facts")
}
