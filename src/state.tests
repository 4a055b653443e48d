import ./drafts
import ./planner
import ./samples { date, fact, question, version }

const first_oak = Target { name: "oak", serial: 1 }

// Has an application, `first_oak`, with one answer from the passage `about`.
fn oak() -> State {
  var state = State()
  state.set_fact("families", fact("900", "2027-06-30"))
  state.set_version("about", :short, version("mission", `We feed {families} families.`))
  state.set_version("van", :short, version("programs", "We have a van."))
  _ = state.start_application("oak")
  state.edit_oak(:set_question(question(1, 9, "mission,need")))
  state.edit_oak(:write(1, version("need", `All {families} need it.`)))
  state
}

fn State.edit_oak(edit self, requested: Edit) { @edit_application(first_oak, requested) }

fn State.draft(self) -> Draft {
  library = @library()
  saved = @application("oak")
  plan = planner.plan(library, saved.questions, saved.choices)
  drafts.assemble(plan.selections, library.facts, saved.choices, plan.reasons)
}

test "a draft isn't released once anything in it has changed" {
  var state = oak()
  reviewed = state.draft()
  match each(0..10) {
    0 => state.set_fact("families", fact("901", "2027-06-30"))
    1 => state.set_fact("families", fact("900", "2027-01-31"))
    2 => state.set_version("about", :short, version("mission", "We feed people."))
    3 => state.set_introductions("about", ["van"])
    4 => state.remove_passage("about")
    5 => state.edit_oak(:set_question(question(1, 5, "mission,need")))
    6 => state.edit_oak(:set_question(question(2, 9, "programs")))
    7 => state.edit_oak(:choose("van", :bar))
    8 => state.edit_oak(:choose("about", :pin(1, none)))
    else => state.edit_oak(:erase(1, none))
  }

  expect state.release(first_oak, reviewed, date("2027-03-01")) fails Refusal {
    reason: :changed,
    ..,
  }
}

test "changes to the rest of the library don't hold a draft back" {
  var state = oak()
  reviewed = state.draft()
  state.remove_passage("van")
  state.set_fact("staff", fact("6", "2001-01-01"))
  expect state.release(first_oak, reviewed, date("2027-03-01")).answers[0].text
    == "We feed 900 families. All 900 need it."
}

test "a released application can't be edited, and needs nothing from the library" {
  var state = oak()
  reviewed = state.draft()
  release = state.release(first_oak, reviewed, date("2027-03-01"))
  expect state.edit_oak(:erase(1, none)) fails Refusal { reason: :released, .. }

  state.remove_passage("about")
  state.remove_fact("families")
  expect state.release(first_oak, reviewed, date("2027-03-02")) fails Refusal {
    reason: :released,
    ..,
  }

  expect state.application("oak").release == release
}

test "two ways to the same introduction aren't a circle, but a way back is" {
  var state = State()
  for name in names.parse_list("a,b,c,d") { state.set_version(name, :short, version("x", "Text.")) }
  state.set_introductions("b", ["d"])
  state.set_introductions("c", ["d"])
  state.set_introductions("a", ["b", "c"])
  expect state.set_introductions("d", ["a"]) fails Refusal { reason: :cycle, .. }

  state.set_introductions("a", [])
  expect state.set_introductions("d", ["a"]) succeeds
}

test "a draft with an unplaced pin isn't released" {
  var state = oak()
  state.edit_oak(:choose("about", :pin(1, none)))
  state.edit_oak(:choose("van", :pin(1, :short)))
  reviewed = state.draft()
  expect state.release(first_oak, reviewed, date("2027-03-01")) fails Refusal { reason: :order, .. }
}

test "an application keeps 1,000 pins and bars, and can still replace one" {
  var state = oak()
  for at in 0..999 {
    passage = names.parse("{at}")
    state.set_version(passage, :short, version("x", "Text."))
    state.edit_oak(:choose(passage, :bar))
    state.remove_passage(passage)  // Its bar stays, and the library has room for the next.
  }

  state.edit_oak(:choose("van", :bar))
  expect state.edit_oak(:choose("about", :bar)) fails Refusal { reason: :full, .. }
  expect state.edit_oak(:choose("bus", :bar)) fails Refusal { reason: :missing, .. }
  expect state.edit_oak(:choose("about", :pin(2, none))) fails Refusal { reason: :missing, .. }
  expect state.edit_oak(:choose("van", :pin(1, none))) succeeds

  state.edit_oak(:free("0"))
  expect state.edit_oak(:choose("about", :bar)) succeeds
}

// ## The store's rules
// No command breaks these, so only a test that does would notice if one were weakened.

fn State.allows(self, apply: fn(edit State) fails Refusal) -> Bool {
  var after = copy self, tx = saved_state.fake_tx("", Moment.epoch())
  apply(edit after)
  saved_state.run_rules(self, after, edit tx)
  tx.broken_rule is none
}

test "the store lets a release be discarded, but not undone or replaced" {
  var state = oak(), other = oak()
  _ = state.release(first_oak, state.draft(), date("2027-03-01"))
  expect state.allows(it => it.applications.remove("oak"))
  expect not state.allows(it => it.applications.put("oak", other.application("oak")))

  _ = other.release(first_oak, other.draft(), date("2027-03-02"))
  expect not state.allows(it => it.applications.put("oak", other.application("oak")))
}

test "the store doesn't let a discarded application's serial be used again" {
  var state = oak()
  discarded = copy state.application("oak")
  state.discard_application("oak")
  expect state.allows(it => { _ = it.start_application("oak") })
  expect not state.allows(it => it.applications.put("oak", discarded))
  expect not state.allows(it => { it.last_serial = 0 })
}

test "the store doesn't let a release be copied to a new application, or to one just like its own" {
  var state = oak()
  reviewed = state.draft()
  elm = state.start_application("elm")
  state.edit_application(elm, :set_question(question(1, 9, "mission,need")))
  state.edit_application(elm, :write(1, version("need", `All {families} need it.`)))
  expect state.allows(it => { _ = it.release(first_oak, reviewed, date("2027-03-01")) })

  release = state.release(first_oak, reviewed, date("2027-03-01"))
  target = each("oak-again", "elm", "oak")
  if target == "oak" { state.discard_application("oak") }
  if target != "elm" and each(false, true) { _ = state.start_application(target) }
  expect not state.allows(it => {
    if not it.applications.has(target) { _ = it.start_application(target) }
    var application = it.application(target).value
    application.release = release
    it.applications.put(target, Frozen.of(application))
  })
}
