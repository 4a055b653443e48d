// What's saved, and the changes that can be made to it. A change that fails is discarded whole.
part validity

import time { Date }
import server/rules
import server/saved_state
import server/store
import ./applications { Application, Edit }
import ./choices { Choice }
import ./drafts { Draft }
import ./facts { Fact, Facts }
import ./names { Name }
import ./passages { Length, Passage, Pick, Version }
import ./puzzle { Library }
import ./refusal { Refusal }
import ./releases { Release }
import ./targets { Target }

const max_facts = 2_000
const max_passages = 1_000
const max_applications = 5_000

pub type State {
  pub readonly facts: store.Table<Name, Fact> = store.Table(),
  pub readonly passages: store.Table<Name, Frozen<Passage>> = store.Table(),
  pub readonly applications: store.Table<Name, Frozen<Application>> = store.Table(),
  last_serial: Int = 0,
}

pub State is store.Tables

pub const database = saved_state.Database<State>.new()

pub fn State.new() -> State { State {} }

pub State is saved_state.Stored {
  fn rules(before: State, after: State, edit tx: saved_state.Tx) {
    releases_are_fixed = after.applications.all_changes(
      before.applications,
      (_, earlier, later) => {
        earlier?.release is none or later is none or earlier == later
      },
    )
    kept_releases = tx.keeps_rule(
      "a released application can be discarded, but never changed",
      releases_are_fixed,
    )
    proved require kept_releases

    serials_are_unique = after.last_serial >= before.last_serial
      and after.applications.all_changes(before.applications, (_, earlier, later) => {
        serial = later?.serial else return true
        earlier?.serial == serial or before.last_serial < serial <= after.last_serial
      })

    kept_serials = tx.keeps_rule("no serial is used again", serials_are_unique)
    proved require kept_serials

    // **Rule 7.** Only `State.release` can make a release, and it says which application it's for.
    releases_are_own = after.applications.all_changes(before.applications, (name, _, later) => {
      application = later else return true
      release = application.release else return true
      release.made_for == Target { name, serial: application.serial }
    })

    kept_own_releases =
      tx.keeps_rule("a release is stored only where it was made", releases_are_own)
    proved require kept_own_releases

    if not tx.skips_proof {
      proved require if before.is_valid() { after.is_valid() }
      proved require changes_at_most_one_application(before, after)
    }
  }
}

// **Rule 14.** Whatever a command does to one application, it leaves all the others alone.
spec fn changes_at_most_one_application(before: State, after: State) -> Bool {
  every one: Name {
    every other: Name {
      one == other
        or identical(after.applications.row(one), before.applications.row(one))
        or identical(after.applications.row(other), before.applications.row(other))
    }
  }
}

// Makes one change, and waits until it's on disk.
pub fn change<T: Copy + Owned>(apply: pure fn(edit State) -> T fails Refusal uses nothing) -> T {
  database.change(rules.no_caller(), (state, _) => apply(edit state))
}

// The same, for a change that depends on the day. It's given the day on which it's made, which may
// be after the one on which it was asked for.
pub fn dated_change<T: Copy + Owned>(
  apply: pure fn(edit State, Date) -> T fails Refusal uses nothing,
) -> T {
  database.change(rules.no_caller(), (state, tx) => apply(edit state, time.date(tx.now)))
}

fn check_quota(count: Size, quota: Size, things: Str) {
  if count > quota {
    fail Refusal(:full, "there's room for only {quota} {things}")
  }
}

pub fn State.library(self) -> Library {
  Library { facts: @facts.all().to_map(), passages: @passages.all().to_list() }
}

// ## Facts

pub fn State.set_fact(edit self, name: Name, fact: Fact) {
  @facts.put(name, fact)
  check_quota(@facts.size(), max_facts, "facts")
}

// Saves a writer's answer about a stale fact, unless a colleague has changed the fact meanwhile.
pub fn State.renew_fact(edit self, name: Name, asked_about: Fact, renewed: Fact) {
  if @facts.get(name) != asked_about {
    fail Refusal(:changed, "{name} has changed; REVIEW the draft again")
  }

  @facts.put(name, renewed)
}

pub fn State.remove_fact(edit self, name: Name) {
  claim if (old self).is_valid() { @is_valid() }

  @check_facts_exist([name])
  if @passages.all().first_where(row => row.value().mentions(name)) is some(row) {
    fail Refusal(:used, "passage {row.key()} mentions {name}")
  }

  if @applications.all().first_where(row => row.value().needs_fact(name)) is some(row) {
    fail Refusal(:used, "application {row.key()} mentions {name}")
  }

  prove every other: Name {
    if @passages.row(other) is some(passage) { not passage.mentions(name) }
  }

  prove every other: Name {
    if @applications.row(other) is some(application) { not application.needs_fact(name) }
  }

  @facts.remove(name)
}

fn State.check_facts_exist(self, names: [Name]) {
  for name in names {
    if not @facts.has(name) { fail Refusal(:missing, "there's no fact {name}") }
  }
}

// ## Passages

pub fn State.passage(self, name: Name) -> Passage {
  (@passages.get(name) else fail Refusal(:missing, "there's no passage {name}")).value
}

pub fn State.set_version(edit self, name: Name, length: Length, version: Version) {
  @check_facts_exist(version.template.fact_names())
  var passage = @passages.get(name)?.value else Passage {}
  passage.set_version(length, version)
  @passages.put(name, Frozen.of(passage))
  check_quota(@passages.size(), max_passages, "passages")
}

pub fn State.set_introductions(edit self, name: Name, introductions: List<Name>) {
  claim if (old self).is_valid() { @is_valid() }

  passage = @passage(name)
  @check_passages_exist(introductions)
  earlier = @with_introductions(introductions)
  if earlier.has(name) {
    fail Refusal(:cycle, "{name} would have to come before itself")
  }

  @passages.put(name, Frozen.of(Passage { ..passage, introductions }))
  prove if (old self).has_no_circle() { @has_no_circle() } by {
    adds_no_circle(old self, self, name, earlier)
  }
}

// Returns these passages, their introductions, and theirs in turn.
fn State.with_introductions(self, take pending: List<Name>) -> Set<Name> {
  claim if succeeds {
    @needs_nothing_outside(result) and every name in old pending { result.has(name) }
  }

  var seen = Set<Name>()
  while pending.pop() is some(next) {
    invariant every name in old pending { seen.has(name) or pending.has(name) }
    invariant every name in seen {
      every needed: Name {
        if @needs(name, needed) { seen.has(needed) or pending.has(needed) }
      }
    }

    if seen.add(next) { pending.extend(@passage(next).introductions) }
  }

  seen
}

pub fn State.remove_passage(edit self, name: Name) {
  claim if (old self).is_valid() { @is_valid() }

  @check_passages_exist([name])
  if @passages.all().first_where(row => row.value().introductions.has(name)) is some(row) {
    fail Refusal(:used, "passage {row.key()} needs {name}")
  }

  if @applications.all().first_where(row => row.value().needs_passage(name)) is some(row) {
    fail Refusal(:used, "application {row.key()} pins {name}")
  }

  prove every other: Name { not @needs(other, name) }
  prove every other: Name {
    if @applications.row(other) is some(application) { not application.needs_passage(name) }
  }

  @passages.remove(name)
}

fn State.check_passages_exist(self, names: [Name]) {
  for name in names { _ = @passage(name) }
}

// ## Applications

// Other modules reach an application by its Target, since a name can pass to another.
fn State.application(self, name: Name) -> Frozen<Application> {
  @applications.get(name) else fail Refusal(:missing, "there's no application {name}")
}

// The application that has this name now.
pub fn State.target(self, name: Name) -> Target {
  claim if succeeds { result.name == name and @has_target(result) }

  Target { name, serial: @application(name).serial }
}

pub spec fn State.has_target(self, target: Target) -> Bool {
  @applications.row(target.name) is some(application) and application.serial == target.serial
}

pub fn State.opened(self, target: Target) -> Frozen<Application> {
  // **Rule 15.** It's never another of that name.
  claim succeeds == @has_target(target)
  claim if succeeds { identical(@applications.row(target.name), some(result)) }

  application = @application(target.name)
  check_is_target(target, application, "was discarded, and another has its name; OPEN it again")
  application
}

pub fn State.unreleased(self, target: Target) -> Frozen<Application> {
  application = @opened(target)
  check_unreleased(target.name, application)
  application
}

// Refuses an application that has only taken the target's name.
fn check_is_target(target: Target, application: Application, advice: Str) {
  if application.serial != target.serial { fail Refusal(:changed, "{target.name} {advice}") }
}

fn check_unreleased(name: Name, application: Application) {
  if application.release is some(release) {
    fail Refusal(:released, "{name} was released on {release.day}")
  }
}

pub fn State.start_application(edit self, name: Name) -> Target {
  if @applications.has(name) {
    fail Refusal(:exists, "{name} exists, and OPEN goes back to it")
  }

  @last_serial += 1
  @applications.insert(name, Frozen.of(Application(@last_serial)))
  check_quota(@applications.size(), max_applications, "applications")
  @target(name)
}

pub fn State.copy_application(edit self, original: Name, name: Name) -> Target {
  // A copy is made exactly when its name is free, there's room, and it would lack nothing.
  claim succeeds
    == ((old @applications).row(original) is some(earlier)
      and (old @applications).row(name) is none
      and (old @applications).size() < 5_000
      and (old self).is_copyable(earlier))

  // **Rule 14.** The copy is exact, and has no release.
  claim if succeeds {
    (old @applications).row(original) is some(earlier)
      and @applications.row(name) is some(made)
      and made.questions == earlier.questions
      and made.choices == earlier.choices
      and made.release is none
  }

  // **Rule 14.** Nothing else changes.
  claim @applications.differs_only_at(old @applications, name)
  claim identical(@facts, old @facts) and identical(@passages, old @passages)

  source = @application(original)
  target = @start_application(name)
  @check_copyable(source) catch refusal {
    fail Refusal(refusal.reason, "{original} can't be copied, since {refusal.advice}")
  }

  @applications.put(name, Frozen.of(Application.copy_of(source, target.serial)))
  target
}

// A released application may have outlasted its facts and pinned passages, and an earlier build may
// have left a text without its topic. No command may make a new application that's like that.
fn State.check_copyable(self, original: Application) {
  claim succeeds == @is_copyable(original)

  for question in original.questions {
    for text in question.handwritten {
      @check_facts_exist(text.template.fact_names())
      question.check_topics_of(text)
    }
  }

  for passage, choice in original.choices {
    if choice is :pin(_, _) { @check_choice(passage, choice) }
  }
}

// **Rules 8 and 12,** for an application that has these questions and pins.
spec fn State.is_copyable(self, original: Application) -> Bool {
  (every question in original.questions {
    every own in question.handwritten {
      @has_facts_of(own) and every topic in own.topics { question.topics.has(topic) }
    }
  })
    and every passage, choice in original.choices {
      if choice is :pin(_, length) { @has_version(passage, length) }
    }
}

pub fn State.edit_application(edit self, target: Target, requested: Edit) {
  // **Rules 14 and 15.** Nothing changes but this very application.
  claim @applications.differs_only_at(old @applications, target.name)
  claim (old self).has_target(target) or (fails and identical(self, old self))
  claim before State.opened(_, looked_up) { looked_up == target }
  claim if (old self).is_valid() { @is_valid() }

  // The order of these checks decides which refusal comes first. A text's unknown fact is refused
  // even in a released application, but whatever else an edit lacks comes after `ERR released`.
  current = @opened(target)
  if requested is :write(_, text) { @check_facts_exist(text.template.fact_names()) }
  check_unreleased(target.name, current)
  if requested is :choose(passage, choice) { @check_choice(passage, choice) }

  var application = current.value
  match requested {
    :set_question(question) => application.set_question(question)
    :remove_question(number) => application.remove_question(number)
    :write(number, text) =>
      application.write(number, text, @facts_in(application.handwriting(number) + [text]))
    :erase(number, topic) => application.erase(number, topic)
    :choose(passage, choice) => application.choose(passage, choice)
    :free(passage) => application.free(passage)
  }

  // Each text was there before, or has just had its facts checked.
  prove if requested is :write(_, text) { @has_facts_of(text) }
  prove every question in application.questions {
    every own in question.handwritten {
      applications.has_text(current.questions, question.number, own) or @has_facts_of(own)
    }
  }

  @applications.put(target.name, Frozen.of(application))
}

fn State.facts_in(self, texts: [Version]) -> Facts {
  Map.of_pairs(@facts.get_all(texts.flat_map(text => text.template.fact_names())))
}

fn State.check_choice(self, passage: Name, choice: Choice) {
  saved = @passage(passage)
  if choice is :pin(_, some(length)) and saved.version(length) is none {
    fail Refusal(:missing, "passage {passage} has no {length.name} version")
  }
}

pub fn State.discard_application(edit self, name: Name) {
  _ = @application(name)
  @applications.remove(name)
}

// ## Releases

// The draft answers just these questions, with these pins and bars, and its passages and facts are
// the ones that are saved.
pub spec fn State.is_source_of(self, draft: Draft, application: Application) -> Bool {
  draft.answers.map(answer => answer.selection.question) == application.questions
    and draft.choices == application.choices
    and (every name, fact in draft.facts { @facts.row(name) == fact })
    and every answer in draft.answers {
      every pick in answer.selection.picks { @has_pick(pick) }
    }
}

spec fn State.has_pick(self, pick: Pick) -> Bool {
  @passages.row(pick.name) is some(passage) and pick.is_from(passage)
}

// Releases the very draft that the writer reviewed, and never a fresh one.
pub fn State.release(edit self, target: Target, reviewed: Draft, today: Date) -> Release {
  // A draft is accepted exactly when it's current, fresh and fits, and places its pins.
  claim succeeds
    == ((old self).has_target(target)
      and (old @applications).row(target.name) is some(application)
      and application.release is none
      and (old self).is_source_of(reviewed, application)
      and releases.is_ready(reviewed, today))

  // **Rule 7.** What's saved is the reviewed draft, with an answer to each of the questions.
  claim if succeeds {
    result.day == today
      and result.made_for == target
      and result.is_of(reviewed)
      and @applications.row(target.name) is some(saved)
      and identical(saved.release, some(result))
      and saved.questions == result.answers.map(answer => answer.question)
      and (old @applications).row(target.name)?.questions == saved.questions
  }

  // **Rule 13.** It has each passage that the application pins, and none that it bars.
  claim if succeeds and (old @applications).row(target.name) is some(application) {
    every passage, choice in application.choices { reviewed.honors(passage, choice) }
  }

  // Nothing else changes.
  claim @applications.differs_only_at(old @applications, target.name)
  claim identical(self, State { ..old self, applications: @applications })

  // This isn't `@unreleased`, since a writer whose review is ready gets other advice: to review the
  // application that has taken the name. That's no use once it's released, so that's refused first.
  current = @application(target.name)
  check_unreleased(target.name, current)
  check_is_target(target, current, "has been begun again; REVIEW the new one")
  if not @is_current(current, reviewed) {
    fail Refusal(:changed, "something in this draft has changed; REVIEW it again")
  }

  release = Release(reviewed, target, today) catch obstacle {
    match obstacle {
      :stale(fact, _) => fail Refusal(:stale, "{fact} is out of date; REVIEW the draft again")
      :over(question, _) => fail Refusal(:over, "answer {question.number} is over its limit")
      :unplaced(_, pin) => fail Refusal(:order, "{pin.passage} is pinned, but isn't placed")
    }
  }

  var application = current.value
  application.release = release
  @applications.put(target.name, Frozen.of(application))
  release
}

// Returns true if the questions, pins, bars, passages and facts in a draft are all as they were.
fn State.is_current(self, application: Application, draft: Draft) -> Bool {
  claim result == @is_source_of(draft, application)

  picks = draft.answers.flat_map(answer => answer.selection.picks)
  draft.answers.map(answer => answer.selection.question) == application.questions
    and draft.choices == application.choices
    and picks.all(pick => @passages.get(pick.name)?.pick(pick.name, pick.length) == pick)
    and draft.facts.all((name, fact) => @facts.get(name) == fact)
}
