// One writer's dialogue about an application.
import time { Date }
import server/rules
import server/saved_state
import ./applications { Application }
import ./calendar
import ./drafts { Draft }
import ./facts { Fact }
import ./names { Name }
import ./proposals { propose, was_proposed }
import ./protocol { ApplicationRequest }
import ./questions { Question }
import ./refusal { Refusal }
import ./releases { Release, Target }
import ./reply { Reply }
import ./show
import ./spares
import ./state { change, database, State }

pub type Dialogue { open: Target? = none, stage: Stage = :drafting }

// In a review, the stage is the question that the writer was last asked. Their answers are saved as
// they come, so a review that's interrupted can be begun again and loses nothing.
type Stage =
  | drafting
  | asked_fact(name: Name, fact: Fact)
  | asked_rewrite
  | asked_pin
  | asked_release(draft: Frozen<Draft>)

pub fn Dialogue.new() -> Dialogue { Dialogue {} }

pub fn Dialogue.run(edit self, request: ApplicationRequest) -> Reply {
  // **Rule 7.** Whatever the request, a draft comes up for release only with a reply that shows it,
  // and only for the application that it was made for.
  claim if @stage is :asked_release(draft) {
    identical(self, old self)
      or (succeeds and show.shows_draft(result.lines, draft) and was_proposed(draft, @open))
  }

  // Only RELEASE releases anything, and then it's that draft, for the open application.
  claim before State.release(_, target, sent, _) {
    request is :release
      and old @open == target
      and (old @stage) is :asked_release(shown)
      and identical(sent, shown.value)
  }

  // **Rule 11.** Whatever can lose handwriting is done only as the writer asked.
  claim before Application.write(_, number, text, _) { request == :write(number, text) }
  claim before Application.erase(_, number, topic) { request == :erase(number, topic) }
  claim before Application.remove_question(_, number) { request == :remove_question(number) }
  claim before State.discard_application(_, name) { request == :discard(name) }

  // So is whatever makes or removes a pin or a bar.
  claim before Application.choose(_, passage, choice) { request == :choose(passage, choice) }
  claim before Application.free(_, passage) { request == :free(passage) }

  // **Rules 18 and 19.** A copy is of the original that was named.
  claim before State.copy_application(_, original, name) { request == :start_copy(original, name) }

  // **Rule 20.** What's read or edited is the application that's open, and only the writer can open
  // another.
  claim before State.opened(_, target) { old @open == target }
  claim before State.edit_application(_, target, _) { old @open == target }
  claim @open == old @open or request is :start(_) | :start_copy(_, _) | :open(_)

  match request {
    :start(name) => @switch_to(change(state => state.start_application(name)))
    :start_copy(original, name) =>
      @switch_to(change(state => state.copy_application(original, name)))
    :open(name) => @switch_to(database.state().target(name))
    :list => {
      lines =
        database.state().applications.all().map(row => show.application(row.key(), row.value()))
      reply.ok(lines.size.with_noun("application", "applications"), lines)
    }
    :discard(name) => {
      change(state => state.discard_application(name))
      reply.ok("removed")
    }
    :set_question(question) => {
      target = @target()
      change(state => state.edit_application(target, it => it.set_question(question)))
      reply.ok("saved")
    }
    :remove_question(number) => {
      target = @target()
      change(state => state.edit_application(target, it => it.remove_question(number)))
      reply.ok("removed")
    }
    :list_questions => {
      application = database.state().opened(@target())
      lines = show.application_source(application)
      reply.ok(application.questions.size.with_noun("question", "questions"), lines)
    }
    :draft => @draft()
    :write(number, text) => {
      target = @target()
      change(state => state.write(target, number, text))
      @go_on("saved")
    }
    :erase(number, topic) => {
      target = @target()
      change(state => state.edit_application(target, it => it.erase(number, topic)))
      @go_on("removed")
    }
    :choose(passage, choice) => {
      target = @target()
      change(state => state.choose(target, passage, choice))
      @go_on("saved")
    }
    :free(passage) => {
      target = @target()
      change(state => state.edit_application(target, it => it.free(passage)))
      @go_on("removed")
    }
    :spare(number) => {
      found = spares.for_answer(database.state(), @target(), number)
      reply.ok("{found.words_left} words left", found.versions.map(show.spare))
    }
    :review => @review()
    :renew(good_through, new_value) => @renew(good_through, new_value)
    :release => @release()
    :show_release => {
      application = database.state().opened(@target())
      released(application.release else fail Refusal(:order, "first REVIEW and RELEASE it"))
    }
  }
}

fn Dialogue.switch_to(edit self, target: Target) -> Reply {
  self = Dialogue { open: target }
  reply.ok("{target.name} is open")
}

fn Dialogue.target(self) -> Target {
  @open else fail Refusal(:order, "first choose an application, with NEW or OPEN")
}

// ## Review mode

// Asks about the first thing that's in the way of a release, or else whether to release.
fn Dialogue.review(edit self) -> Reply {
  claim if succeeds and @stage is :asked_release(draft) {
    show.shows_draft(result.lines, draft) and was_proposed(draft, @open)
  }

  // Only a stale fact and overlong handwriting are certain, however far the search got.
  claim if succeeds and @stage is not :asked_fact(_, _) | :asked_rewrite {
    last propose returned made and show.is_noted(result.lines, made)
  }

  proposal = propose(database.state(), @target())
  day = calendar.today()
  match releases.first_obstacle(proposal.draft, day) {
    some(:stale(name, fact)) => {
      @stage = :asked_fact(name, fact)
      reply.ask("fact {name} is out of date. KEEP good-through, or REPLACE good-through value?", [
        show.citation(name, fact, day),
      ])
    }
    some(:over(question, words)) => {
      @stage = :asked_rewrite
      Question { number, limit, .. } = question
      reply.ask(
        "answer {number} has {words} words of {limit}. WRITE it again, or ERASE it?",
        show.question_source(question),
      )
    }
    some(:unplaced(number, pin)) => {
      @stage = :asked_pin
      reply.ask(
        "pin {pin.passage} isn't placed. PIN it another way, FREE it, or make room?",
        show.with_note([show.unplaced(number, pin)], proposal),
      )
    }
    none => {
      @stage = :asked_release(proposal.draft)
      reply.ask(
        "ready with {show.draft_coverage(proposal.draft)}. WRITE a replacement, or RELEASE?",
        show.proposal(proposal, day),
      )
    }
  }
}

// Follows a change that was saved. In a review, the reply is the review's next question.
fn Dialogue.go_on(edit self, summary: Str) -> Reply {
  claim if @stage is :asked_release(draft) {
    show.shows_draft(result.lines, draft) and was_proposed(draft, @open)
  }

  if replace(edit @stage, :drafting) is :drafting { return reply.ok(summary) }
  @review() catch refusal {
    reply.ok("{summary}, but the review has ended: {refusal.advice}")
  }
}

fn Dialogue.renew(edit self, good_through: Date, new_value: facts.Value?) -> Reply {
  :asked_fact(name, fact) = @stage else fail Refusal(:order, "no REVIEW is asking about a fact")
  renewed = Fact(new_value else fact.value, good_through)
  if renewed.is_stale(calendar.today()) {
    fail Refusal(:stale, "{good_through} has already passed")
  }

  change(state => state.renew_fact(name, fact, renewed))
  @go_on("saved")
}

fn Dialogue.release(edit self) -> Reply {
  claim if succeeds {
    any saved_state.Database<State>.change<Release>(_, _) returned saved {
      show.shows_release(result.lines, saved)
    }
  }

  target = @target()
  :asked_release(draft) = @stage else fail Refusal(:order, "first finish a REVIEW")
  release = database.change(
    rules.no_caller(),
    (state, tx) => state.release(target, draft, time.date(tx.now)),
  )
  @stage = :drafting
  released(release)
}

fn released(release: Release) -> Reply {
  claim show.shows_release(result.lines, release)

  reply.ok("released {release.day}: {show.release_coverage(release)}", show.release(release))
}

// ## Making a draft

fn Dialogue.draft(edit self) -> Reply {
  claim if succeeds {
    last propose returned made
      and show.shows_draft(result.lines, made.draft)
      and show.is_noted(result.lines, made)
  }

  proposal = propose(database.state(), @target())
  @stage = :drafting  // This may differ from the draft under review, so that can't be released.
  reply.ok(
    "draft: {show.draft_coverage(proposal.draft)}",
    show.proposal(proposal, calendar.today()),
  )
}
