// Runs one writer's commands about applications, and remembers which they have open.
import ./applications { Application, Edit }
import ./calendar
import ./proposals { propose, was_proposed }
import ./protocol { ApplicationRequest }
import ./refusal { Refusal }
import ./reply { Reply }
import ./reviews { Review }
import ./show
import ./spares
import ./state { change, database, State }
import ./targets { Target }

pub type Dialogue { open: Target? = none, review: Review = :idle }

pub fn Dialogue.new() -> Dialogue { Dialogue {} }

pub fn Dialogue.run(edit self, request: ApplicationRequest) -> Reply {
  // **Rule 7.** Whatever the request, a draft comes up for release only with a reply that shows it,
  // and only for the application that it was made for.
  claim if @review is :asked_release(draft) {
    identical(self, old self)
      or (succeeds and show.shows_draft(result.lines, draft) and was_proposed(draft, @open))
  }

  // Only RELEASE releases anything, and then it's that draft, for the open application.
  claim before State.release(_, target, sent, _) {
    request is :release
      and old @open == target
      and (old @review) is :asked_release(shown)
      and identical(sent, shown.value)
  }

  // **Rule 11.** Whatever can lose handwriting is done only as the writer asked.
  claim before Application.write(_, number, text, _) { request == :make_edit(:write(number, text)) }
  claim before Application.erase(_, number, topic) { request == :make_edit(:erase(number, topic)) }
  claim before Application.remove_question(_, number) {
    request == :make_edit(:remove_question(number))
  }

  claim before State.discard_application(_, name) { request == :discard(name) }

  // So is whatever makes or removes a pin or a bar.
  claim before Application.choose(_, passage, choice) {
    request == :make_edit(:choose(passage, choice))
  }

  claim before Application.free(_, passage) { request == :make_edit(:free(passage)) }

  // **Rule 14.** A copy is of the original that was named.
  claim before State.copy_application(_, original, name) { request == :start_copy(original, name) }

  // **Rule 15.** What's read or edited is the application that's open, and only the writer can open
  // another.
  claim before State.opened(_, target) { old @open == target }
  claim before State.edit_application(_, target, _) { old @open == target }
  claim @open == old @open or request is :start(_) | :start_copy(_, _) | :open(_)

  match request {
    :start(name) => @switch_to(change(state => state.start_application(name)))
    :start_copy(original, name) =>
      @switch_to(change(state => state.copy_application(original, name)))
    :open(name) => @switch_to(database.state().target(name))
    :list => {
      lines =
        database.state().applications.all().map(row => show.application(row.key(), row.value()))
      reply.ok(lines.size.with_noun("application", "applications"), lines)
    }
    :discard(name) => {
      change(state => state.discard_application(name))
      reply.ok("removed")
    }
    :make_edit(requested) => @make_edit(requested)
    :list_questions => {
      application = database.state().opened(@target())
      lines = show.application_source(application)
      reply.ok(application.questions.size.with_noun("question", "questions"), lines)
    }
    :draft => @draft()
    :spare(number) => {
      found = spares.for_answer(database.state(), @target(), number)
      reply.ok("{found.words_left} words left", found.versions.map(show.spare))
    }
    :review => @review.ask(@target())
    :renew(good_through, new_value) => {
      @review.renew(good_through, new_value)
      @review.go_on(@target(), "saved")
    }
    :release => @review.release(@target())
    :show_release => {
      application = database.state().opened(@target())
      reviews.released(application.release else fail Refusal(:order, "first REVIEW and RELEASE it"))
    }
  }
}

fn Dialogue.switch_to(edit self, target: Target) -> Reply {
  self = Dialogue { open: target }
  reply.ok("{target.name} is open")
}

fn Dialogue.target(self) -> Target {
  @open else fail Refusal(:order, "first choose an application, with NEW or OPEN")
}

// The edits that can answer a review's question carry it on. QUESTION and DROP leave it where it
// was.
fn Dialogue.make_edit(edit self, requested: Edit) -> Reply {
  target = @target()
  change(state => state.edit_application(target, requested))
  match requested {
    :set_question(_) => reply.ok("saved")
    :remove_question(_) => reply.ok("removed")
    :write(_, _) | :choose(_, _) => @review.go_on(target, "saved")
    :erase(_, _) | :free(_) => @review.go_on(target, "removed")
  }
}

fn Dialogue.draft(edit self) -> Reply {
  claim if succeeds {
    last propose returned made
      and show.shows_draft(result.lines, made.draft)
      and show.is_noted(result.lines, made)
  }

  proposal = propose(database.state(), @target())
  @review = :idle  // This may differ from the draft under review, so that can't be released.
  reply.ok(
    "draft: {show.draft_coverage(proposal.draft)}",
    show.proposal(proposal, calendar.today()),
  )
}
