// One writer's dialogue about an application.
import cores
import time
import ./drafts { Draft }
import ./names { Name }
import ./planner
import ./protocol { ApplicationRequest }
import ./refusal { Refusal }
import ./reply { Reply }
import ./show
import ./state { change, database, State }

pub type Dialogue { open: Name? = none }

pub fn Dialogue.new() -> Dialogue { Dialogue {} }

pub fn Dialogue.run(edit self, request: ApplicationRequest) -> Reply {
  match request {
    :start(name) => {
      change(state => state.start_application(name))
      self = Dialogue { open: name }
      reply.ok("{name} is open")
    }
    :open(name) => {
      _ = database.state().application(name)
      self = Dialogue { open: name }
      reply.ok("{name} is open")
    }
    :list => {
      lines =
        database.state().applications.all().map(row => show.application(row.key(), row.value()))
      reply.ok(lines.size.with_noun("application", "applications"), lines)
    }
    :discard(name) => {
      change(state => state.discard_application(name))
      reply.ok("removed")
    }
    :set_question(question) => {
      name = @open_name()
      change(state => state.edit_application(name, it => it.set_question(question)))
      reply.ok("saved")
    }
    :remove_question(number) => {
      name = @open_name()
      change(state => state.edit_application(name, it => it.remove_question(number)))
      reply.ok("removed")
    }
    :list_questions => {
      application = database.state().application(@open_name())
      lines = application.questions.flat_map(show.question_source)
      reply.ok(application.questions.size.with_noun("question", "questions"), lines)
    }
    :draft => {
      proposal = propose(database.state(), @open_name())
      reply.ok("draft: {show.coverage(proposal.draft)}", proposal.lines())
    }
    :write(number, text) => {
      name = @open_name()
      change(state => state.write(name, number, text))
      reply.ok("saved")
    }
    :erase(number) => {
      name = @open_name()
      change(state => state.edit_application(name, it => it.erase(number)))
      reply.ok("removed")
    }
  }
}

fn Dialogue.open_name(self) -> Name {
  @open else fail Refusal(:order, "first choose an application, with NEW or OPEN")
}

// Drafts aren't saved. Each is made afresh, so it never lags behind the library.
type Proposal { draft: Frozen<Draft>, is_best: Bool }

fn propose(state: State, name: Name) -> Proposal {
  application = state.application(name)
  if application.questions.is_empty() { fail Refusal(:order, "first enter a QUESTION") }

  library = state.library()
  proposal = cores.compute(() => {
    plan = planner.plan(library, application.questions)
    draft = drafts.assemble(plan.selections, library.facts)
    Proposal { draft: Frozen.of(draft), is_best: plan.is_best }
  })

  proposal else fail Refusal(:down, "the draft wasn't finished; try again later")
}

fn Proposal.lines(self) -> List<Text> {
  var lines = show.draft(@draft, time.date(Clock.now()))
  if not @is_best {
    lines.push("NOTE the search was cut short, so another choice might cover more")
  }

  lines
}
