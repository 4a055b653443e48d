// One writer's dialogue about an application.
import ./names { Name }
import ./protocol { ApplicationRequest }
import ./refusal { Refusal }
import ./reply { Reply }
import ./show
import ./state { change, database }

pub type Dialogue { open: Name? = none }

pub fn Dialogue.new() -> Dialogue { Dialogue {} }

pub fn Dialogue.run(edit self, request: ApplicationRequest) -> Reply {
  match request {
    :start(name) => {
      change(state => state.start_application(name))
      self = Dialogue { open: name }
      reply.ok("{name} is open")
    }
    :open(name) => {
      _ = database.state().application(name)
      self = Dialogue { open: name }
      reply.ok("{name} is open")
    }
    :list => {
      lines =
        database.state().applications.all().map(row => show.application(row.key(), row.value()))
      reply.ok(lines.size.with_noun("application", "applications"), lines)
    }
    :discard(name) => {
      change(state => state.discard_application(name))
      reply.ok("removed")
    }
    :set_question(question) => {
      name = @open_name()
      change(state => state.edit_application(name, it => it.set_question(question)))
      reply.ok("saved")
    }
    :remove_question(number) => {
      name = @open_name()
      change(state => state.edit_application(name, it => it.remove_question(number)))
      reply.ok("removed")
    }
    :list_questions => {
      application = database.state().application(@open_name())
      lines = application.questions.map(show.question)
      reply.ok(application.questions.size.with_noun("question", "questions"), lines)
    }
  }
}

fn Dialogue.open_name(self) -> Name {
  @open else fail Refusal(:order, "first choose an application, with NEW or OPEN")
}
