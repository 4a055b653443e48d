// Makes an application's draft. Drafts aren't saved. Each is made afresh, so it never lags behind
// the library.
import cores
import ./applications { Application }
import ./drafts { Draft }
import ./planner
import ./puzzle { Library }
import ./refusal { Refusal }
import ./state { State }
import ./targets { Target }

pub type Proposal {
  pub readonly draft: Frozen<Draft>,
  pub readonly is_best: Bool,  // false if the search was cut short
}

// This is the latest draft, and it was made from this very application.
pub spec fn was_proposed(draft: Frozen<Draft>, application: Target?) -> Bool {
  last propose(_, target) returned made and identical(made.draft, draft) and application == target
}

pub fn propose(state: State, target: Target) -> Proposal {
  // A draft's own rules speak of its picks and its facts. This ties those to the library.
  claim if succeeds {
    state.has_target(target)
      and state.applications.row(target.name) is some(saved)
      and state.is_source_of(result.draft, saved)
  }

  application = state.unreleased(target)
  if application.questions.is_empty() { fail Refusal(:order, "first enter a QUESTION") }

  library = state.library()
  cores.compute(() => make_proposal(library, application)) else fail unfinished()
}

fn make_proposal(library: Library, application: Application) -> Proposal {
  plan = planner.plan(library, application.questions, application.choices)
  draft = drafts.assemble(plan.selections, library.facts, application.choices, plan.reasons)
  Proposal { draft: Frozen.of(draft), is_best: plan.is_best }
}

pub fn unfinished() -> Refusal { Refusal(:down, "the draft wasn't finished; try again later") }
