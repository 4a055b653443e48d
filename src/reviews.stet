// The review, which asks about whatever is in the way of a release, and then makes it.
import time { Date }
import server/saved_state
import ./calendar
import ./drafts { Draft }
import ./facts { Fact }
import ./names { Name }
import ./proposals { propose, was_proposed }
import ./questions { Question }
import ./refusal { Refusal }
import ./releases { Release }
import ./reply { Reply }
import ./show
import ./state { change, database, dated_change, State }
import ./targets { Target }

// The question that the writer was last asked. Their answers are saved as they come, so a review
// that's interrupted can be begun again and loses nothing.
pub type Review =
  | idle
  | asked_fact(name: Name, fact: Fact)
  | asked_rewrite
  | asked_pin
  | asked_release(draft: Frozen<Draft>)

// Asks about the first thing that's in the way of a release, or else whether to release.
pub fn Review.ask(edit self, target: Target) -> Reply {
  claim if succeeds and self is :asked_release(draft) {
    show.shows_draft(result.lines, draft) and was_proposed(draft, target)
  }

  // Only a stale fact and overlong handwriting are certain, however far the search got.
  claim if succeeds and self is not :asked_fact(_, _) | :asked_rewrite {
    last propose returned made and show.is_noted(result.lines, made)
  }

  proposal = propose(database.state(), target)
  day = calendar.today()
  match releases.first_obstacle(proposal.draft, day) {
    some(:stale(name, fact)) => {
      self = :asked_fact(name, fact)
      reply.ask("fact {name} is out of date. KEEP good-through, or REPLACE good-through value?", [
        show.citation(name, fact, day),
      ])
    }
    some(:over(question, words)) => {
      self = :asked_rewrite
      Question { number, limit, .. } = question
      reply.ask(
        "answer {number} has {words} words of {limit}. WRITE it again, or ERASE it?",
        show.question_source(question),
      )
    }
    some(:unplaced(number, pin)) => {
      self = :asked_pin
      reply.ask(
        "pin {pin.passage} isn't placed. PIN it another way, FREE it, or make room?",
        show.with_note([show.unplaced(number, pin)], proposal),
      )
    }
    none => {
      self = :asked_release(proposal.draft)
      reply.ask(
        "ready with {show.draft_coverage(proposal.draft)}. WRITE a replacement, or RELEASE?",
        show.proposal(proposal, day),
      )
    }
  }
}

// Follows a change that was saved. Unless it's idle, the reply is the review's next question.
pub fn Review.go_on(edit self, target: Target, summary: Str) -> Reply {
  claim if self is :asked_release(draft) {
    show.shows_draft(result.lines, draft) and was_proposed(draft, target)
  }

  if replace(edit self, :idle) is :idle { return reply.ok(summary) }
  @ask(target) catch refusal {
    reply.ok("{summary}, but the review has ended: {refusal.advice}")
  }
}

// Saves the answer about a fact, which needs no application.
pub fn Review.renew(self, good_through: Date, new_value: facts.Value?) {
  :asked_fact(name, fact) = self else fail Refusal(:order, "no REVIEW is asking about a fact")
  renewed = Fact(new_value else fact.value, good_through)
  if renewed.is_stale(calendar.today()) {
    fail Refusal(:stale, "{good_through} has already passed")
  }

  change(state => state.renew_fact(name, fact, renewed))
}

pub fn Review.release(edit self, target: Target) -> Reply {
  claim if succeeds {
    any saved_state.Database<State>.change<Release>(_, _) returned saved {
      show.shows_release(result.lines, saved)
    }
  }

  :asked_release(draft) = self else fail Refusal(:order, "first finish a REVIEW")
  release = dated_change((state, day) => state.release(target, draft, day))
  self = :idle
  released(release)
}

pub fn released(release: Release) -> Reply {
  claim show.shows_release(result.lines, release)

  reply.ok("released {release.day}: {show.release_coverage(release)}", show.release(release))
}
