import ./drafts { Selection }
import ./samples { date, fact, pick, question }

const oak = Target { name: "oak", serial: 1 }

// One answer of at most four words, which is "We feed {families} families."
fn draft_with(families: Fact) -> Draft {
  picks = [pick("about", "mission", `We feed {families} families.`)]
  selection = Selection { question: question(1, 4, "mission,staff"), picks }
  known: Facts = Map.of_pairs([("families", families), ("unused", fact("7", "2001-01-01"))])
  drafts.assemble([selection], known, choices: Map(), reasons: Map())
}

test "an answer at its limit is released, with its uncovered topics" {
  [answer] =
    Release(draft_with(fact("900")), oak, date("2027-03-01")).answers else panic("one answer")
  expect answer.text == "We feed 900 families." and answer.uncovered == ["staff"]
}

test "an answer that a fact takes one word over its limit isn't released" {
  expect Release(draft_with(fact("over 900")), oak, date("2027-03-01")) fails :over(
    Question { number: 1, limit: 4, .. },
    5,
  )
}

test "a fact is good on its last day, and stops a release on the next" {
  draft = draft_with(fact("900", "2027-12-31"))
  expect Release(draft, oak, date("2027-12-31")).facts.keys() == ["families"]
  expect Release(draft, oak, date(each("2028-01-01", "9999-12-31"))) fails :stale("families", _)
}
