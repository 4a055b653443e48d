import ./samples { fact, pick, question }

test "passages are joined and filled in, and what they miss is named" {
  about = pick("about", "mission", `We feed {families} families.`)
  history = pick("history", "history", "We began in a garage.")
  results = pick("results", "outcomes", `Of {families}, most return.`, needs: ["about"])
  draft = assemble(
    [
      Selection {
        question: question(1, 20, "staff,mission,history,budget"),
        picks: [about, history],
      },
      Selection { question: question(2, 20, "outcomes"), picks: [results] },
      Selection { question: question(3, 20, "mission"), picks: [] },
    ],
    Map.of_pairs([("unused", fact("7")), ("families", fact("about 900"))]),
    choices: Map(),
    reasons: Map(),
  )

  expect draft.answers.map(answer => answer.text)
    == ["We feed about 900 families. We began in a garage.", "Of about 900, most return.", ""]
  expect draft.answers.map(answer => answer.words()) == [10, 5, 0]
  expect draft.answers.map(answer => answer.uncovered.join(",")) == ["staff,budget", "", "mission"]
  expect draft.facts.keys() == ["families"]
}

test "the check refuses a repeat, and an introduction that's missing or late" {
  first = pick("first", "a", "One.")
  second = pick("second", "a", "Two.", needs: ["first"])
  expect check_order([]) and check_order([first, second])
  expect not check_order([second])
  expect not check_order([second, first])
  expect not check_order([first, Pick { ..first, length: :long }])
}
