// Going to prison, or being in it, is being sent there.
import ../plot { Plot }
import ../testing/evening { answer_after }
import ../testing/staging { castings, plot_of, story_of_plots, subject_of }

// Bev and Ken each get the other sent to prison, twice, and each term ends in a release.
fn prison_terms() -> List<Plot> {
  [0, 1].flat_map(variation => [castings[0], castings[2]].flat_map(cast => {
    [plot_of(:arrest, cast, variation), plot_of(:release, cast, variation)]
  }))
}

test "going to prison, or being in it, is being sent there" {
  asking = each(
    "why did X go to Y",
    "why has X gone to Y",
    "why is X going back to Y",
    "why has X been to Y",
    "tell me why X went to Y",
    "why did X end up in Y",
    "why did X land in Y",
    "why did X go down to Y",
    "why is X in Y",
    "X is in Y, but why",
    "why's X still in Y",
    "why were X in Y",
    "why has X been in Y",
    "how come X is in Y",
    "what is X in Y for",
  )

  (who, ending) = (each("Bev", "Joyce", "he", "they"), each("", " for five years", " over Ken"))
  line = "{asking.replace("X", who).replace("Y", each("prison", "jail"))}{ending}?"
  for scenes in [1, 2, 4, 8] {
    story = story_of_plots(prison_terms()[..scenes] + [plot_of(:snub, castings[3], 0)])
    sent = subject_of("why was {who} sent to prison{ending}?", story)
    expect (line, subject_of(line, story)) == (line, sent)
  }
}

test "being out of prison is still the release" {
  line = each(
    "why did Bev get out of prison?",
    "why is Bev out of jail?",
    "why isn't Bev in prison?",
    "why is Bev not in prison?",
    "why is Bev no longer in jail?",
    "Bev is not in prison, but why?",
    "is Bev in jail any more?",
  )

  expect (line, subject_of(line, story_of_plots(prison_terms()[..2]))) == (line, :event(1))
}

test "going to prison is the trial, and not the release" {
  expect answer_after(2, ["why did Joyce go to prison?"]) == answer_after(2, ["scene 38"])
  expect answer_after(2, ["why did Joyce go to prison?", "why is Joyce in jail?"]) == [
    "Gran: You know all this.",
    "- I told you how Gloria found Joyce out.",
    "- And as I told you, Gloria got Joyce sent to prison.",
  ]
}
