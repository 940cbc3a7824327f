// Who is angry with whom, and whether they still are.
import ../plot { Plot }
import ../testing/evening { answer_after, evening }
import ../testing/staging { add_scene, subject_of, two_storylines }

test "why is she angry with him?" {
  var story = two_storylines()
  expect subject_of("why is she angry with him?", story) == :event(5)
  expect subject_of("why is he angry with her?", story) == :other_way_round(5)
  expect subject_of("why does Clive hate Derek?", story) == :event(4)
  expect subject_of("who's cross with Derek?", story) == :event(4)
  expect subject_of("why are Ken and Bev fighting?", story) == :event(5)
  expect subject_of("why is Bev angry with Derek?", story) == :nothing_shown

  add_scene(edit story, Plot { beat: :reconciliation, who: :bev, whom: :ken }, [5])

  expect subject_of("why is she angry with him?", story) == :old_quarrel(5)
}

test "she says if you have it the wrong way round, and explains the same quarrel" {
  var roof = evening(20, ["wait"])
  expect roof.respond("why is she angry with him?") == [
    "Gran: It's the other way round.",
    "Gran: Right, listen.",
    "- To begin with, Joyce pulled Ken out of the canal, and ruined a good coat doing it.",
    "- Then Ken went round to thank Joyce with a hotpot, and they started courting.",
    "- And you saw the upshot: Joyce jilted Ken.",
    "Gran: And all that ham went to waste.",
  ]

  expect roof.respond("why is he angry with her?") == [
    "Gran: You know all this.",
    "- I told you how Ken won Joyce's heart with a hotpot.",
    "- And you saw the upshot: Joyce jilted Ken.",
  ]
}

test "she says if they've made it up, and explains the old quarrel" {
  var roof = evening(15, ["wait"])
  expect roof.respond("why is Ken angry with Meena?") == [
    "Gran: They've made it up since, mind.",
    "Gran: Right, listen.",
    "- To begin with, Ken lent Meena every penny he had, for a greyhound.",
    "- Then Meena did a moonlight flit to Benidorm, and took Ken's money with her.",
    "- So Meena came back, bold as brass, with a completely different face, and walked straight into Ken.",
    "Gran: They always come back.",
  ]
}

test "whoever upsets somebody isn't the angry one" {
  expect answer_after(20, ["wait", "why did Joyce upset Ken?"])
    == answer_after(20, ["wait", "why is Ken upset with Joyce?"])
}
