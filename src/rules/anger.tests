// Who is angry with whom, and whether they still are.
import ../plot { Plot }
import ../testing/evening { answer_after }
import ../testing/staging { add_scene, subject_of, two_storylines }

test "why is she angry with him?" {
  var story = two_storylines()
  expect subject_of("why is she angry with him?", story) == :event(5)
  expect subject_of("why is he angry with her?", story) == :other_way_round(5)
  expect subject_of("why does Clive hate Derek?", story) == :event(4)
  expect subject_of("who's cross with Derek?", story) == :event(4)
  expect subject_of("why are Ken and Bev fighting?", story) == :event(5)
  expect subject_of("why is Bev angry with Derek?", story) == :nothing_shown

  add_scene(edit story, Plot { beat: :reconciliation, who: :bev, whom: :ken }, [5])

  expect subject_of("why is she angry with him?", story) == :old_quarrel(5)
}

test "whoever upsets somebody isn't the angry one" {
  expect answer_after(20, ["wait", "why did Joyce upset Ken?"])
    == answer_after(20, ["wait", "why is Ken upset with Joyce?"])
}
