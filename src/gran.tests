import ./plot { Beat }
import ./story { Event }
import ./testing/staging { add_scene, castings, plot_of, story_of_plots }

fn bad_debt() -> Story {
  var story = Story.new()
  add_scene(edit story, Plot { beat: :loan, who: :bev, whom: :ken })
  add_scene(edit story, Plot { beat: :romance, who: :joyce, whom: :clive })
  add_scene(edit story, Plot { beat: :denial, who: :ken, whom: :bev }, [0])
  add_scene(edit story, Plot { beat: :row, who: :bev, whom: :ken }, [2])
  story
}

test "she tells what you missed, and the second time she only reminds you" {
  var memory = Memory.new()
  memory.mark_seen(3)
  expect explain(bad_debt(), edit memory, 3) == [
    "Gran: Right, listen.",
    "- To begin with, Bev lent Ken every penny she had, for a greyhound.",
    "- Then Ken swore blind there'd never been a loan, and let Bev see him buy a new fur coat.",
    "- And you saw the upshot: Bev threw a trifle at Ken.",
    "Gran: Lovely aim.",
  ]

  expect explain(bad_debt(), edit memory, 3) == [
    "Gran: You know all this.",
    "- I told you how Ken wouldn't pay Bev back.",
    "- And you saw the upshot: Bev threw a trifle at Ken.",
  ]
}

test "she keeps a culprit and the motive to herself, until the flashback" {
  var story = bad_debt(), memory = Memory.new()
  secret = story.reserve()
  add_scene(edit story, Plot { beat: :fire, who: :ken, place: :chippy }, [secret])
  expect explain(story, edit memory, 5) == [
    "Gran: You've only missed one thing.",
    "- To begin with, Ken (the cardigan) watched the chippy go up in flames, and saved nothing but the budgie.",
    "Gran: They haven't shown who's behind it. I've read ahead, but my lips are sealed.",
  ]

  story.air(secret, Event {
    plot: Plot { beat: :arson, who: :bev, whom: :ken, place: :chippy },
    causes: [3],
  })

  lines = explain(story, edit memory, 5)
  expect lines.size == 7 and lines[4].contains("Bev crept out and set light to the chippy")
  expect lines[5] == "- And as I told you, Ken had a fire at the chippy."
}

test "a scene isn't familiar just because you saw one with the same words" {
  var story = bad_debt(), memory = Memory.new()
  add_scene(edit story, story.event(0).plot)
  add_scene(edit story, story.event(2).plot, [4])
  for id in [0, 2] { memory.mark_seen(id) }
  expect explain(story, edit memory, 5)[1..3] == [
    "- To begin with, Bev lent Ken every penny she had, for a greyhound.",
    "- Then Ken swore blind there'd never been a loan, and let Bev see him buy a new fur coat.",
  ]

  expect explain(story, edit memory, 2)[2] == "- And you saw the upshot: Ken wouldn't pay Bev back."
  expect explain(story, edit memory, 5)[2] == "- And as I told you, Ken wouldn't pay Bev back."
}

// The same recap, for someone who knows this many events from elsewhere.
fn recap_for_one_who_knows(count: Int) -> List<Text> {
  var story = bad_debt(), memory = Memory.new()
  for _ in 0..count {
    add_scene(edit story, Plot { beat: :snub, who: :joyce, whom: :clive })
    memory.mark_seen(story.events.size - 1)
  }

  explain(story, edit memory, 3)
}

test "a newcomer is told who's who, and an addict gets the headlines" {
  expect recap_for_one_who_knows(19)[1..3] == [
    "- To begin with, Bev (all leopard print) lent Ken (the cardigan) every penny she had, for a greyhound.",
    "- Then Ken swore blind there'd never been a loan, and let Bev see him buy a new fur coat.",
  ]

  expect recap_for_one_who_knows(each(20, 79))[1]
    == "- To begin with, Bev lent Ken every penny she had, for a greyhound."
  expect recap_for_one_who_knows(80)[1..3]
    == ["- Bev lent Ken the money for a greyhound.", "- Ken wouldn't pay Bev back."]
}

test "an addict is reminded of an old scene, but not of the one on the screen" {
  var story = bad_debt(), memory = Memory.new()
  for _ in 0..80 {
    add_scene(edit story, Plot { beat: :snub, who: :joyce, whom: :clive })
  }

  add_scene(edit story, Plot { beat: :reconciliation, who: :bev, whom: :ken }, [3])
  for id in story.broadcast { memory.mark_seen(id) }

  row = "- You saw how Bev threw a trifle at Ken."
  expect explain(story, edit memory, 3)[1..] == ["- You saw how Ken wouldn't pay Bev back.", row]
  expect explain(story, edit memory, 84)[1..] == [row]
}

test "a newcomer is told once who each person is, in every kind of scene" {
  beat = each(Beat.all)
  plot = plot_of(beat, castings[0], 0)
  story = story_of_plots([plot])
  var memory = Memory.new()
  said = (explain(story, edit memory, 0) + explain(story, edit memory, 0)).join("\n")
  for person in Person.all {
    times = if plot.people().has(person) { 1 } else { 0 }
    expect (beat, person, said.count(person.known_as)) == (beat, person, times)
  }
}
