// Asking who did a deed gets the newest open mystery that you've heard of.
import ../cast { Person, Place }
import ../plot { Beat, Plot }
import ../recap { Memory }
import ../roof { Roof, memory_on, story_on }
import ../story { Event, EventId, Story }
import ../subject
import ../testing/evening { answer_after, evening, lips_are_sealed, waits }
import ../testing/mysteries { awaiting_flashbacks }
import ../testing/staging {
  add_mystery, add_scene, castings, plot_of, question_of, story_of_plots, subject_of, unsolved,
}

test "asking who did a secret deed is asking about its mystery" {
  (mystery, line) = each(
    (Beat.fire, "who set fire to the cafe?"),
    (:fire, "why did they set fire to the cafe?"),
    (:fire, "who set light to the cafe?"),
    (:letters, "who sent Bev poison-pen letters?"),
    (:letters, "who's writing to Bev?"),
    (:ransom, "why was Bev's pet kidnapped?"),
    (:ransom, "who ran off with Bev's whippet?"),
    (:message, "who wrote to Bev?"),
    (:suspicion, "is he cheating on her?"),
    (:suspicion, "is she cheating on him?"),
  )

  expect (line, subject_of(line, unsolved(mystery))) == (line, :event(1))
  expect subject_of("who swindled Bev?", unsolved(mystery)) == :nothing_shown
}

test "the victim is the only person in a question about who is behind a mystery" {
  (mystery, line) = each(
    (Beat.ransom, "who kidnapped Bev's pet from her?"),
    (:fire, "why did they set fire to Bev's cafe?"),
  )

  expect (line, subject_of(line, unsolved(mystery))) == (line, :event(1))
}

test "who did the deed is about an open mystery that you saw, or else a flashback that you missed" {
  (mystery, deed, line) = each(
    (Beat.fire, Beat.arson, "who set fire to it?"),
    (:letters, :poison_pen, "who sent the letters?"),
    (:ransom, :kidnapping, "who kidnapped the pet?"),
    (:suspicion, :affair, "who was cheating?"),
  )

  // Each of three secrets is followed by its mystery. Only the second is solved.
  var story = Story.new(), memory = Memory.new()
  for _ in 0..3 { add_mystery(edit story, plot_of(mystery, castings[0], 0)) }

  story.air(2, Event { plot: plot_of(deed, castings[2], 0), causes: [] })
  add_scene(edit story, plot_of(:snub, castings[0], 0))
  for id in [3, 6] { memory.mark_seen(id) }
  question = question_of(line)
  expect subject.find(story, memory, question) == :event(2)

  memory.mark_seen(1)
  expect subject.find(story, memory, question) == :event(1)

  memory.mark_seen(5)
  expect subject.find(story, memory, question) == :event(5)
}

test "who got the postcard of a donkey isn't who got the one that's still a mystery" {
  var story = story_of_plots([plot_of(:message, castings[0], 0)])
  add_mystery(edit story, plot_of(:message, castings[2], 1))
  expect subject_of("who got a postcard of a donkey?", story) == :event(0)
  expect subject_of("who got a postcard?", story) == :event(2)
}

test "who wrote to Ken is a mystery, even if he has been in a scene since" {
  expect answer_after(9, ["who wrote to Ken?"]).last() == lips_are_sealed
}

test "who set fire to the factory is the fire that you've just seen, and not an older one" {
  expect answer_after(51, waits(31) + ["who set fire to the knicker factory?"]) == [
    "Gran: There's no more to tell than this.",
    "- You saw how Hassan had a fire at the knicker factory.",
    lips_are_sealed,
  ]
}

// Each way to ask who is behind the mystery, with the kinds of mystery that it could mean and any
// victim or business that it names.
fn whodunits_about(mystery: Plot) -> List<(Text, List<Beat>, Person?, Place?)> {
  (victim, name, beat) = (mystery.who, mystery.who.called, mystery.beat)
  match beat {
    :fire => [
      ("who set fire to it?", [beat], none, none),
      ("who set it alight with an oily rag?", [beat], none, none),
      ("tell me who set fire to {mystery.place?.called else "it"}", [beat], none, mystery.place),
      ("who had a fire?", [beat], none, none),
    ]
    :letters => [
      ("who sent the letters?", [beat], none, none),
      ("who sent {name} poison-pen letters?", [beat], victim, none),
    ]
    :ransom => [
      ("who kidnapped the pet?", [beat], none, none),
      ("who ran off with {name}'s pet?", [beat], victim, none),
    ]
    :suspicion => [
      ("who was cheating?", [beat], none, none),
      ("who cheated on {name}?", [beat], victim, none),
    ]
    else => [("who's writing to {name}?", [:letters, :message], victim, none)]
  }
}

// Asks who is behind each open mystery that you've heard of, from the same moment. Returns how many
// questions that was.
fn ask_whodunits(roof: Roof, heard_of: [EventId]) -> Size {
  story = story_on(roof)
  var asked = 0
  for mystery in heard_of {
    for (shout, beats, victim, place) in whodunits_about(story.event(mystery).plot) {
      newest = heard_of.last_where(id => {
        plot = story.event(id).plot
        beats.has(plot.beat)
          and (victim else plot.who) == plot.who
          and (place else plot.place) == plot.place
      }) else panic("the mystery fits its own question")

      number = (story.broadcast.find(newest) else panic("it has aired")) + 1
      var asker = copy roof, twin = copy roof
      expect (shout, asker.respond(shout)) == (shout, twin.respond("scene {number}"))
      asked += 1
    }
  }

  asked
}

test "in a real serial, who did it is the newest open mystery that you've heard of" {
  var roof = evening(each(0..6)), listed = List<EventId>(), asked = 0
  for turn in 0..80 {
    open = awaiting_flashbacks(story_on(roof)).map(((_, id)) => id)
    if turn % 5 == 0 {
      _ = roof.respond("any mysteries?")
      listed.extend(open)
    }

    asked += ask_whodunits(roof, open.filter(id => memory_on(roof).known.has(id) or listed.has(id)))
    if turn % 2 == 0 { _ = roof.respond("what else?") }
    _ = roof.respond("wait")
  }

  expect asked >= 30
}
