// Rule 3: a guess at a secret gets you nowhere, right or wrong.
import ../cast { Person }
import ../plot { Beat, Plot }
import ../roof { secret_behind, story_on }
import ../story { Event, EventId, Story }
import ../testing/evening { OnRecord, answer_after, evening, no_such_scene, not_shown }
import ../testing/mysteries { awaiting_flashbacks, guesses_at, mysteries, sounds_solved }
import ../testing/staging {
  add_mystery, add_scene, castings, plot_of, subject_of, two_storylines, unsolved,
}

test "guessing the culprit gets you nowhere until the flashback" {
  var story = Story.new()
  secret = story.reserve()
  add_scene(edit story, Plot { beat: :fire, who: :ken, place: :cafe }, [secret])

  expect subject_of("who did it?", story) == :event(1)
  expect subject_of("did Bev start the fire?", story) == :nothing_shown
  expect subject_of("did Joyce start the fire?", story) == :nothing_shown

  story.air(secret, Event {
    plot: Plot { beat: :arson, who: :bev, whom: :ken, place: :cafe },
    causes: [],
  })

  expect subject_of("did Bev start the fire?", story) == :event(0)
  expect subject_of("did Joyce start the fire?", story) == :nothing_shown
}

test "every guess at a culprit gets the same answer" {
  guess = each(Person.all).called
  (mystery, line) = each(
    (Beat.fire, "why did {guess} set fire to the cafe?"),
    (:fire, "was the cafe set on fire by {guess}?"),
    (:letters, "did {guess} send Bev poison-pen letters?"),
    (:letters, "did Bev get letters from {guess}?"),
    (:ransom, "has {guess} kidnapped Bev's pet?"),
    (:message, "why did {guess} write to Bev?"),
    (:suspicion, "why did {guess} cheat on Bev?"),
    (:suspicion, "why did Ken cheat on Bev with {guess}?"),
  )

  expect (line, subject_of(line, unsolved(mystery))) == (line, :nothing_shown)
}

test "a guess with no word for the crime is answered like any other" {
  var story = Story.new()
  for person in Person.all { add_scene(edit story, Plot { beat: :snub, who: person }) }

  mystery = each(Beat.all.filter(beat => beat.kind == :mystery))
  add_mystery(edit story, plot_of(mystery, castings[0], 0))

  guess = each(Person.all.filter(person => person is not :bev | :ken)).called
  line = each(
    "did {guess} do it?",
    "has {guess} done it?",
    "was it {guess}?",
    "is it {guess}?",
    "is {guess} behind it?",
    "I bet {guess} did it",
  )

  expect (line, subject_of(line, story)) == (line, :nothing_shown)
}

test "asking about something that he did isn't a guess" {
  line = "{each("why did he", "how did he", "when did he", "where did he", "what made him")} do it?"
  expect (line, subject_of(line, two_storylines())) == (line, :event(5))
}

test "she won't say who set fire to the garage" {
  guess = "why did {each("Norris", "Derek")} set fire to the garage?"
  expect answer_after(2, ["wait", guess]) == [not_shown]
}

test "did Derek do it is a guess at the fire" {
  expect answer_after(2, ["wait", "did Derek do it?"]) == [not_shown]
}

// Tries every name in each guess, from the same moment. Gran may tell you of an earlier scene of
// the kind that somebody was in, which the ledger checks, and everybody else has to get the same
// answer. If you know of the mystery, no answer may sound like its solution. Returns the secret's
// beat if the right name had no such past.
fn compare_guesses(record: OnRecord, mystery: EventId) -> Beat? {
  story = story_on(record.roof)
  secret = secret_behind(mystery, record.roof)
  alike = [secret.beat, story.event(mystery).plot.beat, :caught]
  with_a_past = story.broadcast
    .map(id => story.event(id).plot)
    .filter(plot => alike.has(plot.beat))
    .flat_map(plot => plot.people())

  for guess in guesses_at(secret) {
    for person in Person.all {
      var guesser = copy record
      shout = guess.replace("X", person.called)
      lines = guesser.respond(shout)
      if not with_a_past.has(person) { expect (shout, lines) == (shout, [not_shown]) }

      if record.ledger.known.has(mystery) { expect (shout, sounds_solved(lines)) == (shout, false) }
    }
  }

  if with_a_past.has(secret.other else secret.who) { none } else { secret.beat }
}

test "in a real serial, a right guess at a secret is answered like the wrong ones" {
  var compared = List<Beat>()
  for seed in 0..12 {
    var record = OnRecord.new(seed)
    for _ in 0..30 {
      story = story_on(record.roof)
      for mystery in story.broadcast.filter(id => story.is_unsolved(id)) {
        if compare_guesses(record, mystery) is some(beat) { compared.push(beat) }
      }

      for shout in ["what else?", "wait"] { _ = record.respond(shout) }
    }
  }

  expect Beat.all.filter(beat => beat.kind == :secret and compared.count(each => each == beat) < 5)
    == []
}

test "the list never names whoever is behind a mystery" {
  var listed = Set<Beat>()
  for seed in 0..6 {
    var roof = evening(seed)
    for _ in 0..30 {
      lines = roof.respond("any mysteries?")
      for at, (_, id) in awaiting_flashbacks(story_on(roof)) {
        secret = secret_behind(id, roof)
        expect not lines[at + 1].contains((secret.other else secret.who).called)
        listed.add(story_on(roof).event(id).plot.beat)
      }

      _ = roof.respond("wait")
    }
  }

  expect listed == Set.of(mysteries)
}

test "she gives no spoilers, and no scene that has yet to air" {
  var roof = evening(2)
  expect roof.respond("what happens next?")
    == ["Gran: I've read ahead, and wild horses wouldn't drag it out of me."]

  expect roof.respond("will she forgive him?")
    == ["Gran: I've read ahead, and wild horses wouldn't drag it out of me."]

  expect roof.respond("scene 60") == [no_such_scene]

  expect roof.respond("scene 0") == [no_such_scene]
}
