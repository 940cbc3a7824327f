// Rule 1: an animal that you name is the one that you hear about.
import random
import ../plot { Beat }
import ../recap { Memory }
import ../serial { Serial }
import ../subject
import ../testing/evening { answer_after, evening, lips_are_sealed, not_shown, not_that_one, waits }
import ../testing/staging { castings, id_of, plot_of, question_of, story_of_plots, subject_of }
import ../wording

const animals: List<Text> = ["whippet", "ferret", "rabbit", "show rabbit", "tortoise", "Pekinese"]

test "in a real serial, a question about an animal only ever gets that animal" {
  var serial = Serial.new(random.new(each(0..4))), memory = Memory.new(), answered = 0
  for scenes in 0..400 {
    latest = serial.advance()
    if scenes % 3 == 0 { memory.mark_seen(latest) }
    if scenes % 12 != 0 { continue }
    story = serial.story
    for animal in animals {
      ransoms = story.broadcast.filter(id => {
        story.event(id).plot.beat == :ransom
          and wording.scene(story.event(id).plot).contains(animal)
      })

      open_or_behind =
        ransoms.map(id => if story.is_unsolved(id) { id } else { story.event(id).causes[0] })
      for (line, due) in [
        ("who kidnapped the {animal}?", open_or_behind),
        ("who ran off with the {animal}?", open_or_behind),
        ("why was the {animal} kidnapped?", open_or_behind),
        ("who stole the {animal}?", open_or_behind),
        ("is the {animal} dead?", open_or_behind),
        ("why was the {animal} held to ransom?", ransoms),
      ] {
        picked = subject.find(story, memory, question_of(line))
        is_right = if id_of(picked) is some(id) { due.has(id) } else { due.is_empty() }
        expect (line, is_right) == (line, true)
        if picked != :nothing_shown { answered += 1 }
      }
    }
  }

  expect answered >= 100
}

test "Ken took the rabbit, and the tortoise is still a mystery" {
  var roof = evening(115, waits(5))
  expect roof.respond("who kidnapped the tortoise?") == [
    "Gran: There's no more to tell than this.",
    "- You saw how Bev's tortoise was held to ransom.",
    lips_are_sealed,
  ]

  expect roof.respond("did Ken kidnap the tortoise?") == [not_shown]
  expect roof.respond("who kidnapped the ferret?") == [not_shown]
  expect roof.respond("who kidnapped the rabbit?") == [
    "Gran: Right, listen.",
    "- To begin with, Ken lent Meena (her on the motorbike) every penny he had, for a timeshare.",
    "- Then Meena swore blind there'd never been a loan, and let Ken see her buy a new fur coat.",
    "- So Ken smuggled Meena's pet away in a shopping trolley.",
    "Gran: It had put weight on, if anything.",
  ]
}

test "the dog is any pet, and the rabbit's ransom is still there once it's solved" {
  var roof = evening(115, waits(5))
  expect roof.respond("who kidnapped the dog?") == [
    "Gran: There's no more to tell than this.",
    "- You saw how Bev's tortoise was held to ransom.",
    lips_are_sealed,
  ]

  expect roof.respond("why was the rabbit held to ransom?") == [
    "Gran: Right, listen.",
    "- To begin with, Ken lent Meena (her on the motorbike) every penny he had, for a timeshare.",
    "- Then Meena swore blind there'd never been a loan, and let Ken see her buy a new fur coat.",
    "- So Ken smuggled Meena's pet away in a shopping trolley.",
    "- Next thing, Meena's show rabbit disappeared, and somebody wanted a ransom.",
    "Gran: Best actor in it, that animal.",
  ]
}

test "she only warns of an open ransom if it could be for the animal that you named" {
  expect answer_after(115, waits(5) + ["did Ken kidnap the rabbit?"])[0] == "Gran: Right, listen."
  expect answer_after(115, waits(5) + ["did Ken kidnap the pet?"])[0] == not_that_one
}

test "an animal is ignored if the question is about something else" {
  (beat, line) = each(
    (Beat.confidence, "why did Bev tell Ken about the tortoise?"),
    (:confidence, "why did Bev run over a tortoise?"),
    (:confidence, "what about the vicar's tortoise?"),
    (:blackmail, "why did Bev blackmail Ken over the ferret?"),
    (:row, "why is Bev angry about the rabbit?"),
  )

  story = story_of_plots([plot_of(beat, castings[0], 2)])
  expect (line, subject_of(line, story)) == (line, :event(0))
}
