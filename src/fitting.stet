// Which scenes fit a question. Choosing among them is left to `subject`.
import ./anger { Anger }
import ./cast { Person, Pet }
import ./deed { Act, Role }
import ./meaning
import ./mention { Parties }
import ./plot { Plot }
import ./pronouns { are_all_among, can_all_differ, could_mean, includes_two, may_be }
import ./question { Question }
import ./story { EventId, Story }
import ./wording

pub fn all_that_fit(story: Story, question: Question, referents: [Person]) -> List<EventId> {
  claim every id in result {
    story.has_aired(id)
      and meaning.has_any_pet_meant(question, story, id)
      and fits(question, story.event(id).plot, story.is_unsolved(id), referents)
  }

  claim every id in story.broadcast {
    if meaning.has_any_pet_meant(question, story, id)
        and fits(question, story.event(id).plot, story.is_unsolved(id), referents) {
      result.has(id)
    }
  }

  claim every id in story.broadcast {
    if meaning.is_all_asked(question, story, id, referents) { result.has(id) }
  }

  of_the_pets = scenes_of_pets(story, question)
  story.broadcast.filter(id => {
    (question.pets.is_empty() or of_the_pets.has(id))
      and fits(question, story.event(id).plot, story.is_unsolved(id), referents)
  })
}

pub fn fits(question: Question, plot: Plot, is_unsolved: Bool, referents: [Person]) -> Bool {
  claim if result { meaning.has_any_pair_meant(question, plot, referents) }
  claim if result {
    meaning.can_all_differ(question.parties.apart, plot.people(), referents)
  }

  claim if result and question.topic == :anger {
    meaning.is_quarrel(question.parties.subjects, question.parties.objects, plot, referents)
  }

  claim if result and question.act is none {
    meaning.all_play(question.parties.subjects, :anybody, plot, referents)
      and meaning.all_play(question.parties.objects, :anybody, plot, referents)
  }

  if question.place is not none and question.place != plot.place { return false }
  if question.is_about_a_pair and not includes_two(plot, referents) { return false }
  if not can_all_differ(question.parties.apart, plot.people(), referents) { return false }
  if question.act is some(act) {
    return is_scene_of(act, question.parties, plot, referents)
      or (is_unsolved and is_mystery_of(act, question.parties, plot, referents))
  }

  if question.topic is some(topic) {
    if not topic.covers(plot) { return false }
    if topic == :anger and angers_meant(question, plot, referents).is_empty() { return false }

    // "Why did Ken leave?" isn't about someone that Ken drove away.
    is_move = topic is :death | :prison | :comeback | :departure
    if is_move
        and question.parties.subjects.first() is some(mover)
        and not could_mean(mover, plot.who, referents) {
      return false
    }
  }

  are_all_among(question.parties.all(), plot.people(), referents)
}

fn is_scene_of(act: Act, parties: Parties, plot: Plot, referents: [Person]) -> Bool {
  claim result == meaning.is_scene_of(act, parties, plot, referents)

  act.deed.covers(plot.beat)
    and are_all_among(parties.subjects, act.deed.by.in_plot(plot), referents)
    and are_all_among(parties.objects, act.deed.to.in_plot(plot), referents)
    and are_all_among(parties.others, plot.people(), referents)
}

// "Who set fire to the garage?" names a deed, but it's about the fire for as long as that's
// unsolved.
fn is_mystery_of(act: Act, parties: Parties, mystery: Plot, referents: [Person]) -> Bool {
  claim result == meaning.is_mystery_of(act, parties, mystery, referents)

  victim: Role = if parties.subjects.is_empty() { :who } else { :anybody }
  act.deed.may_be_behind(mystery.beat)
    and not act.names_a_culprit(parties)
    and are_all_among(parties.subjects, mystery.people(), referents)
    and are_all_among(parties.objects, victim.in_plot(mystery), referents)
    and are_all_among(parties.others, mystery.people(), referents)
}

// "Bev is angry with Ken" has a direction, and "Bev and Ken are fighting" can go either way.
pub fn angers_meant(question: Question, plot: Plot, referents: [Person]) -> List<Anger> {
  claim result.is_empty()
    or meaning.is_quarrel(question.parties.subjects, question.parties.objects, plot, referents)

  anger.shown_in(plot).filter(shown => {
    may_be(question.parties.subjects, shown.from, referents)
      and may_be(question.parties.objects, shown.at, referents)
  })
}

// Only a ransom shows the animal. Once that's solved, a question about the animal is about the
// kidnapping behind it, unless the deed that it names is the ransom itself.
fn scenes_of_pets(story: Story, question: Question) -> Set<EventId> {
  claim every id: EventId {
    result.has(id) == meaning.is_of_a_pet_named(question, story, id)
  }

  var scenes = Set<EventId>()
  for id in story.broadcast {
    if not is_ransom_for(question.pets, story.event(id).plot) { continue }
    if story.is_unsolved(id) or question.act?.deed == :ransom {
      scenes.add(id)
    } else {
      scenes.extend(story.event(id).causes)
    }
  }

  scenes
}

pub fn is_ransom_for(pets: [Pet], plot: Plot) -> Bool {
  claim result == meaning.is_ransom_for(pets, plot)

  plot.beat == :ransom and pets.any(pet => pet.called == wording.detail(plot))
}
