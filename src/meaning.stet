// What a question means. This is for claims, and is kept apart from the search, so that one slip
// can't change both. Where the search has a function of the same name, it claims to equal this one.
//
// The `referents` are the people that the question's pronouns may stand for.
import ./anger
import ./cast { Person, Pet, Place }
import ./deed { Act, Role }
import ./mention { Mention, Parties }
import ./plot { Plot }
import ./pronouns
import ./question { Question }
import ./recap { Memory }
import ./story { EventId, Position, Story }
import ./wording

// This is the one place that calls the search. `context_of` and `referents_in` claim what they
// give.
pub spec fn referents_of(story: Story, memory: Memory, question: Question) -> [Person] {
  context = pronouns.context_of(story, memory, question) else return []
  pronouns.referents_in(question, story.event(context).plot)
}

pub spec fn could_mean(mention: Mention, person: Person, referents: [Person]) -> Bool {
  match mention {
    :name(named) => person == named
    :pronoun(none) => referents.has(person)
    :pronoun(some(sex)) => referents.has(person) and person.sex == sex
  }
}

pub spec fn all_play(mentions: [Mention], role: Role, plot: Plot, referents: [Person]) -> Bool {
  every mention in mentions {
    any person: Person {
      role.is_played_by(person, plot) and could_mean(mention, person, referents)
    }
  }
}

pub spec fn is_scene_of(act: Act, parties: Parties, plot: Plot, referents: [Person]) -> Bool {
  act.deed.covers(plot.beat)
    and all_play(parties.subjects, act.deed.by, plot, referents)
    and all_play(parties.objects, act.deed.to, plot, referents)
    and all_play(parties.others, :anybody, plot, referents)
}

// A mystery shows its victim as `who`. It's no answer to a question that names a doer, unless that
// just asks whether one of a suspicious couple is cheating.
pub spec fn is_mystery_of(act: Act, parties: Parties, plot: Plot, referents: [Person]) -> Bool {
  act.deed.may_be_behind(plot.beat)
    and all_play(parties.others, :anybody, plot, referents)
    and if parties.subjects.is_empty() {
      all_play(parties.objects, :who, plot, referents)
    } else {
      act.deed == :affair
        and not act.asks_why
        and all_play(parties.subjects, :anybody, plot, referents)
        and all_play(parties.objects, :anybody, plot, referents)
    }
}

pub spec fn answers(
  act: Act,
  parties: Parties,
  story: Story,
  id: EventId,
  referents: [Person],
) -> Bool {
  is_scene_of(act, parties, story.event(id).plot, referents)
    or (story.is_unsolved(id) and is_mystery_of(act, parties, story.event(id).plot, referents))
}

pub spec fn is_at(place: Place?, plot: Plot) -> Bool { place is none or plot.place == place }

pub spec fn is_ransom_for(pets: [Pet], plot: Plot) -> Bool {
  plot.beat == :ransom and any pet in pets { pet.called == wording.detail(plot) }
}

// Whether it's the open ransom of an animal that you named, or what's behind its solved one. If the
// deed that you named is the ransom, it's that either way.
pub spec fn is_of_a_pet_named(question: Question, story: Story, id: EventId) -> Bool {
  any ransom in story.broadcast {
    is_ransom_for(question.pets, story.event(ransom).plot)
      and if story.is_unsolved(ransom) or (question.act is some(act) and act.deed == :ransom) {
        id == ransom
      } else {
        story.event(ransom).causes.has(id)
      }
  }
}

pub spec fn has_any_pet_meant(question: Question, story: Story, id: EventId) -> Bool {
  question.pets.is_empty() or is_of_a_pet_named(question, story, id)
}

// Whether it's an open mystery that you saw, were told or had listed.
pub spec fn is_awaited(story: Story, memory: Memory, id: EventId) -> Bool {
  story.has_aired(id) and story.is_unsolved(id) and (memory.known.has(id) or memory.listed.has(id))
}

pub spec fn could_be_about(question: Question, mystery: Plot) -> Bool {
  is_at(question.place, mystery)
    and (question.pets.is_empty() or is_ransom_for(question.pets, mystery))
    and ((question.act is some(act) and act.deed.may_be_behind(mystery.beat))
      or (question.topic is some(topic) and topic.covers(mystery)))
}

// With no mentions, it could be anybody.
pub spec fn may_be(mentions: [Mention], person: Person, referents: [Person]) -> Bool {
  mentions.is_empty() or any mention in mentions { could_mean(mention, person, referents) }
}

pub spec fn is_quarrel(from: [Mention], at: [Mention], plot: Plot, referents: [Person]) -> Bool {
  any shown in anger.shown_in(plot) {
    may_be(from, shown.from, referents) and may_be(at, shown.at, referents)
  }
}

spec fn has_someone_for_each_pronoun(mentions: [Mention], referents: [Person]) -> Bool {
  every mention in mentions {
    mention is :name(_) or any person in referents { could_mean(mention, person, referents) }
  }
}

pub spec fn can_differ(
  first: Mention,
  second: Mention,
  people: [Person],
  referents: [Person],
) -> Bool {
  any one in people {
    any other in people {
      one != other and could_mean(first, one, referents) and could_mean(second, other, referents)
    }
  }
}

pub spec fn can_all_differ(mentions: [Mention], people: [Person], referents: [Person]) -> Bool {
  every i in 0..mentions.size {
    every j in i + 1..mentions.size { can_differ(mentions[i], mentions[j], people, referents) }
  }
}

pub spec fn includes_two(plot: Plot, people: [Person]) -> Bool {
  any one in people {
    any other in people {
      one != other and plot.people().has(one) and plot.people().has(other)
    }
  }
}

pub spec fn has_any_pair_meant(question: Question, plot: Plot, referents: [Person]) -> Bool {
  not question.is_about_a_pair or includes_two(plot, referents)
}

// Whether the question's pronouns could be these people of the scene. A name may be anybody.
pub spec fn could_be_context(question: Question, plot: Plot, referents: [Person]) -> Bool {
  has_someone_for_each_pronoun(question.parties.all(), referents)
    and has_any_pair_meant(question, plot, referents)
    and can_all_differ(question.parties.apart, Person.all, referents)
}

// Whether the event has all that a question about a deed asks for.
pub spec fn is_all_asked(
  question: Question,
  story: Story,
  id: EventId,
  referents: [Person],
) -> Bool {
  question.act is some(act)
    and answers(act, question.parties, story, id, referents)
    and is_at(question.place, story.event(id).plot)
    and has_any_pair_meant(question, story.event(id).plot, referents)
    and can_all_differ(question.parties.apart, story.event(id).plot.people(), referents)
    and has_any_pet_meant(question, story, id)
}

// Whether her pick is an open mystery that you've heard of, and as new as any such that fits. A
// detail that you named may rule out a mystery that's itself the deed.
pub spec fn is_newest_awaited(
  picked: EventId?,
  question: Question,
  story: Story,
  memory: Memory,
  referents: [Person],
) -> Bool {
  every at, id in story.broadcast {
    if is_awaited(story, memory, id)
        and is_all_asked(question, story, id, referents)
        and question.act is some(act)
        and (act.details.is_empty() or act.deed.may_be_behind(story.event(id).plot.beat)) {
      picked is some(found) and is_awaited(story, memory, found) and airs_from(story, found, at)
    }
  }
}

// Whether the event is the scene at this position in the broadcast, or a later one.
pub spec fn airs_from(story: Story, id: EventId, position: Position) -> Bool {
  any later in position..story.broadcast.size { story.broadcast[later] == id }
}
