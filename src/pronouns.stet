// Works out who a question's names and pronouns could be. Its context is the scene that its
// pronouns come from, and its referents are the people there that they may stand for.
import ./cast { Person }
import ./meaning
import ./mention { Mention, Parties }
import ./plot { Plot }
import ./question { Question }
import ./recap { Memory }
import ./story { EventId, Story }

// Everybody that the mention could mean.
pub fn people_meant(story: Story, memory: Memory, mention: Mention) -> List<Person>? {
  if mention is :name(person) { return [person] }
  context = try context_of(story, memory, Question { parties: Parties { subjects: [mention] } })
  people = story.event(context).plot.people()
  people.filter(person => could_mean(mention, person, people))
}

// A pronoun will only do if it could mean nobody else.
pub fn person_meant(story: Story, memory: Memory, mention: Mention) -> Person? {
  [person] = try people_meant(story, memory, mention) else return none
  person
}

// The last scene that you saw with somebody in it for each pronoun, and with two for a pair or for
// two pronouns that are told apart.
pub fn context_of(story: Story, memory: Memory, question: Question) -> EventId? {
  claim if result is some(id) { story.has_aired(id) and memory.known.get(id) == :seen }
  claim result == story.broadcast.last_where(id => {
    memory.known.get(id) == :seen
      and meaning.could_be_context(
        question,
        story.event(id).plot,
        referents_in(question, story.event(id).plot),
      )
  })

  story.broadcast.last_where(
    id => memory.known.get(id) == :seen and could_be_context(question, story.event(id).plot)
  )
}

fn could_be_context(question: Question, plot: Plot) -> Bool {
  claim result == meaning.could_be_context(question, plot, referents_in(question, plot))

  people = referents_in(question, plot)
  pronouns = question.parties.all().filter(mention => mention is :pronoun(_))
  pronouns.all(pronoun => people.any(person => could_mean(pronoun, person, people)))
    and (not question.is_about_a_pair or includes_two(plot, people))
    and can_all_differ(question.parties.apart, Person.all, people)
}

// In "why did she marry Joyce?", she may be anybody in the scene but Joyce.
pub fn referents_in(question: Question, plot: Plot) -> List<Person> {
  claim every person: Person {
    result.has(person)
      == (plot.people().has(person) and not question.parties.apart.has(:name(person)))
  }

  plot.people().filter(person => not question.parties.apart.has(:name(person)))
}

pub fn could_mean(mention: Mention, person: Person, referents: [Person]) -> Bool {
  claim result == meaning.could_mean(mention, person, referents)

  match mention {
    :name(named) => person == named
    :pronoun(sex) => referents.has(person) and (sex is none or sex == person.sex)
  }
}

// With no mentions, anybody will do.
pub fn may_be(mentions: [Mention], person: Person, referents: [Person]) -> Bool {
  claim result == meaning.may_be(mentions, person, referents)

  mentions.is_empty() or mentions.any(mention => could_mean(mention, person, referents))
}

pub fn are_all_among(mentions: [Mention], people: [Person], referents: [Person]) -> Bool {
  claim result == every mention in mentions {
    any person in people { meaning.could_mean(mention, person, referents) }
  }

  mentions.all(mention => people.any(person => could_mean(mention, person, referents)))
}

pub fn includes_two(plot: Plot, people: [Person]) -> Bool {
  claim result == meaning.includes_two(plot, people)

  present = people.filter(person => plot.people().has(person))
  present.any(person => person != present[0])
}

// Whether every two of the mentions could be two of the people.
pub fn can_all_differ(mentions: [Mention], people: [Person], referents: [Person]) -> Bool {
  claim result == meaning.can_all_differ(mentions, people, referents)

  for at, first in mentions {
    if not mentions[at + 1..].all(second => can_differ(first, second, people, referents)) {
      return false
    }
  }

  true
}

fn can_differ(first: Mention, second: Mention, people: [Person], referents: [Person]) -> Bool {
  claim result == meaning.can_differ(first, second, people, referents)

  people.any(one => {
    could_mean(first, one, referents)
      and people.any(other => other != one and could_mean(second, other, referents))
  })
}
