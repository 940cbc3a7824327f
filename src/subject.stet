// Finds the event that a question is about. It only looks at what has been broadcast, so a lucky
// guess at a secret gets the same answer as a wrong one.
import ./cast { Person }
import ./plot { Plot }
import ./question { Mention, Question }
import ./recap { Memory }
import ./story { EventId, Story }

pub type Subject = event(EventId) | nothing_shown | unclear_pronoun

pub fn find(story: Story, memory: Memory, question: Question) -> Subject {
  context = context_of(story, memory, question) else return :unclear_pronoun
  on_screen = story.event(context).plot.people()

  // A topic is most likely one from the storyline that you were watching.
  storyline: List<EventId> = if question.topic is none { [] } else { story.trace_causes(context) }
  found = storyline.last_where(id => fits(question, story.event(id).plot, on_screen))
    else story.broadcast.last_where(id => fits(question, story.event(id).plot, on_screen))

  if found is some(id) { :event(id) } else { :nothing_shown }
}

// The last scene that you saw with somebody in it for each pronoun.
fn context_of(story: Story, memory: Memory, question: Question) -> EventId? {
  pronouns = question.mentions().filter(mention => mention is :pronoun(_))
  story.broadcast.last_where(id => {
    people = story.event(id).plot.people()
    memory.known.get(id) == :seen
      and pronouns.all(pronoun => people.any(person => could_mean(pronoun, person, people)))
  })
}

fn could_mean(mention: Mention, person: Person, on_screen: [Person]) -> Bool {
  match mention {
    :name(named) => person == named
    :pronoun(sex) => on_screen.has(person) and (sex is none or sex == person.sex)
  }
}

fn fits(question: Question, plot: Plot, on_screen: [Person]) -> Bool {
  if question.place is not none and question.place != plot.place { return false }
  if question.topic is some(topic) {
    if not topic.covers(plot.beat) { return false }

    // "Why did Ken leave?" isn't about someone that Ken drove away.
    is_move = topic is :death | :prison | :comeback | :departure
    if is_move
        and question.subjects.first() is some(mover)
        and not could_mean(mover, plot.who, on_screen) {
      return false
    }
  }

  question.mentions()
    .all(mention => plot.people().any(person => could_mean(mention, person, on_screen)))
}
