// Picks the event that a question is about. It only looks at what has been broadcast, so a lucky
// guess at a secret gets the same answer as a wrong one.
import ./anger
import ./deed { Act }
import ./fitting { all_that_fit, angers_meant, fits, is_ransom_for }
import ./meaning
import ./pronouns { context_of, referents_in }
import ./question { Question }
import ./recap { Memory }
import ./story { EventId, Story }
import ./wording

pub type Subject =
  | event(EventId)
  | best_guess(EventId)       // She had no deed to go on, and it isn't the latest scene.
  | old_quarrel(EventId)      // They were angry then, but have made it up.
  | other_way_round(EventId)  // It's the other one who is angry.
  | another_time(EventId)     // It could be taken for the answer to a mystery that's still open.
  | nothing_shown
  | unclear_pronoun

pub spec fn Subject.id(self) -> EventId? {
  match self {
    :event(id) | :best_guess(id) | :another_time(id) => id
    :old_quarrel(id) | :other_way_round(id) => id
    :nothing_shown | :unclear_pronoun => none
  }
}

pub fn find(story: Story, memory: Memory, question: Question) -> Subject {
  spec referents = meaning.referents_of(story, memory, question)

  // Rule 3: it has been broadcast.
  claim if result.id() is some(id) { story.has_aired(id) and story.broadcast.has(id) }

  // Rule 1: it's at the business that you named, and is the deed that you named, done by and to
  // those that you named. You may get an unsolved mystery instead, but only that deed's.
  claim if result.id() is some(id) { meaning.is_at(question.place, story.event(id).plot) }
  claim if question.act is some(act) and result.id() is some(id) {
    meaning.answers(act, question.parties, story, id, referents)
  }

  // She never denies a deed that has aired or its mystery, and asks for a name just if a pronoun
  // fits no scene.
  claim if question.act is not none and result == :nothing_shown {
    every id in story.broadcast { not meaning.is_all_asked(question, story, id, referents) }
  }

  claim (result == :unclear_pronoun) == (context_of(story, memory, question) is none)

  // With no deed, it's on the topic, and has everybody that you named.
  claim if question.act is none and result.id() is some(id) {
    (if question.topic is some(topic) { topic.covers(story.event(id).plot) })
      and meaning.all_play(question.parties.subjects, :anybody, story.event(id).plot, referents)
      and meaning.all_play(question.parties.objects, :anybody, story.event(id).plot, referents)
  }

  // If "they" are a pair, she never tells you of one of them and somebody else.
  claim if question.is_about_a_pair and result.id() is some(id) {
    meaning.includes_two(story.event(id).plot, referents)
  }

  // Rule 1: those that you told apart are different people in it, and it's the animal that you
  // named.
  claim if result.id() is some(id) {
    meaning.can_all_differ(question.parties.apart, story.event(id).plot.people(), referents)
  }

  claim if result.id() is some(id) { meaning.has_any_pet_meant(question, story, id) }

  // If you ask who did a deed, no solved crime comes ahead of an open mystery that you've heard of.
  claim if question.act is some(act) and act.asks_who and result != :unclear_pronoun {
    meaning.is_newest_awaited(
      if result is :event(id) { id } else { none },
      question,
      story,
      memory,
      referents,
    )
  }

  // She only speaks of making up, or of the other way round, if you asked about anger.
  claim question.topic == :anger or result is not :old_quarrel(_) | :other_way_round(_)

  // Anger goes the way that you said, unless she tells you that it's the other way round.
  claim if question.topic == :anger and result.id() is some(id) {
    if result is :other_way_round(_) {
      meaning.is_quarrel(
        question.parties.objects,
        question.parties.subjects,
        story.event(id).plot,
        referents,
      )
    } else {
      meaning.is_quarrel(
        question.parties.subjects,
        question.parties.objects,
        story.event(id).plot,
        referents,
      )
    }
  }

  // Rule 1: she only gives a scene with no warning if you named a deed or asked about anger, or if
  // it's the latest. In those cases she never calls it a guess.
  claim if result.id() is some(id) {
    if question.act is none and question.topic != :anger and story.broadcast.last() != id {
      result is :best_guess(_) | :another_time(_)
    } else {
      result is not :best_guess(_)
    }
  }

  // Rule 2: she only alludes to an open mystery if you've heard of one that you could have meant.
  claim if result is :another_time(_) {
    any id in story.broadcast {
      meaning.is_awaited(story, memory, id)
        and meaning.could_be_about(question, story.event(id).plot)
    }
  }

  // If you put a name to it, she never lets anything else pass for the solution of such a mystery.
  claim if result.id() is some(found)
      and result is not :another_time(_)
      and not story.is_unsolved(found)
      and question.topic != :anger
      and not question.parties.all().is_empty() {
    every id in story.broadcast {
      not (meaning.is_awaited(story, memory, id)
        and meaning.could_be_about(question, story.event(id).plot))
    }
  }

  context = context_of(story, memory, question) else return :unclear_pronoun
  if question.topic == :anger { return find_quarrel(story, memory, question, context) }
  id = search(story, memory, question, context) else return :nothing_shown
  with_any_warning(story, memory, question, id)
}

// If nobody was angry the way that you said, she tries it the other way round.
fn find_quarrel(story: Story, memory: Memory, question: Question, context: EventId) -> Subject {
  proved require story.has_aired(context)

  if search(story, memory, question, context) is some(id) {
    return if is_made_up(story, question, context, id) { :old_quarrel(id) } else { :event(id) }
  }

  if question.parties.objects.is_empty() { return :nothing_shown }
  turned = Question { ..question, parties: question.parties.turned_round() }
  id = search(story, memory, turned, context) else return :nothing_shown
  if is_made_up(story, turned, context, id) { :nothing_shown } else { :other_way_round(id) }
}

// Whether all of the quarrel's anger that you asked about has blown over.
fn is_made_up(story: Story, question: Question, context: EventId, quarrel: EventId) -> Bool {
  referents = referents_in(question, story.event(context).plot)
  angers = angers_meant(question, story.event(quarrel).plot, referents)
  angers.all(each => anger.has_blown_over(story, each, since: quarrel))
}

// She gives one warning at most, and it matters more that you don't take the scene for a solution.
fn with_any_warning(story: Story, memory: Memory, question: Question, id: EventId) -> Subject {
  if not story.is_unsolved(id) and may_be_an_accusation(story, memory, question) {
    :another_time(id)
  } else if question.act is none and story.broadcast.last() != id {
    :best_guess(id)
  } else {
    :event(id)
  }
}

// Whether you put a name to the kind of thing that's behind an open mystery that you've heard of.
fn may_be_an_accusation(story: Story, memory: Memory, question: Question) -> Bool {
  if question.parties.all().is_empty() { return false }
  story.broadcast.any(id => {
    plot = story.event(id).plot
    story.is_unsolved(id)
      and memory.has_heard_of(id)
      and (question.place is none or question.place == plot.place)
      and (question.pets.is_empty() or is_ransom_for(question.pets, plot))
      and ((question.act is some(act) and act.deed.may_be_behind(plot.beat))
        or (question.topic is some(topic) and topic.covers(plot)))
  })
}

// Picks one of the events that fit, if any does.
fn search(story: Story, memory: Memory, question: Question, context: EventId) -> EventId? {
  proved require story.has_aired(context)

  spec meant = referents_in(question, story.event(context).plot)

  claim if result is some(id) {
    story.has_aired(id)
      and meaning.has_any_pet_meant(question, story, id)
      and fits(question, story.event(id).plot, story.is_unsolved(id), meant)
  } else {
    every id in story.broadcast {
      not meaning.has_any_pet_meant(question, story, id)
        or not fits(question, story.event(id).plot, story.is_unsolved(id), meant)
    }
  }

  claim if question.act is some(act) and act.asks_who {
    meaning.is_newest_awaited(result, question, story, memory, meant)
  }

  fitting = all_that_fit(story, question, referents_in(question, story.event(context).plot))
  candidates = picked_by_detail(story, question, fitting)
  if question.act is some(act)
      and act.asks_who
      and newest_awaited(story, memory, act, fitting, candidates) is some(id) {
    return id
  }

  likeliest(story, memory, question, context, candidates)
}

// A detail that fits none of them is ignored.
fn picked_by_detail(story: Story, question: Question, ids: [EventId]) -> List<EventId> {
  claim (every id in result { ids.has(id) }) and result.is_empty() == ids.is_empty()
  claim if question.act is some(act) and act.details.is_empty() { result == ids }

  detailed = ids.filter(
    id => question.act is some(act) and act.details.has(wording.detail(story.event(id).plot))
  )
  if detailed.is_empty() { ids } else { detailed }
}

// The newest of the fitting events that's an open mystery that you've heard of. The detail of a
// secret hasn't aired, so a mystery in front of the deed needn't be among the candidates.
fn newest_awaited(
  story: Story,
  memory: Memory,
  act: Act,
  fitting: [EventId],
  candidates: [EventId],
) -> EventId? {
  claim if result is some(found) {
    fitting.has(found) and meaning.is_awaited(story, memory, found)
  }

  claim every at, id in story.broadcast {
    if meaning.is_awaited(story, memory, id)
        and fitting.has(id)
        and (candidates.has(id) or act.deed.may_be_behind(story.event(id).plot.beat)) {
      result is some(found) and meaning.airs_from(story, found, at)
    }
  }

  story.broadcast.last_where(id => {
    story.is_unsolved(id)
      and memory.has_heard_of(id)
      and fitting.has(id)
      and (candidates.has(id) or act.deed.may_be_behind(story.event(id).plot.beat))
  })
}

// A topic or a deed is most likely one from the storyline that you were watching. Failing that, a
// question as vague as "who did it?" is about something that you know of.
fn likeliest(
  story: Story,
  memory: Memory,
  question: Question,
  context: EventId,
  ids: [EventId],
) -> EventId? {
  claim if result is some(id) { ids.has(id) } else { ids.is_empty() }

  has_theme = question.topic is not none or question.act is not none
  storyline: List<EventId> = if has_theme { story.trace_causes(context) } else { [] }
  is_vague = question.parties.all().is_empty() and question.place is none
  familiar: List<EventId> = if has_theme and is_vague { known_of(story, memory) } else { [] }
  storyline.last_where(id => ids.has(id))
    else familiar.last_where(id => ids.has(id))
    else ids.last()
}

// What you know, in the order of the broadcast. Each mystery brings its secret, if that has aired.
fn known_of(story: Story, memory: Memory) -> List<EventId> {
  story.broadcast.filter(id => memory.known.has(id)).flat_map(id => {
    event = story.event(id)
    if event.plot.beat.kind != :mystery { return [id] }
    event.causes.filter(
      cause => story.has_aired(cause) and story.event(cause).plot.beat.kind == :secret
    ) + [id]
  })
}
