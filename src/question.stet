// Picks the names, pronouns and key words out of a question. Gran can't hear the rest from there.
import ./cast { Place }
import ./deed { Act }
import ./mention { Mention }
import ./phrase
import ./scripts { script }
import ./topic { Topic }

// In "why did she jilt Ken?", she is a subject and Ken is an object. With no topic, all are
// subjects. If it names a deed, `act` stands in for the topic, the subjects, the objects and
// `apart`.
pub data Question {
  topic: Topic? = none,
  subjects: List<Mention> = [],
  objects: List<Mention> = [],
  apart: List<Mention> = [],  // These are all different people.
  place: Place? = none,
  act: Act? = none,
  pets: List<Text> = [],  // The animals that it's about, each as a ransom's detail gives it.
} where topic != :anger or act is none

pub fn Question.of(words: [Text]) -> Question {
  var question = Question {
    topic: words.filter_map(word => Topic.of_word(word)).min_by(topic => Int(topic)),
  }

  if question.topic is none and asks_whodunit(words) { question.topic = :whodunit }

  for word in words {
    if Place.all.first_where(place => place.word == word) is some(place) { question.place = place }
  }

  topic_at =
    words.find_where(word => Topic.of_word(word) is some(topic) and topic == question.topic)
  for (at, mention) in Mention.all_in(words) {
    is_past_topic = at > (topic_at else words.size)
    if is_past_topic { question.objects.push(mention) } else { question.subjects.push(mention) }
  }

  if topic_at is some(at) and is_done_to_somebody(words, at) {
    swap(edit question.subjects, edit question.objects)
  }

  if question.topic == :anger and topic_at is some(at) {
    question.apart = Mention.to_tell_apart(words, at, headcount: 2)
  }

  if question.topic is none and are_all_they(question.subjects) and says_break_up(words) {
    question.topic = :breakup
  }

  // In "sent to prison for the fire at the salon", the salon isn't where the scene is.
  act = Act.of(words)
  if act is some(named) and not named.deed.may_be_at_a_business() { question.place = none }
  if question.topic != :anger { question.act = act }

  pets = pets_named(words)
  if not pets.is_empty() and is_about_a_pet(question, words) {
    question.pets = pets
    if act is none { question.topic = :pet }
  }

  question
}

// "The rabbit" is the show rabbit.
fn pets_named(words: [Text]) -> List<Text> {
  script(:ransom).details
    .filter(pet => pet.lower_ascii().words().last() is some(noun) and words.has(noun))
}

// Whether an animal in the question is what it asks about. The tortoise isn't among the pet topic's
// words, since the one that was run over is the vicar's, and was never kidnapped.
fn is_about_a_pet(question: Question, words: [Text]) -> Bool {
  if question.act is some(act) { return act.deed is :kidnapping | :ransom }
  has_earlier_topic = question.topic is some(topic) and Int(topic) < Int(Topic.pet)
  not has_earlier_topic and not words.has("vicar") and phrase.find("RUN over", words) is none
}

pub fn Question.mentions(self) -> List<Mention> { @act?.mentions() else @subjects + @objects }
pub fn Question.told_apart(self) -> List<Mention> { @act?.apart else @apart }

// Whether it's about something that takes two, and only says "they" or "them" of who they are.
pub fn Question.is_about_a_pair(self) -> Bool {
  takes_two = if @act is some(act) {
    act.deed is :romance | :devotion | :wedding | :not_marrying | :jilting | :parting
  } else {
    @topic is some(:anger | :love | :wedding | :breakup)
  }

  takes_two and are_all_they(@subjects + @objects)
}

fn are_all_they(mentions: [Mention]) -> Bool {
  not mentions.is_empty() and mentions.all(mention => mention == :pronoun(none))
}

fn says_break_up(words: [Text]) -> Bool {
  phrase.find("break|breaks|breaking|broke|broken up", words) is not none
}

// "Who did it?" and "did Ken do it?" are about a mystery, and "why did Ken do it?" needn't be.
fn asks_whodunit(words: [Text]) -> Bool {
  match words {
    ["who", .., "it"] => true
    ["is" | "was", "it", _] => Mention.at(words, 2) is not none
    [.., "do" | "did" | "done" | "behind", "it"] =>
      not words.any(word => word is "why" | "how" | "what" | "when" | "where")
    else => false
  }
}

// In "why did Ken upset Bev?" and "who upset Bev?", the angry one comes last.
fn is_done_to_somebody(words: [Text], at: Size) -> Bool {
  if words[at] is not "upset" | "annoyed" { return false }
  follows_somebody = at > 0 and Mention.at(words, at - 1) is not none
  if follows_somebody {
    return words.get(at - 2) is some("did" | "does" | "has" | "have" | "would")
  }

  words.get(at - 1) is some("who" | "what" | "s" | "has" | "to")
    and at + 1 < words.size
    and Mention.at(words, at + 1) is not none
}
