// Picks the names, pronouns and key words out of a question. Gran can't hear the rest from there.
import ./cast { Pet, Place }
import ./deed { Act, deed_in }
import ./mention { Mention, Parties }
import ./phrase
import ./topic { Topic }

// With an act, it's the deed that says which scenes fit. The topic then only says what kind of open
// mystery you might have had in mind.
pub data Question {
  act: Act? = none,
  topic: Topic? = none,
  parties: Parties = Parties {},
  place: Place? = none,
  pets: List<Pet> = [],
  // It's about something that takes two, and only says "they" or "them" of who they are.
  is_about_a_pair: Bool = false,
} where topic != :anger or act is none

// The word that gives a question its topic, and its position.
data KeyWord { topic: Topic, at: Size }

pub fn Question.of(words: [Text]) -> Question {
  key_word = key_word_in(words)
  named = deed_in(words)

  // In "sent to prison for the fire at the salon", the salon isn't where the scene is.
  place = if named is some((deed, _)) and not deed.may_be_at_a_business() {
    none
  } else {
    words.filter_map(word => Place.all.first_where(place => place.word == word)).last()
  }

  // "Why is Bev angry that Ken swindled her?" is about the anger.
  if named is some((deed, verb)) and key_word?.topic != :anger {
    return Question {
      act: Act.of(deed, words, verb),
      topic: topic_of(words, key_word),
      parties: deed.parties_in(words, verb),
      place,
      pets: if deed is :kidnapping | :ransom { pets_named(words) } else { [] },
      is_about_a_pair: deed is :romance | :devotion | :wedding | :not_marrying | :jilting | :parting
        and says_only_they(words),
    }
  }

  pets = pets_named(words)
  is_about_a_pet = not pets.is_empty() and may_be_about_a_pet(words, key_word)
  topic: Topic? = if is_about_a_pet { :pet } else { topic_of(words, key_word) }
  Question {
    topic,
    parties: parties_around(key_word, words),
    place,
    pets: if is_about_a_pet { pets } else { [] },
    is_about_a_pair: topic is some(:anger | :love | :wedding | :breakup) and says_only_they(words),
  }
}

// Of several, it's the first word for the topic that's first in the table.
fn key_word_in(words: [Text]) -> KeyWord? {
  var found = List<KeyWord>()
  for at, word in words {
    if Topic.of_word(word) is some(topic) { found.push(KeyWord { topic, at }) }
  }

  found.min_by(key_word => (Int(key_word.topic), key_word.at))
}

// A key word is the surest sign, so two turns of phrase only count where there's none.
fn topic_of(words: [Text], key_word: KeyWord?) -> Topic? {
  if key_word is some(found) { return found.topic }
  if asks_whodunit(words) { return :whodunit }
  if says_break_up(words) and says_only_they(words) { :breakup } else { none }
}

// The subjects come before the key word, and the objects after. With none, all are subjects.
fn parties_around(key_word: KeyWord?, words: [Text]) -> Parties {
  var parties = Parties {}
  for (at, mention) in Mention.all_in(words) {
    is_object = key_word is some(found) and at > found.at
    if is_object { parties.objects.push(mention) } else { parties.subjects.push(mention) }
  }

  if key_word is some(found) and found.topic == :anger {
    if is_done_to_somebody(words, found.at) { parties = parties.turned_round() }
    parties.apart = Mention.to_tell_apart(words, found.at, headcount: 2)
  }

  parties
}

fn pets_named(words: [Text]) -> List<Pet> { Pet.all.filter(pet => words.has(pet.name)) }

// With no deed, an animal outranks every topic that's after `pet` in the table. But the tortoise
// that was run over is the vicar's, and was never kidnapped.
fn may_be_about_a_pet(words: [Text], key_word: KeyWord?) -> Bool {
  has_earlier_topic = key_word is some(found) and Int(found.topic) < Int(Topic.pet)
  not has_earlier_topic and not words.has("vicar") and phrase.find("RUN over", words) is none
}

fn says_only_they(words: [Text]) -> Bool {
  mentions = Mention.all_in(words)
  not mentions.is_empty() and mentions.all(((_, mention)) => mention == :pronoun(none))
}

fn says_break_up(words: [Text]) -> Bool {
  phrase.find("break|breaks|breaking|broke|broken up", words) is not none
}

// "Who did it?" and "did Ken do it?" are about a mystery, and "why did Ken do it?" needn't be.
fn asks_whodunit(words: [Text]) -> Bool {
  match words {
    ["who", .., "it"] => true
    ["is" | "was", "it", _] => Mention.at(words, 2) is not none
    [.., "do" | "did" | "done" | "behind", "it"] =>
      not words.any(word => word is "why" | "how" | "what" | "when" | "where")
    else => false
  }
}

// In "why did Ken upset Bev?" and "who upset Bev?", the angry one comes last.
fn is_done_to_somebody(words: [Text], at: Size) -> Bool {
  if words[at] is not "upset" | "annoyed" { return false }
  follows_somebody = at > 0 and Mention.at(words, at - 1) is not none
  if follows_somebody {
    return words.get(at - 2) is some("did" | "does" | "has" | "have" | "would")
  }

  words.get(at - 1) is some("who" | "what" | "s" | "has" | "to")
    and at + 1 < words.size
    and Mention.at(words, at + 1) is not none
}
