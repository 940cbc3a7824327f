// Picks the names, pronouns and key words out of a question. Gran can't hear the rest from there.
import ./cast { Person, Place, Sex }
import ./topic { Topic }

// A pronoun with no sex is "they".
pub type Mention = name(Person) | pronoun(Sex?)

// In "why did she jilt Ken?", she is a subject and Ken is an object. With no topic, all are
// subjects.
pub data Question {
  topic: Topic? = none,
  subjects: List<Mention> = [],
  objects: List<Mention> = [],
  place: Place? = none,
}

pub fn Question.of(words: [Text]) -> Question {
  var question = Question {
    topic: words.filter_map(word => Topic.of_word(word)).min_by(topic => Int(topic)),
  }

  if question.topic is none and words.first() == "who" and words.last() == "it" {
    question.topic = :whodunit
  }

  var is_past_topic = false
  for at, word in words {
    if question.topic is not none and Topic.of_word(word) == question.topic { is_past_topic = true }
    if Place.all.first_where(place => place.word == word) is some(place) { question.place = place }
    mention = mention_of(word, is_last: at == words.size - 1) else continue
    if is_past_topic { question.objects.push(mention) } else { question.subjects.push(mention) }
  }

  question
}

pub fn Question.mentions(self) -> List<Mention> { @subjects + @objects }

// "Her" only counts at the end, since "her husband" is somebody else.
fn mention_of(word: Str, is_last: Bool) -> Mention? {
  match word {
    "she" => :pronoun(:female)
    "her" if is_last => :pronoun(:female)
    "he" | "him" => :pronoun(:male)
    "they" | "them" => :pronoun(none)
    else => :name(try Person.from_name(word))
  }
}
