// Picks the names, pronouns and key words out of a question. Gran can't hear the rest from there.
import ./cast { Place }
import ./deed { Act }
import ./mention { Mention }
import ./topic { Topic }

// In "why did she jilt Ken?", she is a subject and Ken is an object. With no topic, all are
// subjects. If it names a deed, `act` stands in for the topic, the subjects and the objects.
pub data Question {
  topic: Topic? = none,
  subjects: List<Mention> = [],
  objects: List<Mention> = [],
  place: Place? = none,
  act: Act? = none,
} where topic != :anger or act is none

pub fn Question.of(words: [Text]) -> Question {
  var question = Question {
    topic: words.filter_map(word => Topic.of_word(word)).min_by(topic => Int(topic)),
  }

  if question.topic is none and words.first() == "who" and words.last() == "it" {
    question.topic = :whodunit
  }

  var is_past_topic = false
  for at, word in words {
    if question.topic is not none and Topic.of_word(word) == question.topic { is_past_topic = true }
    if Place.all.first_where(place => place.word == word) is some(place) { question.place = place }
    mention = Mention.of(word, stands_alone: at == words.size - 1) else continue
    if is_past_topic { question.objects.push(mention) } else { question.subjects.push(mention) }
  }

  if question.topic != :anger { question.act = Act.of(words) }
  question
}

pub fn Question.mentions(self) -> List<Mention> { @act?.mentions() else @subjects + @objects }
