// Picks the names, pronouns and key words out of a question. Gran can't hear the rest from there.
import ./cast { Place }
import ./deed { Act }
import ./mention { Mention }
import ./topic { Topic }

// In "why did she jilt Ken?", she is a subject and Ken is an object. With no topic, all are
// subjects. If it names a deed, `act` stands in for the topic, the subjects and the objects.
pub data Question {
  topic: Topic? = none,
  subjects: List<Mention> = [],
  objects: List<Mention> = [],
  place: Place? = none,
  act: Act? = none,
} where topic != :anger or act is none

pub fn Question.of(words: [Text]) -> Question {
  var question = Question {
    topic: words.filter_map(word => Topic.of_word(word)).min_by(topic => Int(topic)),
  }

  if question.topic is none and words.first() == "who" and words.last() == "it" {
    question.topic = :whodunit
  }

  for word in words {
    if Place.all.first_where(place => place.word == word) is some(place) { question.place = place }
  }

  topic_at =
    words.find_where(word => Topic.of_word(word) is some(topic) and topic == question.topic)
  for (at, mention) in Mention.all_in(words) {
    is_past_topic = at > (topic_at else words.size)
    if is_past_topic { question.objects.push(mention) } else { question.subjects.push(mention) }
  }

  if question.topic != :anger { question.act = Act.of(words) }
  question
}

pub fn Question.mentions(self) -> List<Mention> { @act?.mentions() else @subjects + @objects }
