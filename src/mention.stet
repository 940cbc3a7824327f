// The words by which a question refers to somebody.
import ./cast { Person, Sex }
import ./phrase

// A pronoun with no sex is "they".
pub type Mention = name(Person) | pronoun(Sex?)

// The people in a question, by their parts. In "why did Ken cheat on Bev with Joyce?", Ken is a
// subject, Bev is an object, and Joyce is one of the others, who only have to be in the scene.
pub data Parties {
  subjects: List<Mention> = [],  // They do the deed, or are angry.
  objects: List<Mention> = [],
  others: List<Mention> = [],
  apart: List<Mention> = [],  // These are among the above, and are all different people.
}

pub fn Parties.all(self) -> List<Mention> { @subjects + @objects + @others }

pub fn Parties.turned_round(take self) -> Parties {
  Parties { ..self, subjects: @objects, objects: @subjects }
}

// "Her" only counts if it stands alone, since "her husband" is somebody else.
pub fn Mention.of(word: Str, stands_alone: Bool) -> Mention? {
  match word {
    "she" => :pronoun(:female)
    "her" if stands_alone => :pronoun(:female)
    "he" | "him" => :pronoun(:male)
    "they" | "them" => :pronoun(none)
    else => :name(try Person.from_name(word))
  }
}

// None of these can be a thing of hers, as in "pay her back".
const after_her: List<Text> = [
  "a", "about", "after", "again", "all", "already", "and", "angry", "annoyed", "any", "anyway",
  "as", "at", "away", "back", "because", "before", "but", "by", "cross", "down", "earlier",
  "exactly", "for", "from", "furious", "here", "if", "in", "into", "just", "last", "like", "mad",
  "now", "of", "off", "on", "or", "out", "over", "sent", "since", "so", "some", "still", "that",
  "the", "then", "there", "this", "though", "to", "today", "too", "up", "upset", "when", "while",
  "with", "yet",
]

pub fn Mention.at(words: [Text], at: Size) -> Mention? {
  Mention.of(words[at], stands_alone: at == words.size - 1 or after_her.has(words[at + 1]))
}

const before_reasons: List<Text> = ["after", "because", "for", "if", "that", "when"]

// Returns each mention with its position. In "why is Bev angry with Ken for leaving her?", the
// pronoun is left out, since it's Bev again and not somebody on the screen.
pub fn Mention.all_in(words: [Text]) -> List<(Size, Mention)> {
  var found = List<(Size, Mention)>(), sexes_named = Set<Sex>(), is_in_reason = false
  for at, word in words {
    if found.size >= 2 and before_reasons.has(word) { is_in_reason = true }
    mention = Mention.at(words, at) else continue
    if mention is :name(person) { sexes_named.add(person.sex) }
    if is_in_reason and mention is :pronoun(some(sex)) and sexes_named.has(sex) { continue }
    found.push((at, mention))
  }

  found
}

// Of the people that a deed or a quarrel takes, those that have to be told apart, since the words
// alone would let two of them be one person. In "why did she marry Joyce?", she isn't Joyce.
pub fn Mention.to_tell_apart(words: [Text], verb: Size, headcount: Size) -> List<Mention> {
  parties = in_clause(words, verb).first_items(headcount)
  var alike = List<Mention>()
  for at, one in parties {
    others = parties[..at] + parties[at + 1..]
    if others.any(other => may_be_alike(one, other)) { alike.push(one) }
  }

  alike
}

fn may_be_alike(one: Mention, other: Mention) -> Bool {
  match (one, other) {
    (:name(_), :name(_)) => false
    (:name(person), :pronoun(sex)) | (:pronoun(sex), :name(person)) =>
      sex is none or sex == person.sex
    (:pronoun(sex), :pronoun(other_sex)) => sex is none or other_sex is none or sex == other_sex
  }
}

// The mentions that go with the verb. Any other may be one of those again, as in "what did Ken do
// before he married Bev?", "what happened to Ken to make him angry?" or "why was Ken sent to prison
// for attacking him?"
fn in_clause(words: [Text], verb: Size) -> List<Mention> {
  var start = 0, end = verb + 1
  for at in 0..verb {
    if is_subject(words[at]) and words.get(at - 1) != "and" { start = at }
  }

  while end < words.size and not is_subject(words[end]) and not begins_reason(words, verb, end) {
    end += 1
  }

  Mention.all_in(words.first_items(end + 1)).filter_map(((at, mention)) => {
    is_aside = at < verb and words.get(at - 1) is some("about" | "to" | "with")
    if start <= at < end and not is_aside { mention } else { none }
  })
}

fn is_subject(word: Str) -> Bool { word is "he" | "she" | "they" }

// There's no reason in "looking for her" or "throw that trifle at her".
fn begins_reason(words: [Text], verb: Size, at: Size) -> Bool {
  match words[at] {
    "for" => not words[at - 1].starts_with("look")
    "that" => at > verb + 1 or not phrase.is_known_verb(words[verb])
    else => before_reasons.has(words[at])
  }
}
