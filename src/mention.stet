// The words by which a question refers to somebody.
import ./cast { Person, Sex }

// A pronoun with no sex is "they".
pub type Mention = name(Person) | pronoun(Sex?)

// "Her" only counts if it stands alone, since "her husband" is somebody else.
pub fn Mention.of(word: Str, stands_alone: Bool) -> Mention? {
  match word {
    "she" => :pronoun(:female)
    "her" if stands_alone => :pronoun(:female)
    "he" | "him" => :pronoun(:male)
    "they" | "them" => :pronoun(none)
    else => :name(try Person.from_name(word))
  }
}

// None of these can be a thing of hers, as in "pay her back".
const after_her: Str =
  "a about after again all already and angry annoyed any anyway as at away back because before but "
    + "by cross down earlier exactly for from furious here if in into just last like mad now of off "
    + "on or out over sent since so some still that the then there this though to today too up "
    + "upset when while with yet"

pub fn Mention.at(words: [Text], at: Size) -> Mention? {
  Mention.of(words[at], stands_alone: at == words.size - 1 or after_her.words().has(words[at + 1]))
}

const before_reasons: Str = "after because for if that when"

// Returns each mention with its position. In "why is Bev angry with Ken for leaving her?", the
// pronoun is left out, since it's Bev again and not somebody on the screen.
pub fn Mention.all_in(words: [Text]) -> List<(Size, Mention)> {
  var found = List<(Size, Mention)>(), sexes_named = Set<Sex>(), is_in_reason = false
  for at, word in words {
    if found.size >= 2 and before_reasons.words().has(word) { is_in_reason = true }
    mention = Mention.at(words, at) else continue
    if mention is :name(person) { sexes_named.add(person.sex) }
    if is_in_reason and mention is :pronoun(some(sex)) and sexes_named.has(sex) { continue }
    found.push((at, mention))
  }

  found
}
