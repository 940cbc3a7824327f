// What a question can be about. If it has the words of several topics, the first here wins.
import ./anger
import ./cast { Pet }
import ./plot { Plot }

pub table Topic | words: [Str] {
  anger         | ["angry", "cross", "mad", "furious", "upset", "annoyed", "hate", "hates", "fight", "fighting", "arguing", "row", "feud"]
  fire          | ["fire", "arson", "burn", "burned", "burnt", "burning", "flames"]
  letters       | ["letter", "letters", "poison"]
  pet           | ["pet", "ransom", "kidnap", "kidnapped", "kidnapping"]
  postcard      | ["postcard"]
  blackmail     | ["blackmail", "blackmailed", "blackmailing"]
  affair        | ["affair", "cheat", "cheated", "cheating", "lover", "unfaithful", "suspicious"]
  betrayal      | ["betray", "betrayed", "betraying", "betrayal"]
  death         | ["dead", "die", "died", "death", "alive", "killed", "vanish", "vanished"]
  inheritance   | ["inherit", "inherited", "inheritance", "heir", "will", "legacy", "fortune"]
  prison        | ["prison", "jail", "jailed", "arrested"]
  money         | ["money", "loan", "lend", "lent", "owe", "owes", "savings"]
  wedding       | ["wedding", "marry", "married", "marrying", "altar"]
  breakup       | ["split", "breakup", "jilt", "jilted", "dump", "dumped"]
  love          | ["love", "loves", "kiss", "kissed", "kissing", "together", "couple"]
  rescue        | ["rescue", "rescued", "save", "saved"]
  forgiveness   | ["forgive", "forgave", "forgiven", "hug", "hugging"]
  comeback      | ["back", "return", "returned", "returning"]
  departure     | ["leave", "leaves", "leaving", "left", "gone", "away"]
  whodunit      | ["whodunit", "whodunnit", "culprit", "mystery", "secret", "secrets"]
}

pub fn Topic.of_word(word: Str) -> Topic? {
  // A tortoise may be the vicar's, which was run over, so that's left to `Question.of`.
  if Pet.from_name(word) is some(pet) and pet != :tortoise { return :pet }
  Topic.all.first_where(topic => topic.words.has(word))
}

pub fn Topic.covers(self, plot: Plot) -> Bool {
  beat = plot.beat
  match self {
    :anger => not anger.shown_in(plot).is_empty()
    :fire => beat is :fire | :arson
    :letters => beat is :letters | :poison_pen
    :pet => beat is :ransom | :kidnapping
    :postcard => beat is :message | :survival
    :blackmail => beat == :blackmail
    :affair => beat is :affair | :suspicion | :caught
    :betrayal => beat.kind == :betrayal or beat is :affair | :absconding
    :death => beat is :vanishing | :survival | :resurrection
    :inheritance => beat.kind == :inheritance
    :prison => beat is :arrest | :release
    :money => beat is :loan | :denial | :absconding | :legacy | :blackmail
    :wedding => beat is :wedding | :jilting
    :breakup => beat is :parting | :jilting | :caught
    :love => beat is :romance | :devotion | :wedding | :caught
    :rescue => beat == :rescue
    :forgiveness => beat == :reconciliation
    :comeback => beat.kind == :comeback
    :departure => beat.kind == :departure or beat is :jilting | :parting
    :whodunit => beat.kind is :mystery | :secret
  }
}
