// The deeds that Gran knows, each by the verb of her own reminder of it, and who did what in them.
import ./cast { Person, Pet }
import ./mention { Mention, Parties }
import ./phrase
import ./plot { Beat, Plot }
import ./scripts { script }

// Some of a plot's people. The `pair` are its `who` and its `other`.
pub type Role = who | whom | pair | anybody

// "Come" is the end of "how come", and "t" is what's left of "didn't" once it's split into words.
const why_not: Str = "why|come .. t|not|didnt"

const any_animal: Text = Pet.all.map(pet => pet.name).join("|")

// A deed is done `by` one role, and `to` another. Its phrases are written as phrase.stet says. If
// several have the same verb, the first here that fits the question wins. A deed covers the beat of
// the same name, unless `covers` says otherwise.
pub table Deed   | by: Role | to: Role | phrases: [Str] {
  romance        | :anybody | :anybody | ["FALL .. love"]
  rescue         | :who     | :whom    | ["PULL .. out"]
  partnership    | :who     | :whom    | ["MAKE .. partner|partners"]
  loan           | :who     | :whom    | ["LEND"]
  snub           | :who     | :whom    | ["SHOW up", "SHOW @ up"]
  visiting       | :who     | :whom    | ["MAKE .. fuss"]
  not_marrying   | :anybody | :anybody | ["{why_not} @* MARRY", "{why_not} @* get MARRY"]
  wedding        | :anybody | :anybody | ["MARRY"]
  parting        | :anybody | :anybody | ["SPLIT up"]
  devotion       | :who     | :whom    | ["WIN .. heart"]
  confidence     | :who     | :whom    | ["TELL @", "@ TELL"]
  row            | :who     | :whom    | ["THROW"]
  reconciliation | :who     | :whom    | ["FORGIVE"]
  jilting        | :who     | :whom    | ["JILT"]
  gossip         | :who     | :whom    | ["BLAB"]
  swindle        | :who     | :whom    | ["SWINDLE"]
  denial         | :who     | :whom    | ["PAY .. back"]
  affair         | :who     | :whom    | ["CHEAT"]
  unmasking      | :who     | :whom    | ["FIND @ out", "FIND out @", "FIND out $"]
  suspicion      | :who     | :whom    | ["FIND .. key|receipt|locket", "FIND .. on @"]
  caught         | :whom    | :pair    | ["CATCH @", "@ CATCH", "get CATCH"]
  arson          | :who     | :whom    | ["SET .. fire|light|alight"]
  fire           | :who     | :who     | ["HAVE a fire"]
  arrest         | :whom    | :who     | ["GET @ sent", "SEND .. prison|jail"]
  release        | :who     | :whom    | ["GET out .. prison|jail", "GO looking", "COME back .. prison|jail", "not|longer IN prison|jail"]
  going_inside   | :whom    | :who     | ["GO to|into prison|jail", "GO back|down|off to prison|jail", "BEEN to prison|jail"]
  being_inside   | :whom    | :who     | ["why|how|what .. is|s|was|are|were|been|up|land|landed .. IN prison|jail", "IN prison|jail .. why"]
  poison_pen     | :who     | :whom    | ["SEND .. letter|letters", "WRITE .. letter|letters"]
  letters_from   | :whom    | :who     | ["GET .. letter|letters from @"]
  letters        | :who     | :who     | ["GET .. letter|letters"]
  kidnapping     | :who     | :whom    | ["KIDNAP", "RUN off .. pet|{any_animal}"]
  ransom         | :who     | :who     | ["HOLD to ransom"]
  ruination      | :who     | :whom    | ["SHOP @", "@ SHOP"]
  conspiracy     | :pair    | :whom    | ["GANG up"]
  framing        | :pair    | :whom    | ["FRAME"]
  blackmail      | :who     | :whom    | ["BLACKMAIL"]
  absconding     | :who     | :whom    | ["RUN off"]
  exile          | :whom    | :who     | ["DRIVE .. away"]
  vanishing      | :anybody | :who     | ["GIVE .. up .. dead"]
  survival       | :who     | :whom    | ["WRITE .. to", "why .. ALIVE"]
  postcard_from  | :whom    | :who     | ["GET .. postcard .. from @"]
  message        | :who     | :who     | ["GET .. postcard"]
  resurrection   | :who     | :whom    | ["COME back .. dead", "TAKE .. # .. off"]
  homecoming     | :who     | :whom    | ["COME back .. face|faces|faced|facing", "FACE @"]
  comeback       | :who     | :whom    | ["COME back"]
  legacy         | :who     | :whom    | ["INHERIT .. fortune"]
  keepsake       | :whom    | :who     | ["GET .. owl|parrot|commode"]
  spiteful_will  | :who     | :whom    | ["INHERIT .. spite"]
  inheritance    | :who     | :whom    | ["INHERIT"]
  will           | :whom    | :who     | ["LEAVE .. # .. to", "# LEAVE to", "LEAVE @ the .. #", "was @ LEAVE the .. #"]
}

pub fn Deed.covers(self, beat: Beat) -> Bool {
  match self {
    :not_marrying => beat == :jilting
    :going_inside | :being_inside => beat == :arrest
    :letters_from => beat == :poison_pen
    :postcard_from => beat == :survival
    :comeback => beat.kind == :comeback
    :keepsake => beat == :legacy
    :inheritance => beat.kind == :inheritance
    :will => beat is :bequest | :spiteful_will
    else => @name == beat.name
  }
}

pub fn Deed.may_be_at_a_business(self) -> Bool {
  Beat.all.any(beat => @covers(beat) and script(beat).gist.contains("[place]"))
}

// How many people its scenes have.
fn Deed.headcount(self) -> Size {
  gists = Beat.all.filter(beat => @covers(beat)).map(beat => script(beat).gist)
  ["[A]", "[B]", "[C]"].count(blank => gists.any(gist => gist.contains(blank)))
}

// Whether a viewer would put the mystery down to this deed.
pub fn Deed.may_be_behind(self, mystery: Beat) -> Bool {
  match self {
    :arson => mystery == :fire
    :poison_pen | :letters_from => mystery == :letters
    :kidnapping => mystery == :ransom
    :affair => mystery == :suspicion
    :survival => mystery is :message | :letters
    :postcard_from => mystery == :message
    else => false
  }
}

expect Deed.all.all(deed => Beat.all.any(beat => deed.covers(beat)))

pub spec fn Role.is_played_by(self, person: Person, plot: Plot) -> Bool {
  match self {
    :who => plot.who == person
    :whom => plot.whom == person
    :pair => (plot.who == person or plot.other == person) and plot.whom != person
    :anybody => plot.who == person or plot.whom == person or plot.other == person
  }
}

pub fn Role.in_plot(self, plot: Plot) -> List<Person> {
  claim every person: Person { result.has(person) == @is_played_by(person, plot) }

  plot.people().filter(person => match self {
    :who => person == plot.who
    :whom => person == plot.whom
    :pair => person != plot.whom
    :anybody => true
  })
}

// A deed as a question puts it.
pub data Act {
  deed: Deed,
  asks_why: Bool,
  asks_who: Bool,
  // Those of the deed's details that it has a word of, such as "haddock".
  details: List<Text> = [],
}

pub fn Act.of(deed: Deed, words: [Text], verb: Size) -> Act {
  Act {
    deed,
    asks_why: words.has("why"),
    asks_who: asks_who(words),
    details: details_named(deed, words, verb),
  }
}

// Who the words say did the deed, and to whom.
pub fn Deed.parties_in(self, words: [Text], verb: Size) -> Parties {
  var parties = Parties {}

  // To go to prison is to be sent there.
  passive = self is :going_inside | :being_inside or is_passive(words, verb)
  for (at, mention) in Mention.all_in(words) {
    if at < verb {
      if passive {
        parties.objects.push(mention)
      } else if mention == :pronoun(none) {
        parties.others.push(mention)  // "They" may be people unknown.
      } else {
        parties.subjects.push(mention)
      }
    } else if words[at - 1] == "by" {
      parties.subjects.push(mention)
    } else if words[at] is "he" | "she" | "they" {
      continue  // In "tell Ken that she sings", this isn't anybody on the screen.
    } else if parties.objects.is_empty() and not is_companion(words, at) {
      parties.objects.push(mention)
    } else {
      parties.others.push(mention)
    }
  }

  // An unknown doer is one of the deed's people, so "who kidnapped Bev's pet from her?" names just
  // one. If it's "they", they're nobody in particular.
  is_doer_unknown = parties.subjects.is_empty() and @by != @to
  if is_doer_unknown and parties.others.has(:pronoun(none)) { return parties }
  headcount = if is_doer_unknown { @headcount() - 1 } else { @headcount() }
  parties.apart = Mention.to_tell_apart(words, verb, headcount)
  parties
}

// Whether it says who is behind a mystery. A suspicion already shows who might be cheating, so to
// ask if they are is no guess, though to ask why takes it as known.
pub fn Act.names_a_culprit(self, parties: Parties) -> Bool {
  not parties.subjects.is_empty() and (@deed != :affair or @asks_why)
}

// "Was Ken the one who did it?" doesn't.
fn asks_who(words: [Text]) -> Bool {
  who = words.find("who") else return false
  Mention.all_in(words[..who]).is_empty()
}

// Returns the deed, and the position of its verb. That's the verb of the phrase that is complete
// first, so "what made Ken swindle his partner?" is about a swindle.
pub fn deed_in(words: [Text]) -> (Deed, Size)? {
  named = Deed.all.flat_map(deed => {
    deed.phrases.filter_map(each => (deed, try phrase.find(each, words)))
  })

  (_, first) = try named.min_by(((_, found)) => (found.end, -found.verb))
  (deed, _) = try named.first_where(((_, found)) => found.verb == first.verb)
  (deed, first.verb)
}

// These are in some detail, but are too common in questions to point to it.
const common_words: List<Text> = [
  "a", "about", "an", "at", "back", "been", "by", "does", "face", "for", "has", "his", "in", "into",
  "is", "know", "money", "never", "not", "now", "of", "on", "one", "over", "s", "that", "the", "to",
  "was", "who", "years",
]

const word_breaks = ascii_set(" '-")

fn details_named(deed: Deed, words: [Text], verb: Size) -> List<Text> {
  clues = Set.of(words.filter(word => word != words[verb] and not common_words.has(word)))
  details = Beat.all.filter(beat => deed.covers(beat)).flat_map(beat => script(beat).details)
  details.filter(detail => detail.lower_ascii().split_in(word_breaks).any(word => clues.has(word)))
}

const passive_helpers: List<Text> = [
  "is", "isn", "are", "aren", "was", "wasn", "were", "weren", "be", "been", "being", "get", "gets",
  "got", "getting",
]

// "Why was Ken jilted?" and "why was Ken's pet kidnapped?" are passive. "Why is it that Ken jilted
// her?" and "was Ken the one who jilted her?" aren't.
fn is_passive(words: [Text], verb: Size) -> Bool {
  helper = words[..verb].find_last_where(word => passive_helpers.has(word)) else return false
  between = words[helper + 1..verb].filter(word => word != "t")
  first_person = between.find_where(word => Mention.of(word, stands_alone: false) is not none)
  begins_clause = between.last() is some("who" | "that")
  phrase.is_past(words[verb]) and first_person is none | some(0) and not begins_clause
}

// It's "with Joyce", and not "with Joyce's money".
fn is_companion(words: [Text], at: Size) -> Bool {
  words.get(at - 1) == "with" and words.get(at + 1) != "s"
}
