// Finds a phrase such as "PAY .. back" among a question's words.
//
// The word in capitals is the verb, which may be in any of its forms. @ is a person, # is a
// business, a|b is either word, .. is any number of words, and $ is the end of the question. @* is
// any number of people, with the small words that go with them, as in "the two of them ever".
//
// A line is split into words at its apostrophes too, so "s" is what's left of "Ken's" or "why's",
// and "t" of "didn't" or "won't".
import ./cast { Person, Place }
import ./mention { Mention }

// Each verb has three forms for the present, and then those for the past.
const verbs: List<List<Text>> = [
  ["blab", "blabs", "blabbing", "blabbed"],
  ["blackmail", "blackmails", "blackmailing", "blackmailed"],
  ["catch", "catches", "catching", "caught"],
  ["cheat", "cheats", "cheating", "cheated"],
  ["come", "comes", "coming", "came"],
  ["drive", "drives", "driving", "drove", "driven"],
  ["face", "faces", "facing", "faced"],
  ["fall", "falls", "falling", "fell", "fallen"],
  ["find", "finds", "finding", "found"],
  ["forgive", "forgives", "forgiving", "forgave", "forgiven"],
  ["frame", "frames", "framing", "framed"],
  ["gang", "gangs", "ganging", "ganged"],
  ["get", "gets", "getting", "got", "gotten"],
  ["give", "gives", "giving", "gave", "given"],
  ["go", "goes", "going", "went", "gone"],
  ["have", "has", "having", "had"],
  ["hold", "holds", "holding", "held"],
  ["inherit", "inherits", "inheriting", "inherited"],
  ["jilt", "jilts", "jilting", "jilted"],
  ["kidnap", "kidnaps", "kidnapping", "kidnapped"],
  ["leave", "leaves", "leaving", "left"],
  ["lend", "lends", "lending", "lent"],
  ["make", "makes", "making", "made"],
  ["marry", "marries", "marrying", "married"],
  ["pay", "pays", "paying", "paid"],
  ["pull", "pulls", "pulling", "pulled"],
  ["run", "runs", "running", "ran"],
  ["send", "sends", "sending", "sent"],
  ["set", "sets", "setting", "set"],
  ["shop", "shops", "shopping", "shopped"],
  ["show", "shows", "showing", "showed", "shown"],
  ["split", "splits", "splitting", "split"],
  ["swindle", "swindles", "swindling", "swindled"],
  ["take", "takes", "taking", "took", "taken"],
  ["tell", "tells", "telling", "told"],
  ["throw", "throws", "throwing", "threw", "thrown"],
  ["win", "wins", "winning", "won"],
  ["write", "writes", "writing", "wrote", "written"],
]

const infinitives: Map<Text, Text> =
  Map.of_pairs(verbs.flat_map(forms => forms.map(form => (form, forms[0]))))

pub fn is_known_verb(word: Str) -> Bool { infinitives.has(word) }

pub fn is_past(word: Str) -> Bool { verbs.any(forms => forms[3..].has(word)) }

// The positions of the phrase's verb, and of the word after its last.
pub data Found { verb: Size, end: Size }

pub fn find(phrase: Str, words: [Text]) -> Found? {
  var found = Found { verb: 0, end: 0 }
  for run in phrase.split_text(" .. ") { found = try find_run(run.words().list(), words, found) }
  found
}

fn find_run(parts: [Str], words: [Text], so_far: Found) -> Found? {
  for start in so_far.end..words.size {
    if run_from(parts, words, Found { ..so_far, end: start }) is some(found) { return found }
  }

  none
}

// Matches the parts, one after another, from where `found` ends.
fn run_from(parts: [Str], words: [Text], take found: Found) -> Found? {
  for part in parts {
    if part == "@*" {
      while found.end < words.size and is_of_people(words, found.end) { found.end += 1 }
      continue
    }

    if not has_part_at(part, words, found.end) { return none }
    if is_verb(part) { found.verb = found.end }
    found.end += 1
  }

  found
}

const with_people: List<Text> = [
  "and", "both", "couple", "ever", "just", "of", "pair", "the", "these", "those", "two",
]

fn is_of_people(words: [Text], at: Size) -> Bool {
  Mention.at(words, at) is not none or with_people.has(words[at])
}

fn has_part_at(part: Str, words: [Text], at: Size) -> Bool {
  word = words.get(at) else return part == "$"
  match part {
    "@" => Mention.at(words, at) is not none
    "#" => Place.all.any(place => place.word == word)
    _ if is_verb(part) =>
      part.equals_no_case_ascii(infinitives.get(word) else word) and is_used_as_verb(words, at)
    else => part.split('|').has(word)
  }
}

fn is_verb(part: Str) -> Bool { part[0] is 'A'..='Z' }

// There's no deed in "the frame", "Ken's kidnapping", "tell me" or "won't".
fn is_used_as_verb(words: [Text], at: Size) -> Bool {
  is_owned =
    at == words.size - 1 and words is [.., owner, "s", _] and Person.from_name(owner) is not none
  not is_owned
    and words.get(at - 1) is not some("the" | "a")
    and words.get(at + 1) is not some("me" | "t")
}

fn found_in(phrase: Str, line: Str) -> Found? { find(phrase, line.words().map(word => Text(word))) }

expect found_in("PAY .. back", "has ken paid her back yet") == Found { verb: 2, end: 5 }
expect found_in("PAY .. back", "is ken back to pay") == none
expect found_in("@ SHOP", "who did ken shop") == Found { verb: 3, end: 4 }
expect found_in("@ SHOP", "what about her shop") == none
expect found_in("FIND out $", "how did he find out")?.verb == 3
expect found_in("FIND out $", "find out why") == none
expect found_in("LEAVE .. # .. to", "who did bev leave the bookie s to")?.verb == 3
expect found_in("WIN .. heart|hearts", "why won t he win her heart")?.verb == 4
expect found_in("t @* MARRY", "why didn t bev and ken marry") == Found { verb: 6, end: 7 }
expect found_in("t @* MARRY", "why didn t bev let ken marry") == none
expect found_in("FRAME", "the frame") == none and found_in("TELL", "tell me") == none
expect is_past("thrown") and is_past("set") and not is_past("throwing") and not is_past("ken")
