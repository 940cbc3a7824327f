// The people, businesses and pets of Cinder Street. The cast never changes, since nobody in a soap
// opera stays gone for good.

pub table Sex | he: Str | him: Str | his: Str {
  female      | "she"   | "her"    | "her"
  male        | "he"    | "him"    | "his"
}

// `known_as` is how Gran tells them apart. It's nothing that the plot can change or give away.
pub table Person | called: Str | sex: Sex | known_as: Str {
  audrey         | "Audrey"    | :female  | "her with the beehive"
  bev            | "Bev"       | :female  | "all leopard print"
  clive          | "Clive"     | :male    | "him with the pigeons"
  derek          | "Derek"     | :male    | "him with the wig"
  elsie          | "Elsie"     | :female  | "the chapel organist"
  frank          | "Frank"     | :male    | "used to be a wrestler"
  gloria         | "Gloria"    | :female  | "did a season on the cruise ships"
  hassan         | "Hassan"    | :male    | "lovely forearms"
  joyce          | "Joyce"     | :female  | "reads tea leaves"
  ken            | "Ken"       | :male    | "the cardigan"
  meena          | "Meena"     | :female  | "her on the motorbike"
  norris         | "Norris"    | :male    | "sucks mints"
}

// `word` picks it out in a question.
pub table Place | called: Str           | word: Str {
  pub_house     | "the pub"             | "pub"
  garage        | "the garage"          | "garage"
  launderette   | "the launderette"     | "launderette"
  chippy        | "the chippy"          | "chippy"
  salon         | "the salon"           | "salon"
  factory       | "the knicker factory" | "factory"
  bookies       | "the bookie's"        | "bookie"
  cafe          | "the cafe"            | "cafe"
}

// The animals that get held to ransom. A question picks one out by its name here.
pub table Pet | called: Str {
  whippet     | "whippet"
  ferret      | "ferret"
  rabbit      | "show rabbit"
  tortoise    | "tortoise"
  pekinese    | "Pekinese"
}
