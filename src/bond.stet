// What can join two people in love, and which scenes begin and end it.
import ./cast { Person }
import ./plot { Plot }

// Gran gives them in this order.
pub table Bond | words: Str {
  courting     | "is courting"
  married      | "is married to"
  affair       | "is carrying on with"
}

pub fn Bond.begins_in(self, plot: Plot, a: Person, b: Person) -> Bool {
  match plot.beat {
    :romance | :devotion => self == :courting and are(plot.who, plot.whom, a, b)
    :caught => self == :courting and are(plot.who, plot.other, a, b)
    :wedding => self == :married and are(plot.who, plot.whom, a, b)
    :affair => self == :affair and are(plot.who, plot.other, a, b)
    else => false
  }
}

// Whether it's over after this scene, if it wasn't already.
pub fn Bond.ends_in(self, plot: Plot, a: Person, b: Person) -> Bool {
  match self {
    :courting => parts(plot, a, b) or Bond.married.begins_in(plot, a, b)
    :married => parts(plot, a, b) or Bond.courting.begins_in(plot, a, b)
    :affair => plot.beat == :caught and are(plot.who, plot.other, a, b)
  }
}

fn parts(plot: Plot, a: Person, b: Person) -> Bool {
  plot.beat is :parting | :jilting | :caught | :bequest | :spiteful_will
    and are(plot.who, plot.whom, a, b)
}

// Whether the two parts are played by these two people, either way round.
fn are(one: Person, other: Person?, a: Person, b: Person) -> Bool {
  (one == a and other == b) or (one == b and other == a)
}
