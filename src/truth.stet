// What it means for a fact to be true of the serial so far. This is for claims, and is kept apart
// from the searches in `standing`, so that one slip can't change both.
import ./bond { Bond }
import ./cast { Person, Place }
import ./plot { Plot }
import ./standing { Fact, Statement, Whereabouts, changes_hands, move_in, shows_owner }
import ./story { Position }

// Whether the statement holds, and its scene is the one that last made it true. Of being single,
// this only says that the scene has aired.
pub spec fn is_true(fact: Fact, aired: [Plot]) -> Bool {
  (if fact.position is some(position) { position < aired.size }) and match fact.statement {
    :located(person, whereabouts) => is_located(aired, person, whereabouts, fact.position)
    :joined(a, bond, b) =>
      fact.position is some(position) and has_lasted(aired, a, bond, b, position)
    :single(person) => every bond: Bond, other: Person, position: Position {
      not has_lasted(aired, person, bond, other, position)
    }
    :owner(person, place) => is_last_handover(aired, place, fact.position)
      and any position in 0..aired.size {
        is_last_sight_of_owner(aired, place, position) and aired[position].who == person
      }
    :partner(person, place) =>
      fact.position is some(position) and is_still_partner(aired, person, place, position)
    :owner_not_shown(place) => fact.position is none
      and every plot in aired { not shows_owner(plot, place) }
  }
}

spec fn is_located(
  aired: [Plot],
  person: Person,
  whereabouts: Whereabouts,
  since: Position?,
) -> Bool {
  match since {
    none => whereabouts == :never_left and every plot in aired { move_in(plot, person) is none }
    some(position) => position < aired.size
      and move_in(aired[position], person) == whereabouts
      and every later in position + 1..aired.size { move_in(aired[later], person) is none }
  }
}

pub spec fn has_lasted(aired: [Plot], a: Person, bond: Bond, b: Person, since: Position) -> Bool {
  since < aired.size
    and bond.begins_in(aired[since], a, b)
    and every later in since + 1..aired.size {
      not bond.begins_in(aired[later], a, b) and not bond.ends_in(aired[later], a, b)
    }
}

spec fn is_last_sight_of_owner(aired: [Plot], place: Place, position: Int) -> Bool {
  0 <= position < aired.size
    and shows_owner(aired[position], place)
    and every later in position + 1..aired.size { not shows_owner(aired[later], place) }
}

spec fn is_last_handover(aired: [Plot], place: Place, since: Position?) -> Bool {
  match since {
    none => every plot in aired { not changes_hands(plot, place) }
    some(position) => position < aired.size
      and changes_hands(aired[position], place)
      and every later in position + 1..aired.size { not changes_hands(aired[later], place) }
  }
}

spec fn is_still_partner(aired: [Plot], person: Person, place: Place, since: Position) -> Bool {
  since < aired.size
    and aired[since].beat == :partnership
    and aired[since].place == place
    and aired[since].whom == person
    and every later in since + 1..aired.size {
      aired[later].place != place or aired[later].beat is not :partnership | :swindle
    }
}

// Whether a listener would say that Gran can't have it both ways.
spec fn contradicts(one: Statement, other: Statement) -> Bool {
  match (one, other) {
    (:located(a, here), :located(b, there)) => a == b and here != there
    (:joined(a, _, b), :single(person)) => person == a or person == b
    (:joined(a, :courting, b), :joined(c, :married, d)) =>
      (a == c and b == d) or (a == d and b == c)
    (:owner(a, here), :owner(b, there)) | (:partner(a, here), :partner(b, there)) =>
      here == there and a != b
    (:owner(_, here), :owner_not_shown(there)) | (:partner(_, here), :owner_not_shown(there)) =>
      here == there
    else => false
  }
}

// Rule 8: whichever questions two facts come from, they don't contradict each other.
pub proof fn true_facts_agree(aired: [Plot], one: Fact, other: Fact) {
  require is_true(one, aired) and is_true(other, aired)

  claim not contradicts(one.statement, other.statement)
  claim if one.statement is :joined(a, bond, b) {
    is_true(Fact { ..one, statement: :joined(b, bond, a) }, aired)
  }
}
