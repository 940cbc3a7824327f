// The writers' ideas: how a storyline can begin, and what each loose end can lead to. An idea may
// not fit the rest of the street, which is for `Street.allows` to say.
import ./cast { Person }
import ./plot { Beat, Plot }
import ./street { LooseEnd, Pitch, Street, Thread, Tie }

fn between(beat: Beat, who: Person, whom: Person) -> Plot { Plot { beat, who, whom } }
fn thread(tie: Tie, who: Person, whom: Person) -> Thread { Thread { tie, who, whom } }

pub fn openers(street: Street, a: Person, b: Person) -> List<Pitch> {
  claim every idea in result { idea.plot.beat.kind == :opener and idea.secret is none }

  var ideas: List<Pitch> = [
    Pitch { plot: between(:romance, a, b), opens: [thread(:courting, a, b)], weight: 2.0 },
    Pitch { plot: between(:rescue, a, b), opens: [thread(:gratitude, b, a)] },
    Pitch { plot: between(:loan, a, b), opens: [thread(:debt, b, a)] },
    Pitch { plot: between(:visiting, a, b), opens: [thread(:prospects, a, b)] },
    Pitch { plot: between(:snub, a, b), opens: [thread(:grudge, b, a)] },
  ]

  for place in street.places_of(a) {
    ideas.push(Pitch {
      plot: Plot { beat: :partnership, who: a, whom: b, place },
      opens: [Thread { tie: :partners, who: a, whom: b, place }],
    })
  }

  ideas
}

// Each of these closes the loose end, and so has its events as causes.
pub fn follow_ups(street: Street, end: LooseEnd) -> List<Pitch> {
  claim every idea in result { idea.closes.first() == end }

  (a, b, place) = (end.thread.who, end.thread.whom, end.thread.place)
  ideas: List<Pitch> = match end.thread.tie {
    :courting => [
      Pitch { plot: between(:wedding, a, b), opens: [thread(:married, a, b)], weight: 2.0 },
      wrong(between(:jilting, b, a)),
    ] + affairs(street, end)
    :married => [Pitch { plot: between(:parting, a, b), weight: 0.3 }] + affairs(street, end)
    :cheating => [caught(end.thread)]
    :gratitude => [
      Pitch { plot: between(:devotion, a, b), opens: [thread(:courting, a, b)] },
      Pitch { plot: between(:confidence, a, b), opens: [thread(:confided, a, b)] },
    ]
    :confided => [wrong(between(:gossip, b, a))]
    :partners => [seizure(Plot { beat: :swindle, who: b, whom: a, place })]
    :debt => [
      wrong(between(:denial, a, b)),
      Pitch { plot: between(:absconding, a, b), opens: [thread(:away, a, b)] },
    ]
    :grudge => [
      Pitch {
        plot: between(:row, a, b),
        opens: [thread(:feud, a, b)],
        weight: 2.0,
        is_twist: true,
      },
      Pitch { plot: between(:reconciliation, a, b), weight: 0.4 },
    ] + revenges(street, a, b)
    :feud => [
      Pitch { plot: between(:reconciliation, a, b), weight: 0.3 },
      Pitch { plot: between(:exile, b, a), opens: [thread(:away, b, a)], is_twist: true },
    ]
      + revenges(street, a, b)
      + vanishings(street, b, a)
    :plotting => [wrong(Plot { beat: :framing, who: a, whom: b, other: end.thread.other })]
    :guilt => comeuppances(street, end.thread)
    :charges => [
      Pitch { plot: between(:arrest, a, b), opens: [thread(:jailed, a, b)] },
      Pitch { plot: between(:reconciliation, b, a), weight: 0.2 },
    ]
    :away => [wrong(between(:homecoming, a, b))]
    :jailed => [Pitch { plot: between(:release, a, b), opens: [thread(:grudge, a, b)] }]
    :prospects => [wrong(between(:legacy, a, b))]
    :missing => wills(street, end.thread)
    :mourned => [survival(end.thread)]
    :in_hiding => [seizure(Plot { beat: :resurrection, who: a, whom: b, place })]
  }

  ideas.map(idea => Pitch { ..idea, closes: [end] + idea.closes })
}

// The plot's `who` wrongs its `whom`, who holds a grudge.
fn wrong(plot: Plot) -> Pitch {
  victim = plot.whom else panic("a wrong has a victim")
  Pitch { plot, opens: [thread(:grudge, victim, plot.who)] }
}

fn seizure(plot: Plot) -> Pitch { Pitch { ..wrong(plot), changes_hands: true } }

// Either of a couple may stray, and most likely with someone who has it in for the other.
fn affairs(street: Street, couple: LooseEnd) -> List<Pitch> {
  (a, b) = (couple.thread.who, couple.thread.whom)
  var ideas = List<Pitch>()
  for (cheat, victim) in [(a, b), (b, a)] {
    for lover in street.bystanders(couple.thread) {
      ideas.push(affair(couple, cheat, victim, lover))
    }

    for grudge in street.grudges_against(victim) {
      if not street.are_unconnected(grudge.thread.who, cheat) { continue }
      ideas.push(Pitch {
        ..affair(couple, cheat, victim, grudge.thread.who),
        closes: [grudge],
        weight: 8.0,
      })
    }
  }

  ideas
}

fn affair(couple: LooseEnd, cheat: Person, victim: Person, lover: Person) -> Pitch {
  Pitch {
    plot: between(:suspicion, victim, cheat),
    secret: Plot { beat: :affair, who: cheat, whom: victim, other: lover },
    open_causes: couple.causes,
    opens: [Thread { tie: :cheating, who: cheat, whom: victim, other: lover }],
    weight: 0.15,
    is_twist: true,
  }
}

fn caught(cheating: Thread) -> Pitch {
  (cheat, victim) = (cheating.who, cheating.whom)
  lover = cheating.other else panic("an affair has a lover")
  Pitch {
    plot: Plot { beat: :caught, who: cheat, whom: victim, other: lover },
    opens: [thread(:grudge, victim, cheat), thread(:courting, cheat, lover)],
  }
}

fn revenges(street: Street, culprit: Person, victim: Person) -> List<Pitch> {
  var ideas: List<Pitch> = [
    Pitch { plot: between(:ruination, culprit, victim), weight: 0.15 },  // This is the last word.
    crime(between(:poison_pen, culprit, victim), :letters),
    crime(between(:kidnapping, culprit, victim), :ransom),
  ]

  for place in street.places_of(victim) {
    ideas.push(crime(Plot { beat: :arson, who: culprit, whom: victim, place }, :fire))
  }

  for grudge in street.grudges_against(victim) {
    ally = grudge.thread.who
    if not street.are_unconnected(culprit, ally) { continue }
    ideas.push(Pitch {
      plot: Plot { beat: :conspiracy, who: culprit, whom: victim, other: ally },
      closes: [grudge],
      opens: [Thread { tie: :plotting, who: culprit, whom: victim, other: ally }],
      weight: 8.0,
      is_twist: true,
    })
  }

  ideas
}

// The mystery that airs shows only the victim, and the place if there is one.
fn crime(deed: Plot, mystery: Beat) -> Pitch {
  victim = deed.whom else panic("a crime has a victim")
  Pitch {
    plot: Plot { beat: mystery, who: victim, place: deed.place },
    secret: deed,
    opens: [Thread { tie: :guilt, who: deed.who, whom: victim, place: deed.place }],
    weight: 0.25,
    is_twist: true,
  }
}

fn comeuppances(street: Street, guilt: Thread) -> List<Pitch> {
  (culprit, victim) = (guilt.who, guilt.whom)
  was_arson = guilt.place is not none
  unmasking = Pitch {
    plot: between(:unmasking, victim, culprit),
    opens: [
      if was_arson { thread(:charges, culprit, victim) } else { thread(:grudge, victim, culprit) },
    ],
  }

  // A blackmailer may have been gone at the time of the crime, so the script can't say they saw it.
  blackmails = street.bystanders(guilt).map(blackmailer => Pitch {
    ..wrong(between(:blackmail, blackmailer, culprit)),
    weight: 0.06,
    is_twist: true,
  })

  [unmasking] + blackmails
}

// Only those with something to leave are worth killing off, and best of all if they'll be missed.
fn vanishings(street: Street, owner: Person, enemy: Person) -> List<Pitch> {
  street.places_of(owner).map(place => Pitch {
    plot: between(:vanishing, owner, enemy),
    opens: [Thread { tie: :missing, who: owner, whom: enemy, place }],
    weight: if street.affections_of(owner).is_empty() { 1.5 } else { 20.0 },
    is_twist: true,
  })
}

// The place goes to a loved one, unless their romance is a long story itself, or else to the enemy.
fn wills(street: Street, missing: Thread) -> List<Pitch> {
  bequests = street.affections_of(missing.who).filter(end => end.past.size <= 6).map(affection => {
    heir = if affection.thread.who == missing.who {
      affection.thread.whom
    } else {
      affection.thread.who
    }

    Pitch { ..will(:bequest, missing, heir), closes: [affection], weight: 20.0 }
  })

  bequests + [will(:spiteful_will, missing, missing.whom)]
}

fn will(beat: Beat, missing: Thread, heir: Person) -> Pitch {
  Pitch {
    plot: Plot { beat, who: heir, whom: missing.who, place: missing.place },
    opens: [Thread { ..missing, tie: :mourned, whom: heir }],
    changes_hands: true,
  }
}

fn survival(mourned: Thread) -> Pitch {
  Pitch {
    plot: Plot { beat: :message, who: mourned.whom },
    secret: between(:survival, mourned.who, mourned.whom),
    opens: [Thread { ..mourned, tie: :in_hiding }],
  }
}
