// The writers' ideas: how a storyline can begin, and what each loose end can lead to. An idea may
// not fit the rest of the street, which is for `Street.allows` to say.
import ./cast { Person }
import ./plot { Beat, Plot }
import ./street { LooseEnd, Pitch, Street, Thread, Tie }

fn between(beat: Beat, who: Person, whom: Person) -> Plot { Plot { beat, who, whom } }
fn thread(tie: Tie, who: Person, whom: Person) -> Thread { Thread { tie, who, whom } }

pub fn openers(street: Street, a: Person, b: Person) -> List<Pitch> {
  var ideas: List<Pitch> = [
    Pitch { plot: between(:romance, a, b), opens: [thread(:courting, a, b)], weight: 2.0 },
    Pitch { plot: between(:rescue, a, b), opens: [thread(:gratitude, b, a)] },
    Pitch { plot: between(:loan, a, b), opens: [thread(:debt, b, a)] },
    Pitch { plot: between(:snub, a, b), opens: [thread(:grudge, b, a)] },
  ]

  for place in street.places_of(a) {
    ideas.push(Pitch {
      plot: Plot { beat: :partnership, who: a, whom: b, place },
      opens: [Thread { tie: :partners, who: a, whom: b, place }],
    })
  }

  ideas
}

// Each of these closes the loose end, and so has its events as causes.
pub fn follow_ups(end: LooseEnd) -> List<Pitch> {
  (a, b) = (end.thread.who, end.thread.whom)
  ideas: List<Pitch> = match end.thread.tie {
    :courting => [
      Pitch { plot: between(:wedding, a, b), opens: [thread(:married, a, b)], weight: 2.0 },
      wrong(between(:jilting, b, a)),
    ]
    :married => [Pitch { plot: between(:parting, a, b), weight: 0.3 }]
    :gratitude => [
      Pitch { plot: between(:devotion, a, b), opens: [thread(:courting, a, b)] },
      Pitch { plot: between(:confidence, a, b), opens: [thread(:confided, a, b)] },
    ]
    :confided => [wrong(between(:gossip, b, a))]
    :partners => [swindle(end.thread)]
    :debt => [wrong(between(:denial, a, b))]
    :grudge => [
      Pitch {
        plot: between(:row, a, b),
        opens: [thread(:feud, a, b)],
        weight: 2.0,
        is_twist: true,
      },
      Pitch { plot: between(:reconciliation, a, b), weight: 0.2 },
    ]
    :feud => [Pitch { plot: between(:reconciliation, a, b), weight: 0.5 }]
  }

  ideas.map(idea => Pitch { ..idea, closes: [end] + idea.closes })
}

// The plot's `who` wrongs its `whom`, who holds a grudge.
fn wrong(plot: Plot) -> Pitch {
  victim = plot.whom else panic("a wrong has a victim")
  Pitch { plot, opens: [thread(:grudge, victim, plot.who)] }
}

fn swindle(partners: Thread) -> Pitch {
  plot = Plot { beat: :swindle, who: partners.whom, whom: partners.who, place: partners.place }
  Pitch { ..wrong(plot), changes_hands: true }
}
