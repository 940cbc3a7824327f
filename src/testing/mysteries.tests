// What the tests know of mysteries, without asking the program.
import ../plot { Beat, Plot }
import ../story { EventId, Story }
import ../wording
import ./evening { not_shown }

pub const mysteries: List<Beat> = [:suspicion, :fire, :letters, :ransom, :message]

// Reads the broadcast as a viewer would, crossing off each mystery at its flashback.
pub fn awaiting_flashbacks(story: Story) -> List<(Int, EventId)> {
  var awaiting = List<(Int, EventId)>()
  for at, id in story.broadcast {
    plot = story.event(id).plot
    if mysteries.has(plot.beat) { awaiting.push((at + 1, id)) }
    if wording.scene(plot).starts_with("Flashback.") {
      awaiting.retain(((_, mystery)) => not story.event(mystery).causes.has(id))
    }
  }

  awaiting
}

// Ways to guess at the secret, with X for whoever the mystery doesn't show.
pub fn guesses_at(secret: Plot) -> List<Text> {
  victim = secret.whom?.called else panic("a secret is kept from somebody")
  (cheat, place) = (secret.who.called, secret.place?.called else "")
  match secret.beat {
    :arson => [
      "why did X set fire to {place}?",
      "was {place} set on fire by X?",
      "did X start the fire?",
      "did X burn {place} down to spite {victim}?",
    ]
    :poison_pen => [
      "why did X send {victim} poison-pen letters?",
      "did {victim} get letters from X?",
      "is X behind the letters?",
    ]
    :kidnapping => [
      "has X kidnapped {victim}'s pet?",
      "why was {victim}'s pet kidnapped by X?",
      "does X want the ransom?",
    ]
    :survival => ["why did X write to {victim}?", "why is X alive?", "is the postcard from X?"]
    :affair => [
      "why did {cheat} cheat on {victim} with X?",
      "is {cheat} cheating on {victim} with X?",
      "is X the lover?",
    ]
    else => panic("a kind of secret has no guesses")
  }
}

pub fn sounds_solved(lines: [Text]) -> Bool {
  lines != [not_shown]
    and not lines[0].contains("not the one they're keeping us guessing about")
    and not lines.any(line => line.contains("They haven't shown who's behind it"))
}
