// A business in a question is where the scene is, unless the deed never happens at one.
import random
import ../plot { Beat }
import ../serial { Serial }
import ../subject { Subject }
import ../testing/evening { answer_after, not_shown }
import ../testing/staging { both_ways, castings, plot_of, story_of_plots, subject_of }
import ../wording

// This goes by what the writers stage, and not by Gran's tables.
fn beats_at_a_business() -> Set<Beat> {
  var serial = Serial.new(random.new(1))
  for _ in 0..3000 { _ = serial.advance() }
  plots = serial.story.broadcast.map(id => serial.story.event(id).plot)
  Set.of(plots.filter(plot => plot.place is not none).map(plot => plot.beat))
}

test "a business only counts if the deed can happen at one" {
  at_a_business = beats_at_a_business()
  for beat in Beat.all {
    plot = plot_of(beat, castings[0], 0)
    line = "why {wording.gist(plot)}, after that business at the salon?"
    due: Subject = if at_a_business.has(beat) { :nothing_shown } else { :event(0) }
    expect (line, subject_of(line, story_of_plots([plot]))) == (line, due)
  }
}

test "a business counts if there's no deed, or if only some scenes of the deed are at one" {
  (beat, line) = each(
    (Beat.homecoming, "why did Bev come back to the salon?"),
    (:legacy, "why did Bev inherit the salon?"),
    (:row, "why is Bev angry about the salon?"),
    (:row, "what about Bev and the salon?"),
  )

  expect (line, subject_of(line, both_ways(beat))) == (line, :nothing_shown)
}

test "a business is ignored however the deed comes up" {
  (beat, line) = each(
    (Beat.arrest, "why is Bev in jail for the fire at the salon?"),
    (:gossip, "why is Ken angry with Bev for blabbing at the pub?"),
  )

  expect (line, subject_of(line, both_ways(beat))) == (line, :event(0))
}

test "the trial needn't have been at the salon, but the fire has to have been at the pub" {
  expect answer_after(2, ["Why was Joyce sent to prison for the fire at the salon?"])
    == answer_after(2, ["scene 38"])
  expect answer_after(2, ["why did Joyce set fire to the pub?"]) == [not_shown]
}
