// Rule 1: a deed in Gran's own words finds that deed, done by and to the people that you meant.
import random
import ../command
import ../plot { Beat, Plot }
import ../question { Question }
import ../scripts { script }
import ../serial { Serial }
import ../story { Event }
import ../testing/evening { answer_after, not_shown, waits }
import ../testing/staging { both_ways, castings, plot_of, story_of_plots, story_with, subject_of }
import ../wording

// Whether Gran's reminder of `asked` is true of the plot too, apart from its detail.
fn is_same_deed(asked: Plot, plot: Plot) -> Bool {
  same_way = Plot { ..plot, variation: asked.variation }
  mirrored = match (plot.beat, plot.whom, plot.other) {
    (:romance | :wedding | :parting, some(whom), _) => Plot {
      ..same_way,
      who: whom,
      whom: plot.who,
    }
    (:conspiracy | :framing | :caught, _, some(other)) => Plot {
      ..same_way,
      who: other,
      other: plot.who,
    }
    else => same_way
  }

  [same_way, mirrored].any(each => wording.gist(each).starts_with(wording.gist(asked)))
}

const present_tenses: List<Text> = [
  "fell:fall", "pulled:pull", "made:make", "lent:lend", "showed:show", "married:marry",
  "split:split", "won:win", "told:tell", "threw:throw", "forgave:forgive", "jilted:jilt",
  "blabbed:blab", "swindled:swindle", "cheated:cheat", "found:find", "caught:catch", "set:set",
  "had:have", "sent:send", "got:get", "ran:run", "blackmailed:blackmail", "drove:drive",
  "came:come", "inherited:inherit", "kidnapped:kidnap", "shopped:shop", "ganged:gang",
  "framed:frame",
]

// Gran's reminder as it stands, and as a proper question: "why did Bev throw a trifle at Ken?"
fn questions_about(plot: Plot) -> List<Text> {
  gist = wording.gist(plot)
  for word in gist.words() {
    (before, after) = gist.cut_text(" {word} ")
    rest = after else continue
    if word is "was" | "wouldn't" { return ["why {gist}?", "why {word} {before} {rest}?"] }
    tenses = present_tenses.first_where(pair => pair.starts_with("{word}:")) else continue
    return ["why {gist}?", "why did {before} {tenses[word.size + 1..]} {rest}?"]
  }

  panic("a reminder's verb is missing from present_tenses")
}

test "a deed in Gran's own words finds that deed, and nothing else that anybody did" {
  asked = plot_of(each(Beat.all), castings[0], each(0..5))
  others = Beat.all
    .flat_map(beat => castings.map(cast => plot_of(beat, cast, 0)))
    .filter(plot => not is_same_deed(asked, plot))
    .map(plot => Event { plot, causes: [] })

  with_it = story_with([Event { plot: asked, causes: [] }] + others)
  without_it = story_with(others)
  expect questions_about(asked).filter(line => subject_of(line, with_it) != :event(0)) == []
  expect questions_about(asked).filter(line => subject_of(line, without_it) != :nothing_shown) == []
}

test "in a real serial, a deed is still found 25 scenes later" {
  var serial = Serial.new(random.new(each(0..3)))
  for _ in 0..25 { _ = serial.advance() }
  for at in 0..200 {
    _ = serial.advance()
    asked = serial.story.event(serial.story.broadcast[at]).plot
    misheard = questions_about(asked).filter(line => {
      :event(id) | :another_time(id) = subject_of(line, serial.story) else return true
      not is_same_deed(asked, serial.story.event(id).plot)
    })

    expect misheard == []
  }
}

test "a throwing isn't mistaken for a later scene with the same people" {
  expect answer_after(2, ["wait", "why did Bev throw barm cakes at Ken?"]) == [
    "Gran: Right, listen.",
    "- To begin with, Ken pulled Bev out of the canal, and ruined a good coat doing it.",
    "- Then Bev came to trust Ken, and let on that she has been dipping into the roof fund.",
    "- So Ken went and repeated what Bev had confided, out loud, at the harvest supper.",
    "- And you saw the upshot: Bev threw a tray of barm cakes at Ken.",
    "Gran: Lovely aim.",
  ]
}

test "leaving the cafe to someone is a will, and not a departure" {
  expect answer_after(4, ["wait", "why did Bev leave the cafe to Meena?"]) == [
    "Gran: Right, listen.",
    "- To begin with, Bev showed Meena up at the darts final, with the whole street listening.",
    "- Then Meena had it out with Bev in the street, and threw a pint of mild at her.",
    "- So Bev stormed off from Meena, vanished on the moors, and was given up for dead.",
    "- And you saw the upshot: Meena inherited the cafe from Bev, out of spite.",
    "Gran: I'm doing the same with this roof.",
  ]
}

test "paying back isn't coming back" {
  expect answer_after(26, ["wait", "why won't Hassan pay Elsie back?"]) == [
    "Gran: You've only missed one thing.",
    "- To begin with, Elsie lent Hassan every penny she had, for a burger van.",
    "- And you saw the upshot: Hassan wouldn't pay Elsie back.",
    "Gran: Brass neck.",
  ]
}

test "getting the commode isn't inheriting" {
  expect answer_after(238, waits(4) + ["why did Ken inherit?"]) == [
    "Gran: You've only missed one thing.",
    "- To begin with, Ken started taking soup round to Clive's rich second cousin, who had a cough.",
    "- And you saw the upshot: Ken inherited the fortune, and Clive got a rude parrot.",
    "Gran: Where there's a will, there's a relative.",
  ]
}

test "a jilting isn't mistaken for another kind of breakup" {
  expect answer_after(223, waits(3) + ["why did Clive jilt Frank?"]) == [
    "Gran: Ooh, you are behind.",
    "- To begin with, Derek and Frank fell for each other at a funeral, in front of everybody.",
    "- Then Derek married Frank in a thunderstorm, and for once nobody burst in.",
    "- So Frank was carrying on with Clive, when Derek thought he was at the chiropodist's.",
    "- Next thing, Derek found a hotel key in Frank's coat.",
    "- After that, Derek caught Frank with Clive in the airing cupboard, and those two went off together.",
    "- And you saw the upshot: Clive jilted Frank.",
    "Gran: And all that ham went to waste.",
  ]
}

test "who did it to whom is heard, however the question is put" {
  (beat, line) = each(
    (Beat.swindle, "who swindled Ken?"),
    (:swindle, "who did Bev swindle?"),
    (:swindle, "why was Ken swindled?"),
    (:swindle, "how did Ken get swindled?"),
    (:swindle, "who was swindled by Bev?"),
    (:swindle, "why is it that Bev swindled somebody?"),
    (:swindle, "tell me why she swindled him"),
    (:swindle, "what made Bev swindle her partner?"),
    (:row, "why is Bev throwing things?"),
    (:denial, "why won't she pay him back?"),
    (:denial, "why wasn't Ken paid back?"),
    (:denial, "why hasn't Bev paid Ken back?"),
    (:arrest, "who sent her to prison?"),
    (:arrest, "why did Bev get sent to prison?"),
    (:absconding, "who ran off with Ken's money?"),
    (:kidnapping, "why was Ken's pet kidnapped?"),
    (:poison_pen, "why did Ken get letters from Bev?"),
    (:survival, "why did Ken get a postcard from Bev?"),
    (:survival, "why was Bev alive?"),
    (:legacy, "why did Ken get a rude parrot?"),
    (:release, "why did Bev come back?"),
    (:bequest, "why did Ken leave the cafe to Bev?"),
    (:bequest, "why did Ken leave Bev the cafe?"),
    (:bequest, "why was the cafe left to Bev?"),
    (:spiteful_will, "why was Bev left the cafe?"),
    (:affair, "who cheated on Ken?"),
    (:affair, "why did Bev cheat with Joyce?"),
    (:framing, "why did Joyce frame Ken with Bev?"),
  )

  expect (line, subject_of(line, both_ways(beat))) == (line, :event(0))
}

test "the swindler isn't mistaken for the swindled" {
  expect answer_after(291, waits(3) + ["why did Meena swindle Joyce?"]) == [not_shown]
  expect answer_after(291, waits(3) + ["why did Joyce swindle Meena?"]) == [
    "Gran: You know all this.",
    "- You saw how Meena made Joyce a partner at the pub.",
    "- And you saw the upshot: Joyce swindled Meena out of the pub.",
  ]
}

test "who cheated on Audrey isn't who she's suspected of cheating on" {
  lines = answer_after(76, ["who cheated on Audrey?"])
  expect lines == answer_after(76, ["why did Meena cheat on Audrey?"])
}

test "asking if somebody was the one who did a deed is asking if they did it" {
  gist = wording.gist(plot_of(each(Beat.all), castings[0], 0))
  (doer, some(rest)) = gist.cut(' ') else panic("a reminder has several words")
  if doer.ends_with("'s") or rest.starts_with("and ") { return }  // It has no one doer.
  line = "{each("was", "is")} {doer} the {each("one who", "person that")} {rest}?"
  expect (line, command.parse(line)) == (line, command.parse("{gist}?"))
}

test "the one who jilted Ken is the jilter" {
  expect answer_after(20, ["wait", "was Joyce the one who jilted Ken?"])
    == answer_after(20, ["wait", "did Joyce jilt Ken?"])
}

test "a verb's other senses aren't deeds, and nor is anything in a question about anger" {
  line = each(
    "tell me about Ken",
    "what about Ken's shop?",
    "what about Ken's kidnapping?",
    "catch me up on Ken",
    "why did the pub catch fire?",
    "why did Ken fall out with Bev?",
    "did they find out who started the fire?",
    "why did Ken leave the pub?",
    "why is Bev angry that Ken swindled her?",
    "who did it?",
  )

  expect command.parse(line) is :shout(:ask(Question { act: none, .. }))
}

// The same deed by the same people, once with each of its details.
fn with_each_detail(beat: Beat) -> List<Plot> {
  List.filled_by(script(beat).details.size, at => plot_of(beat, castings[0], at))
}

test "a detail picks out one of several like deeds" {
  beat = each(Beat.all)
  plots = with_each_detail(beat)
  for id, plot in plots {
    detail = script(beat).details[id]
    is_in_gist = script(beat).gist.contains("[detail]")
    line = "why {wording.gist(plot)}{if is_in_gist { "" } else { ", with {detail}" }}?"
    expect (line, subject_of(line, story_of_plots(plots))) == (line, :event(id))
  }
}

test "with no detail, it's the latest of several like deeds" {
  beat = each(Beat.all.filter(beat => not script(beat).gist.contains("[detail]")))
  plots = with_each_detail(beat)
  for line in questions_about(plots[0]) {
    for story in [story_of_plots(plots), story_of_plots(plots.reversed())] {
      expect (line, subject_of(line, story)) == (line, :event(plots.size - 1))
    }
  }
}

test "a detail that was never shown is forgiven" {
  story = story_of_plots([plot_of(:row, castings[0], 0)])
  expect subject_of("why did Bev throw a haddock at Ken?", story) == :event(0)
}

test "the barm cakes aren't mistaken for the wreath" {
  lines = answer_after(16, ["why did Meena throw a tray of barm cakes at Elsie?"])
  expect lines[lines.size - 2].cut_text("threw ").1 == "a tray of barm cakes at her."
}
