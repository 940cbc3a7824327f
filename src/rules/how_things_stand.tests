// Rule 8: where people are, who they're with and who owns what. The answers are compared with the
// chart first, and some evenings are then spelled out.
import ../cast { Person, Place }
import ../roof { Roof, memory_on, story_on }
import ../testing/chart { Answer, Chart }
import ../testing/evening { OnRecord, cats_mother, evening, other_channel }

// A twin roof shouts the number of the chart's scene instead, and has to end up knowing the same.
fn expect_answer(edit roof: Roof, shout: Str, answer: Answer) {
  var twin = copy roof
  recap: List<Text> = if answer.number is some(number) {
    twin.respond("scene {number}")
  } else {
    []
  }

  expected = answer.sentences.map(sentence => "Gran: {sentence}.") + recap
  expect (shout, roof.respond(shout)) == (shout, expected)
  expect memory_on(roof) == memory_on(twin) and story_on(roof) == story_on(twin)
}

test "she says what the chart does, and explains its scene as if you'd shouted the number" {
  var roof = evening(each(0..6))
  for _ in 0..40 {
    chart = Chart.of(story_on(roof))
    for person in Person.all {
      expect_answer(edit roof, "where is {person.called}?", chart.where_is(person))
      expect_answer(edit roof, "who is {person.called} with?", chart.who_is_with(person))
    }

    for place in Place.all {
      expect_answer(edit roof, "who owns {place.called}?", chart.who_owns(place))
    }

    _ = roof.respond("wait")
  }
}

test "the whole street is the chart's, and takes no time and tells you nothing" {
  var record = OnRecord.new(each(0..6))
  for _ in 0..60 {
    story = copy story_on(record.roof)
    var expected: List<Text> = ["Gran: Here's how things stand."]
    for entry in Chart.of(story).whole_street() {
      expected.push(match entry.number {
        none => "- {entry.words}."
        some(number) if record.ledger.known.has(story.broadcast[number - 1]) =>
          "- {entry.words} (scene {number})."
        some(number) => "- {entry.words} (ask me about scene {number})."
      })
    }

    expect record.roof.respond("how do things stand?") == expected
    expect record.agrees() and story_on(record.roof) == story
    for shout in ["why?", "wait"] { _ = record.respond(shout) }
  }
}

test "he or she stands for a name just if who is he or she describes one person" {
  var roof = evening(each(0..3)), named = 0, refused = 0
  for _ in 0..30 {
    for pronoun in ["he", "she"] {
      for form in ["where is X?", "who is X with?"] {
        var twin = copy roof
        expected: List<Text> = if roof.respond("who is {pronoun}?") is [description] {
          named += 1
          twin.respond(form.replace("X", description.trim_prefix("Gran: ").cut(':').0))
        } else {
          refused += 1
          [cats_mother]
        }

        expect roof.respond(form.replace("X", pronoun)) == expected
      }
    }

    _ = roof.respond("wait")
  }

  expect named > 0 and refused > 0
}

test "he is Ken, until there are two men on the screen" {
  var roof = evening(2)
  expect roof.respond("where is she?") == ["Gran: Bev is in the street."]

  expect roof.respond("who is he with?") == [
    "Gran: Ken is married to Gloria.",
    "Gran: Ooh, you are behind.",
    "- To begin with, Hassan (lovely forearms) and Ken fell for each other behind the allotments, in front of everybody.",
    "- Then Ken was carrying on with Gloria, when Hassan thought he was at night school.",
    "- So Hassan found a receipt for two scampi in Ken's coat.",
    "- Next thing, Hassan caught Ken with Gloria (did a season on the cruise ships) in the airing cupboard, and those two went off together.",
    "- After that, Ken married Gloria on Christmas Day, and for once nobody burst in.",
    "Gran: I wore a hat for it.",
  ]

  _ = roof.respond("left")
  _ = roof.respond("left")
  expect roof.respond("who is he?")
    == ["Gran: Hassan: lovely forearms.", "Gran: Frank: used to be a wrestler."]

  expect roof.respond("is he single?") == [cats_mother]

  expect roof.respond("where is she?") == [
    "Gran: Elsie is back in the street.",
    "Gran: Right, listen.",
    "- To begin with, Norris (sucks mints) lent Elsie every penny he had, for an ostrich farm.",
    "- Then Elsie did a moonlight flit to Benidorm, and took Norris's money with her.",
    "- So Elsie came back, bold as brass, with a completely different face, and walked straight into Norris.",
    "Gran: They always come back.",
  ]
}

test "Elsie has run off, and Joyce is out of prison" {
  var roof = evening(2)
  expect roof.respond("where is Elsie?") == [
    "Gran: Elsie has gone to Benidorm.",
    "Gran: Right, listen.",
    "- To begin with, Norris (sucks mints) lent Elsie (the chapel organist) every penny he had, for an ostrich farm.",
    "- Then Elsie did a moonlight flit to Benidorm, and took Norris's money with her.",
    "Gran: Took the light bulbs too.",
  ]

  expect roof.respond("is Joyce still in prison?") == [
    "Gran: Joyce is back in the street.",
    "Gran: Ooh, you are behind.",
    "- To begin with, Joyce (reads tea leaves) took Gloria (did a season on the cruise ships) on as a partner at the salon, with the contract on a bus ticket.",
    "- Then Gloria got Joyce to sign the salon away, by passing the deeds off as a birthday card.",
    "- So Joyce crept out and set light to the salon with a box of firelighters, to get back at Gloria.",
    "- Next thing, Gloria watched the salon go up in flames, and saved nothing but the till.",
    "- After that, Gloria came across a dropped button, and worked out that Joyce was behind it.",
    "- And then Gloria went to the police, and Joyce was sent down for twelve years.",
    "- Then Joyce was let out on a technicality, and had spent every day inside thinking about Gloria.",
    "Gran: That went quick.",
  ]

  expect roof.respond("where's Joyce now?") == [
    "Gran: Joyce is back in the street.",
    "Gran: You know all this.",
    "- I told you how Gloria got Joyce sent to prison.",
    "- And as I told you, Joyce got out of prison and went looking for Gloria.",
  ]

  expect roof.respond("where is Rita?") == [other_channel]
}

test "Bev is dead until the flashback, then in hiding, and then back" {
  var roof = evening(5)
  expect roof.respond("is Bev alive?") == [
    "Gran: Bev has been given up for dead.",
    "Gran: Ooh, you are behind.",
    "- To begin with, Gloria (did a season on the cruise ships) lent Bev (all leopard print) every penny she had, for a new set of teeth.",
    "- Then Bev did a moonlight flit to Benidorm, and took Gloria's money with her.",
    "- So Bev came back, bold as brass, with a limp, and walked straight into Gloria.",
    "- Next thing, Gloria had it out with Bev in the street, and threw a tray of barm cakes at her.",
    "- After that, Bev stormed off from Gloria, vanished on the moors, and was given up for dead.",
    "Gran: They did a lovely buffet.",
  ]

  _ = roof.respond("wait")
  expect roof.respond("is Bev dead?") == [
    "Gran: Bev is alive, and in hiding.",
    "Gran: Right, listen.",
    "- I told you how Bev was given up for dead, after falling out with Gloria.",
    "- Then Bev's will left the chippy to Gloria, of all people, along with the dry rot.",
    "- So Bev was alive all along, in a caravan at Filey, and sent Gloria a little something.",
    "Gran: And after I sent a wreath.",
  ]

  _ = roof.respond("wait")
  _ = roof.respond("wait")
  _ = roof.respond("wait")
  expect roof.respond("where is Bev?") == [
    "Gran: Bev is back in the street.",
    "Gran: Right, listen.",
    "- I told you how Bev was alive, and writing to Gloria.",
    "- Then Gloria got an unsigned postcard of a gasworks, and had to sit down.",
    "- So Bev walked in from the dead, two stone lighter, and took the chippy back off Gloria.",
    "Gran: Your grandad never made the effort.",
  ]
}

test "Ken is in jail, and Audrey isn't" {
  var roof = evening(11)
  expect roof.respond("is Ken still in jail?") == [
    "Gran: Ken is in prison.",
    "Gran: Ooh, you are behind.",
    "- To begin with, Ken (the cardigan) took Audrey (her with the beehive) on as a partner at the bookie's, with the contract on the back of a hymn sheet.",
    "- Then Audrey got Ken to sign the bookie's away, by passing the deeds off as a sponsor form.",
    "- So Ken had it out with Audrey in the street, and threw a funeral wreath at her.",
    "- Next thing, Ken crept out and set light to the bookie's with a parish newsletter, to get back at Audrey.",
    "- After that, Audrey watched the bookie's go up in flames, and saved nothing but the budgie.",
    "- And then Audrey came across a muddy slipper, and worked out that Ken was behind it.",
    "- Then Audrey went to the police, and Ken was sent down for five years.",
    "Gran: I bet he won't serve a fortnight.",
  ]

  expect roof.respond("is Audrey in jail?") == ["Gran: Audrey is in the street."]

  expect roof.respond("why is Ken in prison?") == [
    "Gran: You know all this.",
    "- I told you how Audrey found Ken out.",
    "- And as I told you, Audrey got Ken sent to prison.",
  ]
}

test "Audrey's affair counts from its flashback until she's caught" {
  var roof = evening(10)
  expect roof.respond("is Audrey married?") == [
    "Gran: Audrey is married to Hassan.",
    "Gran: Right, listen.",
    "- To begin with, Hassan and Audrey (her with the beehive) fell for each other at a funeral, in front of everybody.",
    "- Then Hassan married Audrey on Christmas Day, and for once nobody burst in.",
    "Gran: I wore a hat for it.",
  ]

  expect roof.respond("who is Clive with?") == ["Gran: Clive isn't with anybody."]

  _ = roof.respond("wait")
  expect roof.respond("who is Clive with?") == [
    "Gran: Clive is carrying on with Audrey.",
    "Gran: You've only missed one thing.",
    "- I told you how Hassan married Audrey on Christmas Day.",
    "- Then Audrey was carrying on with Clive, when Hassan thought she was at night school.",
    "Gran: Clive: him with the pigeons.",
    "Gran: I knew from the way she ate a biscuit.",
  ]

  expect roof.respond("who is Audrey with?") == [
    "Gran: Audrey is married to Hassan.",
    "Gran: Audrey is carrying on with Clive.",
    "Gran: You know all this.",
    "- I told you how Hassan married Audrey on Christmas Day.",
    "- And as I told you, Audrey cheated on Hassan with Clive.",
  ]

  expect roof.respond("who is Hassan with?") == [
    "Gran: Hassan is married to Audrey.",
    "Gran: You know all this.",
    "- I told you how Hassan and Audrey fell in love at a funeral.",
    "- And as I told you, Hassan married Audrey on Christmas Day.",
  ]

  _ = roof.respond("wait")
  expect roof.respond("is Hassan still married?") == [
    "Gran: Hassan isn't with anybody.",
    "Gran: Right, listen.",
    "- I told you how Hassan married Audrey on Christmas Day.",
    "- I told you how Audrey cheated on Hassan with Clive.",
    "- So Hassan found a hotel key in Audrey's coat.",
    "- Next thing, Hassan caught Audrey with Clive in the airing cupboard, and those two went off together.",
    "Gran: I dropped a stitch.",
  ]

  expect roof.respond("who's Audrey with now?") == [
    "Gran: Audrey is courting Clive.",
    "Gran: You know all this.",
    "- I told you how Audrey cheated on Hassan with Clive.",
    "- I told you how Hassan found a hotel key on Audrey.",
    "- And as I told you, Hassan caught Audrey with Clive in the airing cupboard.",
  ]
}

test "a marriage outlasts a vanishing, but not the will" {
  var roof = evening(198)
  expect roof.respond("who is Gloria with?") == [
    "Gran: Gloria is married to Elsie.",
    "Gran: Elsie has been given up for dead.",
    "Gran: Ooh, you are behind.",
    "- To begin with, Frank (used to be a wrestler) and Elsie (the chapel organist) fell for each other at the bingo, in front of everybody.",
    "- Then Elsie was carrying on with Gloria, when Frank thought she was at night school.",
    "- So Frank found a hotel key in Elsie's coat.",
    "- Next thing, Frank caught Elsie with Gloria (did a season on the cruise ships) under the bandstand, and those two went off together.",
    "- After that, Elsie married Gloria in a thunderstorm, and for once nobody burst in.",
    "Gran: I wore a hat for it.",
  ]

  _ = roof.respond("wait")
  expect roof.respond("is Gloria single?") == [
    "Gran: Gloria isn't with anybody.",
    "Gran: Hook your leg round the chimney, love. This goes back a bit.",
    "- To begin with, Elsie pulled Norris (sucks mints) out of a collapsed marquee, and ruined a good coat doing it.",
    "- Then Norris came to trust Elsie, and let on that he ran over the vicar's tortoise.",
    "- So Elsie went and repeated what Norris had confided, out loud, at the karaoke.",
    "- Next thing, Norris crept out and set light to the pub with a parish newsletter, to get back at Elsie.",
    "- After that, Elsie watched the pub go up in flames, and saved nothing but the budgie.",
    "- And then Elsie came across a diary, and worked out that Norris was behind it.",
    "- Then Elsie went to the police, and Norris was sent down for twelve years.",
    "- I told you how Elsie married Gloria in a thunderstorm.",
    "- Meanwhile, Norris was let out for good behaviour, and had spent every day inside thinking about Elsie.",
    "- After that, Norris had it out with Elsie in the street, and threw a tray of barm cakes at her.",
    "- And then Elsie stormed off from Norris, vanished at the end of the pier, and was given up for dead.",
    "- Then Elsie's will turned up in a biscuit tin, and left the pub to her dear Gloria.",
    "Gran: Black suits her.",
  ]

  expect roof.respond("is Elsie married?") == [
    "Gran: Elsie isn't with anybody.",
    "Gran: Elsie has been given up for dead.",
    "Gran: You know all this.",
    "- I told you how Elsie married Gloria in a thunderstorm.",
    "- I told you how Elsie was given up for dead, after falling out with Norris.",
    "- And as I told you, Gloria inherited the pub from Elsie.",
  ]
}

test "who Bev is married to isn't the wedding of a marriage that's over" {
  var roof = evening(2)
  expect roof.respond("who is Bev married to?") == [
    "Gran: Bev isn't with anybody.",
    "Gran: Right, listen.",
    "- To begin with, Bev and Norris (sucks mints) fell for each other at the bingo, in front of everybody.",
    "- Then Bev married Norris during a power cut, and for once nobody burst in.",
    "- So Bev and Norris called it a day, and split the encyclopedias between them.",
    "Gran: No staying power, that generation.",
  ]

  expect roof.respond("who's Gloria married to now?") == [
    "Gran: Gloria is married to Ken.",
    "Gran: Ooh, you are behind.",
    "- To begin with, Hassan (lovely forearms) and Ken fell for each other behind the allotments, in front of everybody.",
    "- Then Ken was carrying on with Gloria, when Hassan thought he was at night school.",
    "- So Hassan found a receipt for two scampi in Ken's coat.",
    "- Next thing, Hassan caught Ken with Gloria (did a season on the cruise ships) in the airing cupboard, and those two went off together.",
    "- After that, Ken married Gloria on Christmas Day, and for once nobody burst in.",
    "Gran: I wore a hat for it.",
  ]
}

test "the garage gets an owner and a partner, and then changes hands" {
  var roof = evening(0)
  expect roof.respond("who owns the garage?") == ["Gran: They haven't shown who owns the garage."]

  _ = roof.respond("wait")
  expect roof.respond("who owns the garage?") == [
    "Gran: Audrey owns the garage.",
    "Gran: Elsie is a partner at the garage.",
    "Gran: There's no more to tell than this.",
    "- You saw how Audrey made Elsie a partner at the garage.",
  ]

  _ = roof.respond("wait")
  expect roof.respond("whose is the garage now?") == [
    "Gran: Elsie owns the garage.",
    "Gran: You've only missed one thing.",
    "- You saw how Audrey made Elsie a partner at the garage.",
    "- Then Elsie got Audrey to sign the garage away, by passing the deeds off as a petition.",
    "Gran: It's the eyes. Too close together.",
  ]
}

test "the whole street says which of its scenes you've been told" {
  var roof = evening(2, ["wait"])
  expect roof.respond("how do things stand?") == [
    "Gran: Here's how things stand.",
    "- Derek has been given up for dead (ask me about scene 61).",
    "- Ken has been given up for dead (ask me about scene 64).",
    "- Derek is courting Joyce (ask me about scene 56).",
    "- Gloria is married to Ken (ask me about scene 42).",
    "- Elsie owns the garage.",
    "- Frank owns the cafe (ask me about scene 49).",
    "- Gloria owns the salon (ask me about scene 15).",
  ]

  expect roof.respond("who owns the garage?") == ["Gran: Elsie owns the garage."]

  expect roof.respond("scene 64") == [
    "Gran: Right, listen.",
    "- To begin with, Ken pulled Bev out of the canal, and ruined a good coat doing it.",
    "- Then Bev came to trust Ken, and let on that she has been dipping into the roof fund.",
    "- So Ken went and repeated what Bev had confided, out loud, at the harvest supper.",
    "- You saw how Bev threw a tray of barm cakes at Ken.",
    "- After that, Ken stormed off from Bev, vanished on the moors, and was given up for dead.",
    "Gran: They did a lovely buffet.",
  ]

  expect roof.respond("how do things stand?") == [
    "Gran: Here's how things stand.",
    "- Derek has been given up for dead (ask me about scene 61).",
    "- Ken has been given up for dead (scene 64).",
    "- Derek is courting Joyce (ask me about scene 56).",
    "- Gloria is married to Ken (ask me about scene 42).",
    "- Elsie owns the garage.",
    "- Frank owns the cafe (ask me about scene 49).",
    "- Gloria owns the salon (ask me about scene 15).",
  ]
}

test "Clive is away, and still has a sweetheart and a lover" {
  var roof = evening(16, ["wait"])
  expect roof.respond("how do things stand?") == [
    "Gran: Here's how things stand.",
    "- Clive has gone to Torquay (ask me about scene 170).",
    "- Hassan is alive, and in hiding (ask me about scene 175).",
    "- Audrey is carrying on with Clive (ask me about scene 174).",
    "- Clive is courting Meena (ask me about scene 158).",
    "- Derek owns the bookie's (ask me about scene 149).",
    "- Frank owns the knicker factory.",
    "- Gloria owns the garage (ask me about scene 81).",
    "- Joyce owns the chippy (ask me about scene 139).",
    "- Norris owns the cafe (ask me about scene 128).",
  ]

  expect roof.respond("who owns the knicker factory?") == ["Gran: Frank owns the knicker factory."]

  expect roof.respond("who is Meena with?") == [
    "Gran: Meena is courting Clive.",
    "Gran: Clive has gone to Torquay.",
    "Gran: You've only missed one thing.",
    "- To begin with, Clive (him with the pigeons) and Meena (her on the motorbike) fell for each other at the bus stop, in front of everybody.",
    "Gran: I gave it a month.",
  ]
}
