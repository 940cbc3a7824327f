// The words for each beat. [A], [B] and [C] stand for a plot's who, whom and other, and [A:he],
// [A:him] and [A:his] for pronouns. [place] is its business, and [detail] is one of `details`.
//
// Gran's lines may only allude to a beat's own causes, since those are all that a recap has made
// sure that you know.
import ./cast { Pet }
import ./plot { Beat }

pub data Script {
  scenes: List<Text>,  // What's on the screen.
  telling: Text,       // How Gran tells it in full.
  gist: Text,          // A clause for a reminder, or for a headline, where it's news.
  opinion: Text,
  details: List<Text>,
}

pub fn script(beat: Beat) -> Script {
  match beat {
    :romance => Script {
      scenes: [
        `[A] kisses [B] [detail]. "We shouldn't," says [B], and does it again.`,
        `[A] and [B] reach for the same dropped glove [detail]. Neither lets go.`,
      ],
      telling: "[A] and [B] fell for each other [detail], in front of everybody.",
      gist: "[A] and [B] fell in love [detail]",
      opinion: "I gave it a month.",
      details: [
        "at the bus stop",
        "in a stuck lift",
        "at the bingo",
        "behind the allotments",
        "at a funeral",
      ],
    }
    :rescue => Script {
      scenes: [
        `[A] drags [B] out of [detail]. "I owe you my life," coughs [B].`,
        `A cry for help from [detail]. It's [B]! [A] is already taking [A:his] coat off.`,
      ],
      telling: "[A] pulled [B] out of [detail], and ruined a good coat doing it.",
      gist: "[A] pulled [B] out of [detail]",
      opinion: "The council should put a sign up.",
      details: [
        "the canal",
        "a sinking pedalo",
        "a collapsed marquee",
        "a runaway milk float",
        "the old mine shaft",
      ],
    }
    :partnership => Script {
      scenes: [
        `[A] hands [B] a key to [place]. "Partners," [A:he] says. They sign [detail].`,
        `"Half of [place], [B], and no lawyers." [A] writes it all down on [detail].`,
      ],
      telling: "[A] took [B] on as a partner at [place], with the contract on [detail].",
      gist: "[A] made [B] a partner at [place]",
      opinion: "Always get a solicitor.",
      details: ["a beer mat", "a bus ticket", "the back of a hymn sheet"],
    }
    :loan => Script {
      scenes: [
        `[A] slides [A:his] life savings across the table. "It's only for [detail]," says [B].`,
        `[B] needs money for [detail]. [A] sighs, and unstitches the mattress.`,
      ],
      telling: "[A] lent [B] every penny [A:he] had, for [detail].",
      gist: "[A] lent [B] the money for [detail]",
      opinion: "Neither a borrower nor a lender be.",
      details: [
        "a greyhound", "an ostrich farm", "a new set of teeth", "a burger van", "a timeshare",
      ],
    }
    :snub => Script {
      scenes: [
        `[A] calls [B] "common" [detail]. The microphone is still on.`,
        `[A] does [A:his] impression of [B] [detail]. [B] is standing right behind [A:him].`,
      ],
      telling: "[A] showed [B] up [detail], with the whole street listening.",
      gist: "[A] showed [B] up [detail]",
      opinion: "Mind you, [A:he] had a point.",
      details: [
        "at the flower show",
        "at the darts final",
        "at the christening",
        "at the beetle drive",
        "at the carol service",
      ],
    }
    :wedding => Script {
      scenes: [
        `[A] marries [B] [detail]. The vicar waits a long time for objections.`,
        `"I do," says [A], [detail]. "Go on, then," says [B].`,
      ],
      telling: "[A] married [B] [detail], and for once nobody burst in.",
      gist: "[A] married [B] [detail]",
      opinion: "I wore a hat for it.",
      details: ["in a thunderstorm", "during a power cut", "on Christmas Day"],
    }
    :parting => Script {
      scenes: [
        `[A] and [B] agree that it's over. They divide up [detail].`,
        `"We've nothing left to say, [B]." [A] goes, and takes half of [detail].`,
      ],
      telling: "[A] and [B] called it a day, and split [detail] between them.",
      gist: "[A] and [B] split up",
      opinion: "No staying power, that generation.",
      details: ["the teaspoons", "the encyclopedias", "the garden gnomes"],
    }
    :devotion => Script {
      scenes: [
        `"I've thought of nothing else since you saved me." [A] hands [B] [detail]. They kiss.`,
        `[A] is on [B]'s step at midnight with [detail]. "My hero." The door closes behind them.`,
      ],
      telling: "[A] went round to thank [B] with [detail], and they started courting.",
      gist: "[A] won [B]'s heart with [detail]",
      opinion: "A card would have done.",
      details: ["a hotpot", "a dozen carnations", "a poem"],
    }
    :confidence => Script {
      scenes: [
        `"You're the only one I trust, [B]." [A] admits that [A:he] [detail].`,
        `[A] draws the curtains, swears [B] to silence, and whispers that [A:he] [detail].`,
      ],
      telling: "[A] came to trust [B], and let on that [A:he] [detail].",
      gist: "[A] told [B] that [A:he] [detail]",
      opinion: "Some things you take to the grave.",
      details: [
        "buys [A:his] prize marrows",
        "does a nightclub act in Rhyl",
        "ran over the vicar's tortoise",
        "never passed [A:his] driving test",
        "has been dipping into the roof fund",
      ],
    }
    :row => Script {
      scenes: [
        `"You know what you did, [B]!" [A] lets fly with [detail].`,
        `[A] walks up to [B] with [detail]. "This street's not big enough." [B] ducks too late.`,
      ],
      telling: "[A] had it out with [B] in the street, and threw [detail] at [B:him].",
      gist: "[A] threw [detail] at [B]",
      opinion: "Lovely aim.",
      details: [
        "a trifle",
        "a pint of mild",
        "a wet haddock",
        "a tray of barm cakes",
        "a funeral wreath",
      ],
    }
    :reconciliation => Script {
      scenes: [
        `[A] and [B] are stuck [detail] all night. "Life's too short," says [A]. They hug.`,
        `[A] finds [B] crying [detail], and after a long look, holds out a hanky. All is forgiven.`,
      ],
      telling: "[A] forgave [B], after a long heart-to-heart [detail].",
      gist: "[A] forgave [B] [detail]",
      opinion: "I wouldn't have.",
      details: [
        "in the cellar",
        "on the big wheel",
        "in Casualty",
        "in a snowed-in minibus",
        "in the cold store",
      ],
    }
    :jilting => Script {
      scenes: [
        `[B] waits at the altar. [A] is climbing out of the vestry window, into [detail].`,
        `"I can't, [B]." [A] drops the ring in the font, and gets away in [detail].`,
      ],
      telling: "[A] left [B] standing at the altar, and made off in [detail].",
      gist: "[A] jilted [B]",
      opinion: "And all that ham went to waste.",
      details: ["a taxi", "an ice cream van", "a hearse"],
    }
    :gossip => Script {
      scenes: [
        `[A] taps a glass [detail]. "You'll never guess what [B] told me." [B] goes white.`,
        `"I shouldn't repeat this," says [A] [detail], and repeats every word that [B] confided.`,
      ],
      telling: "[A] went and repeated what [B] had confided, out loud, [detail].",
      gist: "[A] blabbed about [B] [detail]",
      opinion: "Mouth like the Mersey Tunnel.",
      details: ["at the quiz night", "at the harvest supper", "at the karaoke"],
    }
    :swindle => Script {
      scenes: [
        `[B]'s key won't turn at [place]. "That wasn't [detail] you signed," calls [A].`,
        `[A] has [A:his] feet on the desk at [place]. "Mine now, [B]. You thought it was [detail]."`,
      ],
      telling: "[A] got [B] to sign [place] away, by passing the deeds off as [detail].",
      gist: "[A] swindled [B] out of [place]",
      opinion: "It's the eyes. Too close together.",
      details: ["a birthday card", "a sponsor form", "a petition"],
    }
    :denial => Script {
      scenes: [
        `[B] asks for [B:his] savings back. "What savings?" says [A], from behind [detail].`,
        `"I took it as a gift, [B]." [A] goes back to admiring [detail].`,
      ],
      telling: "[A] swore blind there'd never been a loan, and let [B] see [A:him] buy [detail].",
      gist: "[A] wouldn't pay [B] back",
      opinion: "Brass neck.",
      details: ["a new fur coat", "a speedboat", "a cocktail cabinet"],
    }
    :affair => Script {
      scenes: [
        `Flashback. [A] tells [B] that [A:he]'s at [detail], and slips in at [C]'s back door.`,
        `Flashback. "[B] thinks I'm at [detail]," murmurs [A]. [C] turns off the lamp.`,
      ],
      telling: "[A] was carrying on with [C], when [B] thought [A:he] was at [detail].",
      gist: "[A] cheated on [B] with [C]",
      opinion: "I knew from the way [A:he] ate a biscuit.",
      details: ["night school", "choir practice", "the chiropodist's"],
    }
    :suspicion => Script {
      scenes: [
        `[A] goes through [B]'s pockets, and finds [detail]. The drums come in.`,
        `"What's this, [B]?" [A] holds up [detail]. [B] has never seen it before.`,
      ],
      telling: "[A] found [detail] in [B]'s coat.",
      gist: "[A] found [detail] on [B]",
      opinion: "Always check the pockets.",
      details: ["a hotel key", "a receipt for two scampi", "half a locket"],
    }
    :caught => Script {
      scenes: [
        `[B] finds [A] and [C] together [detail]. "I can explain," says [A], and leaves with [C].`,
        `[A] and [C] are [detail] when the torch beam finds them. "Keep [A:him]," says [B].`,
      ],
      telling: "[B] caught [A] with [C] [detail], and those two went off together.",
      gist: "[B] caught [A] with [C] [detail]",
      opinion: "I dropped a stitch.",
      details: ["in the airing cupboard", "in a lay-by", "under the bandstand"],
    }
    :arson => Script {
      scenes: [
        `Flashback. A gloved hand lights [detail] behind [place]. It's [A]. "Sleep tight, [B]."`,
        `Flashback. "This is for you, [B]." [A] posts [detail], alight, into [place].`,
      ],
      telling: "[A] crept out and set light to [place] with [detail], to get back at [B].",
      gist: "[A] set fire to [place] to spite [B]",
      opinion: "It's always the quiet ones.",
      details: ["a parish newsletter", "a box of firelighters", "an oily rag"],
    }
    :fire => Script {
      scenes: [
        `Flames pour out of [place]. [A] saves only [detail]. Somebody watches from the ginnel.`,
        `[A] stands in the ashes of [place], holding [detail]. "No accident," says the fireman.`,
      ],
      telling: "[A] watched [place] go up in flames, and saved nothing but [detail].",
      gist: "[A] had a fire at [place]",
      opinion: "It'll be open again by Thursday.",
      details: ["the budgie", "the till", "a jar of pickled eggs"],
    }
    :poison_pen => Script {
      scenes: [
        `Flashback. [A] hums as [A:he] snips letters out of [detail]. They spell "[B]".`,
        `Flashback. Scissors, glue, [detail]. "Dear [B]," it begins. The camera rises to [A].`,
      ],
      telling: "[A] took to sending [B] poison-pen letters, cut out of [detail].",
      gist: "[A] sent [B] poison-pen letters",
      opinion: "It was the spelling that told me.",
      details: ["a seed catalogue", "a knitting pattern", "the racing pages"],
    }
    :letters => Script {
      scenes: [
        `[A] opens an unsigned letter. It says [detail]. A curtain twitches.`,
        `Another envelope on [A]'s mat, with no stamp. Inside, in cut-out capitals: [detail].`,
      ],
      telling: "[A] started getting unsigned letters that said [detail].",
      gist: "[A] got some nasty letters",
      opinion: "At least somebody still writes.",
      details: ["I KNOW ABOUT MORECAMBE", "YOUR NETS ARE FILTHY", "NOT LONG NOW"],
    }
    :unmasking => Script {
      scenes: [
        `[A] lays [detail] on the table. "It was you, [B]. All along." [B] stops smiling.`,
        `[A] looks at [detail], then at [B], then at the camera. "You!"`,
      ],
      telling: "[A] came across [detail], and worked out that [B] was behind it.",
      gist: "[A] found [B] out",
      opinion: "I'd been shouting it at the set for weeks.",
      details: ["a dropped button", "a diary", "a muddy slipper", "a holiday snap"],
    }
    :blackmail => Script {
      scenes: [
        `"I know what you did, [B]." [A] names [A:his] price: [detail].`,
        `[A] fans some photographs out in front of [B]. "Shall we say [detail]?"`,
      ],
      telling: "[A] had found out what [B] did, and wanted [detail] to keep quiet.",
      gist: "[A] blackmailed [B]",
      opinion: "I'd have asked for more.",
      details: ["fifty pounds a week", "the good allotment", "a conservatory"],
    }
    :absconding => Script {
      scenes: [
        `[A] boards the night coach to [detail], with [B]'s savings in a carrier bag.`,
        `[B] hammers on [A]'s door. The house is bare, but for a brochure about [detail].`,
      ],
      telling: "[A] did a moonlight flit to [detail], and took [B]'s money with [A:him].",
      gist: "[A] ran off to [detail] with [B]'s money",
      opinion: "Took the light bulbs too.",
      details: ["Benidorm", "Torquay", "the Isle of Man"],
    }
    :exile => Script {
      scenes: [
        `"You win, [B]." [A] takes a taxi to [detail], and gazes out of the back window.`,
        `[A] leaves for [detail] with one suitcase. [B] watches from a doorway, eating an apple.`,
      ],
      telling: "[A] couldn't stand any more of [B], and left for [detail] for ever.",
      gist: "[B] drove [A] away to [detail]",
      opinion: "Doing panto, I heard.",
      details: ["Canada", "an oil rig", "a cousin's in Leeds", "a religious retreat", "Portugal"],
    }
    :arrest => Script {
      scenes: [
        `[B] points across the courtroom. [A] gets [detail], and is taken down.`,
        `The judge makes it [detail]. [A] mouths something at [B] from the dock.`,
      ],
      telling: "[B] went to the police, and [A] was sent down for [detail].",
      gist: "[B] got [A] sent to prison",
      opinion: "I bet [A:he] won't serve a fortnight.",
      details: ["five years", "seven years", "twelve years"],
    }
    :homecoming => Script {
      scenes: [
        `A taxi draws up. Out steps [A], with [detail]. [B] drops a bottle of milk.`,
        `"Hello, [B]. Miss me?" It's [A], in the doorway, with [detail].`,
      ],
      telling: "[A] came back, bold as brass, with [detail], and walked straight into [B].",
      gist: "[A] came back and faced [B]",
      opinion: "They always come back.",
      details: ["a suntan", "a completely different face", "a small dog", "an accent", "a limp"],
    }
    :release => Script {
      scenes: [
        `The prison gate shuts behind [A], who's out [detail]. "Now then, [B]."`,
        `[B] answers the door. It's [A], let out [detail], and not smiling.`,
      ],
      telling: "[A] was let out [detail], and had spent every day inside thinking about [B].",
      gist: "[A] got out of prison and went looking for [B]",
      opinion: "That went quick.",
      details: ["on a technicality", "for good behaviour", "by a clerical error"],
    }
    :visiting => Script {
      scenes: [
        `[A] plumps a pillow for [B]'s rich [detail]. "Family never visit, do they?"`,
        `[A] calls on [B]'s rich [detail] with grapes, and has a good look at the silver.`,
      ],
      telling: "[A] started taking soup round to [B]'s rich [detail], who had a cough.",
      gist: "[A] made a fuss of [B]'s rich [detail]",
      opinion: "Nobody likes making soup that much.",
      details: ["great-aunt", "uncle", "godmother", "second cousin", "old nanny"],
    }
    :legacy => Script {
      scenes: [
        `The solicitor reads on. "My fortune to [A], who visited. To [B], [detail]."`,
        `"Everything? To [A]?" [B] leaves the reading of the will with [detail].`,
      ],
      telling: "the old dear died and left [A] the lot, and all [B] got was [detail].",
      gist: "[A] inherited the fortune, and [B] got [detail]",
      opinion: "Where there's a will, there's a relative.",
      details: ["a stuffed owl", "a rude parrot", "the commode"],
    }
    :vanishing => Script {
      scenes: [
        `"You'll be sorry, [B]." [A] storms off. By dawn there's only [A:his] hat, [detail].`,
        `A policeman shows [B] a shoe, found [detail]. It's [A]'s. "Had you quarrelled?"`,
      ],
      telling: "[A] stormed off from [B], vanished [detail], and was given up for dead.",
      gist: "[A] was given up for dead, after falling out with [B]",
      opinion: "They did a lovely buffet.",
      details: ["at the end of the pier", "on the moors", "by the weir"],
    }
    :bequest => Script {
      scenes: [
        `[B]'s will turns up in [detail]. "I leave [place] to [A], who was good to me."`,
        `[A], in black, finds [B]'s will in [detail]. It leaves [A:him] [place].`,
      ],
      telling: "[B]'s will turned up in [detail], and left [place] to [B:his] dear [A].",
      gist: "[A] inherited [place] from [B]",
      opinion: "Black suits [A:him].",
      details: ["the bread bin", "a biscuit tin", "the piano stool"],
    }
    :spiteful_will => Script {
      scenes: [
        `[B]'s will is read. "To [A] I leave [place], and [detail]. I hope it chokes you."`,
        `"Me? [B] hated me!" But [A] has been left [place], along with [detail].`,
      ],
      telling: "[B]'s will left [place] to [A], of all people, along with [detail].",
      gist: "[A] inherited [place] from [B], out of spite",
      opinion: "I'm doing the same with this roof.",
      details: ["the dry rot", "nine years of tax", "the mice"],
    }
    :survival => Script {
      scenes: [
        `Flashback. In [detail], someone reads that [B] has inherited, and reaches for a pen. It's [A]!`,
        `Flashback. [A] is alive, in [detail], and licking a stamp. "Enjoy it while you can, [B]."`,
      ],
      telling: "[A] was alive all along, in [detail], and sent [B] a little something.",
      gist: "[A] was alive, and writing to [B]",
      opinion: "And after I sent a wreath.",
      details: ["a caravan at Filey", "a lighthouse", "a Belgian hospital"],
    }
    :message => Script {
      scenes: [
        `[A] turns over a postcard of [detail]. It says only KEEP IT WARM FOR ME.`,
        `A postcard of [detail] falls from [A]'s hand. No name. Just SEE YOU SOON.`,
      ],
      telling: "[A] got an unsigned postcard of [detail], and had to sit down.",
      gist: "[A] got an unsigned postcard of [detail]",
      opinion: "Second-class stamp, too.",
      details: ["a donkey", "a gasworks", "a floral clock"],
    }
    :resurrection => Script {
      scenes: [
        `The door of [place] opens. It's [A], alive, [detail]. "You're in my chair, [B]."`,
        `[B] screams. [A] is back from the dead, [detail], and wants the keys to [place].`,
      ],
      telling: "[A] walked in from the dead, [detail], and took [place] back off [B].",
      gist: "[A] came back from the dead and took [place] off [B]",
      opinion: "Your grandad never made the effort.",
      details: ["in an eyepatch", "soaking wet", "two stone lighter"],
    }
    :kidnapping => Script {
      scenes: [
        `Flashback. [A] zips [B]'s pride and joy into [detail], and strolls off whistling.`,
        `Flashback. Something scratches inside [detail]. "[B] will miss you," says [A].`,
      ],
      telling: "[A] smuggled [B]'s pet away in [detail].",
      gist: "[A] kidnapped [B]'s pet",
      opinion: "It had put weight on, if anything.",
      details: ["a bowling bag", "a shopping trolley", "a tuba case"],
    }
    :ransom => Script {
      scenes: [
        `[A] calls and calls for [A:his] [detail]. On the step lies a ransom note.`,
        `The phone rings. "We have your [detail]," says a muffled voice. [A] slides down the wall.`,
      ],
      telling: "[A]'s [detail] disappeared, and somebody wanted a ransom.",
      gist: "[A]'s [detail] was held to ransom",
      opinion: "Best actor in it, that animal.",
      details: Pet.all.map(pet => Text(pet.called)),
    }
    :ruination => Script {
      scenes: [
        `[A] rings [detail] about [B], and gives [A:his] own name. "Spell it right."`,
        `There are two men from [detail] on [B]'s step. Across the road, [A] raises a teacup.`,
      ],
      telling: "[A] reported [B] to [detail], and didn't care who knew.",
      gist: "[A] shopped [B] to [detail]",
      opinion: "Nobody likes a grass.",
      details: ["the tax office", "the TV licence people", "the health inspector"],
    }
    :conspiracy => Script {
      scenes: [
        `[A] meets [C] [detail]. "You hate [B]. I hate [B]." They shake on it.`,
        `Two heads bend close [detail]. "[B] has it coming," says [A]. [C] nods.`,
      ],
      telling: "[A] and [C] met [detail], and found that they'd both had enough of [B].",
      gist: "[A] and [C] ganged up on [B]",
      opinion: "You could see them from the street.",
      details: ["in the snug", "on the multi-storey roof", "behind the bins"],
    }
    :framing => Script {
      scenes: [
        `Everyone stares as [detail] falls out of [B]'s bag. [A] winks at [C].`,
        `[A] keeps watch while [C] plants [detail] on [B]. "Stop, thief!" they cry.`,
      ],
      telling: "[A] and [C] planted [detail] on [B], and cried thief.",
      gist: "[A] and [C] framed [B]",
      opinion: "As if [B] had the brains.",
      details: ["the Christmas club money", "the mayor's chain", "the darts trophy"],
    }
  }
}
