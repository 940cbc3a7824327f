# Reviews

## 2027-01-07, at 3fdb7c5
I read the code and played the built program.
- In 120 serials, after each of 40 waits, I asked who was behind each mystery on Gran's list.
- In 79 serials, I asked about 14 kinds of scene as they came on, in the screen's words, Gran's
  words and everyday ones.
- I tried odd seeds, scene numbers, capitals, emoji, and a closed standard input.
- Nothing crashed or hung in 600 evenings of 1,500 waits, or on 240,000 lines of random words. After
  20,000 waits, each of a dozen questions took under 30 ms.

I saw no unaired secret given away.

### Bugs, worst first
Each input is a seed for `--seed`, and then the lines to type.

**1. Gran names the culprit of another crime as the answer to an open mystery, with no warning.**
- Input: seed 115, `wait` five times, `any mysteries?`, `who kidnapped the tortoise?`
- Right answer: Bev's tortoise, and "They haven't shown who's behind it". Gran has just said
  "Remember how Bev's tortoise was held to ransom? That was scene 46." Rule 1 in NOTES.md has her
  tell only what leads to the thing asked about, or say that she's guessing.
- What it did: it told another storyline, ending "So Ken smuggled Meena's pet away in a shopping
  trolley." That pet was a show rabbit, which the answer doesn't say. So you take it that Ken has the
  tortoise.
- Also: seed 95, `wait` five times, `who kidnapped the Pekinese?` gets "Elsie kidnapped Audrey's
  pet", which was a whippet. `who kidnapped Meena's Pekinese?` gets the right answer.
- How often: `who kidnapped the <animal>?` of an open ransom got a solved kidnapping and no warning
  26 times in 373 if you knew the ransom's scene, and 627 times in 1,093 if it was only on her list.
  For the latter, try seed 8, `wait`, `any mysteries?`, `who kidnapped the whippet?`
- A fire can go the same way. With seed 51 and `wait` 31 times, she lists "Remember how Hassan had a
  fire at the knicker factory? That was scene 171." `who set fire to the knicker factory?` then gets
  "Ken crept out and set light to the knicker factory", an older fire. It should at least begin
  "That's not the one they're keeping us guessing about", as the answer to `did Ken set fire to the
  knicker factory?` does.

**2. Asking why a couple didn't get married denies the jilting that's on the screen.**
- Input: seed 20, `wait`, `why didn't they get married?` The scene is "Ken waits at the altar. Joyce
  is climbing out of the vestry window".
- Right answer: the jilting's recap, which `why didn't they marry?` gets. NOTES.md says that "why
  didn't Bev marry Ken?" is a jilting, and this is the same question with the same verb.
- What it did: "Gran: Not that they've shown." So did `why didn't Joyce and Ken marry?`, `why didn't
  Joyce and Ken get married?` and `why did Joyce not marry Ken?`, on all 15 jiltings that I tried.

**3. A scene can't be asked about as the screen spells it.**
- Input: seed 2, `what about Scene 12?`, or `tell me about Scene 12`, or `what was Scene 12?`
- Right answer: the recap of scene 12, which `what about scene 12?` and `Scene 12` get. Every scene
  is printed as "Scene 12:", and Gran herself says "ask me about scene 12".
- What it did: "Gran: You're thinking of the other channel. Shout for the cast." So does `what about
  Cinder Street?`

**4. An order to move the aerial ends the evening.**
- Input: any seed, `turn the aerial down`, or `turn it down a bit`.
- Right answer: "You what?", since the aerial only goes left and right. Only `quit` is given as the
  way to leave, and nothing is saved, so all that you've seen and been told is lost.
- What it did: "Gran: Mind the gutter. Same time tomorrow?", and the program ended.

**5. A bare guess at the victim isn't answered as NOTES.md says.** This one does little harm.
- Input: seed 2, `wait`, `did Elsie do it?` The scene is Elsie's fire.
- Right answer: by NOTES.md, this is a guess, and "every guess gets "Not that they've shown", even
  one that names the victim". `did Elsie set fire to the garage?` does get that.
- What it did: it recapped the fire, and said "They haven't shown who's behind it."

### For the owner to decide
README.md or NOTES.md allows each of these, but they can mislead a player.
- **Should a mystery on Gran's list count as one that you've heard of?** She only warns that an old
  crime isn't the open one if you saw or were told its scene. With seed 52, `wait` three times and
  `any mysteries?`, she lists "Norris had a fire at the chippy. That was scene 75." Then `did Gloria
  set fire to the chippy?` gets "Gloria crept out and set light to the chippy", an older fire, and
  sounds like a yes.
- **Should "Not that they've shown" own up to being a guess?** In words other than a reminder's,
  Gran flatly denies scenes that you've just watched. With seed 10 and `wait` three times, Meena is
  caught cheating "and leaves with Ken". `why did Meena leave with Ken?` and `why did they split up?`
  are both denied, though `why did they break up?` works. With seed 73 and one `wait`, so is `why did
  Ken get Hassan to sign the salon away?`, which is how Gran tells a swindle in full.
- **Should she warn when a verb has another sense?** With seed 5 and `wait` six times, Gloria blabs
  Norris's secret. `why did Gloria tell everybody?` gets Gloria confiding in Clive, with no warning.
- **Should a question that comes close to a known wording be refused?** With seed 2, `is Bev still
  married to Norris?` gets their wedding and "I wore a hat for it", though they've split up. `any
  mysteries left?` gets a guess about Elsie running off, and `what mysteries are still open?` gets
  the latest scene, with no warning.
- **Should she notice more strangers?** With seed 2, `why did bev marry rita?` gets Bev's wedding to
  Norris, and `who's Rita married to?` gets Ken's to Gloria, both with no warning.
- **Should a guess at the latest scene have a warning?** With seed 2, `why did Ken rob Bev?` gets the
  barm cakes, as if that were the answer.

## 2027-01-07, at f898ddb
This second review looked where the first didn't. The code is the same, so the first one's bugs
still stand, and aren't repeated here.
- In 200 serials, I asked about the scene on the screen with pronouns for two men or two women,
  about scenes with three people, and about anger after a quarrel had been made up.
- In 100 serials, as an addict, I asked about every scene that had aired in its reminder's words,
  put five ways. Of 99,000 questions, 350 got another scene. Those that I read fitted the question
  too, but for "who caught Bev with Norris?" and its like, where Norris may play any part.
- In 200 evenings of 150 waits, I followed who was gone. It was never more than three, and the
  longest absence that ended was 108 scenes.
- I tried a real terminal, Windows line endings, bytes that aren't text, a folder as standard input,
  a 5 MB line, and piping the program into itself. Nothing crashed or hung.

I saw no unaired secret given away.

### Bugs, worst first
Each input is a seed for `--seed`, and then the lines to type.

**1. Asked about two women or two men with a pronoun, Gran tells of the wrong couple, with no
warning.**
- Input: seed 94, `wait` five times, `why did she marry her?` or `why did she marry Joyce?` Audrey
  is kissing Joyce on the screen, and they were married once.
- Right answer: their wedding, which `why did they get married?` and `why did Audrey marry Joyce?`
  both get. NOTES.md has a pronoun mean somebody on the screen, and by rule 1 all that she tells
  leads to the deed asked about.
- What it did: it ended on "So Joyce married Frank in a thunderstorm". An earlier ticket called this
  very answer a fault, when the question said "they".
- Also: seed 25, `wait`, `why did she fall in love with her?`, at Joyce's wedding to Elsie, gets
  only "Meena and Joyce fell for each other". Seed 176, `wait`, `did he marry him?`, as Norris
  kisses Clive, gets Clive's wedding to Joyce, where `did they marry?` gets "Not that they've
  shown".
- How often: with such a couple on the screen, I asked with two pronouns about marrying, falling in
  love and splitting up. Of 267 questions, 71 got another couple.

**2. Once the letters are solved, "who is writing to Derek?" names the wrong person, or nobody.**
- Input: seed 1083, `wait`, `who is writing to Derek?`, `wait` twice, and the same question again.
  The first time, Gran takes it as Derek's nasty letters, and says "They haven't shown who's behind
  it". The second time, the flashback of Meena making those letters is on the screen.
- Right answer: Meena's letters. It's the same question about the same mystery, and now they have
  shown who's behind it.
- What it did: with no warning, it told an older storyline, ending "Audrey was alive all along, in a
  lighthouse, and sent Derek a little something." So you take it that Audrey wrote them.
- Also: the same lines with seed 473 and Norris get "Not that they've shown", with Elsie's flashback
  on the screen.
- How often: I asked `who was writing to <name>?` at 77 such flashbacks, and none got the letters.
  It was denied 62 times, and got somebody else 15 times, 14 of them with no warning.

**3. A blackmailer saw a crime that happened while they were gone.**
- Input: seed 52, `wait` three times, `scene 26`, `scene 28`, `scene 49`.
- Right answer: a blackmailer who was there. By rule 7, the serial makes sense, and nobody acts
  while they're gone.
- What it did: Audrey leaves for Leeds in scene 26, and is still there when Norris's chippy burns in
  scene 28. Of that fire, Gran says in scene 49's recap that "Audrey had seen Gloria at it".
- Also: with seed 48 and two waits, the cafe is burning on the screen, and `where is Norris?` gets
  "Norris has gone to an oil rig". Four waits later, he blackmails Frank over it, with photographs.
- How often: the blackmailer was gone at the time of 305 of 2,423 fires and kidnappings that led to
  blackmail.

**4. A plain "who is" question is taken for a stranger's name.**
- Input: seed 2, `wait`, `who is responsible?` The scene is Elsie's fire.
- Right answer: the fire, and that they haven't shown who's behind it, as `who is behind it?` gets.
  NOTES.md says that a stranger's name is only noticed if it has a capital, and this is no name at
  all.
- What it did: "Gran: You're thinking of the other channel. Shout for the cast." So do `who is
  guilty?`, `who is missing?` and `who's shouting?`

**5. Gran warns of an open mystery that has nothing to do with the question.** This does little
harm.
- Input: seed 121, `wait` four times, `why did Gloria blab Frank's secret?` That's on the screen.
- Right answer: just the recap, as `why did Gloria blab about Frank?` gets. The warning is for an
  old crime that could be taken for the open one, and blabbing is behind no mystery.
- What it did: the recap was right, but it began "That's not the one they're keeping us guessing
  about, mind."

**6. A quarrel that has blown over is denied if you have it the wrong way round.** This does little
harm too.
- Input: seed 15, `wait`, `why was Meena angry with Ken?` Ken is forgiving Meena on the screen.
- Right answer: by NOTES.md, if anger has blown over, or you have it the wrong way round, "she says
  so, and then explains the quarrel". Here it's both.
- What it did: "Gran: Not that they've shown." That was 52 of 210 such scenes.

### For the owner to decide
README.md or NOTES.md allows each of these, but they can mislead a player.
- **Should "upset" always mean a quarrel?** With seed 2 and one `wait`, Elsie stands in the ashes of
  her garage. `why is she upset?`, and even `why is Elsie upset about the fire?`, get her catching
  Clive with Joyce, with no warning. Asked of a mystery's victim on the screen, `why is she upset?`
  or `why is he upset?` got some other quarrel 290 times in 302, and was denied in the rest.
- **Should "double-cross" count as a word for anger?** With seed 19 and two waits, Norris swindles
  Clive. `why did Norris double-cross Clive?` gets "It's the other way round", as if Clive did it.
- **Should she say "They've made it up since" of two who have just fallen out again?** With seed 26
  and one `wait`, Hassan is refusing to pay Elsie back. `why is he angry with her?` gets that line
  and an old quarrel, and no word that it's now Elsie who is angry.
- **Should "why are Gloria and Ken fighting?" need them to be on opposite sides?** With seed 78 and
  one `wait`, it gets the two of them ganging up on Norris, with no warning.
- **Should a scene or a business that she can't make out mean the latest scene?** With seed 2 and
  one `wait`, `what about scene twelve?`, `what happened in 12?` and `what about the bookies?`, with
  no apostrophe, all get Elsie's fire at the garage, with no warning.
