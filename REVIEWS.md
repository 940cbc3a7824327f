# Reviews

## 2027-01-07, at 3fdb7c5
I read the code and played the built program.
- In 120 serials, after each of 40 waits, I asked who was behind each mystery on Gran's list.
- In 79 serials, I asked about 14 kinds of scene as they came on, in the screen's words, Gran's
  words and everyday ones.
- I tried odd seeds, scene numbers, capitals, emoji, and a closed standard input.
- Nothing crashed or hung in 600 evenings of 1,500 waits, or on 240,000 lines of random words. After
  20,000 waits, each of a dozen questions took under 30 ms.

I saw no unaired secret given away.

### Bugs, worst first
Each input is a seed for `--seed`, and then the lines to type.

**1. Gran names the culprit of another crime as the answer to an open mystery, with no warning.**
- Input: seed 115, `wait` five times, `any mysteries?`, `who kidnapped the tortoise?`
- Right answer: Bev's tortoise, and "They haven't shown who's behind it". Gran has just said
  "Remember how Bev's tortoise was held to ransom? That was scene 46." Rule 1 in NOTES.md has her
  tell only what leads to the thing asked about, or say that she's guessing.
- What it did: it told another storyline, ending "So Ken smuggled Meena's pet away in a shopping
  trolley." That pet was a show rabbit, which the answer doesn't say. So you take it that Ken has the
  tortoise.
- Also: seed 95, `wait` five times, `who kidnapped the Pekinese?` gets "Elsie kidnapped Audrey's
  pet", which was a whippet. `who kidnapped Meena's Pekinese?` gets the right answer.
- How often: `who kidnapped the <animal>?` of an open ransom got a solved kidnapping and no warning
  26 times in 373 if you knew the ransom's scene, and 627 times in 1,093 if it was only on her list.
  For the latter, try seed 8, `wait`, `any mysteries?`, `who kidnapped the whippet?`
- A fire can go the same way. With seed 51 and `wait` 31 times, she lists "Remember how Hassan had a
  fire at the knicker factory? That was scene 171." `who set fire to the knicker factory?` then gets
  "Ken crept out and set light to the knicker factory", an older fire. It should at least begin
  "That's not the one they're keeping us guessing about", as the answer to `did Ken set fire to the
  knicker factory?` does.

**2. Asking why a couple didn't get married denies the jilting that's on the screen.**
- Input: seed 20, `wait`, `why didn't they get married?` The scene is "Ken waits at the altar. Joyce
  is climbing out of the vestry window".
- Right answer: the jilting's recap, which `why didn't they marry?` gets. NOTES.md says that "why
  didn't Bev marry Ken?" is a jilting, and this is the same question with the same verb.
- What it did: "Gran: Not that they've shown." So did `why didn't Joyce and Ken marry?`, `why didn't
  Joyce and Ken get married?` and `why did Joyce not marry Ken?`, on all 15 jiltings that I tried.

**3. A scene can't be asked about as the screen spells it.**
- Input: seed 2, `what about Scene 12?`, or `tell me about Scene 12`, or `what was Scene 12?`
- Right answer: the recap of scene 12, which `what about scene 12?` and `Scene 12` get. Every scene
  is printed as "Scene 12:", and Gran herself says "ask me about scene 12".
- What it did: "Gran: You're thinking of the other channel. Shout for the cast." So does `what about
  Cinder Street?`

**4. An order to move the aerial ends the evening.**
- Input: any seed, `turn the aerial down`, or `turn it down a bit`.
- Right answer: "You what?", since the aerial only goes left and right. Only `quit` is given as the
  way to leave, and nothing is saved, so all that you've seen and been told is lost.
- What it did: "Gran: Mind the gutter. Same time tomorrow?", and the program ended.

**5. A bare guess at the victim isn't answered as NOTES.md says.** This one does little harm.
- Input: seed 2, `wait`, `did Elsie do it?` The scene is Elsie's fire.
- Right answer: by NOTES.md, this is a guess, and "every guess gets "Not that they've shown", even
  one that names the victim". `did Elsie set fire to the garage?` does get that.
- What it did: it recapped the fire, and said "They haven't shown who's behind it."

### For the owner to decide
README.md or NOTES.md allows each of these, but they can mislead a player.
- **Should a mystery on Gran's list count as one that you've heard of?** She only warns that an old
  crime isn't the open one if you saw or were told its scene. With seed 52, `wait` three times and
  `any mysteries?`, she lists "Norris had a fire at the chippy. That was scene 75." Then `did Gloria
  set fire to the chippy?` gets "Gloria crept out and set light to the chippy", an older fire, and
  sounds like a yes.
- **Should "Not that they've shown" own up to being a guess?** In words other than a reminder's,
  Gran flatly denies scenes that you've just watched. With seed 10 and `wait` three times, Meena is
  caught cheating "and leaves with Ken". `why did Meena leave with Ken?` and `why did they split up?`
  are both denied, though `why did they break up?` works. With seed 73 and one `wait`, so is `why did
  Ken get Hassan to sign the salon away?`, which is how Gran tells a swindle in full.
- **Should she warn when a verb has another sense?** With seed 5 and `wait` six times, Gloria blabs
  Norris's secret. `why did Gloria tell everybody?` gets Gloria confiding in Clive, with no warning.
- **Should a question that comes close to a known wording be refused?** With seed 2, `is Bev still
  married to Norris?` gets their wedding and "I wore a hat for it", though they've split up. `any
  mysteries left?` gets a guess about Elsie running off, and `what mysteries are still open?` gets
  the latest scene, with no warning.
- **Should she notice more strangers?** With seed 2, `why did bev marry rita?` gets Bev's wedding to
  Norris, and `who's Rita married to?` gets Ken's to Gloria, both with no warning.
- **Should a guess at the latest scene have a warning?** With seed 2, `why did Ken rob Bev?` gets the
  barm cakes, as if that were the answer.
