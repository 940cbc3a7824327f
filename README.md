# What Did I Miss

You're on the roof turning Gran's aerial, and catch only scattered scenes of Cinder Street, a soap
opera that's invented as it goes and never ends. Shout down a question, and she traces the causes,
skips what you know and tells you the rest.

    stet build
    tmp/main --seed 2    # leave the seed out for a new serial

```text
Scene 59: Bev walks up to Ken with a tray of barm cakes. "This street's not
  big enough." Ken ducks too late.

why is she angry with him?
Gran: Right, listen.
- To begin with, Ken pulled Bev out of the canal, and ruined a good coat doing
  it.
- Then Bev came to trust Ken, and let on that she has been dipping into the
  roof fund.
- So Ken went and repeated what Bev had confided, out loud, at the harvest
  supper.
- And you saw the upshot: Bev threw a tray of barm cakes at Ken.
Gran: Lovely aim.
```

| Type | To |
|-|-|
| `left`, `right` | turn the aerial a notch. The better the picture, the fewer scenes you miss |
| `wait`, or an empty line | hold it still until you catch another scene |
| `why?`, `what did I miss?` | have the latest scene explained |
| `what else?` | hear about the last scene that you missed |
| `why is she angry with him?`, `why did Ken leave?`, `who did it?`, `what about the pub?` | ask about a person, a business or a kind of event |
| `why did Bev throw barm cakes at Ken?`, `who swindled Meena?` | ask about a deed |
| `did Norris do it?` | guess at a mystery |
| `scene 12` | ask about a scene by its number |
| `where is Ken?`, `is Ken dead?`, `is Ken alive?`, `is Ken in prison?`, `is Ken in jail?` | hear where somebody is now |
| `who is Ken with?`, `who is Ken married to?`, `is Ken married?`, `is Ken single?` | hear who somebody is with now |
| `who owns the pub?`, `whose is the pub?` | hear who owns a business now, and any partner |
| `how do things stand?` | have all that listed for the whole street |
| `any mysteries?`, or any line with `mysteries` in it | hear which mysteries are still open |
| `who is Bev?`, `who is he?`, `who is that?`, `cast` | see who's who |
| `help` | see the commands |
| `quit`, `q`, `exit`, `bye`, `climb down` | end the evening |

Gran knows each deed by the verb of her own reminder of it, in its usual forms: throw, swindle,
blab, show up, run off, pay back and so on. She also knows "leave the cafe to" as a will, and going
to prison, or being in it, as being sent there. Whoever comes before the verb did it, and if no such
scene has aired, she says so. She doesn't know other words for the same thing. Where a question has
no deed that she knows, as in "why did Frank rob Ken?", she guesses from the names and a few key
words.

In a question about a deed or anger, "she" and "her" are two women, and so are "she" and "Joyce". If
you name one of the five pets, as in "who kidnapped the tortoise?", you only hear about that animal.

**Her guesses are often wrong:** for "insult" and "rob", about seven times in ten. So if a question
names no deed that she knows, isn't about anger, and gets a scene other than the latest, she begins:

    Gran: I think I know the one you mean. If not, shout its scene number.

She leaves that out if she opens with "That's not the one they're keeping us guessing about", and
`what else?` and scene numbers never get it. A guess that lands on the latest scene has no warning,
though it may be wrong too.

Gran says how things stand from all that has aired, even if you missed it, and then explains the
scene that made it so. The whole street's list just gives the scenes' numbers. Ask in the table's
words, though you may add "now" or "still", shorten "is" to "'s", and say "he" or "she" if that can
only mean one person. Anything else, such as "where did Ken go?", is a question about a scene.

A mystery is open until its flashback has aired, even if you missed that. Gran lists the open ones
oldest first, and only asks you to remember those that you saw or were told. The list isn't a recap,
so shout a scene's number to be told it. You've *heard of* a mystery if you saw it, were told it or
had it listed. Ask who did a deed, and you get the newest open one that fits, ahead of any solved
crime.

    Gran: They're keeping us guessing.
    - Derek got an unsigned postcard of a donkey. That was scene 78.
    - Remember how Frank had a fire at the pub? That was scene 83.

## What's proved
These hold for every story and whatever you know, unless the program crashes or hangs. Two things are
only tested for all of them:
- That Gran understands your words. If she takes them for another deed, she may explain the wrong
  scene, or deny one that you've just watched. REVIEWS.md has examples.
- That she then gives the kind of answer that you asked for, and all of it.

**What a question is about:**
- The scene that Gran picks has aired. If she goes by a business that you named, it's at that one.
- If you named a deed, it's a scene of that deed, done by and to the people that you named. If you
  didn't say who did it, it may instead be an open mystery of that kind, with the victim that you
  named. "Is he cheating?" may get a scene of suspicion that he's in.
- If you asked about a pet, it's that animal's open ransom, or a cause of its solved one. If the
  deed that you named is the ransom, it's a ransom of that animal.
- Any two pronouns, or pronoun and name, that she takes for different people can be two people in
  that scene.
- If you named a deed, and a scene with all of that has aired, she finds one.
- If you ask who did a deed, and you've heard of an open mystery that fits, you get the newest such
  mystery. That isn't proved of one that a detail could rule out, as in "who got the postcard of a
  donkey?"
- If you named no deed, the scene has everybody that you named, and is on your topic, such as money
  or love. Anger goes the way that you said, unless she has found it to be the other way round.
- Pronouns mean people in the last scene that you saw with someone for each of them, and with
  different people where she tells them apart. "They" may be any one of those people.
- In a question about a pair, such as "why did they split up?", "they" are the people of the last
  scene that you saw with two or more in it. Only a scene with two of them fits.
- She only decides to say "That's not the one they're keeping us guessing about" if you've heard of
  an open mystery of the kind, and at any business or of any animal, that you asked about. If you
  have, and your question has a name or a pronoun and isn't about anger, she always decides to say
  it of a scene that isn't an open mystery.
- If your question has no deed or anger in it, and her scene isn't the latest, she either decides to
  say that or begins "I think I know the one you mean".
- You learn just what leads to her scene.

Otherwise, if several scenes fit, it isn't proved that she picks the one you meant.

The proofs take the tables on trust: which scenes count as a deed or a topic, who does the deed in
each, which mystery a deed may be behind, who is angry, which animal a ransom shows, and which
questions are about a pair.

**What a recap says:**
- Each event in it leads to the one being explained, by a chain of causes that have all aired.
- It has one line for each such cause that you don't know, and no effect comes before its cause.
- It skips what you know, but for reminders of the event being explained, and of the direct causes
  of that and of anything new. An addict, who knows 80 events or more, may get fewer reminders, but
  is still told all that's new.
- It ends on the event being explained, unless you're an addict and that's on the screen.
- A line begins "You saw" or "I told you", or the like, exactly if that's how you know its event.
  News may begin with a link such as "Then". The rest is that event's own wording, with nothing
  added but who somebody is.
- Knowing more never adds to the news.

The proofs take each event's wording on trust, and apart from the line that owns up to a guess, say
nothing of the words of Gran's own remarks before and after the list.

**How things stand:**
- Each fact that Gran gives is true of what has aired: a scene made it so, and none since has undone
  it. That somebody has never left or is with nobody, or that no owner has been shown, is true too.
- The scene that she finds for a fact is the last that made it true, and for an owner, the last
  change of hands. Which scene left somebody single is only tested, and so are the scene numbers
  that are printed in the whole street's list.
- An answer begins with the person or the business asked about, and leaves out no sweetheart, lover
  or partner. The whole street's list has all who are gone, every pair, and every shown owner and
  partner, and nothing else.
- Until another scene airs, her facts agree. Nobody is in two places, or both single and with
  someone. No pair is both courting and married, and if Ken is with Bev, Bev is with Ken. No
  business has two owners or two partners, or has either while she says that no owner was shown.
- The sentences come before the recap, and you only learn what leads to the scene that she explains.

The proofs take on trust which scenes move somebody, begin or end a couple or an affair, or show an
owner, and the wording of each fact.

**The open mysteries:**
- Gran's list has one line for each open mystery, oldest first and with its scene's number, and none
  for any other scene. She says that there are none exactly if none is open.
- A line asks you to remember its mystery exactly if you saw it or were told. The rest is the
  wording of its reminder, however much you know.
- Asking doesn't run the serial on, or change which scenes you know. It marks just the open
  mysteries as listed, and no other line marks any.

The proofs take an open mystery to be a scene with a cause that hasn't aired. That those are just
the five kinds of mystery, each until its flashback, is only tested. They take each reminder's
wording on trust, and don't give the words of the line above the list.

**What you know:**
- You begin by knowing nothing, forget nothing, and only come to know what has aired. An event is
  only marked as seen or as told if the answer that you get has a line that shows it or tells it.
- Whenever the serial runs on, its latest scene is marked as seen.
- Every paragraph of every answer is passed to the line wrapper, and what that gives is printed.

**Secrets.** The story that Gran is given holds only what has been broadcast. If the same has aired
on two evenings and you know the same, then anything but a turn or a wait gets the same answer on
both, whatever the writers are holding back. So being right about a secret can't change her answer.
Two names can still get different answers, because of what has aired about them. That a mystery's
own scene doesn't give away its culprit or motive is only tested.

**Leaving.** You climb down exactly if a line is read as asking to. Which lines those are, and that
the end of the input is one, is only tested.

**The writers** never change a scene that has aired. Every scene has a cause unless it's of a kind
that opens a storyline, so every betrayal, inheritance and return has one.

## What's checked as it runs
That a cause is earlier than its effect is checked as each scene airs.

## What's only tested
- Reading a line's words, and those tables. One test asks about every kind of deed in the words of
  its reminder, and another checks that a business is ignored just if the deed never happens at one.
  Others ask about every animal in real serials, compare a question's pronouns with the names that
  they could stand for, and try lines of up to three words to see which end the evening.
- Which scene she picks if several fit, that she finds one for a question with no deed, whether a
  quarrel has blown over, and that she prints that an old crime isn't the open mystery once she has
  decided to. She only says that if your question has a name or a pronoun in it.
- That a mystery that she has only listed is still unknown to you when she picks any other scene.
- That she doesn't print either warning, of a guess or of an open mystery, at any other time.
- That `why?`, `what else?` and `scene 12` explain the right scene, and which reminders an addict
  gets. One test reads whole evenings, and keeps its own ledger of what you know by each event's
  id. It compares each recap with that line by line, and your memory after each answer.
- For how things stand: its tables, that each question gets its own kind of answer, the wording and
  order of the sentences, whose absence she adds, which scene she explains, "ask me about", and who
  "he" or "she" is. Tests compare each answer in real serials with a chart that's kept scene by
  scene, and with shouting the scene's number. Another compares the whole street with the writers'
  own books, less their secrets. That Gran never gives somebody two sweethearts rests on those.
- Which scenes are open mysteries. Tests compare Gran's list in real serials with the flashbacks
  that have aired, and with the secrets that the writers are keeping. Another checks that a
  mystery's line never names whoever is behind it.
- That a right guess at a secret gets the very words that a wrong one does. One test reads ahead in
  real serials, and tries every name on each open mystery.
- The wording of each event, that none says how things stand now, that a newcomer is told who's who,
  that wrapping a line loses nothing, and that recaps get shorter in words.
- The writers: that a cause has to do with its effect, that there are no continuity errors, that
  nobody is said to have seen what they were gone for, and that the serial doesn't run dry.
- That the program doesn't crash or hang.

## The code
In src/, `serial`, `pitches` and `street` are the writers, who keep the secrets. `story` is what has
aired, and `recap` plans an answer from it. `command`, `question`, `deed` and `subject` work out
what was asked, `gran` says it, and `roof` runs the evening. `said` tells the claims how a line of a
recap, or of the list of mysteries, may be worded. `standing` and `bond` work out how things stand,
and `truth` tells the claims what makes that true. To add a kind of scene, give it a row in `plot`,
words in `scripts`, a row in `deed` with its verb in `phrase`, a mood in `anger` and a pitch in
`pitches`. A new secret also goes in `Deed.may_be_behind`, and a scene that changes how things stand
goes in `standing` or `bond`.
