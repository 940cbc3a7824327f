# What Did I Miss

This is a game for the terminal about catching up on a soap opera. You're on the roof turning Gran's
aerial, so you catch only scattered scenes of Cinder Street, a serial that's invented as it goes and
never ends. When you shout down a question, she traces the causes, skips what you know and tells you
the rest. Her recaps grow shorter as you become a fellow addict.

## How to play
Build the program and start it. A seed always tells the same serial, whatever you do, and you can
leave it out to get a new one. Nothing is saved between evenings.

    stet build
    tmp/main --seed 2

After the instructions, the evening goes like this. You type the three lines that begin with `>`,
without the `>`.

```text
Gran: It's all snow. I'm going by the hats.
Scene 59: Bev walks up to Ken with a tray of barm cakes. "This street's not
  big enough." Ken ducks too late.

> why is she angry with him?
Gran: Right, listen.
- To begin with, Ken pulled Bev out of the canal, and ruined a good coat doing
  it.
- Then Bev came to trust Ken, and let on that she has been dipping into the
  roof fund.
- So Ken went and repeated what Bev had confided, out loud, at the harvest
  supper.
- And you saw the upshot: Bev threw a tray of barm cakes at Ken.
Gran: Lovely aim.

> wait
(You miss 5 scenes, with a spanner in your teeth.)
Scene 65: Elsie stands in the ashes of the garage, holding a jar of pickled
  eggs. "No accident," says the fireman.

> who did it?
Gran: There's no more to tell than this.
- You saw how Elsie had a fire at the garage.
Gran: They haven't shown who's behind it. I've read ahead, but my lips are
  sealed.
```

A turn or a wait runs the serial on to the next scene that you catch. Questions take no time.

| Type | To |
|-|-|
| `left`, `right` | turn the aerial a notch. The better the picture, the fewer scenes you miss |
| `wait`, or an empty line | hold it still |
| `why?`, `what did I miss?` | have the latest scene explained |
| `what else?` | hear about the last scene that you missed |
| `scene 12` | ask about a scene by its number |
| `why did Bev throw barm cakes at Ken?`, `who swindled Meena?` | ask about a deed |
| `why is she angry with him?`, `why did Ken leave?`, `what about the pub?` | ask about a quarrel, a topic, a person or a business |
| `who did it?`, `did Norris do it?`, `was it Norris?` | ask about a mystery, or guess at it |
| `any mysteries?` | hear which mysteries are still open |
| `where is Ken?`, `is Ken dead?`, `is Ken alive?`, `is Ken in prison?`, `is Ken in jail?` | hear where somebody is now |
| `who is Ken with?`, `who is Ken married to?`, `is Ken married?`, `is Ken single?` | hear who somebody is with now |
| `who owns the pub?`, `whose is the pub?` | hear who owns a business now |
| `how do things stand?` | have those three things listed for the whole street |
| `who is Bev?`, `who is he?`, `who is that?`, `cast` | see who's who |
| `help` | see the commands |
| `quit`, `q`, `exit`, `bye`, `climb down` | end the evening |

Gran understands you best if you use her own verb for a deed, such as throw, swindle, blab or run
off. If no such scene has aired, she says "Not that they've shown". If you name no deed that she
knows, she guesses from the names and a few key words, and she's often wrong. She warns you of a
guess unless you asked about anger or it's the latest scene.

A mystery is open until its flashback has aired. She goes by all that has aired when she lists the
mysteries or says how things stand, even if you missed it.

## What Gran mishears
- If you use her verb in another sense, or other words for a deed, you may get another scene or a
  denial. With seed 5 and six waits, `why did Gloria tell everybody?` gets the wrong scene.
- "Upset" and "cross" always mean a quarrel. Anger that has blown over is denied if you also have it
  the wrong way round.
- `who is writing to Derek?` loses the letters once they're solved, as with seed 1083 and three
  waits.
- `what about Scene 12?` and `who is responsible?` pass for strangers' names, while she notices no
  stranger in `why did ken marry rita?`
- A near miss of a wording in the table gets a scene, as `is Bev still married to Norris?` does.
- Her warning that a scene isn't the open mystery can come needlessly.
- Only the five animals that get ransomed count: the whippet, ferret, rabbit, tortoise and Pekinese.
  She takes "the dog" for any pet.

## What's proved
These hold for every serial and whatever you know, unless the program crashes or hangs. They start
from a question as Gran has understood it.

- **A recap has just what you're missing.** Every event in it has aired, and leads to the scene that
  she's explaining. She tells you each such event that you don't know, once, and never puts an
  effect before its cause. Knowing more never adds to the news.
- **A recap is right about what you know.** A line of its list says that you saw an event, or were
  told it, exactly if that's so. She only reminds you of the scene itself, and of the direct causes
  of that or of something new. An event only counts as known once an answer has shown it or told it.
- **Secrets make no difference.** If the same has aired on two evenings and you've seen and heard
  the same, anything but a turn or a wait gets the same answer on both, whatever the writers are
  holding back.
- **Her scene fits your question.** It's a scene of the deed that you named, or an open mystery that
  such a deed would explain, with the people, the business and the animal that she took you to mean.
  If the deed has aired with all of those, she doesn't deny it. If you named no deed, her scene is
  on your topic and has everybody that you named.
- **Pronouns come from what you saw.** They mean people in the last scene that you saw with someone
  for each of them, and with two people where she takes them for two.
- **An open mystery comes first.** If you ask who did a deed and name none of its details, you get
  the newest open mystery that fits and that you've heard of, if there is one.
- **The list of mysteries is exact.** It has just the scenes with a cause that hasn't aired, oldest
  first and with their numbers. It only asks you to remember those that you saw or were told.
- **What she says of how things stand is true** of the scenes that have aired. Until another airs,
  nobody is in two places, or both single and with someone, and no business has two owners.
- **The serial has causes.** Every betrayal, inheritance and return has one, and the writers never
  change a scene that has aired.
- **You climb down** exactly if a line is read as asking to.

That a cause is earlier than its effect is checked as each scene airs.

## What's only tested
The proofs take the rest on trust, and the tests try it on staged scenes and whole evenings.

- The tests check that Gran understands your words, and gives the kind of answer that you asked for.
- They check the wording of each scene and of her remarks, and the tables that say what a scene
  shows, such as who is angry, who does the deed and who leaves.
- They check which scene she picks if several fit, which one left somebody single, the scene numbers
  in the whole street's list, whether a quarrel has blown over, and when each warning is printed.
- They check that a mystery's own scene doesn't give its secret away, and that the scenes with a
  cause still to air are just the mysteries.
- They check that the serial makes sense and doesn't run dry, that nobody has two sweethearts, and
  that recaps get shorter.
- They check that the program doesn't crash or hang.

To run the proofs and the tests, use `stet prove` and `stet test --scripts`.

## The code
NOTES.md has the finer rules, and the numbered ones that the comments refer to. The modules are in
src/.

| Job | Modules |
|-|-|
| Run the evening | `main`, `roof`, `aerial` |
| Write the serial, and keep its secrets | `serial`, `pitches`, `street` |
| Hold what has aired, and its words | `story`, `plot`, `cast`, `scripts`, `wording` |
| Read a line | `command`, `question`, `deed`, `phrase`, `topic`, `mention` |
| Find the scene that a question means | `subject`, `pronouns`, `fitting`, `anger` |
| Answer | `gran`, `recap`, `standing`, `bond` |
| Tell the claims what's right, apart from the code | `meaning`, `said`, `truth` |

A module's own tests are beside it. Those of a rule that spans several are in src/rules/, with a
file for each subject, and their helpers are in src/testing/.

To add a kind of scene, give it a row in `plot`, words in `scripts`, a row in `deed` with its verb
in `phrase`, a mood in `anger` and a pitch in `pitches`. A new secret also goes in
`Deed.may_be_behind`, and a scene that changes how things stand goes in `standing` or `bond`.
