# What Did I Miss

You're on the roof turning Gran's aerial, and catch only scattered scenes of Cinder Street, a soap
opera that's invented as it goes and never ends. Shout down a question, and she traces the causes,
skips what you know and tells you the rest.

    stet build
    tmp/main --seed 2    # leave the seed out for a new serial

```text
Scene 59: Bev walks up to Ken with a tray of barm cakes. "This street's not
  big enough." Ken ducks too late.

why is she angry with him?
Gran: Right, listen.
- To begin with, Ken pulled Bev out of the canal, and ruined a good coat doing
  it.
- Then Bev came to trust Ken, and let on that she has been dipping into the
  roof fund.
- So Ken went and repeated what Bev had confided, out loud, at the harvest
  supper.
- And you saw the upshot: Bev threw a tray of barm cakes at Ken.
Gran: Lovely aim.
```

| Type | To |
|-|-|
| `left`, `right` | turn the aerial a notch. The better the picture, the fewer scenes you miss |
| `wait`, or an empty line | hold it still until you catch another scene |
| `why?`, `what did I miss?` | have the latest scene explained |
| `what else?` | hear about the last scene that you missed |
| `why is she angry with him?`, `why did Ken leave?`, `who did it?`, `what about the pub?` | ask about a person, a business or a kind of event |
| `why did Bev throw barm cakes at Ken?`, `who swindled Meena?` | ask about a deed |
| `scene 12` | ask about a scene by its number |
| `who is Bev?`, `who is he?`, `who is that?`, `cast` | see who's who |
| `help`, `quit` | see the commands, or climb down |

Gran knows each deed by the verb of her own reminder of it, in its usual forms: throw, swindle,
blab, show up, run off, pay back and so on. She also knows "leave the cafe to" as a will. Whoever
comes before the verb did it, and if no such scene has aired, she says so. She doesn't know other
words for the same thing. Where a question has no deed that she knows, as in "why did Frank rob
Ken?", she guesses from the names and a few key words, and may explain another scene.

## What's proved
A recap is first planned as a list of events, each marked as news or as a reminder. For every story,
and whatever you know, it's proved of that plan that:
- Each event leads to the one asked about, by a chain of causes that have all aired.
- An event is a reminder exactly if your memory has it, and is rightly marked as seen or as told.
- Each event has been broadcast. The story that Gran is given holds no event that hasn't.
- It has every such cause that you don't know, once each, and no effect comes before its cause.
- Knowing more never adds to the news.

It's also proved that seeing a scene adds just that event to your memory, and that hearing a recap
adds just its events.

## What's only tested
- Working out which event a question means, and that a right guess at a secret is answered like a
  wrong one. One test asks about every kind of deed in the words of its reminder.
- Putting the plan into words. One test reads whole evenings as printed, and checks each "you saw"
  and "I told you" against the earlier lines.
- That your memory holds just the scenes that were printed, and that recaps get shorter in words.
- The writers: that every betrayal, inheritance and return has a cause, that a mystery doesn't show
  its culprit or motive, that there are no continuity errors, and that the serial doesn't run dry.

That a cause is earlier than its effect is checked as each scene airs.

## The code
In src/, `serial`, `pitches` and `street` are the writers, who keep the secrets. `story` is what has
aired, and `recap` plans an answer from it. `command`, `question`, `deed` and `subject` work out
what was asked, `gran` says it, and `roof` runs the evening. To add a kind of scene, give it a row
in `plot`, words in `scripts`, a row in `deed` with its verb in `phrase`, a mood in `anger` and a
pitch in `pitches`.
