# Notes

## Open questions about the spec
- **How much is "just enough history"?** Seeing a scene isn't the same as understanding it, so Gran
  traces the causes right back, through the scenes that you know, and tells all that you don't. The
  writers keep that short by winding a storyline up once it has a long past.
- **Does every event need a cause?** Something has to come first. A storyline may open out of the
  blue, with a kiss, a loan or an insult. Everything else has a cause, and that includes every
  betrayal, inheritance and return.

## Rules that must always hold
1. Gran only tells me things that lead to what I asked about.
2. Gran never talks as if I know an event, unless I saw it or she told me.
3. Gran never gives away a secret that hasn't aired, not even by telling me its motive.
4. Gran tells me all the causes that I'm missing, each before its effects, and none of them twice.
5. The more I know, the less she has to tell.
6. The serial never ends, and every betrayal, inheritance and return is caused by earlier events.
7. The serial makes sense: nobody acts while they're gone, has two sweethearts in public, or loses a
   business that isn't theirs.

## Other rules
- Each turn or wait runs the serial on to the next scene that you catch. Questions take no time.
- You arrive at least 30 scenes late, as a woman has a row with a man.
- A seed tells the same serial whatever you do. Nothing is saved between evenings.
- Weather only knocks the aerial after a wait with a clear picture.
- A secret first shows as a mystery, and airs as a flashback at least 8 scenes later. From then on,
  Gran tells it where it happened in the story, even if you missed the flashback.
- Of an unsolved mystery, Gran says that the culprit hasn't been shown. A right guess gets the same
  answer as a wrong one.
- She reminds you of a known event only if it's the one you asked about, or a direct cause of that
  or of something that she's telling you.
- Until you know 20 events, she says who each new person is. From 80, you only get headlines.
- "She", "him" and "they" mean people in the last scene you saw that has someone for each pronoun.
- A question means the latest event that fits it, looking first in the storyline that you were
  watching. One that she finds nothing in but a "why" or a "what" means the latest scene.
- If you ask about anger that has blown over, or have it the wrong way round, she says so, and then
  explains the quarrel.
- The cast is always the same twelve. At most three are gone at once, and they all come back.
