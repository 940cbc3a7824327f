# Notes

## Open questions about the spec
- **How much is "just enough history"?** Seeing a scene isn't the same as understanding it, so Gran
  traces the causes right back, through the scenes that you know, and tells all that you don't. The
  writers keep that short by winding a storyline up once it has a long past.
- **Does every event need a cause?** Something has to come first. A storyline may open out of the
  blue, with a kiss, a loan or an insult. Everything else has a cause, and that includes every
  betrayal, inheritance and return.

## Rules that must always hold
1. Gran only tells me things that lead to what I asked about.
2. Gran never talks as if I know an event, unless I saw it or she told me.
3. Gran never gives away a secret that hasn't aired, not even by telling me its motive.
4. Gran tells me all the causes that I'm missing, each before its effects, and none of them twice.
5. The more I know, the less she has to tell.
6. The serial never ends, and every betrayal, inheritance and return is caused by earlier events.
7. The serial makes sense: nobody acts while they're gone, has two sweethearts in public, or loses a
   business that isn't theirs.
