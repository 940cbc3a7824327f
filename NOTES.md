# Notes

## Open questions about the spec
- **Should an animal that's never kidnapped count?** The ticket says that an animal you name counts.
  Gran knows the five that are held to ransom. "Who kidnapped the dog?" or "the budgie" is taken as
  "who kidnapped the pet?", and may get any of them.

## Rules that must always hold
1. Gran only tells me things that lead to what I asked about, and says so when she's guessing at a
   scene other than the latest. If I ask why someone did a thing, in the words that she uses for it,
   they all lead to that deed, with the people and the animal that I meant.
2. Gran never talks as if I know an event that I neither saw nor was told, in her remarks as well as
   her list. The one exception is that she may warn me off an open mystery that she has listed.
3. Gran never gives away a secret that hasn't aired, not even by telling me its motive. However I
   put it, a right guess at one gets the same answer as a wrong one.
4. Gran tells me all the causes that I'm missing, each before its effects, and none of them twice.
5. The more I know, the less she has to tell.
6. The serial never ends, and every betrayal, inheritance and return is caused by earlier events.
7. The serial makes sense: nobody acts while they're gone, has two sweethearts in public, or loses a
   business that isn't theirs.
8. What Gran says of how things stand is true of the serial as aired so far, and her answers never
   contradict each other.
9. Gran never lists a mystery that has been solved, and never says there are none while one is open.
10. The evening only ends when I ask to leave, or my input runs out.

## Other rules
- Gran traces the causes right back, through the scenes that you know, and tells all that you don't.
  The writers keep that short by winding a storyline up once it has a long past.
- A storyline may open with no cause, with a kiss, a loan or an insult. Everything else has one.
- A guess at a culprit is about the deed, so until the flashback every guess gets "Not that they've
  shown", even one that names the victim. While there's only a suspicion, "is he cheating on her?"
  is about the suspicion, whichever of the couple you accuse. But "why did he cheat on her?" is a
  guess, since the suspicion doesn't lead to the affair.
- Somebody who isn't in a mystery's scene always gets "Not that they've shown", guilty or not,
  unless they were in an earlier scene that fits the question. Then she explains that one, and first
  says that it isn't the open mystery, but only if you've heard of that.
- Each turn or wait runs the serial on to the next scene that you catch. Questions take no time.
- You arrive at least 30 scenes late, as a woman has a row with a man.
- Only "quit", "q", "exit", "bye" and "climb down" ask to leave, with nothing else on the line but
  "Gran", "please" and punctuation. "Down" and "turn the aerial down" get "You what?".
- A seed tells the same serial whatever you do. Nothing is saved between evenings.
- Weather only knocks the aerial after a wait with a clear picture.
- A secret first shows as a mystery, and airs as a flashback at least 8 scenes later. From then on,
  Gran tells it where it happened in the story, even if you missed the flashback.
- A blackmailer has found out about the crime, and never claims to have seen it, since they may have
  been gone at the time.
- Of an unsolved mystery, Gran says that the culprit hasn't been shown. That's her answer to
  "who set fire to the garage?" too.
- A mystery is a find in somebody's pockets, a fire, nasty letters, a ransom or an unsigned
  postcard. It's open until its flashback has aired, whether or not you caught that.
- Any line with the word "mysteries" lists the open ones, oldest first, each in the words of its
  reminder and with its scene's number. A line begins "Remember how" just if you saw that scene or
  were told it. Any other is listed without those words: "- Clive got some nasty letters. That was
  scene 54." The list isn't a recap and tells you no scene, and newcomers and addicts get the same
  words. With none open, she only says so.
- You've heard of a mystery if you saw it, were told it, or she has listed it. That counts for a
  "who" question about a deed, and for "That's not the one they're keeping us guessing about". For
  everything else, one that she has only listed is still unknown to you.
- A recap reminds you of a known event only if it's the one you asked about, or a direct cause of
  that or of something that she's telling you.
- A recap tells each event as it was then, and never adds how things stand now.
- Until you know 20 events, she says who each new person in a recap is, after the name or else after
  the list. From 80, you only get headlines.
- "She", "him" and "they" mean people in the last scene you saw that has someone for each pronoun.
- In a question about a deed or anger between two people, two pronouns, or a pronoun and a name, are
  two different people, and so are the three of an affair or a plot. The pronouns come from the last
  scene you saw that allows this, and with none she asks for a name. If no scene of those people
  fits, it's "Not that they've shown". A pronoun in a reason or another clause may be one of them
  again. "They" may still be people unknown, as in "why did they set fire to Elsie's garage?", but
  not in "why did they marry Joyce?"
- If "they" or "them" is the only name or pronoun in a question about anger, love, a wedding or a
  break-up, it means the people of the last scene you saw with two or more in it. She picks a scene
  with at least two of them, looking first in that storyline, or says "Not that they've shown". A
  deed decides what the question is about, so "why did they marry after the fire?" is about a
  wedding.
- She only knows "break up" of "they". "Why did Ken and Bev break up?" is a guess, and so is "why
  did they fall out?", where "they" is any one person.
- A pronoun in a reason, as in "why is Bev angry with Ken for leaving her?", means the person named.
- "Who is he?" describes just the men of the last scene you saw with a man in it, and "who is she?"
  likewise the women. "Who is that?" describes everybody in the latest scene.
- A question means the latest event that fits it, looking first in the storyline that you were
  watching. One that she finds nothing in but a "why" or a "what" means the latest scene.
- Ahead of that, and of any solved crime, a "who" question about a deed gets the newest open mystery
  that fits and that you've heard of. The "who" has to come before any name or pronoun. A
  crime's detail, such as "an oily rag", doesn't rule out the mystery, but a mystery's own does.
- A business in a question is where the scene is. It's ignored if the question names a deed that
  never happens at one, even in a question about anger, such as "why is Ken angry with Bev for
  blabbing at the pub?". With no deed, the business counts.
- If a deed was done twice, a word of its detail, such as "haddock", picks one out. A detail that
  fits neither is ignored, unless it's an animal.
- A whippet, ferret, rabbit, tortoise or Pekinese that you name counts. Only its open ransom fits,
  or the kidnapping behind its solved one, and otherwise it's "Not that they've shown". "Why was the
  rabbit held to ransom?" gets that animal's ransom, solved or not. An animal is ignored in a
  question about another deed, anger, a fire or letters, and so is the vicar's tortoise.
- "Did Ken do it?" and "was it Ken?" are guesses at a mystery.
- "Gran" and "please" change nothing. A question with "will" asks for spoilers, unless it's
  somebody's will, "will you", or a question that asks why.
- A scene's number has to follow "scene", in digits with no comma. A negative one gets "You what?",
  but the hyphen in "scene-12" or "scene - 12" isn't a minus.
- A line that has no words but isn't blank gets "You what?", unless it has a question mark, and so
  asks about the latest scene.
- A name that isn't in the cast is only noticed if it has a capital and doesn't begin the sentence.
- In "why did Ken upset Bev?", it's Bev who is angry. "Annoyed" goes the same way.
- In the passive, as in "why was Ken swindled?", it was done to whoever comes before the verb.
- Going to prison or jail is being sent there, and so is being in it if you ask why. "Why is Joyce
  not in prison?" is about her release.
- Either of a couple falls in love, marries or splits up, and either of two allies gangs up or
  frames.
- "Come back" is any return, from prison and the dead too.
- Asking why, or how come, people didn't or did not marry or get married is about their jilting,
  whichever of them did it.
- A question with a word for anger in it is about the anger, whatever deed it names.
- If you ask about anger that has blown over, or have it the wrong way round, she says so, and then
  explains the quarrel.
- The cast is always the same twelve. At most three are gone at once, and they all come back.
- Gran says how things stand from all that has aired, even if you missed it. None of those sentences
  is part of a recap, or counts as telling you a scene.
- "Where is Ken?", "is Ken dead?", "is Ken alive?", "is Ken in prison?" and "is Ken in jail?" get
  one sentence. He's in the street if he has never left, has gone to wherever he ran off or was
  driven to, is in prison, has been given up for dead, is alive and in hiding from that flashback,
  or is back after a return.
- "Who is Ken with?", "who is Ken married to?", "is Ken married?" and "is Ken single?" get whoever
  he's courting or married to, and then whoever he's carrying on with. With neither, he isn't with
  anybody.
- Courting begins when two people fall in love, one wins the other's heart, or they're caught
  together. A couple ends when they split up, one jilts the other, one is caught cheating, or one
  inherits a business from the other. Being gone doesn't end it.
- The cheat and the lover are carrying on from the affair's flashback until they're caught.
- "Who owns the pub?" and "whose is the pub?" get the owner, and then anybody who is a partner, from
  a partnership until its swindle. A business changes hands by a swindle, a will or a return from
  the dead. A partnership or a fire also shows whose it is. Until then, they haven't shown who owns
  it. It goes by its full name, or by "the factory" or "the bookie".
- A sentence's scene is the one that last made it true. An owner has one only if the business has
  changed hands. Never having left, or been with anybody, has none.
- After her sentences, Gran explains the one of their scenes that aired last, as if you'd shouted
  its number. Before that, in an answer about a couple or a business, she says once where each
  person that she named is, if they're gone, in the order named. Those lines' scenes don't count.
- In those questions, "now" and "still" change nothing, and "'s" may stand for "is". "He" or "she"
  may stand for the name if "who is he?" or "who is she?" would describe one person. Otherwise she
  asks for a name. She knows no other wordings, and notices the stranger in "where is Rita?" but not
  in "where's Rita?".
- "How do things stand?" lists who is gone, then the couples and affairs, and then the shown owners
  and partners. Each group is in the alphabetical order of its sentences, and a pair comes once,
  under the name that's first in the alphabet. A line gives its scene, if any, with "ask me about"
  unless you saw it or were told. "Now" and "still" change nothing here either.
