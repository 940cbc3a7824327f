# Notes

## Rules that must always hold
1. Gran only tells me things that lead to what she took me to be asking about, and says so when
   she's guessing at a scene other than the latest. If I ask why someone did a thing, in the words
   that she uses for it, they all lead to that deed, with the people and the animal that I meant.
2. Gran never talks as if I know an event that I neither saw nor was told, in her remarks as well as
   her list. The one exception is that she may warn me off an open mystery that she has listed.
3. Gran never gives away a secret that hasn't aired, not even by telling me its motive. However I
   put a guess at one, being right never changes her answer.
4. Gran tells me all the causes that I'm missing, each before its effects, and none of them twice.
5. The more I know, the less she has to tell.
6. The serial never ends, and every betrayal, inheritance and return is caused by earlier events.
7. The serial makes sense: nobody acts in the street while they're gone, has two sweethearts in
   public, or loses a business that isn't theirs.
8. What Gran says of how things stand is true of the serial as aired so far, and her answers never
   contradict each other.
9. Gran never lists a mystery that has been solved, and never says there are none while one is open.
10. The evening only ends when I ask to leave, or my input runs out.

## Other rules

### The serial
- You arrive at least 30 scenes late, as a woman has a row with a man.
- Weather only knocks the aerial after a wait with a clear picture.
- The cast is always the same twelve. At most three are gone at once, and they all come back.
- Only a scene that opens a storyline has no cause. That's a kiss, a rescue, a partnership, a loan,
  an insult or a visit to a rich relative. The writers wind a storyline up once it has a long past.
- A secret first shows as a mystery: a find in somebody's pockets, a fire, nasty letters, a ransom
  or an unsigned postcard. At least 8 scenes air between that and its flashback.
- A blackmailer has found out about the crime, and never claims to have seen it, since they may have
  been gone at the time.

### Reading a line
- "Gran" and "please" are ignored. A word for leaving only counts with nothing else on the line but
  those and punctuation. A line with the word "mysteries" asks for the list, whatever else it says.
- A line that has no words but isn't blank gets "You what?", unless it has a question mark. That
  asks about the latest scene, and so does a line in which she only makes out a word like "why".
- A scene's number has to follow "scene" or "scene number", in digits with no comma. A negative one
  gets "You what?", but the hyphen in "scene-12" or "scene - 12" isn't a minus.
- A word like "next" or "tomorrow" asks for spoilers, which she refuses. So does "will", unless it's
  somebody's will, "will you", or in a question that asks why.
- She notices a name that isn't in the cast if it has a capital and comes after a word that a name
  would follow, or if it's the X of "who is X?"

### Which scene a question means
- It's the latest scene that fits. With a deed or a topic, she looks first in the storyline that you
  were watching, and then, if you mention no person or business, among the scenes that you know.
- A word for anger makes it a question about the anger, whatever deed it names. Otherwise a deed
  decides, so "why did they marry after the fire?" is about a wedding.
- A business is where the scene is, but it's ignored if you name a deed that never happens at one,
  even in a question about anger.
- If a deed was done twice, a word of its detail, such as "haddock", picks one out. A detail that
  fits neither is ignored, unless it's an animal.
- An animal means its open ransom, or the kidnapping behind its solved one. "Why was the rabbit held
  to ransom?" gets the ransom, solved or not. An animal is ignored in a question about another deed,
  anger, a fire or letters, and in one with no deed that says "vicar" or "run over".
- In "why did Ken upset Bev?", it's Bev who is angry, and "annoyed" goes the same way. If the anger
  has blown over, or you have it the wrong way round, she says so and then explains the quarrel.
- In the passive, as in "why was Ken swindled?", it was done to whoever comes before the verb.
  Either of a couple falls in love, marries or splits up, and either of two allies gangs up or
  frames.
- "Leave the cafe to" is a will. "Come back" is any return, from prison and the dead too. Going to
  prison or jail, or being in it if you ask why, is being sent there, and not being in it is the
  release. Asking why people didn't marry is about their jilting, whichever of them did it.
- Pronouns mean people in the last scene that you saw with someone for each of them, and if there's
  no such scene, she asks for a name.
  - In a deed or a quarrel, two pronouns, or a pronoun and a name, are two different people, and so
    are the three of an affair or a plot. A pronoun in another clause may be one of them again, and
    one in a reason, as in "why is Bev angry with Ken for leaving her?", is the person named.
  - If "they" or "them" is all that you say of who was in a quarrel, a romance, a wedding or a
    break-up, it's two of the people that you last saw together. The words "break up" need that.
  - Otherwise "they" is any one person of the scene, who needn't be the doer. So "why did they set
    fire to Elsie's garage?" is about people unknown, though "why did they marry Joyce?" isn't.
  - "Who is he?" describes the men of that scene, and "who is she?" the women. "Who is that?"
    describes everybody in the latest scene.

### Mysteries
- Once a flashback has aired, Gran tells the secret where it happened in the story, even if you
  missed it. Until then, she ends the mystery's recap by saying that they haven't shown who did it.
- You've heard of a mystery if you saw it, were told it or had it listed. Her list tells you no
  scene, so for all but the next two rules, one that she has only listed is still unknown to you.
- If you ask who did a deed, with the "who" before any name or pronoun, you get the newest open
  mystery that fits and that you've heard of, ahead of any solved crime. A crime's detail, such as
  "an oily rag", doesn't rule the mystery out, but a mystery's own does.
- A guess at a culprit gets "Not that they've shown" until the flashback, guilty or not, unless some
  scene fits it:
  - If it names no deed, anybody in the mystery's own scene gets that scene. So "did Elsie do it?"
    recaps Elsie's own fire, where "did Elsie set fire to the garage?" is denied.
  - "Is he cheating on her?" gets the suspicion, whichever of the couple you accuse. "Why did he
    cheat on her?" doesn't, since the suspicion doesn't lead to the affair.
  - Somebody who was in another scene of the kind gets that one. If that isn't an open mystery, and
    you've heard of one that is, she first says that it's not the one.

### Recaps
- She traces the causes right back, through the scenes that you know. She tells each event as it was
  then, and never adds how things stand now.
- Until you know 20 events, she says who each new person is, after the name or else after the list.
  From 80, you only get headlines, and reminders of just the event and its direct causes. That event
  is left out too if it's on the screen and has any causes to give.

### How things stand
- In these questions, "now" and "still" change nothing, and "'s" may stand for "is". "He" or "she"
  will do if "who is he?" or "who is she?" would describe one person, and otherwise she asks for a
  name. A business goes by its full name, or by "the factory" or "the bookie".
- Somebody is in the street if they've never left, has gone to wherever they ran off or were driven
  to, is in prison, has been given up for dead, is alive and in hiding from that flashback, or is
  back after a return.
- She gives whoever somebody is courting or married to, and then whoever they're carrying on with.
  Courting begins when two people fall in love, one wins the other's heart, or they're caught
  together. A couple ends when they split up, one jilts the other, one is caught cheating, or one
  inherits a business from the other, but not by being gone. A cheat and a lover are carrying on
  from the flashback until they're caught.
- She gives a business's owner, and then anybody who is a partner, from a partnership until its
  swindle. It changes hands by a swindle, a will or a return from the dead. A partnership or a fire
  also shows whose it is, and until then they haven't shown who owns it.
- A sentence tells you no scene, but it has one: the scene that last made it true, or for an owner,
  the last change of hands. After her sentences, she explains the one of their scenes that aired
  last, if any. Before that, in an answer about a couple or a business, she says once where each
  person that she named is, if they're gone, in the order named. Those lines' scenes don't count.
- The whole street's list has who is gone, then the couples and affairs, and then the shown owners
  and partners. Each group is in the alphabetical order of its sentences, and a pair comes once,
  under the name that's first in the alphabet. A line gives its scene, if any, with "ask me about"
  unless you saw it or were told.
