# Notes

## Open questions about the spec
- May two take the throne at once? Here "Felix and Ada take the throne" crowns each in turn, so the line
  stirs the masks afresh each time that it's repeated. It could be refused, as two spouses are.
- Should a death end the rumors of that person's troubles? Here it doesn't. After "Viola may be ill" and
  "Viola dies", "Viola is not ill" still brings relief, and a hope that she's cured or freed stays open.
- Should a verdict count in a line that also has an event? Here "The rumor is false. Ada is rich" only
  makes Ada rich, with no word of the rumor. Staging both would also judge the "it was a lie" in "Felix
  is alive, it was a lie".
- Can a rumor put the blame on someone? Here it can't, so "Ada says Bruno killed Felix" is old news once
  Felix is dead, and "It's true" then blames nobody. Suspicion could be a rumor of its own.
- Can the dead act? Here a dead Felix can kill Bruno or start a rumor. That could be refused.
- Where does talk end? Here Felix is really rich in "Viola hopes that Bruno dies and Felix is rich", and
  in `Ada says "Bruno is dead. Felix is rich."` Reading on would make rumors of some facts.
- Should news that came to nothing change what "that" means? Here an event that's refused for the dead
  makes the game ask which news is meant, and a repeated rumor that one mask distrusts becomes the latest
  news again. Both could be passed over, as old news is.
- What does "That was a lie" mean just after old news? Old news changes nothing, so here it takes back
  the last news that was new: after "Felix dies" and "Ada is alive", it brings Felix back. Asking
  "Which news do you mean?" would be more careful, but then a repeat would have changed something.
- It doesn't say how much English the player may type. The game knows a fixed cast and a list of
  things that can befall them, and prints what it understood of each line.
- It doesn't say where remorse comes from, since a mask can't act. Here a mask is sorry for its own
  ill will, when that turns out to be unjust or to hurt someone it loves.
- It doesn't say how a play is lost. There's no limit on scenes: the player may bring the curtain
  down early, and the masks review that play too.
- Is the second deed in "Oswald plans to kill Felix and takes the throne" part of the plan? Here it's a
  fact, as it is when Oswald is named again. "And take the throne" is part of the plan.

## Rules that must always hold
1. A mask is relieved only when something that it feared turns out not to be so, and disappointed
   only when something that it hoped for does.
2. Telling the masks what they already believe changes nothing, not even what a later line means.
3. Every feeling can be explained by an event that I told and a wish that the mask really has.
4. When I tell of a misfortune of someone a mask loves, that mask feels nothing pleasant at it or at
   anything that follows from it, and its face never moves toward laughter. A misfortune is dying, or
   being jailed, banished, ruined, ill, wounded, betrayed or disgraced, and not merely losing a throne
   or a spouse.
5. A face moves only by a feeling, and in that feeling's direction.
6. I win just when Tragedy is laughing and Comedy is in tears, every deal can be won, and both masks
   then review the play.
7. A line that the game can't follow changes nothing, and I'm told why.
8. A plan, a threat or hearsay, in any form of the words that mark one, never changes what has really
   happened in the play, and never makes anyone guilty.
9. Saying that something turns out, or is found out, to be so has the same effect on the plot and the
   masks as saying it plainly.
10. Two deeds that one person does, joined by "and", "but", "then" or a comma, have the same effect as
    when I name that person before each. But a deed that's part of a plan stays a rumor.

## Other rules
- A fact is believed by both masks. A rumor is too, unless a mask wishes its teller ill.
- A plan, a threat, a proposal or anything in the future tense counts as a rumor. So does "to be"
  anything, as in "Felix proves to be alive", except after "turn out" or "found out". A plan takes in
  its further deeds, as in "plans to hide and kill Felix" or "hopes that Oswald flees and falls ill",
  but the motive in "Bruno kills Felix to marry Viola" is passed over.
- A denied plan, such as "Felix won't die", ends a rumor if it agrees with the facts, and is a rumor
  itself if it doesn't, so it never changes them.
- "Out of" counts as part of its verb, so "Felix will get out of prison" is a plan, and "Felix isn't out
  of prison" says that he's in it.
- In hearsay, "himself" is whoever is said to act, and "him" or "her" is someone else.
- Whoever finds something out is neither its teller nor its subject. What someone doesn't know or find
  out is still so, as in "Viola doesn't know that Felix is dead".
- A second deed belongs to whoever acted, so Oswald flees in "Oswald has Felix arrested and flees". A
  passive goes on about its victim, as in "has Felix arrested and hanged", and a plan about whoever is
  to carry it out, as in "hires Bruno to kill Felix and take the throne".
- "Who" is whoever was just named, and "everyone else" is all whom the line hasn't named yet.
- A rumor's teller is whoever does the saying. Someone who only hears it isn't its teller, and a
  passive has none.
- Hearsay lasts to the end of its sentence. "It's true" or "it's a lie" is hearsay there too, unless
  it follows a "but". A sentence that only gives a source, such as "Ada whispers." or "Or so they
  say.", belongs to the one before it.
- A telling after "and", "then", "when" or the like is what happens next, so "Bruno kills Felix and
  tells Ada" is a fact. After a comma or "but", or as a bare "and Ada says so", it gives the source.
- What a character denies or doubts is a rumor that it isn't so.
- Only a fact settles a rumor. A second rumor, for or against, changes nothing.
- Undoing a fact that nobody was in suspense about brings gladness or pity and the like, and never
  relief or disappointment.
- A mask has one feeling for each outcome, from the wish with the most at stake.
- Each person's fate is an event of its own, so a mask that loves Viola and hates Ada still gloats over
  Ada in "Viola and Ada die". But "Felix and Viola die" brings it no relief that their wedding is off.
- When a fact brings a mask pity or sorrow, it has no pleasant feeling about any fact or rumor that the
  fact ends. That's still ended and shown, and any fear of it is over. Its unpleasant feelings stay.
- A rumor has half its event's weight, as has a fact that goes against the mask's nature. Relief,
  disappointment and remorse have double. The same feeling about the same matter halves each time.
- A mask is angry at whoever harms someone it loves, and wishes them ill until they're cleared,
  unless it loves them too. Nobody is blamed on a rumor.
- Remorse comes when someone a mask gloated over is cleared, or, while still suffering, turns out to
  be loved by or married to someone it loves. If it knew of that bond, it feels remorse in place of
  gloating.
- "Bruno didn't kill Felix" ends a rumor, but leaves a dead Felix dead. It clears Bruno, unless he's
  blamed only for other harm to Felix. Guilt isn't divided, so if he did both, he's cleared of both.
- "That was a lie" takes back all that was new in the last clause that wasn't old news. If that
  clause was refused because someone is dead, the game asks which news is meant. After a verdict, "that"
  is the news that it judged. But "Ada says it's a lie" is a new rumor, which can be judged in its turn.
- "Ada lied" or "the rumor about Ada is false" is about the latest news only if Ada has a part in it.
  Otherwise the game asks which news is meant.
- A cure ends illness and wounds, a pardon prison and exile, and a rescue all of those but exile. Each
  also ends the fear of a death, or the death itself.
- There's one throne and one spouse each, and nobody is both rich and ruined, or both honored and
  disgraced. A new fact ends the facts and rumors that it rules out.
- The dead can be loved, honored, disgraced and brought back, and can lose what they had. Other
  events are refused for them, and a death ends the rumors of their riches, crown, love or wedding.
- The masks share one friend, and Tragedy's foe is nobody that Comedy loves.
- A clause with no known event is passed over if the line has another. A pronoun only reaches back
  within its line. A line with a question mark is never taken as news.
- The faces are judged after each whole line. The end of input brings the curtain down.
- A review has a star each for moving that mask, drawing five different emotions from it, turning its
  face, winning, and winning within 20 scenes.
