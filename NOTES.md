# Notes

## Open questions about the spec
- Should "Bruno doesn't regret killing Felix" convict him, as "regrets killing" does? The ticket calls it old
  news after just "Felix dies", so it never convicts or clears anyone.
- Is a title inside an aside an event? The ticket lets the first title outside talk crown, and says that an aside
  with no event changes nothing. I count the crowning as an event, so until anyone has been on the throne, "Bruno,
  jealous of King Felix, kills Viola" crowns Felix.

## Rules that must always hold
1. A mask is relieved only when something that it feared turns out not to be so, and disappointed
   only when something that it hoped for does.
2. Telling the masks what they already believe changes nothing, not even what a later line means.
3. Every feeling can be explained by an event that I told and a wish that the mask really has.
4. When I tell of a misfortune of someone a mask loves, that mask feels nothing pleasant at it or at
   anything that follows from it, and its face never moves toward laughter. A misfortune is dying, or
   being jailed, banished, ruined, ill, wounded, betrayed or disgraced, and not merely losing a throne
   or a spouse.
5. A face moves only by a feeling, and in that feeling's direction.
6. I win just when Tragedy is laughing and Comedy is in tears, every deal can be won, and both masks
   then review the play.
7. A line that the game can't follow changes nothing, and I'm told why.
8. A plan, a threat or hearsay, in any form of the words that mark one, never changes what has really
   happened in the play, and never makes anyone guilty.
9. Saying that something turns out, or is found out, to be so has the same effect on the plot and the
   masks as saying it plainly.
10. Two deeds that one person does, joined by "and", "but", "then" or a comma, have the same effect as
    when I name that person before each. But a deed that's part of a plan stays a rumor.
11. A deed that I say was prevented never happens, and never makes anyone guilty.
12. No mask is left hoping or fearing that someone who's dead is, or is no longer, ill, wounded, jailed,
    banished, ruined or betrayed.
13. No clause crowns more than one person.
14. A mask never wishes ill to someone it loves, and holds no accusation against anyone once they're
    cleared of it.
15. An accusation never changes what has happened, or makes anyone guilty.
16. Repeating an accusation or a confession that the masks believe changes nothing.
17. Hearsay that someone didn't do a harm never puts the harm itself in doubt, once it has happened.
18. Nobody becomes guilty by being blamed, charged or cleared, or innocent by their own plea.
19. A line with "the king" or "the queen" for someone does just what it would with their name.
20. Once anyone has been on the throne, a title before a name never changes who's on it.
21. Finding, watching or mourning someone's death never kills anyone else, and not knowing or mourning
    it never undoes it.
22. An aside with no event or talk changes nothing, except whom a later pronoun means.

## Other rules
- A fact is believed by both masks. A rumor is too, unless a mask wishes its teller ill.
- A plan, a threat, a proposal or anything in the future tense counts as a rumor. So does "to be"
  anything, as in "Felix proves to be alive", except after "turn out" or "found out". A plan takes in
  its further deeds, as in "plans to hide and kill Felix" or "hopes that Oswald flees and falls ill",
  but the motive in "Bruno kills Felix to marry Viola" is passed over.
- A plan ends at a new subject, or at a verb with a tense after "to". So the last event is a fact in
  "Viola hopes that Bruno dies and Felix is rich" and in "Oswald plans to kill Felix and takes the throne".
- Preventing a deed denies it, so it ends a rumor or clears a culprit as any denial does. "Tries to stop"
  is a denied plan. Whoever prevents is the doer of a second deed, as in "stops him from dying and flees".
  "Couldn't stop" means "didn't stop", so the deed happens.
- A denied plan, such as "Felix won't die", ends a rumor if it agrees with the facts, and is a rumor
  itself if it doesn't, so it never changes them.
- "Out of" counts as part of its verb, so "Felix will get out of prison" is a plan, and "Felix isn't out
  of prison" says that he's in it.
- In hearsay, "himself" is whoever is said to act, and "him" or "her" is someone else.
- Whoever finds something out is neither its teller nor its subject. What someone doesn't know or find
  out is still so, as in "Viola doesn't know that Felix is dead". So is what they don't mourn, or
  aren't sorry or glad of. "Viola knows who killed Felix" only says that he's dead.
- A second deed belongs to whoever acted, so Oswald flees in "Oswald has Felix arrested and flees". A
  passive goes on about its victim, as in "has Felix arrested and hanged", and a plan about whoever is
  to carry it out, as in "hires Bruno to kill Felix and take the throne".
- A death that's nobody's, as in "attends the funeral", spoils its whole line, even one that has told of a death.
  It's passed over where it only sets the scene, or follows another event in its clause.
- A "because", "while", "when" or "after" ends a list of names. A plural verb does too, so only Felix dies in "Bruno
  kills Felix and Viola and Ada watch".
- An aside that parts a charge from its verb is passed over even if it has an event, as in "accuses Oswald, who is
  rich, of killing Felix". Talk there, such as "or so they say", counts as if it ended the sentence.
- In a list of charges, one that names no harm or no victim is passed over if a later one does. Only the last counts
  after "accuses Oswald of the murder and", or where the accusing is only planned or is denied.
- "Who" is whoever was just named, and "everyone else" is all whom the line hasn't named yet.
- A rumor's teller is whoever does the saying. Someone who only hears it isn't its teller, and a
  passive has none.
- Hearsay lasts to the end of its sentence. "It's true" or "it's a lie" is hearsay there too, unless
  it follows a "but". A sentence that only gives a source, such as "Ada whispers." or "Or so they
  say.", belongs to the one before it.
- A telling after "and", "then", "when" or the like is what happens next, so "Bruno kills Felix and
  tells Ada" is a fact. After a comma or "but", or as a bare "and Ada says so", it gives the source.
- A quotation is its source's rumor even where it cites someone else, and one that's never closed runs
  to the end of the line. In `"Alas," says Ada. "Felix is dead."` both are hers. One with no source is
  read as if it had no quotation marks.
- What a character denies or doubts is a rumor that it isn't so.
- Only a fact settles a rumor. A second rumor, for or against, changes nothing.
- Undoing a fact that nobody was in suspense about brings gladness or pity and the like, and never
  relief or disappointment.
- A mask has one feeling for each outcome, from the wish with the most at stake.
- Each person's fate is an event of its own, so a mask that loves Viola and hates Ada still gloats over
  Ada in "Viola and Ada die". But "Felix and Viola die" brings it no relief that their wedding is off.
- When a fact brings a mask pity or sorrow, it has no pleasant feeling about any fact or rumor that the
  fact ends. That's still ended and shown, and any fear of it is over. Its unpleasant feelings stay. The
  clearing of other suspects has its own rule, below.
- A rumor has half its event's weight, as has a fact that goes against the mask's nature. Relief,
  disappointment and remorse have double. The same feeling about the same matter halves each time.
- A mask is angry at whoever harms someone it loves, and wishes them ill until they're cleared,
  unless it loves them too.
- Hearsay that someone did a harm that's already so is an accusation, and so is any rumor that one wronged
  another. A plan or a threat isn't, even a plan to wrong someone. An accusation follows the rules for
  rumors, even if someone else is guilty, and outlasts both the harm and the suspect's life. It's old news
  against someone who's already guilty of wronging that victim, whatever the deed, and to a mask that
  already holds one against them for that victim.
- A mask that takes in an accusation feels the first of these that fits. Anger and remorse weigh as they do
  for any culprit, and the rest as for a jailing. Guilt that it didn't await is felt as if nobody was accused.
  - If it loves the suspect, fear. Their clearing brings relief, and their guilt pity, in place of any anger.
  - If it loves the victim, suspicion. Until that's settled it wishes the suspect ill and distrusts them.
    Their guilt brings anger. Their clearing brings remorse where a culprit's would, and otherwise a remark,
    if it has no feeling to speak in that scene.
  - If it wishes the suspect ill, hope. While it still does, their clearing brings disappointment, and their
    guilt gloating.
- When a deed is newly shown to be someone's, its other suspects are cleared, after all of that clause's
  guilt and in the order accused. That holds even if the culprit had already wronged the victim in another
  way. A mask that loves the victim feels no relief at it, though its fear ends. Someone who's suspected of
  no deed in particular stays suspected. A mask may feel both pity for the culprit and relief for another
  suspect.
- To blame someone for a harm, or charge them with it, is to accuse them of it in every way. So it disgraces
  them where "accuse" would, as with "for the murder" when there's no crime.
- To clear someone of a harm is to say that they didn't do it, and of a list, that they did none. A clearing
  that's only planned, or is denied or prevented, convicts and clears nobody. A stranger's changes nothing.
- A plea of innocence in other words, such as "pleads that he didn't do it", is hearsay too.
- Not confessing to a harm that's so, or being kept from it, is old news.
- A confession that's old news is forgotten, so saying it again clears anyone who's been suspected since.
- "It's true" convicts a suspect of the deed, and doesn't stage the harm again. Calling a confession a lie
  clears whoever made it, and leaves the other suspects cleared. If their clearing was all that was new,
  the game asks which news is meant.
- "Ada accuses Oswald of killing Felix", or "suspects", means "Ada says Oswald killed Felix". "Bruno
  confesses to killing Felix", or "to the murder of Felix", means "Bruno killed Felix". An accusing or a
  confessing that's only planned, or is denied or prevented, accuses, convicts and clears nobody. A second
  deed with a tense is the accuser's own, as in "accuses Oswald of killing Felix and flees". The hearsay of
  such an accusation lasts to the end of its sentence, so a "but Bruno confesses" after it only accuses him.
- The crime is the latest harm to be named in an accusation that isn't old news, or the latest death, wound,
  ruin or betrayal to happen while neither mask held an accusation, whichever came last.
- A short form, such as "Bruno confesses", accuses, convicts or clears as the full form would for the crime,
  but never stages the harm again if it's been undone. With no crime, or when it's said of the victim alone,
  "accuse" disgraces. Any other then asks which crime is meant, and the rest of its line is still staged.
- A mask can't act, so its remorse is for its own ill will. That comes when someone it gloated over is
  cleared, or, while still suffering, turns out to be loved by or married to someone it loves. If it knew
  of that bond, it feels remorse in place of gloating.
- "Bruno didn't kill Felix" ends a rumor, but leaves a dead Felix dead, and so does "the cook didn't". It
  clears Bruno, unless he's blamed only for other harm to Felix. Guilt isn't divided, so if he did both,
  he's cleared of both. It clears a suspect in just the same cases. Any denial clears someone who's blamed
  or suspected for no deed in particular.
- Hearsay or a guess that someone didn't do a harm that's so is about their guilt alone, and leaves the crime
  as it is. It settles nothing for a suspect of that deed, is a rumor of its culprit's innocence, and is old
  news of anyone else, even the victim or a stranger. With no doer, as in "Ada says Felix wasn't killed" or
  "says nobody killed Felix", it's a rumor against the harm. "Oswald denies the murder of Felix" is about
  Oswald, but "denies the death of Felix" isn't.
- For a suspect of a different deed, "Oswald denies killing Felix" is old news, but "Oswald says he didn't do
  it" gets "One rumor can't settle another". Neither changes anything.
- "Oswald can't have killed Felix" is a plain denial, and clears him. "Couldn't have" is a guess.
- "That was a lie" takes back all that was new in the last clause that wasn't old news. If that
  clause was refused because someone is dead, the game asks which news is meant. A rumor that a mask
  distrusts is the latest news again each time it's repeated. After a verdict, "that" is the news that it
  judged. But "Ada says it's a lie" is a new rumor, which can be judged in its turn.
- A verdict that's a whole sentence, before any event in its line, is staged first. One with nothing to
  be about, and any other beside an event, is passed over. Of several verdicts with no event, only the
  last counts.
- "Ada lied" or "the rumor about Ada is false" is about the latest news only if Ada has a part in it.
  Otherwise the game asks which news is meant. With more after it, as in "Ada lied to Viola" or "lied about
  it", the news must be her own rumor. For a stranger, as in "the cook lied", it must be a rumor with no teller.
- A cure ends illness and wounds, a pardon prison and exile, and a rescue all of those but exile. Each
  also ends the fear of a death. A cure or a rescue ends the death itself, but a pardon is refused for
  the dead, even as a rumor.
- There's one throne and one spouse each, and nobody is both rich and ruined, or both honored and
  disgraced. A new fact ends the facts and rumors that it rules out.
- A line that would crown several people at once, even by a verdict, is refused whole. A rumor or a
  denial of that is allowed, and so is crowning them in turn, in clauses of their own.
- A rumored crown or marriage gives no title. "The king is Bruno" and "Bruno rules as the king" crown Bruno, but
  "it was the king" and "the king of France" mean the king. In "Ada tells the king Bruno is dead", the title
  isn't Bruno's.
- Until anyone has been on the throne, "King" or "Queen" before a name crowns one person at most, as if the line
  began "Felix takes the throne." That's the first who's titled outside talk, is alive when the line begins, and
  has no misfortune in that line, even a rumored one. A verdict in a line that crowns is passed over, and a refused
  line crowns nobody.
- Someone has been on the throne even if that's later called a lie, but not if it's only rumored. It goes by how
  things stand when the line begins, so "Bruno takes the throne. King Felix loves Viola" crowns Felix and then Bruno.
- A title crowns nobody from inside hearsay, an accusation, a guess or a plan, or where that crowning is
  prevented. Whoever does the telling, hearing, accusing or planning is outside it. To be accused is a misfortune
  only where it's a disgrace for want of a crime. A title on a name that the game passes over, as in "King Felix's
  dog", crowns only if the line has no talk at all.
- The dead can be loved, honored, disgraced and brought back, and can lose what they had. Other
  events are refused for them, and a death ends the rumors of their riches, crown, love or wedding. It
  drops the rumors of the troubles in rule 12, with no feeling and no word in the brackets.
- The dead may act, and start rumors, since this is theatre.
- The masks share one friend, and Tragedy's foe is nobody that Comedy loves.
- A clause with no known event is passed over if the line has another. A pronoun only reaches back
  within its line. A line with a question mark is never taken as news.
- The faces are judged after each whole line. There's no limit on scenes. The end of input brings the
  curtain down, and a play that's cut short is reviewed too.
- A review has a star each for moving that mask, drawing five different emotions from it, turning its
  face, winning, and winning within 20 scenes.
