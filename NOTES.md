# Notes

## Rules that must always hold
README.md gives the kinds of line that are misread today, some of which break these.

1. A mask is relieved only when something that it feared turns out not to be so, and disappointed only when something
   that it hoped for does.
2. Telling the masks what they already believe, even an accusation or a confession, changes nothing, not even what a
   later line means.
3. Every feeling can be explained by an event that I told and a wish that the mask really has.
4. A mask never wishes ill to someone it loves. When I tell of their misfortune, it feels nothing pleasant at that or at
   anything that follows from it, and its face never moves toward laughter. A misfortune is dying, or being jailed,
   banished, ruined, ill, wounded, betrayed or disgraced, and not merely losing a throne or a spouse.
5. A face moves only by a feeling, and in that feeling's direction.
6. I win just when Tragedy is laughing and Comedy is in tears, every deal can be won, and both masks then review the
   play.
7. A line that the game can't follow changes nothing, and I'm told why.
8. A plan, a threat, hearsay or an accusation, in any form of the words that mark one, never changes what has really
   happened in the play, and never makes anyone guilty. Nor does anyone become guilty by being blamed, charged or
   cleared, or innocent by their own plea.
9. Hearsay that someone didn't do a harm never puts the harm itself in doubt, once it has happened.
10. A mask holds no accusation against anyone once they're cleared of it.
11. A deed that I say was prevented never happens, and never makes anyone guilty.
12. No mask is left hoping or fearing that someone who's dead is, or is no longer, ill, wounded, jailed, banished,
    ruined or betrayed.
13. Finding, watching or mourning someone's death never kills anyone else, and not knowing or mourning it never undoes
    it.
14. Saying that something turns out, or is found out, to be so has the same effect on the plot and the masks as saying
    it plainly.
15. Two deeds that one person does, joined by "and", "but", "then" or a comma, have the same effect as when I name that
    person before each. But a deed that's part of a plan stays a rumor.
16. An aside with no event or talk changes nothing, except whom a later pronoun means. A title that crowns someone
    counts as an event.
17. No clause crowns more than one person.
18. A line with "the king" or "the queen" for someone does just what it would with their name. Once anyone has been on
    the throne, a title before a name never changes who's on it.

## Other rules

### Feelings
- A mask has one feeling for each outcome, from the wish with the most at stake.
- A rumor has half its event's weight, as has a fact that goes against the mask's nature. Relief, disappointment and
  remorse have double. The same feeling about the same matter halves each time.
- Each person's fate is an event of its own, so a mask that loves Viola and hates Ada still gloats over Ada in "Viola
  and Ada die". But "Felix and Viola die" brings it no relief that their wedding is off.
- A mask grieves at a fact that brings it pity or sorrow, or is a loved one's misfortune. Whatever that fact ends is
  still ended and shown, and any fear of it is over.
- A mask is angry at whoever harms someone it loves, and wishes them ill until they're cleared, unless it loves them too.
- Remorse comes when someone a mask gloated over is cleared of wronging one it loves, and isn't still blamed or
  suspected of wronging the other. It also comes when they turn out, while still suffering, to be loved by or married to
  someone it loves. If it knew of that bond, it feels remorse in place of gloating.

### The plot
- A cure ends illness and wounds, a pardon prison and exile, and a rescue all of those but exile. Each also ends the
  fear of a death. A cure or a rescue ends the death itself, but a pardon is refused for the dead, even as a rumor.
- A new fact ends the rumors that it rules out, as well as the facts.
- A verdict that would crown several people at once refuses its line too. A rumor or a denial of such a crowning is
  allowed, and so is crowning them in turn, in clauses of their own.
- The dead can be loved, honored, disgraced and brought back, and can lose what they had. Other events are refused for
  them, though the rest of the line is still staged. They may act, and start rumors, since this is theatre.
- A death ends the rumors of that person's riches, crown, love or wedding. It drops the rumors of the troubles in rule
  12, with no feeling and no word in the brackets.

### Plans and hearsay
- A mask distrusts a rumor if it wishes the teller ill.
- Only a fact settles a rumor. A second rumor, for or against, changes nothing.
- A proposal or anything in the future tense is a rumor. So is "to be" anything, as in "Felix proves to be alive", except
  after "turn out" or "found out".
- A plan takes in its further deeds, as in "plans to hide and kill Felix" or "hopes that Oswald flees and falls ill". It
  ends at a new subject, or at a verb with a tense after "to". So the last event is a fact in "Viola hopes that Bruno
  dies and Felix is rich" and in "Oswald plans to kill Felix and takes the throne". The motive in "Bruno kills Felix to
  marry Viola" is passed over.
- A denied plan, such as "Felix won't die" or "tries to stop", ends a rumor if it agrees with the facts, and is a rumor
  itself if it doesn't. A deed that's really prevented ends a rumor or clears a culprit as any denial does.
- "Out of" counts as part of its verb, so "Felix will get out of prison" is a plan, and "Felix isn't out of prison" says
  that he's in it.
- A rumor's teller is whoever does the saying. Someone who only hears it isn't its teller, and a passive has none.
  Whoever finds something out is neither its teller nor its subject.
- Hearsay lasts to the end of its sentence. "It's true" or "it's a lie" is hearsay there too, unless it follows a "but".
  A sentence that only gives a source, such as "Ada whispers." or "Or so they say.", belongs to the one before it.
- A telling after "and", "then", "when" or the like is what happens next, so "Bruno kills Felix and tells Ada" is a
  fact. After a comma or "but", or as a bare "and Ada says so", it gives the source.
- A quotation is its source's rumor even where it cites someone else, and one that's never closed runs to the end of the
  line. In `"Alas," says Ada. "Felix is dead."` both are hers. One with no source is read as if it had no quotation marks.
- What a character denies or doubts is a rumor that it isn't so.

### Verdicts
- "That was a lie" takes back all that was new in the last clause that wasn't old news. If that clause was refused
  because someone is dead, the game asks which news is meant. A rumor that a mask distrusts is the latest news again each
  time it's repeated. After a verdict, "that" is the news that it judged. But "Ada says it's a lie" is a new rumor, which
  can be judged in its turn.
- A verdict that's a whole sentence, before any event in its line, is staged first. One with nothing to be about, and any
  other beside an event, is passed over. Of several verdicts with no event, only the last counts.
- "Ada lied" or "the rumor about Ada is false" is about the latest news only if Ada has a part in it. Otherwise the game
  asks which news is meant. With anything after "lied", the news must be her own rumor. For a stranger, as in "the cook
  lied", it must be a rumor with no teller.
- "It's true" convicts a suspect of the deed, and doesn't stage the harm again. Calling a confession a lie clears whoever
  made it, and leaves the other suspects cleared. If their clearing was all that was new, the game asks which news is
  meant.

### Accusations
- Any rumor that one character wronged another is an accusation, but a plan to wrong someone isn't. An accusation follows
  the rules for rumors, even if someone else is guilty, and outlasts both the harm and the suspect's life. It's old news
  against someone who's already guilty of wronging that victim, whatever the deed, and to a mask that already holds one
  against them for that victim.
- A mask that loves a suspect feels relief at their clearing, and at their guilt its pity takes the place of any anger.
  One that hoped is disappointed by their clearing, while it still wishes them ill. A suspicion ends in remorse where a
  culprit's clearing would, and otherwise in a remark, if the mask has no feeling to speak in that scene.
- Anger and remorse weigh for a suspect as they do for any culprit, and the other feelings as for a jailing. Guilt that a
  mask didn't await is felt as if nobody was accused.
- When a deed is newly shown to be someone's, its other suspects are cleared, after all of that clause's guilt and in the
  order accused. That holds even if the culprit had already wronged the victim in another way. A mask that loves the
  victim feels no relief at it, though its fear ends. Someone who's suspected of no deed in particular stays suspected. A
  mask may feel both pity for the culprit and relief for another suspect.
- A confession that's old news is forgotten, so saying it again clears anyone who's been suspected since.
- An accusing or a confessing that's only planned, or is denied or prevented, accuses, convicts and clears nobody. Not
  confessing to a harm that's so, or being kept from it, is old news.
- A short form never stages the harm again if it's been undone. With no crime, or said of the victim alone, any but
  "accuse", "blame" and "charge" asks which crime is meant, and the rest of its line is still staged.
- In a list of charges, one that names no harm or no victim is passed over if a later one does. Only the last counts
  after "accuses Oswald of the murder and", or where the accusing is only planned or is denied.
- An aside that parts a charge from its verb is passed over even if it has an event, as in "accuses Oswald, who is rich,
  of killing Felix". Talk there, such as "or so they say", counts as if it ended the sentence.

### Innocence
- "Bruno didn't kill Felix", or "can't have killed", ends a rumor, but leaves a dead Felix dead, and so does "the cook
  didn't". It clears Bruno, as a culprit or a suspect, unless he's blamed only for other harm to Felix. Guilt isn't
  divided, so if he did both, he's cleared of both. Any denial clears someone who's blamed or suspected for no deed in
  particular.
- To clear someone of a list of harms is to say that they did none. A stranger's clearing changes nothing.
- Hearsay or a guess that someone didn't do a harm that's so leaves the crime as it is, and is old news of anyone but its
  suspects and culprits. A plea in other words, such as "pleads that he didn't do it", is such hearsay. With no doer, as
  in "Ada says Felix wasn't killed" or "says nobody killed Felix", it's a rumor against the harm. "Oswald denies the
  murder of Felix" is about Oswald, but "denies the death of Felix" isn't.
- For a suspect of a different deed, "Oswald denies killing Felix" is old news, but "Oswald says he didn't do it" gets
  "One rumor can't settle another". Neither changes anything.

### Who is meant
- A second deed belongs to whoever acted, prevented or accused, so Oswald flees in "Oswald has Felix arrested and flees",
  "stops him from dying and flees" and "accuses Ada of killing Felix and flees". A passive goes on about its victim, as
  in "has Felix arrested and hanged", and a plan about whoever is to carry it out, as in "hires Bruno to kill Felix and
  take the throne".
- "Who" is whoever was just named, but "Viola knows who killed Felix" only says that he's dead. "Everyone else" is all
  whom the line hasn't named yet. In hearsay, "himself" is whoever is said to act, and "him" or "her" is someone else.
- A "because", "while", "when" or "after" ends a list of names. A plural verb does too, so only Felix dies in "Bruno
  kills Felix and Viola and Ada watch".
- A death that's nobody's, as in "attends the funeral", spoils its whole line, even one that has told of a death. It's
  passed over where it follows another event in its clause.

### Titles
- A rumored crown or marriage gives no title. "The king is Bruno" and "Bruno rules as the king" crown Bruno, but "it was
  the king" and "the king of France" mean the king. In "Ada tells the king Bruno is dead", the title isn't Bruno's.
- Someone has been on the throne even if that's later called a lie, but not if it's only rumored.
- A verdict in a line whose title crowns someone is passed over.
- A title crowns nobody from inside hearsay, an accusation, a guess or a plan, or where that crowning is prevented.
  Whoever does the telling, hearing, accusing or planning is outside it. To be accused is a misfortune only where it's a
  disgrace for want of a crime. A title on a name that the game passes over, as in "King Felix's dog", crowns only if the
  line has no talk at all.

### The game
- A clause with no known event is passed over if the line has another.
- The masks share one friend, and Tragedy's foe is nobody that Comedy loves.
- The faces are judged after each whole line. There's no limit on scenes. The end of input brings the curtain down.
- A review has a star each for moving that mask, drawing five different emotions from it, turning its face, winning, and
  winning within 20 scenes.
