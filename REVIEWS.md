# Reviews

## 2027-01-07, of cb069e8
I typed some 700 lines by hand: titles set against the same line with a name, accusations, trials, denials,
asides, lists, verdicts and repeats. I also ran 1.8 million random lines of the game's own words, lines of
20,000 repeated phrases, bad UTF-8, CR LF, input cut short, odd seeds and the game piped into itself. Nothing
crashed or was slow, and I found no fault in what the masks feel. Every bug is in how a line is read.

### Bugs, worst first
Each example is a new game with `--seed 1`, and a slash parts the lines typed. Rule numbers are NOTES.md's.

**1. An accusation or a clearing convicts someone, even the accuser.** Rules 15 and 18 say that neither ever
makes anyone guilty. After `Felix dies`, the first four should only make Oswald a suspect, and the last three
should leave him innocent.

| Line | Who became guilty of wronging Felix |
|-|-|
| `Viola accuses Oswald, the duke, of killing Felix`, or with `, her uncle,` or `, in tears,` | Viola, and Oswald was cleared |
| `Viola accuses Oswald of robbing and killing Felix`, or `of treason and killing Felix` | Viola |
| `Oswald is accused of robbing and killing Felix` | Oswald |
| `Oswald is charged with treason, theft and killing Felix` | Oswald |
| `Oswald is cleared, after a long trial, of killing Felix` | Oswald |
| `Oswald is acquitted, at last, of killing Felix` | Oswald |
| `Oswald is not guilty of robbing Ada and killing Felix` | Oswald |

Rule 18 fails the other way too: `Bruno kills Felix` / `Bruno pleads, in tears, not guilty` clears Bruno.

**2. A "not" about something else raises the dead.** After `Felix dies`, each of these should leave him dead,
and each gives `[Felix is alive.]` NOTES.md says that what someone doesn't know or doesn't mourn is still so,
and that denying who killed Felix "leaves a dead Felix dead".
- `Viola doesn't mourn Felix's death`, though `the death of Felix` works
- `Viola doesn't yet know that Felix is dead`, and `Nobody knows how Felix died`
- `Nobody comes to Felix's funeral`, and `Viola is not sorry that Felix is dead`
- `The cook didn't kill Felix`, and `The king didn't kill Felix` while there's no king

Guilt goes wrong likewise, where it should stay as it is. `Bruno kills Felix` / `Bruno doesn't regret killing
Felix` clears Bruno, and `Felix dies` / `Viola doesn't know who killed Felix` convicts Viola.

**3. Mentioning the king or the queen deposes the king.** After `Felix takes the throne` / `Felix marries Viola`,
each of these should do what it would with the plain name, and leave Felix on the throne (rules 19 and 20).

| Line | What it did |
|-|-|
| `Behind Bruno is the queen, who stabs him` | crowned Bruno, and didn't blame Viola |
| `The only one who trusts Bruno is the king` | crowned Bruno |
| `Ada wears the same dress as the queen` | crowned Ada |
| `Bruno robs the king, queen and duke` | crowned Bruno, and ruined only Felix |
| `The duke and queen are ill` | crowned Oswald, and made nobody ill |
| `Behind Bruno is Queen Viola herself` | crowned Viola |
| `Now the new Queen Viola is ill` | crowned Viola, and didn't make her ill, though it works without "Now" |

**4. A deed that's denied or only planned happens.** README.md calls "refuse to" a denial, and by rule 8 a plan
changes no fact. Each of these should leave Felix alive, and each gives `[Felix is dead.]`
- `Felix is not, in fact, dead`, and `Felix does not, however, die`
- `Oswald refuses to go and kill Felix`, which also convicts Oswald
- `Oswald considers, briefly, killing Felix`, which does too
- `Oswald plans, with Ada, the murder of Felix`

**5. A word that describes someone is staged in place of the event.** The game knows each of these events, and
drops it without a word.
- `Poor Felix is dead` should kill him. It gives only `[Felix is ruined.]`
- `The rich duke is dead` gives only `[Oswald is rich.]`, and `The famous poet is dead` only `[Felix is honored.]`
- `Bruno is wounded` / `The wounded captain dies` is taken for old news, and he lives. So are `Felix is banished`
  / `The banished poet returns`, and `Bruno stabs Felix` / `Felix's wound heals`, which should undo those harms.

**6. After "'s", the fate goes to the owner.** `Felix is Bruno's prisoner` should jail Felix, and gives `[Bruno is
in prison.]` `Viola is ruined` / `Bruno takes Viola's money` should leave her ruined. It gives `[Viola is rich.
Viola is not ruined.]`, and Comedy, who loves her, is glad.

**7. "According to" makes a rumor of the sentence before it.** `Felix dies. According to Ada, Bruno did it` should
kill Felix and accuse Bruno, as it does on two lines. NOTES.md only joins a sentence that gives nothing but a
source. It gives `[Ada puts it about that Felix may be dead.]` and "Which crime?". Likewise, `Bruno takes the
throne. The people fear him.` only starts a rumor of his crowning.

**8. A title inside a guess crowns.** `Bruno takes the throne` / `King Felix may trip and die` should leave Bruno
on the throne, by rule 8 and as README.md says of `King Felix may die`. It crowns Felix.

### For the owner to decide
These follow README.md or NOTES.md, or could have been meant, but may spoil a play. I saw each one.
- **A misread line can't be undone.** `Felix takes the throne` / `Bruno takes the throne` / `That was a lie`
  leaves the throne empty, and a marriage that another ended stays ended too. That adds to the cost of each gap.
- **Titles crown where a player hardly means it.** `The former King Felix is banished` deposes his successor.
  With Felix on the throne and married to Viola, `Viola is still the queen` and `Ada is disguised as the queen`
  each depose him. If those two aren't married, `King Felix and Queen Viola are ill` passes the throne between
  them every time that it's repeated.
- **Some strangers are taken for the royal pair.** `The king of France dies` kills the king, and `The queen mother
  dies` the queen.
- **Unknown words make facts.** `Bruno hinders Oswald from killing Felix`, `Bruno ponders killing Felix` and `Is
  Felix dead` all kill Felix. `Felix visits the prison` jails him, and `Oswald stands trial for killing Felix`
  convicts Oswald.
- **Burying is killing.** `Viola buries Felix` convicts Viola.
- **Events are added or lost.** `Viola met Felix and Ada died` kills two. `Felix dies so Ada flees` drops her
  flight, and `Bruno kills Felix, and that is why Ada flees` is taken for a question.
- **A culprit's "it's a lie" doubts the death.** `Bruno kills Felix` / `Bruno says it's a lie` starts a rumor that
  Felix is alive. Should rule 17 cover that?

## 2027-01-08, of 8589559
The code is the same as in the review above, so I looked elsewhere, and its findings aren't repeated. I typed some
600 lines by hand: pronouns, bystanders, love and marriage, money, acquittals, idle talk of lies, and questions to
the masks. I also ran 30,000 random plays of plain lines, each with its own seed. None crashed, repeating the last
line never changed the plot or a face, and `why` named just the feelings that had been spoken. Replies come at once
through a pipe. As the issue asked, I didn't check what README.md calls proved.

### Bugs, worst first
They're numbered on from those above, and written in the same way.

**9. A bystander dies.** In each of these, the game kills someone whom the line leaves alive.

| Line | Right answer | What it did |
|-|-|-|
| `Bruno visits Viola and finds her dead` | Viola is dead, as Felix is with "finds him dead" | killed Bruno |
| `Viola is ill and Bruno watches her die` | Viola is dead, as Felix is with "watches him die" | killed Bruno |
| `Felix dies and Viola mourns his death`, or `weeps at his funeral` | only Felix dies, as with "Felix's death" | killed Viola too |
| `Felix dies` / `Viola finds the corpse`, or `attends the funeral` | no change | killed Viola |
| `Bruno kills Felix because of Viola`, or `while Viola and Ada watch` | only Felix dies | killed Viola too, and blamed Bruno |
| `Bruno takes the life of Felix` | Felix is dead | killed Bruno |
| `Viola dies` / `Bruno slaps Felix over Viola's death`, or `stabs Felix at Viola's funeral` | Felix is wounded | killed Felix |

**10. An acquittal of one crime clears every other.** `Oswald kills Felix` / `Bruno robs Viola` / `Oswald is
acquitted of the robbery` should leave him guilty of the murder, as `cleared of the robbery` does. It gives
`[Oswald is innocent of wronging Felix.]` Likewise, `Oswald robs Viola` / `Felix dies` / `Ada accuses Oswald` /
`Oswald is found not guilty of the murder` clears him of robbing Viola too. Naming the victim doesn't always help:
`Oswald robs Felix` / `Bruno kills Felix` / `Oswald is innocent of the murder of Felix` clears him of the robbery,
though `innocent of killing Felix` doesn't. NOTES.md says that a denial spares the blame for other harm.

**11. A line about something else is taken for a verdict.** After `Bruno kills Felix`, each of `Ada lied to Viola`,
`Bruno regrets his mistake` and `The ball is cancelled` gives `[Felix is alive. Bruno is innocent of wronging
Felix.]` None should change anything. NOTES.md says that "Ada lied" is about the latest news only if she has a part
in it, and without "to Viola" the game does ask which news is meant. After `Rumor has it that Felix is dead`, `Viola
is true to Felix` kills him, and `The rumor is not yet confirmed` gives `[Felix is alive.]` Both should leave it open.

**12. Someone who's only mentioned takes the subject's or the victim's place.**

| Line | Right answer | What it did |
|-|-|-|
| `Bruno, jealous of Felix, kills Viola` | Bruno is guilty, as with "who is jealous" | convicted Felix alone |
| `Bruno, in front of Viola, kills Felix` | Bruno is guilty | convicted Viola alone |
| `Viola, daughter of Oswald, marries Felix` | Viola is married to Felix | married Felix to Oswald |
| `Viola is married to Felix by Oswald` | Viola is married to Felix | married Viola to Oswald |
| `Bruno kills Viola's maid` | Ada is dead, as in `Viola's maid dies` | killed Viola |
| `Viola's family dies`, `The father of Viola dies` | refused as a stranger's fate, as `Viola's father dies` is | killed Viola |
| `Bruno kills Oswald's ally` | refused likewise | killed Oswald |

**13. "Themselves" and "they" lose people.** `Felix and Viola kill themselves` should kill both and blame nobody.
It gives `[Viola is dead. Felix is guilty of wronging Viola.]`, and he lives. `Felix, Ada and Viola fall ill and they
all die` should kill three, and spares Felix without a word.

**14. Denying a reversal stages what was never so.** `Felix takes the throne` / `Ada fails to overthrow Bruno` should
leave Felix on it, and crowns Bruno. `Viola doesn't hate Felix` makes her love him. `Viola no longer lives with Felix`
and `Viola can't live without Felix` each give `[Viola is dead.]` None of these should change anything.

**15. An event comes out as its opposite.**
- `Felix loses his inheritance`, `Felix lost his treasure` and `Felix's money is gone` should ruin him, as `loses his
  treasure` does. Each gives `[Felix is rich.]`
- `Viola marries Felix` / `Felix and Viola leave for their honeymoon`, or `Felix leaves for Venice with Viola`, should
  leave them married. Each gives `[Viola is not married to Felix.]`
- `Felix is banished` / `Felix is back in exile` should be old news, and gives `[Felix is home.]` `Felix is back in
  prison` and `Bruno is back on the throne` should be staged, and are taken for old news.

**16. A mask denies a feeling that it has just spoken, or explains another.** SPEC.md says that either can explain one.
- `Oswald is jailed` brings Comedy's "(pity) Not Oswald!", but `Comedy, why are you sorry for Oswald?` gets "I didn't
  feel a thing." So does `Comedy, why are you so glad?` just after its joy at `Viola marries Oswald`.
- `Oswald proposes to Viola` / `Viola jilts Oswald` / `Ada is ill` / `Comedy, explain why you hoped` should explain
  the hope, and gets "I gloated because Ada was ill."
- In `Bruno stabs Felix` / `Felix dies` / `Ada accuses Oswald` / `Bruno confesses`, Tragedy fears for Oswald, and
  then greets his clearing with "I had not troubled to care." NOTES.md only says that it feels no relief.

### For the owner to decide
These follow README.md or NOTES.md, or could have been meant. I saw each one.
- **A mask is glad for a murdered friend.** `Bruno kills Felix` / `Bruno is innocent` leaves Felix dead, and Tragedy,
  who loves him, says "(gladness) Something has gone right for Felix."
- **"The rumor" never goes stale.** `Rumor has it that Felix is dead` / `Felix is alive` / `Bruno kills Felix` / `The
  rumor was false` raises Felix, though that rumor was settled before the murder.
- **A verdict reaches only half of a rumor.** `Bruno says Felix is dead and Ada is ill` / `Bruno lied` leaves the
  rumor of the death.
- **Any hearing or saying makes the rest a rumor.** `Viola hears a scream and Bruno kills Felix` and `Bruno says a
  prayer and kills Felix` leave Felix alive.
- **"Without" and "instead of" deny nothing.** `Bruno departs without killing Felix` and `Instead of killing Felix,
  Bruno marries Viola` kill him.
- **Two verbs can't share a victim.** `Bruno robs and kills Felix` is refused with "To whom?"
