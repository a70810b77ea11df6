# Reviews

## 2027-01-07, of cb069e8
I typed some 700 lines by hand: titles set against the same line with a name, accusations, trials, denials,
asides, lists, verdicts and repeats. I also ran 1.8 million random lines of the game's own words, lines of
20,000 repeated phrases, bad UTF-8, CR LF, input cut short, odd seeds and the game piped into itself. Nothing
crashed or was slow, and I found no fault in what the masks feel. Every bug is in how a line is read.

### Bugs, worst first
Each example is a new game with `--seed 1`, and a slash parts the lines typed. Rule numbers are NOTES.md's.

**1. An accusation or a clearing convicts someone, even the accuser.** Rules 15 and 18 say that neither ever
makes anyone guilty. After `Felix dies`, the first four should only make Oswald a suspect, and the last three
should leave him innocent.

| Line | Who became guilty of wronging Felix |
|-|-|
| `Viola accuses Oswald, the duke, of killing Felix`, or with `, her uncle,` or `, in tears,` | Viola, and Oswald was cleared |
| `Viola accuses Oswald of robbing and killing Felix`, or `of treason and killing Felix` | Viola |
| `Oswald is accused of robbing and killing Felix` | Oswald |
| `Oswald is charged with treason, theft and killing Felix` | Oswald |
| `Oswald is cleared, after a long trial, of killing Felix` | Oswald |
| `Oswald is acquitted, at last, of killing Felix` | Oswald |
| `Oswald is not guilty of robbing Ada and killing Felix` | Oswald |

Rule 18 fails the other way too: `Bruno kills Felix` / `Bruno pleads, in tears, not guilty` clears Bruno.

**2. A "not" about something else raises the dead.** After `Felix dies`, each of these should leave him dead,
and each gives `[Felix is alive.]` NOTES.md says that what someone doesn't know or doesn't mourn is still so,
and that denying who killed Felix "leaves a dead Felix dead".
- `Viola doesn't mourn Felix's death`, though `the death of Felix` works
- `Viola doesn't yet know that Felix is dead`, and `Nobody knows how Felix died`
- `Nobody comes to Felix's funeral`, and `Viola is not sorry that Felix is dead`
- `The cook didn't kill Felix`, and `The king didn't kill Felix` while there's no king

Guilt goes wrong likewise, where it should stay as it is. `Bruno kills Felix` / `Bruno doesn't regret killing
Felix` clears Bruno, and `Felix dies` / `Viola doesn't know who killed Felix` convicts Viola.

**3. Mentioning the king or the queen deposes the king.** After `Felix takes the throne` / `Felix marries Viola`,
each of these should do what it would with the plain name, and leave Felix on the throne (rules 19 and 20).

| Line | What it did |
|-|-|
| `Behind Bruno is the queen, who stabs him` | crowned Bruno, and didn't blame Viola |
| `The only one who trusts Bruno is the king` | crowned Bruno |
| `Ada wears the same dress as the queen` | crowned Ada |
| `Bruno robs the king, queen and duke` | crowned Bruno, and ruined only Felix |
| `The duke and queen are ill` | crowned Oswald, and made nobody ill |
| `Behind Bruno is Queen Viola herself` | crowned Viola |
| `Now the new Queen Viola is ill` | crowned Viola, and didn't make her ill, though it works without "Now" |

**4. A deed that's denied or only planned happens.** README.md calls "refuse to" a denial, and by rule 8 a plan
changes no fact. Each of these should leave Felix alive, and each gives `[Felix is dead.]`
- `Felix is not, in fact, dead`, and `Felix does not, however, die`
- `Oswald refuses to go and kill Felix`, which also convicts Oswald
- `Oswald considers, briefly, killing Felix`, which does too
- `Oswald plans, with Ada, the murder of Felix`

**5. A word that describes someone is staged in place of the event.** The game knows each of these events, and
drops it without a word.
- `Poor Felix is dead` should kill him. It gives only `[Felix is ruined.]`
- `The rich duke is dead` gives only `[Oswald is rich.]`, and `The famous poet is dead` only `[Felix is honored.]`
- `Bruno is wounded` / `The wounded captain dies` is taken for old news, and he lives. So are `Felix is banished`
  / `The banished poet returns`, and `Bruno stabs Felix` / `Felix's wound heals`, which should undo those harms.

**6. After "'s", the fate goes to the owner.** `Felix is Bruno's prisoner` should jail Felix, and gives `[Bruno is
in prison.]` `Viola is ruined` / `Bruno takes Viola's money` should leave her ruined. It gives `[Viola is rich.
Viola is not ruined.]`, and Comedy, who loves her, is glad.

**7. "According to" makes a rumor of the sentence before it.** `Felix dies. According to Ada, Bruno did it` should
kill Felix and accuse Bruno, as it does on two lines. NOTES.md only joins a sentence that gives nothing but a
source. It gives `[Ada puts it about that Felix may be dead.]` and "Which crime?". Likewise, `Bruno takes the
throne. The people fear him.` only starts a rumor of his crowning.

**8. A title inside a guess crowns.** `Bruno takes the throne` / `King Felix may trip and die` should leave Bruno
on the throne, by rule 8 and as README.md says of `King Felix may die`. It crowns Felix.

### For the owner to decide
These follow README.md or NOTES.md, or could have been meant, but may spoil a play. I saw each one.
- **A misread line can't be undone.** `Felix takes the throne` / `Bruno takes the throne` / `That was a lie`
  leaves the throne empty, and a marriage that another ended stays ended too. That adds to the cost of each gap.
- **Titles crown where a player hardly means it.** `The former King Felix is banished` deposes his successor.
  With Felix on the throne and married to Viola, `Viola is still the queen` and `Ada is disguised as the queen`
  each depose him. If those two aren't married, `King Felix and Queen Viola are ill` passes the throne between
  them every time that it's repeated.
- **Some strangers are taken for the royal pair.** `The king of France dies` kills the king, and `The queen mother
  dies` the queen.
- **Unknown words make facts.** `Bruno hinders Oswald from killing Felix`, `Bruno ponders killing Felix` and `Is
  Felix dead` all kill Felix. `Felix visits the prison` jails him, and `Oswald stands trial for killing Felix`
  convicts Oswald.
- **Burying is killing.** `Viola buries Felix` convicts Viola.
- **Events are added or lost.** `Viola met Felix and Ada died` kills two. `Felix dies so Ada flees` drops her
  flight, and `Bruno kills Felix, and that is why Ada flees` is taken for a question.
- **A culprit's "it's a lie" doubts the death.** `Bruno kills Felix` / `Bruno says it's a lie` starts a rumor that
  Felix is alive. Should rule 17 cover that?
