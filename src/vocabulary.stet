// The words for things that can happen. Each list is of phrases, with commas between them, and
// without the little words that the scanner drops, so "take throne" matches "takes the throne".
import ./plot { Fate }

pub type Remedy = rescue | cure | pardon

// The troubles that a remedy ends. Each may come in time to save a life.
pub fn Remedy.troubles(self) -> List<Fate> {
  match self {
    :rescue => [:dead, :jailed, :sick, :wounded]
    :cure => [:dead, :sick, :wounded]
    :pardon => [:dead, :jailed, :banished]
  }
}

pub type Sense =
  | fate(Fate)
  | peril(Remedy)  // any trouble that the remedy ends
  | love
  | marriage
  | bond  // love or marriage, whichever there is
  | wrong
  | crime  // whichever harm is the crime when the line is staged

pub type Grammar =
  | transitive  // "Bruno kills Felix", "Felix is killed"
  | intransitive  // "Felix dies"
  | either  // "Felix drowns", "Bruno drowns Felix"
  | state  // "Felix is dead". It isn't inflected, and gives way to a verb in the same clause.

// "May have killed" is surmised, and "kills tomorrow" foretold.
pub type Tense = plain | surmised | foretold

// How a "not" bears on an event. It's total in "nobody killed Felix", and idle in "nobody saw Felix
// die".
pub type Denial = plain | total | idle

// A promise, such as an engagement, says what's to come, and so counts as a rumor.
pub data Verb {
  sense: Sense,
  holds: Bool,
  grammar: Grammar,
  is_promise: Bool = false,
  is_noun: Bool = false,      // as in "the death of Felix"
  is_accusing: Bool = false,  // as in "Ada accuses Oswald"
  tense: Tense = :plain,
  denial: Denial = :plain,
}

pub data Entry { verb: Verb, phrases: Text }

fn starts(sense: Sense, grammar: Grammar, phrases: Str) -> Entry {
  Entry { verb: Verb { sense, holds: true, grammar }, phrases }
}

fn ends(sense: Sense, grammar: Grammar, phrases: Str) -> Entry {
  Entry { verb: Verb { sense, holds: false, grammar }, phrases }
}

fn promises(sense: Sense, grammar: Grammar, phrases: Str) -> Entry {
  Entry { verb: Verb { sense, holds: true, grammar, is_promise: true }, phrases }
}

// If two entries have the same word, the later one wins.
pub const entries: List<Entry> = [
  starts(:fate(:dead), :transitive, "kill,murder,slay,slew,slain,poison,execute,behead,strangle"),
  starts(:fate(:dead), :transitive, "assassinate,smother,bury,eat,eaten,devour"),
  starts(:fate(:dead), :either, "drown,hang"),
  starts(:fate(:dead), :intransitive, "die,perish,pass away,lie dead,drink poison,take poison"),
  starts(:fate(:dead), :intransitive, "lose life,take life,commit suicide"),
  starts(:fate(:dead), :state, "dead,death,deceased,corpse,funeral"),
  promises(:fate(:dead), :transitive, "challenge,duel,fight,hunt"),
  promises(:fate(:dead), :state, "dying,doomed,in danger,missing,lost at sea,shipwrecked"),
  ends(:fate(:dead), :transitive, "resurrect,spare"),
  ends(:fate(:dead), :either, "revive"),
  ends(:fate(:dead), :intransitive, "survive,escape death,cheat death,fake death,feign death"),
  ends(
    :fate(:dead),
    :intransitive,
    "rise from dead,rise from grave,return from dead,return to life",
  ),
  ends(:fate(:dead), :intransitive, "return from grave,rise to life"),
  ends(:fate(:dead), :intransitive, "come back to life,come back from dead,come back from grave"),
  ends(:fate(:dead), :state, "alive,lives,live,lived,back to life,back from dead,back from grave"),
  ends(:fate(:dead), :state, "is back to life,is back from dead,is back from grave"),

  starts(:fate(:jailed), :transitive, "jail,arrest,imprison,capture,kidnap,abduct,lock up"),
  starts(:fate(:jailed), :state, "jail,prison,prisoner,dungeon,in chains,behind bars"),
  ends(:fate(:jailed), :transitive, "free,release,liberate,ransom"),
  ends(:fate(:jailed), :intransitive, "escape,break out,break free,leave prison,leave jail"),
  ends(:fate(:jailed), :state, "free"),

  starts(:fate(:banished), :transitive, "banish,exile,deport,cast out"),
  starts(:fate(:banished), :intransitive, "flee,fled,run away,leave town,leave city"),
  starts(:fate(:banished), :state, "exile,banishment"),
  ends(:fate(:banished), :transitive, "recall"),
  ends(:fate(:banished), :intransitive, "return,come back"),
  ends(:fate(:banished), :state, "home,is back"),

  starts(:fate(:ruined), :transitive, "ruin,rob,swindle,bankrupt,disinherit,steal,stole,stolen"),
  starts(:fate(:ruined), :transitive, "steal from,stole from"),
  starts(:fate(:ruined), :intransitive, "lose fortune,lose money,lose everything,gamble away"),
  starts(:fate(:ruined), :intransitive, "lost fortune,lost money,lost everything,squander"),
  starts(
    :fate(:ruined),
    :intransitive,
    "lose gold,lost gold,lose wealth,lost wealth,lose treasure",
  ),
  starts(:fate(:ruined), :state, "ruin,bankrupt,penniless,poor,broke,destitute,beggar,no money"),
  ends(:fate(:ruined), :intransitive, "regain fortune,recover fortune,pay debts"),

  starts(:fate(:sick), :transitive, "infect"),
  starts(:fate(:sick), :state, "sick,ill,illness,plague,fever,pox,unwell"),
  ends(:fate(:sick), :transitive, "cure"),

  starts(:fate(:wounded), :transitive, "wound,stab,shoot,shot,injure,hurt,attack,maim,punch"),
  starts(:fate(:wounded), :transitive, "beat,beaten,hit,slap,strike,struck"),
  starts(:fate(:wounded), :intransitive, "lose duel,lose fight,lose battle,bleed,fall off"),
  ends(:fate(:wounded), :state, "unhurt,unharmed"),

  starts(:fate(:betrayed), :transitive, "betray,deceive,trick,cheat,cheat on,blackmail"),

  starts(:fate(:disgraced), :transitive, "disgrace,shame,humiliate,expose,denounce,slander,insult"),
  starts(:fate(:disgraced), :transitive, "dishonor,dishonour,mock,accuse"),
  starts(:fate(:disgraced), :state, "disgrace,scandal,fraud,coward,traitor"),
  ends(:fate(:disgraced), :transitive, "vindicate,redeem"),

  starts(:fate(:honored), :transitive, "honor,honour,knight,praise,reward,promote,celebrate"),
  starts(:fate(:honored), :intransitive, "triumph,win duel,win fight,win battle,win war"),
  starts(:fate(:honored), :state, "famous,fame,hero,heroine,knight,medal,prize"),

  starts(:fate(:rich), :transitive, "enrich"),
  starts(:fate(:rich), :intransitive, "inherit,win lottery"),
  starts(:fate(:rich), :state, "rich,wealthy,fortune,treasure,gold,money,inheritance"),

  starts(:fate(:crowned), :transitive, "crown,enthrone"),
  starts(
    :fate(:crowned),
    :intransitive,
    "reign,steal crown,steal throne,inherit crown,inherit throne",
  ),
  starts(:fate(:crowned), :state, "crown,throne,king,queen,coronation"),
  ends(:fate(:crowned), :transitive, "depose,dethrone,overthrow,overthrew,overthrown"),
  ends(:fate(:crowned), :intransitive, "abdicate,lose crown,lose throne,lost crown,lost throne"),
  ends(:fate(:crowned), :intransitive, "refuse crown,refuse throne,give up crown,give up throne"),

  ends(:peril(:rescue), :transitive, "rescue,save"),
  ends(:peril(:rescue), :state, "safe,is fine,are fine"),
  ends(:peril(:pardon), :transitive, "pardon"),
  ends(:peril(:cure), :either, "heal"),
  ends(:peril(:cure), :intransitive, "recover,get better,get well"),
  ends(:peril(:cure), :state, "is well,are well,healthy"),

  starts(:love, :transitive, "love,in love,adore,kiss,woo,fall for"),
  ends(:love, :transitive, "hate,despise,loathe"),
  starts(:marriage, :transitive, "marry,wed,elope"),
  starts(:marriage, :state, "marriage,wedding"),
  promises(:marriage, :transitive, "propose,engage,betroth"),
  ends(:marriage, :transitive, "divorce"),
  ends(:bond, :transitive, "jilt,leave,left,abandon,reject,spurn,refuse,dump,break up,broke up"),

  starts(:wrong, :transitive, "wrong"),
  ends(:wrong, :transitive, "exonerate,acquit"),
  ends(:wrong, :state, "innocent,blameless,not guilty,was framed,is framed"),
]

// Verbs that name no event, but lead up to one, as in "takes the throne" or "ends up in prison".
pub const light_verbs: Set<Text> = forms_of("take seize become go fall grow win catch find end")

// Those of them that make a passive, as in "ends up ruined".
pub const linking_verbs: Set<Text> = forms_of("become fall grow end")

// The irregular past forms of the verbs that count in all their forms.
const irregular_pasts: List<(Text, Text)> = [
  ("become", "became"),
  ("catch", "caught"),
  ("come", "came"),
  ("dream", "dreamt"),
  ("fall", "fell"),
  ("fall", "fallen"),
  ("fight", "fought"),
  ("find", "found"),
  ("go", "went"),
  ("go", "gone"),
  ("grow", "grew"),
  ("grow", "grown"),
  ("hear", "heard"),
  ("say", "said"),
  ("swear", "swore"),
  ("swear", "sworn"),
  ("take", "took"),
  ("take", "taken"),
  ("tell", "told"),
  ("think", "thought"),
  ("win", "won"),
  ("write", "wrote"),
  ("write", "written"),
]

// The phrase as it is, and with each ending on its first word. Some of these aren't English, which
// does no harm, since nobody types them.
pub fn inflections(phrase: Str) -> List<Text> {
  (word, rest) = phrase.cut(' ')
  all_but_last = word.first_bytes(word.size - 1)
  doubled = word + word.last_bytes(1)
  var forms: List<Text> = [word, "{word}s", "{word}es"]
  if word.ends_with("e") {
    forms.append(["{word}d", "{all_but_last}ing"])
  } else {
    forms.append(["{word}ed", "{word}ing", "{doubled}ed", "{doubled}ing"])
  }

  if word.ends_with("y") { forms.append(["{all_but_last}ies", "{all_but_last}ied"]) }
  for (plain, past) in irregular_pasts {
    if plain == word { forms.push(past) }
  }

  if rest is some(tail) { forms.map(form => "{form} {tail}") } else { forms }
}

// Every form of these verbs, which have spaces between them.
pub fn forms_of(verbs: Str) -> Set<Text> {
  Set.of(verbs.words().list().flat_map(verb => inflections(verb)))
}

// The first word of each verb, as it's listed. Some of them look inflected, as "kiss" and "wed" do.
const listed_verbs: Set<Text> = Set.of(
  entries
    .filter(entry => entry.verb.grammar != :state)
    .flat_map(entry => entry.phrases.split(',').map(phrase => copy phrase.cut(' ').0))
)

// As in kill, kills, killed and killing.
pub type Form = plain | present | past | progressive

// Which form a word is in, supposing that it's a verb.
pub fn form_of(word: Str) -> Form {
  if listed_verbs.has(word) or word == "confess" { return :plain }
  if word.ends_with("ed") or irregular_pasts.any(((_, past)) => past == word) { return :past }
  if word.ends_with("ing") { :progressive } else if word.ends_with("s") { :present } else { :plain }
}

expect inflections("lock up").has("locked up") and inflections("stab").has("stabbed")
expect inflections("marry").has("marries") and inflections("elope").has("eloping")
