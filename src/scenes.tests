// Checks a run of replies word for word, from a script that has a short cue for each speech.
import ./game { Game }
import ./mask { Muse }
import ./playing { unwrapped }
import ./wishes { deal }

// Each cue's speeches, in the order that they're used. They're written out apart from script.stet,
// so that they check it.
const comedy_speeches: List<(Text, Text)> = [
  ("pity", "(pity) Not NAME! There's a joke in this somewhere. Give me a moment. No."),
  ("pity", "(pity) Oh, poor NAME. It's only funny when they get up again."),
  ("gloating", "(gloating) Ha! NAME, meet banana skin. Banana skin, NAME."),
  ("anger", "(anger) NEWS! That is not slapstick. Slapstick has rules."),
  (
    "remorse",
    "(remorse) I wanted that for NAME. I thought it would be funny. Oh, what a cheap little face I am.",
  ),
  ("hope", "(hope) NEWS? Oh, say it's so! I've already told the orchestra."),
  ("fear", "(fear) NEWS? Ha. Ha ha. It's a mix-up with twins. Tell me there are twins."),
  ("suspicion", "(suspicion) NEWS? I always said that those eyes were too close together."),
  ("relief", "(relief) NEWS! I knew it all along! Ignore the tooth marks on my ribbon."),
  ("disappointment", "(disappointment) NEWS? But you said... I had believed it so nicely."),
  ("shrug_at_death", "Dead, eh? Well, it's a shorter queue for the dressing room."),
  ("shrug_at_ailment", "Send for a doctor. The one with the enormous syringe."),
  ("shrug_at_scandal", "Tut tut. Is there an interval soon?"),
  ("idle_rumor", "Lovely gossip. I don't mind which way it goes."),
  ("idle_reversal", "Fancy that. I wasn't losing any sleep."),
  ("old_news", "Heard it. It's never as good the second time."),
  ("distrust", "Says NAME! I wouldn't believe NAME about the weather, outdoors."),
  ("wrong_suspect", "Innocent? I never thought otherwise. Stop looking at me."),
]

const tragedy_speeches: List<(Text, Text)> = [
  ("gladness", "(gladness) Something has gone right for NAME. It cannot last. Still."),
  ("pity", "(pity) O NAME! Of all the doomed, the one I would have doomed last!"),
  ("pity", "(pity) Howl, rafters! Weep, sandbags! It has come to NAME."),
  ("gloating", "(gloating) So the wheel turns, and NAME is under it. Heh. That was a cough."),
  ("anger", "(anger) NEWS! Furies, wake up. I have a name for you."),
  ("anger", "(anger) NEWS. I shall carve it on the inside of my face, where I can read it."),
  (
    "remorse",
    "(remorse) I called this down on NAME, and it has fallen on the undeserving. The flaw was mine.",
  ),
  ("hope", "(hope) NEWS? No. I refuse to hope. ...When will we know?"),
  ("fear", "(fear) NEWS? I heard an owl this morning. I knew it was not a social call."),
  ("suspicion", "(suspicion) NEWS? Then I shall watch. I have no eyelids."),
  ("relief", "(relief) NEWS? The axe... missed? Hah. Hah! Is that the noise? Am I doing it?"),
  ("disappointment", "(disappointment) NEWS. There. I hoped, and was punished. The system works."),
  ("shrug_at_ailment", "I have seen a king put out his own eyes. This is a sniffle."),
  ("shrug_at_money", "Gold, dust. I can never tell them apart from up here."),
  ("shrug_at_scandal", "In Thebes we called that a quiet breakfast."),
  ("idle_rumor", "Let them whisper. True or false, it cannot touch me."),
  ("old_news", "This is known to me. I do not suffer encores."),
  ("distrust", "On the word of NAME? I would sooner trust a wooden horse."),
  ("wrong_suspect", "Then I have been glaring at the wrong person. It will not go to waste."),
]

// What the brackets tell of this person, put as a fact.
fn news_of(name: Str, brackets: Str) -> Text {
  for sentence in brackets.trim_prefix("[").split('.') {
    news = (sentence.cut_text(" that ").1 else sentence).trim().replace("may be", "is")
    if news.starts_with(name) { return news }
  }

  panic("the brackets tell of whoever a cue names")
}

// Remembers how often each mask has had each cue.
type Prompter { times_cued: Map<(Muse, Text), Int> = Map() }

fn Prompter.speech(edit self, muse: Muse, cue: Str, brackets: Str) -> Text {
  (kind, name) = cue.cut(':')
  all = if muse == :comedy { comedy_speeches } else { tragedy_speeches }
  speeches = all.filter(speech => speech.0 == kind)
  edit times = @times_cued.get_or_insert((muse, copy kind), 0)
  var words = copy speeches[times % speeches.size].1
  times += 1
  if name is some(who) {
    if words.contains("NEWS") { words = words.replace("NEWS", news_of(who, brackets)) }
    words = words.replace("NAME", who)
  }

  "{muse.title.upper_ascii()}: {words}"
}

// Plays the game of `--seed 1`. A scene is a ">" and what's typed, then the reply without the
// masks' reactions, and last a row such as "old_news / pity:Felix + anger:Bruno = 10/-15". That has
// Comedy's cues and Tragedy's, with whom each speech is about, and where their faces then stand.
pub fn expect_scenes(script: Str) {
  var game = Game(deal(1)), prompter = Prompter {}
  for scene in script.trim_prefix("> ").split_text("\n> ") {
    rows = scene.lines()
    (line, shown) = (rows[0], rows[1..rows.size - 1].join(" "))
    (cues, faces) = rows[rows.size - 1].cut_text("= ")
    var expected: List<Text> = [shown]
    for at, own_cues in cues.split('/').list() {
      for cue in own_cues.words().filter(word => word != "+") {
        expected.push(prompter.speech(Muse.all[at], cue, shown))
      }
    }

    said = unwrapped(game.respond(line).filter(row => not row.ends_with(" laughter")))
    play = game.performance.play
    expect (line, said) == (line, expected.join(" "))
    expect (line, faces) == (line, "{play.comedy.spirits}/{play.tragedy.spirits}"[..])
  }
}
