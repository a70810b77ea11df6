// The masks' lines. NAME stands for the character that a line is about, and NEWS for the outcome.
import ./feelings { Emotion }
import ./mask { Muse }
import ./plot { Matter }

pub fn lines_for(muse: Muse, emotion: Emotion) -> List<Text> {
  match muse {
    :comedy => comedy_lines(emotion)
    :tragedy => tragedy_lines(emotion)
  }
}

fn comedy_lines(emotion: Emotion) -> List<Text> {
  match emotion {
    :joy => [
      "NEWS! Ring the bells! Ring the bell-ringers!",
      "NEWS? Then it can all end properly, with cake.",
    ]
    :sorrow => [
      "NEWS? But that spoils my ending. I had the rice ready.",
      "NEWS. No, no. Somebody has dropped the pages and put them back wrong.",
    ]
    :gladness => [
      "Oh, well done, NAME! I'd clap, if I had been issued hands.",
      "Good for NAME! I am grinning, and for once it isn't the carpentry.",
      "That's my NAME! Somebody throw a hat in the air for me.",
    ]
    :pity => [
      "Not NAME! There's a joke in this somewhere. Give me a moment. No.",
      "Oh, poor NAME. It's only funny when they get up again.",
      "NAME never did anything worse than miss a cue. Must you?",
    ]
    :gloating => [
      "Ha! NAME, meet banana skin. Banana skin, NAME.",
      "Oh dear, poor NAME. Do it again, slower, I blinked.",
      "I shouldn't laugh at NAME. And yet, observe.",
    ]
    :resentment => [
      "NAME? That pudding? There is no justice, and worse, no timing.",
      "How nice for NAME. I hope it itches.",
    ]
    :anger => [
      "NEWS! That is not slapstick. Slapstick has rules.",
      "NEWS, and I shall remember it. I never forget a face. I am one.",
    ]
    :remorse => [
      "I wanted that for NAME. I thought it would be funny. Oh, what a cheap little face I am.",
      "I made NAME the joke, and look who has paid for it. Turn me to the wall.",
    ]
    :hope => [
      "NEWS? Oh, say it's so! I've already told the orchestra.",
      "If NEWS, I shall need a wider mouth.",
      "NEWS, you hear? I'm not getting my hopes up. They got up by themselves.",
    ]
    :fear => [
      "NEWS? Ha. Ha ha. It's a mix-up with twins. Tell me there are twins.",
      "If NEWS... no. Not in my kind of play. Surely?",
      "NEWS, you hear? Is it cold up here, or is my paint running?",
    ]
    :suspicion => ["NEWS? I always said that those eyes were too close together."]
    :relief => [
      "NEWS! I knew it all along! Ignore the tooth marks on my ribbon.",
      "NEWS! So it was twins! It's always twins!",
    ]
    :disappointment => [
      "NEWS? But you said... I had believed it so nicely.",
      "NEWS. All that set-up, and no punch line. Send the orchestra home.",
      "NEWS. I see. I was the joke, then.",
    ]
  }
}

fn tragedy_lines(emotion: Emotion) -> List<Text> {
  match emotion {
    :joy => [
      "NEWS. I have wanted one thing in two thousand years, and... what is my mouth doing?",
      "NEWS. The gods have made a clerical error in my favor.",
    ]
    :sorrow => [
      "NEWS. So withers the one small thing that I had dared to want.",
      "NEWS. Naturally. I had a wish, and Fate can smell them.",
    ]
    :gladness => [
      "Something has gone right for NAME. It cannot last. Still.",
      "I am... not displeased for NAME. Do not make a fuss.",
      "Let NAME have this hour. I shall keep watch for the thunderbolt.",
    ]
    :pity => [
      "O NAME! Of all the doomed, the one I would have doomed last!",
      "Howl, rafters! Weep, sandbags! It has come to NAME.",
      "I knew that NAME would suffer. Knowing has never once helped.",
    ]
    :gloating => [
      "So the wheel turns, and NAME is under it. Heh. That was a cough.",
      "Alas for NAME. Alas. Forgive me, I cannot say it with a straight face.",
      "Nemesis has found NAME's address. I may have written it down for her.",
    ]
    :resentment => [
      "NAME prospers, and the lightning just stands there.",
      "Fortune smiles on NAME. She always had low tastes.",
    ]
    :anger => [
      "NEWS! Furies, wake up. I have a name for you.",
      "NEWS. I shall carve it on the inside of my face, where I can read it.",
    ]
    :remorse => [
      "I called this down on NAME, and it has fallen on the undeserving. The flaw was mine.",
      "I prayed for NAME's fall. Why is that the only sort of prayer they answer?",
    ]
    :hope => [
      "NEWS? No. I refuse to hope. ...When will we know?",
      "If NEWS... what is this flutter? Is it woodworm?",
      "NEWS, you hear? Hope, the last and worst thing in the box. Give it here.",
    ]
    :fear => [
      "NEWS? I heard an owl this morning. I knew it was not a social call.",
      "If NEWS, then let the sky fall. It has been meaning to.",
      "NEWS, you hear? Here comes the messenger. They never run with good news.",
    ]
    :suspicion => ["NEWS? Then I shall watch. I have no eyelids."]
    :relief => [
      "NEWS? The axe... missed? Hah. Hah! Is that the noise? Am I doing it?",
      "NEWS! I had the dirge half written, and I have never been so glad to waste a rhyme.",
      "NEWS! The owl was wrong! Oh, the look on that owl's face!",
    ]
    :disappointment => [
      "NEWS. There. I hoped, and was punished. The system works.",
      "NEWS. Thank you. I had nearly forgotten who I am.",
    ]
  }
}

pub type Theme = death | absence | ailment | money | rank | scandal | romance

pub fn theme_of(matter: Matter) -> Theme {
  match matter {
    :fate(:dead, _) => :death
    :fate(:jailed | :banished, _) => :absence
    :fate(:sick | :wounded, _) => :ailment
    :fate(:ruined | :rich, _) => :money
    :fate(:crowned | :honored, _) => :rank
    :fate(:betrayed | :disgraced, _) | :wrong(_, _) => :scandal
    :love(_, _) | :marriage(_) => :romance
  }
}

// What a mask says of an event that's nothing to it.
pub table shrug(muse: Muse, theme: Theme) -> Str {
  :comedy  | :death   => "Dead, eh? Well, it's a shorter queue for the dressing room."
  :comedy  | :absence => "Off they go. They'll be back by Act Five in a false beard."
  :comedy  | :ailment => "Send for a doctor. The one with the enormous syringe."
  :comedy  | :money   => "Money comes, money goes. It's all painted cardboard."
  :comedy  | :rank    => "A new hat for somebody. I have no views on the head."
  :comedy  | :scandal => "Tut tut. Is there an interval soon?"
  :comedy  | :romance => "How sweet. Which ones are they, again?"
  :tragedy | :death   => "All flesh is grass. That was not my lawn."
  :tragedy | :absence => "We are all prisoners and exiles. Next."
  :tragedy | :ailment => "I have seen a king put out his own eyes. This is a sniffle."
  :tragedy | :money   => "Gold, dust. I can never tell them apart from up here."
  :tragedy | :rank    => "Another one climbs. Wake me for the fall."
  :tragedy | :scandal => "In Thebes we called that a quiet breakfast."
  :tragedy | :romance => "Two more for the same tomb. It is nothing to me."
}

// Why else a mask may have nothing to feel, or a hint of its dream.
pub type Aside =
  | idle_rumor
  | idle_reversal
  | old_news
  | distrust
  | wrong_suspect
  | right_kind
  | right_person
  | no_such_feeling

pub table aside(muse: Muse, kind: Aside) -> Str {
  :comedy  | :idle_rumor      => "Lovely gossip. I don't mind which way it goes."
  :comedy  | :idle_reversal   => "Fancy that. I wasn't losing any sleep."
  :comedy  | :old_news        => "Heard it. It's never as good the second time."
  :comedy  | :distrust        => "Says NAME! I wouldn't believe NAME about the weather, outdoors."
  :comedy  | :wrong_suspect   => "Innocent? I never thought otherwise. Stop looking at me."
  :comedy  | :right_kind      => "Ooh! That's just the sort of thing I want. Wrong people, though."
  :comedy  | :right_person    => "That's neither here nor there, but do keep NAME handy. I have plans."
  :comedy  | :no_such_feeling => "Me? I didn't feel a thing."
  :tragedy | :no_such_feeling => "There is nothing to explain. I was not moved."
  :tragedy | :idle_rumor      => "Let them whisper. True or false, it cannot touch me."
  :tragedy | :idle_reversal   => "So it is not so. I had not troubled to care."
  :tragedy | :old_news        => "This is known to me. I do not suffer encores."
  :tragedy | :distrust        => "On the word of NAME? I would sooner trust a wooden horse."
  :tragedy | :wrong_suspect   => "Then I have been glaring at the wrong person. It will not go to waste."
  :tragedy | :right_kind      => "For a moment I thought... but no. That, yes. But not for them."
  :tragedy | :right_person    => "It is nothing. I had another destiny in mind for NAME."
}
