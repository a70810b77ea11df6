// The emotions, which one an outcome calls for, and how they show on a face.
import ./cast { Character }
import ./plot { Fate, Outcome }
import ./wishes { Stake, Wish }

// What brings an emotion on: a fact, a rumor, or a turn that undoes what the mask felt before.
pub type Occasion = fact | rumor | reversal

pub table Emotion | is_pleasant: Bool | occasion: Occasion {
  joy             | true              | :fact
  sorrow          | false             | :fact
  gladness        | true              | :fact
  pity            | false             | :fact
  gloating        | true              | :fact
  resentment      | false             | :fact
  anger           | false             | :fact
  remorse         | false             | :reversal
  hope            | true              | :rumor
  fear            | false             | :rumor
  suspicion       | false             | :rumor
  relief          | true              | :reversal
  disappointment  | false             | :reversal
}

// The emotion for something that the stage has shown.
pub table reaction(wish: Wish, is_welcome: Bool) -> Emotion {
  :dream(_) | true  => :joy
  :dream(_) | false => :sorrow
  :well(_)  | true  => :gladness
  :well(_)  | false => :pity
  :ill(_)   | true  => :gloating
  :ill(_)   | false => :resentment
}

pub type Force = Int where 1 <= it <= 16

// A misfortune that a mask wished on someone, and the reason why it shouldn't have: either they're
// innocent, or they're dear to someone it loves.
pub data Regret { victim: Character, fate: Fate, reason: Outcome }

// An emotion, with the outcome and the wish that it came from. Only remorse has a regret.
pub data Feeling {
  emotion: Emotion,
  outcome: Outcome,
  wish: Wish,
  force: Force,
  regret: Regret? = none,
}

// How far the feeling moves a face toward laughter.
pub fn Feeling.lift(self) -> Int {
  if @emotion.is_pleasant { @force } else { -@force }
}

// A rumor has half the weight of its stake, and so does a fact that goes against the mask's nature.
// A reversal has double, which makes it the best way to turn a face.
pub fn full_force(emotion: Emotion, stake: Stake, is_cheerful: Bool) -> Force {
  require stake != 0

  weight = stake.abs()
  match emotion.occasion {
    :fact => if emotion.is_pleasant == is_cheerful { weight } else { weight.ceil_div(2) }
    :rumor => weight.ceil_div(2)
    :reversal => 2 * weight
  }
}

// The same twist has half the force each time that it's used again, but always has some.
pub fn worn(force: Force, times_felt: Int) -> Force {
  match times_felt {
    0 => force
    1 => force.ceil_div(2)
    2 => force.ceil_div(4)
    3 => force.ceil_div(8)
    else => 1
  }
}

pub const max_spirits = 15
pub const extreme_spirits = 10

pub type Spirits = Int where -max_spirits <= it <= max_spirits
pub type Face = weeping | downcast | wavering | smiling | laughing

pub fn face_of(spirits: Spirits) -> Face {
  claim (result == :laughing) == (spirits >= 10) and (result == :weeping) == (spirits <= -10)

  if spirits >= extreme_spirits { return :laughing }
  if spirits <= -extreme_spirits { return :weeping }
  if spirits >= 4 { :smiling } else if spirits <= -4 { :downcast } else { :wavering }
}

// A face can only stretch so far, so spirits stop at the ends of their range.
pub fn moved(spirits: Spirits, feeling: Feeling) -> Spirits {
  (spirits + feeling.lift()).clamp(-max_spirits, max_spirits)
}

expect [0, 1, 2, 3, 4, 100].map(times_felt => worn(16, times_felt)) == [16, 8, 4, 2, 1, 1]

expect [-10, -9, -4, -3, 3, 4, 9, 10].map(spirits => face_of(spirits))
  == [:weeping, :downcast, :downcast, :wavering, :wavering, :smiling, :smiling, :laughing]
