$ --seed 2
MAKE THE MASKS TRADE FACES

The old king is dead, the throne is empty, and five people are on the stage:

  Viola   the heiress, who has read too many novels
  Felix   the poet, who owes money in three cities
  Bruno   the captain, who has never lost a duel, or fought one
  Ada     the maid, who has a key to every door
  Oswald  the duke, who smiles more than he needs to

Above them hang two masks. Each secretly loves two of the cast, loathes one,
and has one dearest wish. Tell them what happens, learn what they care about,
and leave Tragedy laughing and Comedy in tears.

COMEDY:  All I want is a wedding. The right one, mind.
TRAGEDY: I want nothing. Except, perhaps, to see a certain name honored.

  Comedy  (^O^) laughing  tears ======...................@===== laughter
  Tragedy (T_T) weeping   tears =====@...................====== laughter

Try "Bruno stabs Felix", "Rumor has it that Ada is dead", "That was a lie",
"why" or "help".

> Ada is rich
[Ada is rich.]
COMEDY:  (gladness) Oh, well done, Ada! I'd clap, if I had been issued hands.
TRAGEDY: (gladness) Something has gone right for Ada. It cannot last. Still.
  Comedy  (^O^) laughing  tears ======...................====@= laughter
  Tragedy (._.) downcast  tears ======.@.................====== laughter

> Ada is ruined
[Ada is ruined. Ada is not rich.]
COMEDY:  (pity) Not Ada! There's a joke in this somewhere. Give me a moment.
         No.
COMEDY:  (pity) Oh, poor Ada. It's only funny when they get up again.
TRAGEDY: (pity) O Ada! Of all the doomed, the one I would have doomed last!
TRAGEDY: (pity) Howl, rafters! Weep, sandbags! It has come to Ada.
  Comedy  (^O^) laughing  tears ======...................@===== laughter
  Tragedy (T_T) weeping   tears @=====...................====== laughter

> Oswald is disgraced
[Oswald is in disgrace.]
COMEDY:  Tut tut. Is there an interval soon?
TRAGEDY: (sorrow) Oswald is in disgrace. So withers the one small thing that I
         had dared to want.
  Comedy  (^O^) laughing  tears ======...................@===== laughter
  Tragedy (T_T) weeping   tears @=====...................====== laughter

> Oswald is honored
[Oswald is honored. Oswald is not in disgrace.]
COMEDY:  A new hat for somebody. I have no views on the head.
TRAGEDY: (joy) Oswald is honored. I have wanted one thing in two thousand
         years, and... what is my mouth doing?
TRAGEDY: (joy) Oswald is not in disgrace. The gods have made a clerical error
         in my favor.
  Comedy  (^O^) laughing  tears ======...................@===== laughter
  Tragedy (._.) downcast  tears ======.@.................====== laughter

> Felix marries Ada
[Felix is married to Ada.]
COMEDY:  (joy) Felix is married to Ada! Ring the bells! Ring the bell-ringers!
TRAGEDY: (gladness) I am... not displeased for Ada. Do not make a fuss.
  Comedy  (^O^) laughing  tears ======...................=====@ laughter
  Tragedy (._.) downcast  tears ======...@...............====== laughter

> Viola marries Bruno
[Viola is married to Bruno.]
COMEDY:  (resentment) Viola? That pudding? There is no justice, and worse, no
         timing.
TRAGEDY: (resentment) Bruno prospers, and the lightning just stands there.
  Comedy  (^O^) laughing  tears ======...................===@== laughter
  Tragedy (T_T) weeping   tears =====@...................====== laughter

[The curtain falls before the masks have traded faces.]

COMEDY'S REVIEW  *----
  I laughed, but then I arrived laughing. The author can't take the credit. I
  shall not forget my pity on hearing that Ada was ruined. Two weddings, so
  the caterers did well. It drew 4 emotions from me in 6 scenes. I have more
  in me than that.
  I should declare that I love Felix and Ada, can't abide Viola, and came
  hoping to see Felix married to Ada. I got it, too.

TRAGEDY'S REVIEW  **---
  I wept, as I do at everything, including the fire notice. I shall not forget
  my joy on hearing that Oswald was honored. Nobody is dead at the end, a
  daring experiment. It drew 5 emotions from me in 6 scenes. It wants a last
  act.
  I should declare that I love Oswald and Ada, can't abide Bruno, and came
  hoping to see Oswald honored. I got it, too.

[To face the same masks again, pass --seed 2.]

