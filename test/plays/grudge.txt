$ --seed 2
MAKE THE MASKS TRADE FACES

The old king is dead, the throne is empty, and five people are on the stage:

  Viola   the heiress, who has read too many novels
  Felix   the poet, who owes money in three cities
  Bruno   the captain, who has never lost a duel, or fought one
  Ada     the maid, who has a key to every door
  Oswald  the duke, who smiles more than he needs to

Above them hang two masks. Each secretly loves two of the cast, loathes one,
and has one dearest wish. Tell them what happens, learn what they care about,
and leave Tragedy laughing and Comedy in tears.

COMEDY:  All I want is a wedding. The right one, mind.
TRAGEDY: I want nothing. Except, perhaps, to see a certain name honored.

  Comedy  (^O^) laughing  tears ======...................@===== laughter
  Tragedy (T_T) weeping   tears =====@...................====== laughter

Try "Bruno stabs Felix", "Rumor has it that Ada is dead", "That was a lie",
"why" or "help".

> notes
Comedy:  Nothing yet. Stir a feeling, and ask "why".
Tragedy: Nothing yet. Stir a feeling, and ask "why".

> Oswald stabs Felix
[Felix is wounded. Oswald is guilty of wronging Felix.]
COMEDY:  (pity) Not Felix! There's a joke in this somewhere. Give me a moment.
         No.
COMEDY:  (anger) Oswald is guilty of wronging Felix! That is not slapstick.
         Slapstick has rules.
TRAGEDY: I have seen a king put out his own eyes. This is a sniffle.
  Comedy  (^_^) smiling   tears ======.................@.====== laughter
  Tragedy (T_T) weeping   tears =====@...................====== laughter

> why
COMEDY:  I felt pity because Felix was wounded. You see, I love Felix and wish
         him well.
COMEDY:  I felt anger because Oswald was guilty of wronging Felix. You see, I
         love Felix and wish him well.
TRAGEDY: There is nothing to explain. I was not moved.

> Oswald is jailed
[Oswald is in prison.]
COMEDY:  (gloating) Ha! Oswald, meet banana skin. Banana skin, Oswald.
TRAGEDY: (pity) O Oswald! Of all the doomed, the one I would have doomed last!
  Comedy  (^O^) laughing  tears ======...................==@=== laughter
  Tragedy (T_T) weeping   tears =@====...................====== laughter

> why
COMEDY:  I gloated because Oswald was in prison. You see, I wished Oswald ill
         for wronging someone I love.
TRAGEDY: I felt pity because Oswald was in prison. You see, I love Oswald and
         wish him well.

> notes
Comedy:  Loves Felix. Wishes Oswald ill.
Tragedy: Loves Oswald.

> Oswald didn't stab Felix
[Oswald is innocent of wronging Felix.]
COMEDY:  (remorse) I wanted that for Oswald. I thought it would be funny. Oh,
         what a cheap little face I am.
TRAGEDY: So it is not so. I had not troubled to care.
  Comedy  (^_^) smiling   tears ======.............@.....====== laughter
  Tragedy (T_T) weeping   tears =@====...................====== laughter

> notes
Comedy:  Loves Felix.
Tragedy: Loves Oswald.

> curtain
[The curtain falls before the masks have traded faces.]

COMEDY'S REVIEW  *----
  A pleasant evening, with a few clouds that came to nothing. I shall not
  forget my remorse on hearing that Oswald was innocent of wronging Felix. It
  ends without a wedding, which I had thought was illegal. It drew 4 emotions
  from me in 3 scenes. I have more in me than that.
  I should declare that I love Felix and Ada, can't abide Viola, and came
  hoping to see Felix married to Ada. Another night, perhaps.

TRAGEDY'S REVIEW  *----
  I wept, as I do at everything, including the fire notice. I shall not forget
  my pity on hearing that Oswald was in prison. Nobody is dead at the end, a
  daring experiment. It drew 1 emotion from me in 3 scenes. I have more in me
  than that.
  I should declare that I love Oswald and Ada, can't abide Bruno, and came
  hoping to see Oswald honored. Another night, perhaps.

[To face the same masks again, pass --seed 2.]

> Felix dies
