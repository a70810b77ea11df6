$ --seed 3
MAKE THE MASKS TRADE FACES

The old king is dead, the throne is empty, and five people are on the stage:

  Viola   the heiress, who has read too many novels
  Felix   the poet, who owes money in three cities
  Bruno   the captain, who has never lost a duel, or fought one
  Ada     the maid, who has a key to every door
  Oswald  the duke, who smiles more than he needs to

Above them hang two masks. Each secretly loves two of the cast, loathes one,
and has one dearest wish. Tell them what happens, learn what they care about,
and leave Tragedy laughing and Comedy in tears.

COMEDY:  All I want is a wedding. The right one, mind.
TRAGEDY: I want nothing. Except, perhaps, to see a certain head crowned.

  Comedy  (^O^) laughing  tears ======...................@===== laughter
  Tragedy (T_T) weeping   tears =====@...................====== laughter

Try "Bruno stabs Felix", "Rumor has it that Ada is dead", "That was a lie",
"why" or "help".

> Ada is, at last, the queen
[Ada is on the throne.]
COMEDY:  A new hat for somebody. I have no views on the head.
TRAGEDY: (joy) Ada is on the throne. I have wanted one thing in two thousand
         years, and... what is my mouth doing?
  Comedy  (^O^) laughing  tears ======...................@===== laughter
  Tragedy (._.) downcast  tears ======...@...............====== laughter

> Bruno plans, the next day, to rob Viola
[Rumor has it that Viola may be ruined.]
COMEDY:  That's neither here nor there, but do keep Viola handy. I have plans.
TRAGEDY: (fear) Viola is ruined? I heard an owl this morning. I knew it was
         not a social call.
  Comedy  (^O^) laughing  tears ======...................@===== laughter
  Tragedy (._.) downcast  tears ======.@.................====== laughter

> The queen stops Bruno, her captain, from robbing Viola
[Viola is not ruined.]
COMEDY:  Fancy that. I wasn't losing any sleep.
TRAGEDY: (relief) Viola is not ruined? The axe... missed? Hah. Hah! Is that
         the noise? Am I doing it?
  Comedy  (^O^) laughing  tears ======...................@===== laughter
  Tragedy (o_o) wavering  tears ======.........@.........====== laughter

> Felix, it turns out, is dead
[Felix is dead.]
COMEDY:  (pity) Not Felix! There's a joke in this somewhere. Give me a moment.
         No.
TRAGEDY: All flesh is grass. That was not my lawn.
  Comedy  (^_^) smiling   tears ======................@..====== laughter
  Tragedy (o_o) wavering  tears ======.........@.........====== laughter

> Oswald is charged, that night, with treason and killing Felix
[Rumor has it that Oswald may be guilty of wronging Felix.]
COMEDY:  (fear) Oswald is guilty of wronging Felix? Ha. Ha ha. It's a mix-up
         with twins. Tell me there are twins.
TRAGEDY: (fear) If Oswald is guilty of wronging Felix, then let the sky fall.
         It has been meaning to.
  Comedy  (^_^) smiling   tears ======..............@....====== laughter
  Tragedy (o_o) wavering  tears ======.......@...........====== laughter

> Viola clears Oswald, her uncle, of theft and the murder of Felix
[Oswald is innocent of wronging Felix.]
COMEDY:  (relief) Oswald is innocent of wronging Felix! I knew it all along!
         Ignore the tooth marks on my ribbon.
TRAGEDY: (relief) Oswald is innocent of wronging Felix! I had the dirge half
         written, and I have never been so glad to waste a rhyme.
  Comedy  (^O^) laughing  tears ======...................===@== laughter
  Tragedy (^_^) smiling   tears ======...............@...====== laughter

> Bruno, not Oswald, killed Felix
[Bruno is guilty of wronging Felix.]
COMEDY:  (anger) Bruno is guilty of wronging Felix! That is not slapstick.
         Slapstick has rules.
TRAGEDY: In Thebes we called that a quiet breakfast.
  Comedy  (^O^) laughing  tears ======...................==@=== laughter
  Tragedy (^_^) smiling   tears ======...............@...====== laughter

> plot
So far:  Ada is on the throne. Felix is dead. Bruno is guilty of wronging
         Felix.
Rumored: Nothing.

[The curtain falls before the masks have traded faces.]

COMEDY'S REVIEW  *----
  I laughed, but then I arrived laughing. The author can't take the credit. I
  shall not forget my pity on hearing that Felix was dead. It ends without a
  wedding, which I had thought was illegal. It drew 4 emotions from me in 7
  scenes. I have more in me than that.
  I should declare that I love Felix and Oswald, can't abide Bruno, and came
  hoping to see Viola married to Felix. Another night, perhaps.

TRAGEDY'S REVIEW  *----
  One corner of my mouth rose. A bolder author would have had the other. I
  shall not forget my relief on hearing that Viola was not ruined. One corpse
  at the curtain: modest, but correct. It drew 3 emotions from me in 7 scenes.
  I have more in me than that.
  I should declare that I love Viola and Oswald, can't abide Bruno, and came
  hoping to see Ada on the throne. I got it, too.

[To face the same masks again, pass --seed 3.]

