$ --seed 7
MAKE THE MASKS TRADE FACES

The old king is dead, the throne is empty, and five people are on the stage:

  Viola   the heiress, who has read too many novels
  Felix   the poet, who owes money in three cities
  Bruno   the captain, who has never lost a duel, or fought one
  Ada     the maid, who has a key to every door
  Oswald  the duke, who smiles more than he needs to

Above them hang two masks. Each secretly loves two of the cast, loathes one,
and has one dearest wish. Tell them what happens, learn what they care about,
and leave Tragedy laughing and Comedy in tears.

COMEDY:  All I want is a wedding. The right one, mind.
TRAGEDY: I want nothing. Except, perhaps, to see a certain head crowned.

  Comedy  (^O^) laughing  tears ======...................@===== laughter
  Tragedy (T_T) weeping   tears =====@...................====== laughter

Try "Bruno stabs Felix", "Rumor has it that Ada is dead", "That was a lie",
"why" or "help".

> Bruno takes the throne
[Bruno is on the throne.]
COMEDY:  A new hat for somebody. I have no views on the head.
TRAGEDY: (joy) Bruno is on the throne. I have wanted one thing in two thousand
         years, and... what is my mouth doing?
  Comedy  (^O^) laughing  tears ======...................@===== laughter
  Tragedy (._.) downcast  tears ======...@...............====== laughter

> Felix may die
[Rumor has it that Felix may be dead.]
COMEDY:  (fear) Felix is dead? Ha. Ha ha. It's a mix-up with twins. Tell me
         there are twins.
TRAGEDY: (hope) Felix is dead? No. I refuse to hope. ...When will we know?
  Comedy  (^_^) smiling   tears ======................@..====== laughter
  Tragedy (o_o) wavering  tears ======......@............====== laughter

> Felix survives
[Felix is alive.]
COMEDY:  (relief) Felix is alive! I knew it all along! Ignore the tooth marks
         on my ribbon.
TRAGEDY: (disappointment) Felix is alive. There. I hoped, and was punished.
         The system works.
  Comedy  (^O^) laughing  tears ======...................=====@ laughter
  Tragedy (T_T) weeping   tears @=====...................====== laughter

> Oswald is ill
[Oswald is ill.]
COMEDY:  (pity) Not Oswald! There's a joke in this somewhere. Give me a
         moment. No.
TRAGEDY: I have seen a king put out his own eyes. This is a sniffle.
  Comedy  (^O^) laughing  tears ======...................====@= laughter
  Tragedy (T_T) weeping   tears @=====...................====== laughter

> Tragedy, why were you hopeful?
TRAGEDY: I felt hope because I heard a rumor that Felix was dead. You see, I
         have always wished Felix ill.

> Comedy, why were you relieved?
COMEDY:  I felt relief because Felix was alive, when I had feared that Felix
         was dead. You see, my dearest wish is to see Felix married to Oswald.

> Tragedy, explain the king
TRAGEDY: I felt joy because Bruno was on the throne. You see, my dearest wish
         is to see Bruno on the throne.

> Comedy, why were you angry?
COMEDY:  Me? I didn't feel a thing.

[The curtain falls before the masks have traded faces.]

COMEDY'S REVIEW  *----
  I laughed, but then I arrived laughing. The author can't take the credit. I
  shall not forget my fear on hearing that Felix was dead. It ends without a
  wedding, which I had thought was illegal. It drew 3 emotions from me in 4
  scenes. I have more in me than that.
  I should declare that I love Oswald and Viola, can't abide Ada, and came
  hoping to see Felix married to Oswald. Another night, perhaps.

TRAGEDY'S REVIEW  *----
  I wept, as I do at everything, including the fire notice. I shall not forget
  my joy on hearing that Bruno was on the throne. Nobody is dead at the end, a
  daring experiment. It drew 3 emotions from me in 4 scenes. I have more in me
  than that.
  I should declare that I love Bruno and Viola, can't abide Felix, and came
  hoping to see Bruno on the throne. I got it, too.

[To face the same masks again, pass --seed 7.]

