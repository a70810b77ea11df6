$ --seed 3
MAKE THE MASKS TRADE FACES

The old king is dead, the throne is empty, and five people are on the stage:

  Viola   the heiress, who has read too many novels
  Felix   the poet, who owes money in three cities
  Bruno   the captain, who has never lost a duel, or fought one
  Ada     the maid, who has a key to every door
  Oswald  the duke, who smiles more than he needs to

Above them hang two masks. Each secretly loves two of the cast, loathes one,
and has one dearest wish. Tell them what happens, learn what they care about,
and leave Tragedy laughing and Comedy in tears.

COMEDY:  All I want is a wedding. The right one, mind.
TRAGEDY: I want nothing. Except, perhaps, to see a certain head crowned.

  Comedy  (^O^) laughing  tears ======...................@===== laughter
  Tragedy (T_T) weeping   tears =====@...................====== laughter

Try "Bruno stabs Felix", "Rumor has it that Ada is dead", "That was a lie",
"why" or "help".

> Rumor has it that Felix is dead
[Rumor has it that Felix may be dead.]
COMEDY:  (fear) Felix is dead? Ha. Ha ha. It's a mix-up with twins. Tell me
         there are twins.
TRAGEDY: Let them whisper. True or false, it cannot touch me.
  Comedy  (^_^) smiling   tears ======................@..====== laughter
  Tragedy (T_T) weeping   tears =====@...................====== laughter

> Is Felix dead?
[The masks only answer "why". Tell them what happens, or type "plot".]

>
> Ada dies and Felix marries
[That takes two of the cast, as in "Felix marries Viola".]

> faces
  Comedy  (^_^) smiling   tears ======................@..====== laughter
  Tragedy (T_T) weeping   tears =====@...................====== laughter

> That was a lie
[Felix is alive.]
COMEDY:  (relief) Felix is alive! I knew it all along! Ignore the tooth marks
         on my ribbon.
TRAGEDY: So it is not so. I had not troubled to care.
  Comedy  (^O^) laughing  tears ======...................=====@ laughter
  Tragedy (T_T) weeping   tears =====@...................====== laughter

> plot
So far:  Nothing has happened.
Rumored: Nothing.

> quit
[The curtain falls before the masks have traded faces.]

COMEDY'S REVIEW  *----
  I laughed, but then I arrived laughing. The author can't take the credit. I
  shall not forget my fear on hearing that Felix was dead. It ends without a
  wedding, which I had thought was illegal. It drew 2 emotions from me in 2
  scenes. I have more in me than that.
  I should declare that I love Felix and Oswald, can't abide Bruno, and came
  hoping to see Viola married to Felix. Another night, perhaps.

TRAGEDY'S REVIEW  -----
  I wept, as I do at everything, including the fire notice. Nothing in it
  concerned me at all. Nobody is dead at the end, a daring experiment. It drew
  0 emotions from me in 2 scenes. I have more in me than that.
  I should declare that I love Viola and Oswald, can't abide Bruno, and came
  hoping to see Ada on the throne. Another night, perhaps.

[To face the same masks again, pass --seed 3.]

