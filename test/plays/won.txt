$ --seed 1
MAKE THE MASKS TRADE FACES

The old king is dead, the throne is empty, and five people are on the stage:

  Viola   the heiress, who has read too many novels
  Felix   the poet, who owes money in three cities
  Bruno   the captain, who has never lost a duel, or fought one
  Ada     the maid, who has a key to every door
  Oswald  the duke, who smiles more than he needs to

Above them hang two masks. Each secretly loves two of the cast, loathes one,
and has one dearest wish. Tell them what happens, learn what they care about,
and leave Tragedy laughing and Comedy in tears.

COMEDY:  All I want is a wedding. The right one, mind.
TRAGEDY: I want nothing. Except, perhaps, to see a certain head crowned.

  Comedy  (^O^) laughing  tears ======...................@===== laughter
  Tragedy (T_T) weeping   tears =====@...................====== laughter

Try "Bruno stabs Felix", "Rumor has it that Ada is dead", "That was a lie",
"why" or "help".

> Oswald proposes to Viola
[Rumor has it that Viola may be married to Oswald.]
COMEDY:  (hope) Viola is married to Oswald? Oh, say it's so! I've already told
         the orchestra.
TRAGEDY: (hope) Viola is married to Oswald? No. I refuse to hope. ...When will
         we know?
  Comedy  (^O^) laughing  tears ======...................====@= laughter
  Tragedy (._.) downcast  tears ======.@.................====== laughter

> Viola jilts Oswald
[Viola is not married to Oswald.]
COMEDY:  (disappointment) Viola is not married to Oswald? But you said... I
         had believed it so nicely.
TRAGEDY: (disappointment) Viola is not married to Oswald. There. I hoped, and
         was punished. The system works.
  Comedy  (o_o) wavering  tears ======.......@...........====== laughter
  Tragedy (T_T) weeping   tears @=====...................====== laughter

> Ada says Felix is dying
[Ada puts it about that Felix may be dead.]
COMEDY:  Says Ada! I wouldn't believe Ada about the weather, outdoors.
TRAGEDY: (fear) Felix is dead? I heard an owl this morning. I knew it was not
         a social call.
  Comedy  (o_o) wavering  tears ======.......@...........====== laughter
  Tragedy (T_T) weeping   tears @=====...................====== laughter

> Felix survives
[Felix is alive.]
COMEDY:  Heard it. It's never as good the second time.
TRAGEDY: (relief) Felix is alive? The axe... missed? Hah. Hah! Is that the
         noise? Am I doing it?
  Comedy  (o_o) wavering  tears ======.......@...........====== laughter
  Tragedy (o_o) wavering  tears ======......@............====== laughter

> Bruno plans to seize the throne
[Rumor has it that Bruno may be on the throne.]
COMEDY:  Lovely gossip. I don't mind which way it goes.
TRAGEDY: (fear) If Bruno is on the throne, then let the sky fall. It has been
         meaning to.
  Comedy  (o_o) wavering  tears ======.......@...........====== laughter
  Tragedy (._.) downcast  tears ======...@...............====== laughter

> Felix takes the throne
[Felix is on the throne. Bruno is not on the throne.]
COMEDY:  A new hat for somebody. I have no views on the head.
TRAGEDY: (joy) Felix is on the throne. I have wanted one thing in two thousand
         years, and... what is my mouth doing?
TRAGEDY: (relief) Bruno is not on the throne! I had the dirge half written,
         and I have never been so glad to waste a rhyme.
  Comedy  (o_o) wavering  tears ======.......@...........====== laughter
  Tragedy (^_^) smiling   tears ======.................@.====== laughter

> Ada is arrested
[Ada is in prison.]
COMEDY:  (gloating) Ha! Ada, meet banana skin. Banana skin, Ada.
TRAGEDY: We are all prisoners and exiles. Next.
  Comedy  (o_o) wavering  tears ======...........@.......====== laughter
  Tragedy (^_^) smiling   tears ======.................@.====== laughter

> Viola falls in love with Ada
[Viola is in love with Ada.]
COMEDY:  (remorse) I wanted that for Ada. I thought it would be funny. Oh,
         what a cheap little face I am.
TRAGEDY: Two more for the same tomb. It is nothing to me.
  Comedy  (._.) downcast  tears ======...@...............====== laughter
  Tragedy (^_^) smiling   tears ======.................@.====== laughter

> why
COMEDY:  I felt remorse because Ada was in prison, just as I wanted, and yet
         Viola was in love with Ada. You see, I have always wished Ada ill.
TRAGEDY: There is nothing to explain. I was not moved.

> Bruno is banished
[Bruno is in exile.]
COMEDY:  Off they go. They'll be back by Act Five in a false beard.
TRAGEDY: (gloating) So the wheel turns, and Bruno is under it. Heh. That was a
         cough.
  Comedy  (._.) downcast  tears ======...@...............====== laughter
  Tragedy (^O^) laughing  tears ======...................@===== laughter

> Viola is robbed and banished
[Viola is ruined.]
COMEDY:  (pity) Not Viola! There's a joke in this somewhere. Give me a moment.
         No.
TRAGEDY: Gold, dust. I can never tell them apart from up here.
[Viola is in exile.]
COMEDY:  (pity) Oh, poor Viola. It's only funny when they get up again.
TRAGEDY: We are all prisoners and exiles. Next.
  Comedy  (T_T) weeping   tears =====@...................====== laughter
  Tragedy (^O^) laughing  tears ======...................@===== laughter

[Tragedy is laughing. Comedy is in tears. The masks have traded faces, and the
curtain falls.]

COMEDY'S REVIEW  *****
  I came for the custard pies, and I am writing this through a wet mustache of
  my own paint. Nobody told me that it could matter. I shall not forget my
  disappointment on hearing that Viola was not married to Oswald. It ends
  without a wedding, which I had thought was illegal. It drew 5 emotions from
  me in 11 scenes. Not a line wasted.
  I should declare that I love Viola and Oswald, can't abide Ada, and came
  hoping to see Viola married to Oswald. Another night, perhaps.

TRAGEDY'S REVIEW  *****
  I have sat through the fall of Troy without a twitch, and tonight I snorted.
  I am told that there was also a hoot. I shall not forget my relief on
  hearing that Felix was alive. Nobody is dead at the end, a daring
  experiment. It drew 6 emotions from me in 11 scenes. Not a line wasted.
  I should declare that I love Felix and Oswald, can't abide Bruno, and came
  hoping to see Felix on the throne. I got it, too.

[To face the same masks again, pass --seed 1.]

> Felix dies
