# Notes

## Open questions about the spec
- It doesn't say how much English the player may type. The game knows a fixed cast and a list of
  things that can befall them, and prints what it understood of each line.
- It doesn't say where remorse comes from, since a mask can't act. Here a mask is sorry for its own
  ill will, when that turns out to be unjust or to hurt someone it loves.
- It doesn't say how a play is lost. There's no limit on scenes: the player may bring the curtain
  down early, and the masks review that play too.

## Rules that must always hold
1. A mask is relieved only when something that it feared turns out not to be so, and disappointed
   only when something that it hoped for does.
2. Telling the masks what they already believe changes nothing.
3. Every feeling can be explained by an event that I told and a wish that the mask really has.
4. A mask never enjoys a misfortune of someone it loves.
5. A face moves only by a feeling, and in that feeling's direction.
6. I win just when Tragedy is laughing and Comedy is in tears, every deal can be won, and both masks
   then review the play.
7. A line that the game can't follow changes nothing, and I'm told why.
