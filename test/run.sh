#!/bin/sh
# Plays the built program, $PROGRAM, through a pipe.
set -eu

expect_text() {
  grep -qF -- "$1" out || { echo "expected '$1', but the output ended:"; tail -20 out; exit 1; }
}

# A whole game, which is won before the last line is read.
"$PROGRAM" --seed 1 > out <<'STORY'
Oswald proposes to Viola
Viola jilts Oswald
Ada says Felix is dying
Felix survives
Bruno plans to seize the throne
Felix takes the throne
Ada is arrested
Viola falls in love with Ada
why comedy
Bruno is banished
Viola is robbed and banished
Felix dies
STORY
expect_text 'I felt remorse because Ada was in prison'
expect_text 'The masks have traded faces'
expect_text "COMEDY'S REVIEW  *****"
expect_text "TRAGEDY'S REVIEW  *****"
if grep -qF '[Felix is dead.]' out; then echo "the game went on after the curtain"; exit 1; fi

# A very long play, first on many lines and then on one.
yes 'Bruno kills Felix. Felix is alive.' | head -50000 > story
"$PROGRAM" --seed 1 < story > out
expect_text '100,000 scenes'
tr '\n' ' ' < story | "$PROGRAM" --seed 1 > out
expect_text '100,000 scenes'

# One very long sentence of twists and second deeds.
{
  printf 'Oswald arrives'
  yes ' and, it turns out, goes to prison but gets out of prison' | head -50000 | tr -d '\n'
} | "$PROGRAM" --seed 1 > out
expect_text '100,000 scenes'

# Very long lists of what's prevented, and a very long quotation.
long_line() {
  printf '%s' "$1"
  yes "$2" | head -50000 | tr -d '\n'
  echo "$3"
}
{
  long_line 'Ada stops Oswald from killing Felix' ' and Viola' ''
  long_line 'Ada stops Oswald from killing Felix' ' or robbing Viola' ''
  long_line 'The murder of Felix' ' and the ruin of Ada' ' are prevented'
  long_line '"' 'Felix dies. ' '" says Ada'
  echo plot
} | "$PROGRAM" --seed 1 > out
expect_text 'So far:  Nothing has happened.'
expect_text 'Rumored: Felix is dead.'

# A very long whodunit, and very long lists of suspects and charges.
{
  echo 'Felix dies'
  long_line '' 'Ada is suspected. Bruno confesses. Bruno did not do it. ' ''
  long_line 'Viola accuses Ada' ' and Bruno' ' of killing Felix'
  long_line 'Viola accuses Ada of killing Felix' ' and accuses Oswald of the murder of Felix' ''
  echo plot
} | "$PROGRAM" --seed 2 > out
expect_text 'So far:  Felix is dead.'
expect_text 'Rumored: Ada is guilty of wronging Felix. Bruno is guilty'

# A very long trial, and very long lists of those charged and of what's denied.
{
  echo 'Felix dies'
  long_line '' 'Ada is blamed for it. Ada pleads not guilty. Ada is cleared of killing Felix. ' ''
  long_line 'Viola charges Ada' ' and Bruno' ' with killing Felix'
  long_line 'Ada denies killing Felix' ' or robbing Viola' ''
  long_line 'Bruno is cleared of killing Felix' ' and the robbery of Viola' ''
  echo plot
} | "$PROGRAM" --seed 2 > out
expect_text 'So far:  Felix is dead.'
grep -qx 'Rumored: Ada is guilty of wronging Felix.' out

# Very many titles, in sentences of their own, in a list and in hearsay.
{
  echo 'King Felix marries Viola'
  long_line '' 'The queen stabs the king. King Felix is well. ' ''
  long_line 'Ada robs the king' ' and the queen and Queen Viola' ''
  long_line 'Ada says King Bruno is ill' ' and King Oswald is the king' ''
  echo plot
} | "$PROGRAM" --seed 2 > out
expect_text 'So far:  Felix is on the throne. Viola is married to Felix.'
expect_text 'Rumored: Bruno is ill. Oswald is on the throne.'

# Very long runs of asides, names, charges, mourners, stray denials and other talk.
{
  long_line 'Bruno' ', jealous of Felix' ', stabs Viola'
  long_line 'Felix' ', Ada' ', and Viola fall ill'
  long_line 'Felix dies' ' and Viola mourns his death' ''
  long_line 'Viola accuses Oswald, the duke, of treason' ' and theft' ' and killing Felix'
  long_line '' "Nobody comes to Felix's funeral. Ada knows who killed Felix. " ''
  long_line '' 'Ada lied to Viola and the ball is cancelled. ' ''
  echo plot
} | "$PROGRAM" --seed 2 | tr -s ' \n' ' ' > out
expect_text 'So far: Viola is wounded. Bruno is guilty of wronging Viola.'
expect_text 'Felix is dead. Rumored: Oswald is guilty of wronging Felix.'

"$PROGRAM" --help > out
expect_text usage
