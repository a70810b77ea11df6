#!/bin/sh
# Plays the built program, $PROGRAM, through a pipe.
set -eu

printf 'Bruno stabs Felix\n' | "$PROGRAM" --seed 1 > out
grep -qF '[Felix is wounded. Bruno is guilty of wronging Felix.]' out

"$PROGRAM" --help | grep -q usage
