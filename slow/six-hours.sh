#!/bin/sh
# Saves the longest sound there can be, which takes 4 GB and some minutes. Set PROGRAM to the built
# program, and run this in an empty folder.
set -eu
trap 'rm -f night.birth night.wav' EXIT

printf 'pulse 100\nname Ni = HL/H\npraise p = LL.HH\\LL.HH\\L\nindigo p x9000\nochre p\n' > night.birth
"$PROGRAM" night.birth --wav night.wav
declared=$(od -An -tu4 -j40 -N4 night.wav)
[ "$(wc -c < night.wav)" -eq $((declared + 44)) ]
