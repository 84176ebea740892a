#!/bin/sh
# Prints the longest night and the longest name that fit in a WAV file. slow/ has their sound.
set -eu

# 9,000 rounds of 24 pulses take exactly six hours.
night() {
  printf 'pulse 100\nname Ni = HL/H\npraise p = LL.HH\\LL.HH\\L\nindigo p x%s\nochre p\n' "$1"
}

night 9000 > night.birth
"$PROGRAM" night.birth --svg night.svg > out
grep -q 'The drift takes 360:0' out
"$PROGRAM" night.birth --at 62 --svg night.svg > out
grep -q 'The name is heard 9000 times' out
night 9001 > over.birth
"$PROGRAM" over.birth 2> err && exit 1
grep -q 'over six hours' err

name=$(awk 'BEGIN { for (i = 0; i < 1124; i++) printf "HL/H" }')
printf 'pulse 100\nriver 1500\nname Ni = %s\npraise p = LL\nindigo p\nochre p\n' "$name" > name.birth
"$PROGRAM" name.birth --svg name.svg > out
grep -q 'The name is heard' out

share=$(awk 'BEGIN { for (i = 0; i < 1124; i++) printf " ochre indigo indigo indigo" }')
echo "share$share" >> name.birth
"$PROGRAM" name.birth --svg name.svg > out
grep -q 'The name is heard' out
grep -q '^ochre     H \. \. \. \. \. \. \. H ' out
