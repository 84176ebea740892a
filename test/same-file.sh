#!/bin/sh
# Gives one file two jobs, under each kind of second name. It has to be refused, with nothing changed.
set -eu

contents() { ls -lAi work; cat work/* 2> /dev/null | cksum; }

expect_refusal() {
  before=$(contents)
  code=0
  (cd work && "$PROGRAM" birth "$@") > out 2> err || code=$?
  [ "$code" = 2 ] && grep -q 'a file of their own' err || { echo "$*: wasn't refused"; exit 1; }
  [ "$(contents)" = "$before" ] || { echo "$*: was refused, but changed the files"; exit 1; }
}

mkdir work work/below
cp "$(dirname "$0")/../births/harvest.birth" work/birth
echo 'an earlier output' > work/old
ln -s . work/here
for file in birth old; do
  ln -s "$file" "work/$file-link"
  ln "work/$file" "work/$file-hard"
done

spellings() { echo "$1 ./$1 below/../$1 here/$1"; }

for other in $(spellings birth) birth-link birth-hard; do
  expect_refusal --wav "$other" --svg old
  expect_refusal --svg "$other" --wav old
done

for other in $(spellings old) old-link old-hard; do
  expect_refusal --svg old --wav "$other"
  expect_refusal --wav old --svg "$other"
done

for other in $(spellings new); do
  expect_refusal --svg new --wav "$other"
  expect_refusal --wav new --svg "$other"
done
