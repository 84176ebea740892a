# The Name Between the Drums

This command turns a birth announcement into drumming. Two drummers, indigo and ochre, play it from
two villages on an imaginary river, and neither plays the child's name. Its strokes are hidden in
both of their parts, and fall together only at one bend, after crossing different lengths of water.
The command prints what each drummer plays. It can also save what you would hear from a passing
boat, as a WAV file, and the score, as an SVG picture of a wax-print cloth.

## A first birth

Run these two commands in this folder. You can leave out `--wav`, `--svg` or both.

    stet build
    tmp/main births/rains.birth --wav tmp/rains.wav --svg tmp/rains.svg

Without its comments, `births/rains.birth` says this. `H`, `L`, `/` and `\` are strokes, and `.` is a
rest. There are two more examples beside it.

    title   A daughter, born in the first rains
    name    Nimowei Yaumoni = H L / . \ L H

    praise  rain   = H H . H H L . .
    praise  ferry  = L L . / L . L L
    praise  heron  = . H \ . H H \ .
    praise  millet = . L L H . L L /

    indigo  rain x2 heron x2
    ochre   ferry x3 millet

The command prints this report.

    A daughter, born in the first rains
    Nimowei Yaumoni = H L / . \ L H

    indigo    H . . . / . . . . . L . . . . H H . H H L . . . .  rain x2
              H . . . / . . . . . L . . . . . H \ . H H \ . . .  heron x2
    ochre     . . L . . . . . \ . . . H . . L L . / L . L L . .  ferry x3
              . . L . . . . . \ . . . H . . . L L H . L L / . .  millet x1
    the bend  H . L . / . . . \ . L . H

    The drums are 450 m apart, with a pulse of 150 ms. Ochre begins 331 ms after indigo.
    The drift takes 1:33. The name is heard 7 times, from 0:34 to 0:59.

Each column is one beat, or **pulse**. Each drummer's row is a **round**, which has their strokes of
the name and then one phrase of praise. So indigo plays the `rain` round twice and the `heron` round
twice, and then starts again. A night has 24 rounds, or more if a drummer has more praise than that.

The row for the bend is the start of the two rounds laid over each other, which is the name at half
speed. The choice of who plays each of its strokes is the **deal**, and here the drummers take turns.
Ochre is nearer to the bend, and begins later so that both drums arrive there together. The last line
says when to listen, in minutes and seconds.

The two files hold the same night.

- **The sound** is a drift by night from indigo's village to ochre's, best heard on headphones.
  A skin drum on the left and a log drum on the right slide against each other. At the bend they
  lock, and their ringing strokes join into one voice, straight ahead, that says the name over and
  over. Then the current carries you past.
- **The cloth** reads like a page, with each mark at the moment that you hear it. A stroke of
  praise is a leaf, and a stroke of the name is a slice of a fish. At the bend the slices make the
  fish whole. Away from it they slide along the row and stray from its line, indigo above and ochre
  below. An overprint is green, with each stroke's sign edged in its own dye. A moon is centred on
  the rows where the name is heard, if there are any. In a browser it opens at its head, 1260
  pixels wide, and scrolls down. Point at a mark's sign to see its stroke and its time. No two signs
  overlap.

The cloth is saved first. If saving the sound then fails, the new cloth stays, beside any older sound.

## Choosing a passage

Places on the river are whole numbers from 0, indigo's landing, to 100, ochre's. Place N is where
the drifting boat is after N hundredths of the night.

| Option | What it does |
|-|-|
| `--from N`, `--to N` | Give the passage's ends, or else 0 and 100. The boat passes evenly through the places between, upstream if need be. Equal ends moor it. |
| `--at N` | Means `--from N --to N`, and can't go with either. |
| `--only indigo`, `--only ochre` | Leaves the other drum out of the sound and the cloth, on any passage. |

    tmp/main births/rains.birth --at 50 --wav tmp/name.wav                # learn the name
    tmp/main births/rains.birth --at 50 --only ochre --wav tmp/ochre.wav  # one drum lacks it
    tmp/main births/rains.birth --from 80 --to 45 --svg tmp/upstream.svg

Moored anywhere from 38 to 62, with both drums, you hear the name in every round. The cloth's head
says what you chose, and its map has an anchor at the mooring, or arrows along the stretch travelled.

The drummers don't know who's listening, so their parts, their timing and the night's length never
change. Rarely, the boat's own speed would make the name out of other strokes, away from the bend.
That passage is refused with exit code 1, and no report is printed and nothing is saved.

## Writing a birth

A birth is a text file like the one above. Its phrases are written in five marks.

| Mark | Stroke | The drums say | On the cloth |
|-|-|-|-|
| `H` | high | ni | a diamond |
| `L` | low | mo | a ring |
| `/` | a bend up | wei | a rising bar |
| `\` | a bend down | yau | a falling bar |
| `.` | a rest | | nothing |

The drum language is invented, and stands for no real one. A birth can have these lines.

| Line | What it gives |
|-|-|
| `name LABEL = MARKS` | The one phrase that is the child's name. It begins and ends with a stroke. Five or more strokes are easy to hide, and two or three often can't be. |
| `praise WORD = MARKS` | A praise phrase. Write as many as you like. |
| `indigo …`, `ochre …` | The praise that each drummer plays, in order. `x3` plays a phrase three times. A line that runs out starts again. |
| `share WORDS` | Optional: `indigo` or `ochre` for each stroke of the name, in order. Without it, the program chooses the deal. |
| `title TEXT` | Optional: the words at the head of the cloth. |
| `pulse N` | Optional: milliseconds for each mark of praise, from 100 to 250, or else 150. The name goes at half that speed. |
| `river N` | Optional: metres between the drums, from 300 to 1500, or else 450. |

Lines go in any order, and `#` begins a comment. In a title's text it only does so if it stands alone
as a word, so `title Baby #2  # her own words` gives "Baby #2".

The exit code is 1 if the birth has a mistake or its name can't be hidden, and 2 for a wrong option
or a file that can't be read or saved.

### Saying who plays the name

A **share** is a deal that you choose yourself.

    name   Nimowei Yaumoni = H L / . \ L H
    share  ochre indigo indigo ochre indigo ochre

Here ochre plays the first `H`, the `\` and the last `H`, so the fish has an ochre head and tail.
Rests get no word. The drummers needn't take turns, or play equally many strokes. The praise, the
pulse, when each drummer begins and the night's length are the same with any share.

A share still has to hide the name. It's refused, with exit code 1, if the name would be heard away
from the bend, or if one drummer would play all of it, even with the help of their praise. In
`births/rains.birth`, indigo's praise opens with `H`, so giving ochre only the last `H` is refused.

## How it works

The drummers keep one steady pulse all night, and the one nearer the bend starts late, by the
difference in travel time. At the bend the river turns across the valley, along a curve where that
difference holds still, so the lock lasts for several rounds. Nothing is added there. All night, a
stroke with a rest on each side is left to ring, as the name's always are, and the others are damped.
Only at the bend do the rings fall into order.

## Limits

- A night can have six hours of drumming at most, and a browser may fail to draw so long a cloth.
  Even one of forty minutes takes about half a minute to open.
- Without a share, only even deals are tried, which give each drummer half of the strokes, or as near
  as can be. So a share may save a name that's refused.
- With `--svg /dev/stdout`, the report follows the picture, so the result isn't a valid SVG.
- The break in the fish is thin if a drummer has just one of hundreds of strokes.

## What's proved, and what's tested

The proofs begin once the birth and the options have been read, and end at the list of strokes that
reach the boat. They don't cover how long a stroke takes to get there, or whether a refusal was needed.

**These are proved** for every birth and passage that's accepted.
- In every round, the two parts together make exactly the written name, with each stroke played by
  one drummer. If there's a share, it's the drummer that you chose.
- Each drummer plays all of their praise, in the written order.
- Each drummer keeps a steady pulse. Given the travel times, both parts reach the middle of the bend
  together.
- Your choice of passage or drum doesn't change the parts, their timing or the night's length.
- Every stroke of a drum that you listen to reaches the boat once, unchanged, and nothing else does.

**These are checked on every run,** and it's proved that nothing is reported or saved until they pass.
- Neither part has the name's strokes one after another, in any rhythm. This check is proved to miss
  nothing.
- The name is heard only at the bend, on the whole drift and on your passage. This check is also
  proved to miss nothing. It takes the bend to be places 33⅓ to 66⅔, and counts only a clear saying,
  as NOTES.md defines it, so a near miss can be heard anywhere.
- The parts don't make the name again when the river puts them whole pulses out of step. This check
  is only tested.

It's also proved that nothing is saved until the birth and the outputs have been checked to be
different files. That check is only tested too.

**Everything else is only tested,** mostly on generated births and passages. That includes these.
- You do hear the name at the bend. You never hear it from one drum, and wouldn't if sound took no time.
- The cloth and the sound have just the strokes that reach the boat. The sound is compared with the
  cloth on only a few births.
- The fish is whole from 38 to 62, and plainly broken where the drums are half a pulse out of step.
- The birth and the options are read correctly, and the report is right.

`stet prove --thorough` runs the proofs, and `stet test --thorough --scripts` runs the tests. The
scripts in `slow/` are run by hand, since they need Chromium or take minutes.
