# The Name Between the Drums

Two drummers, in two villages on an imaginary river, announce a birth. Neither plays the child's
name. Its strokes are hidden in both parts, timed so that they fall together only at one bend,
after crossing different lengths of water.

    stet build
    tmp/main births/rains.birth --wav tmp/rains.wav --svg tmp/rains.svg

That prints what each drummer plays and when to listen, and saves the two files. Either can be
left out. `births/harvest.birth` and `births/flood.birth` are two more examples.

- **The sound** is a drift by night from indigo's village to ochre's, best heard on headphones.
  A skin drum on the left and a log drum on the right slide against each other. At the bend they
  lock, and their ringing strokes join into one voice, straight ahead, that says the name over and
  over. Then the current carries you past.
- **The cloth** reads like a page, with each mark at the moment that you hear it. A stroke of
  praise is a leaf, and a stroke of the name is a slice of a fish. At the bend the slices make the
  fish whole. Away from it they slide along the row and stray from its line, indigo above and ochre
  below. An overprint is green, with each stroke's sign edged in its own dye. A moon is centred on
  the rows where the name is heard, if there are any. In a browser it opens at its head, 1260
  pixels wide, and scrolls down. Point at a mark's sign to see its stroke and its time. No two signs
  overlap.

A browser is slow to open a very long cloth: half a minute for a night of forty minutes.

The cloth is saved first. If saving the sound then fails, the new cloth stays, beside any older sound.

## Choosing a passage

Places on the river are whole numbers from 0, indigo's landing, to 100, ochre's. Place N is where
the drifting boat is after N hundredths of the night.

| Option | What it does |
|-|-|
| `--from N`, `--to N` | Give the passage's ends, or else 0 and 100. The boat passes evenly through the places between, upstream if need be. Equal ends moor it. |
| `--at N` | Means `--from N --to N`, and can't go with either. |
| `--only indigo`, `--only ochre` | Leaves the other drum out of the sound and the cloth, on any passage. |

    tmp/main births/rains.birth --at 50 --wav tmp/name.wav                # learn the name
    tmp/main births/rains.birth --at 50 --only ochre --wav tmp/ochre.wav  # one drum lacks it
    tmp/main births/rains.birth --from 80 --to 45 --svg tmp/upstream.svg

Moored anywhere from 38 to 62, with both drums, you hear the name in every round. The cloth's head
says what you chose, and its map has an anchor at the mooring, or arrows along the stretch travelled.

The drummers don't know who's listening, so their parts, their timing and the night's length never
change. Rarely, the boat's own speed would make the name out of other strokes, away from the bend.
That passage is refused with exit code 1, and no report is printed and nothing is saved.

## Writing a birth

    title   A daughter, born in the first rains
    name    Nimowei Yaumoni = H L / . \ L H

    praise  rain  = H H . H H L . .    # The roof is talking.
    praise  ferry = L L . / L . L L    # Her mother crosses everyone over.

    indigo  rain x2 ferry
    ochre   ferry

| Mark | Stroke | The drums say | On the cloth |
|-|-|-|-|
| `H` | high | ni | a diamond |
| `L` | low | mo | a ring |
| `/` | a bend up | wei | a rising bar |
| `\` | a bend down | yau | a falling bar |
| `.` | a rest | | nothing |

The drum language is invented, and stands for no real one.

| Line | What it gives |
|-|-|
| `name LABEL = MARKS` | The one phrase that is the child's name. It begins and ends with a stroke. Five or more strokes are easy to hide, and two or three often can't be. |
| `praise WORD = MARKS` | A praise phrase. Write as many as you like. |
| `indigo …`, `ochre …` | The praise that each drummer plays, in order. `x3` plays a phrase three times. |
| `share WORDS` | Optional: `indigo` or `ochre` for each stroke of the name, in order. Without it, the program chooses. |
| `title TEXT` | Optional: the words at the head of the cloth. |
| `pulse N` | Optional: milliseconds for each mark of praise, from 100 to 250, or else 150. The name goes at half that speed. |
| `river N` | Optional: metres between the drums, from 300 to 1500, or else 450. |

Lines go in any order, and `#` begins a comment. In a title's text it only does so if it stands alone
as a word, so `title Baby #2  # her own words` gives "Baby #2".

The exit code is 1 if the birth has a mistake or its name can't be hidden, and 2 for a wrong option
or a file that can't be read or saved.

### Saying who plays the name

    name   Nimowei Yaumoni = H L / . \ L H
    share  ochre indigo indigo ochre indigo ochre

Here ochre plays the first `H`, the `\` and the last `H`, so the fish has an ochre head and tail.
Rests get no word. The drummers needn't take turns, or play equally many strokes. The praise, the
pulse, when each drummer begins and the night's length are the same with any share.

A share still has to hide the name. It's refused, with exit code 1, if the name would be heard away
from the bend, or if one drummer would play all of it, even with the help of their praise. In
`births/rains.birth`, indigo's praise opens with `H`, so giving ochre only the last `H` is refused.

## How it works

Each drummer plays rounds of one length: their share of the name, and then a praise phrase. The
drummer nearer the bend starts late, by the difference in travel time. At the bend the river turns
across the valley, along a curve where that difference holds still, so the lock lasts for several
rounds. Nothing is added there. All night, a stroke with a rest on each side is left to ring, as
the name's always are, and the others are damped. Only at the bend do the rings fall into order.

## What's proved, and what's tested

The proofs begin once the notation and the options have been read, and end at the list of strokes
that reach the boat, from which the sound and the cloth are made. They cover the births and passages
that are accepted. They don't cover how long a stroke takes to reach the boat, so it's only tested
that you do hear the name at the bend. Nor do they show that a refusal was needed.

**Proved:**
- Laid side by side, the two parts make exactly the written name in every round, at half speed,
  with each stroke played by one drummer and no other stroke inside it.
- If the birth has a share, each stroke of the name is played by the drummer that it gives, and not
  by the other, in every round.
- Each drummer plays all of their praise, in the written order, and starts again if it runs out.
  A round has one phrase after the name, with at least two rests on each side and no other stroke.
- Each drummer keeps a steady pulse, timed so that both parts reach the middle of the bend together,
  given the travel times.
- The listener's choices don't change the parts, their timing or the night's length.
- Every stroke of a drum that's listened to reaches the boat exactly once, as the same stroke from
  the same drum, and nothing else does.

**Checked on every run.** If one of these fails, the birth or the passage is refused, or a name with
no share is dealt again. It's proved that nothing is drawn, sounded, reported or saved until all
three have passed.
- Neither part has the name's strokes one after another, in any rhythm. This check is proved to
  miss none.
- The name is heard only at the bend, both on the whole drift and on the passage that you chose.
  This check is proved to miss no saying of the name.
  - A saying has the name's strokes and no others, with each gap right to 30 ms, and no other stroke
    within half a pulse of either end. A stroke that both drums play within 30 ms counts as one.
  - It's at the bend if the boat is within places 33⅓ to 66⅔ for some of it, and the drums are in
    step to half a pulse.
  - A near miss can be heard anywhere, such as the whole name with another stroke close behind it.
- The parts don't make the name when one runs early or late by a whole number of pulses, up to 30 ms
  beyond the most that the river causes. This check is only tested.

The birth and the two outputs are also checked to be different files. It's proved that this check
comes before anything is saved, but the check itself is only tested.

**Only tested:**
- On generated births, of 24 to about 160 rounds, and on a few longer nights, from 0 to 100: the
  boat hears the name in every round of the bend, and at least five times. The slices join into a
  fish all through the bend. There would be no name if sound took no time.
- On generated births and passages: a stroke is late by its distance alone, one drum never says the
  name, and a boat moored from 38 to 62 hears it in every round. Read back from the SVG, each arrival
  has one mark, with its dye, its sign and its time. The fish is whole from 38 to 62, and has a plain
  gap or step wherever the drums are half a pulse out of step. No sign overlaps another, or is under
  another stroke's caption. The cloth opens at its head, at least 1000 pixels wide.
- Generated births come with and without a share. A share changes nothing but who plays the name,
  and on any passage each slice of the fish is in the dye that the share gives it.
- On a few births: a drum has one loudness and one side at each place, and the last stroke rings out.
- The examples are accepted, and so are one long name among generated praise and 59 of the first
  rains' 64 shares. Among one phrase, a name of four strokes, with any share or none, is refused only
  if it fails the program's own checks.
- On generated pulses and rivers, a share whose praise makes the name at one slip is refused only if
  the drums pass through that slip, or a boat at a landing would hear the name.
- On one birth that has every kind of stroke, drifting, going upstream and moored with one drum: the
  WAV is the cloth played back, sample for sample.
- On the examples, three chosen passages, and a birth whose drummers take turns at praise, with and
  without a share: `test/listen.py` finds the strokes in the saved WAV, matches their times with the
  SVG's marks both ways, and picks out the name by its pitches. Where the other drum doesn't cover a
  stroke, it also hears which drum and stroke it is.
- Reading the notation and the options, the report, the timbres and the rest of the picture.
  `slow/overprint.py` looks at one overprint as Chromium draws it, and `slow/browser.py` opens five
  cloths there and points at every sign.
