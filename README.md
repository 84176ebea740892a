# The Name Between the Drums

Two drummers, in two villages on an imaginary river, announce a birth. Neither plays the child's
name. Its strokes are hidden in both parts, timed so that they fall together only at one bend,
after crossing different lengths of water.

    stet build
    tmp/main births/rains.birth --wav tmp/rains.wav --svg tmp/rains.svg

That prints what each drummer plays and when to listen, and saves the two files. Either can be
left out. `births/harvest.birth` and `births/flood.birth` are two more examples.

- **The sound** is a drift by night from indigo's village to ochre's, best heard on headphones.
  A skin drum on the left and a log drum on the right slide against each other. At the bend they
  lock, and their ringing strokes join into one voice, straight ahead, that says the name over and
  over. Then the current carries you past.
- **The cloth** reads like a page, with each mark at the moment that you hear it. A stroke of
  praise is a leaf, and a stroke of the name is a slice of a fish. The indigo and ochre slices lie
  scattered and overprinted, except under the moon at the bend, where they make the fish whole.
  In a browser, point at a mark to see its time.

## Writing a birth

    title   A daughter, born in the first rains
    name    Nimowei Yaumoni = H L / . \ L H

    praise  rain  = H H . H H L . .    # The roof is talking.
    praise  ferry = L L . / L . L L    # Her mother crosses everyone over.

    indigo  rain x2 ferry
    ochre   ferry

| Mark | Stroke | The drums say | On the cloth |
|-|-|-|-|
| `H` | high | ni | a diamond |
| `L` | low | mo | a ring |
| `/` | a bend up | wei | a rising bar |
| `\` | a bend down | yau | a falling bar |
| `.` | a rest | | nothing |

The drum language is invented, and stands for no real one.

| Line | What it gives |
|-|-|
| `name LABEL = MARKS` | The one phrase that is the child's name. It begins and ends with a stroke. Five or more strokes are easy to hide, and two or three often can't be. |
| `praise WORD = MARKS` | A praise phrase. Write as many as you like. |
| `indigo …`, `ochre …` | The praise that each drummer plays, in order. `x3` plays a phrase three times. |
| `title TEXT` | Optional: the words at the head of the cloth. |
| `pulse N` | Optional: milliseconds for each mark of praise, from 100 to 250, or else 150. The name goes at half that speed. |
| `river N` | Optional: metres between the drums, from 300 to 1500, or else 450. |

Lines go in any order, and `#` begins a comment. The exit code is 1 if the birth has a mistake or
its name can't be hidden, and 2 for a wrong option or a file that can't be read or saved.

## How it works

Each drummer plays rounds of one length: half of the name's strokes, and then a praise phrase. The
drummer nearer the bend starts late, by the difference in travel time. At the bend the river turns
across the valley, along a curve where that difference holds still, so the lock lasts for several
rounds. Nothing is added there. All night, a stroke with a rest on each side is left to ring, as
the name's always are, and the others are damped. Only at the bend do the rings fall into order.

## What's proved, and what's tested

**Proved,** for every birth that's accepted:
- Laid side by side, the two parts make exactly the written name in every round, at half speed,
  with each stroke played by one drummer and no other stroke inside it.
- Each drummer keeps a steady pulse, and the same pulse of both parts reaches the middle of the
  bend in the same millisecond, given the travel times. Working out those times is only tested.

**Checked on every run,** and the birth is refused otherwise. The checks themselves are tested.
- Neither part has the name's strokes one after another, in any rhythm.
- The parts don't make the name when they're slipped by any other whole number of pulses that the
  river allows.
- The moving boat hears the name only at the bend.

**Only tested:**
- On generated births: the boat hears the name at least five times, and only around the bend. One
  drum alone never says it, and nor would both if sound took no time. All the praise is played, in
  order. Each arrival has one mark on the cloth, and the fish is whole only around the bend.
- On the examples: `test/listen.py` finds the strokes in the saved WAV, matches them with the SVG's
  marks both ways, and picks out the name by its pitches.
- Reading the notation, the timbres and the rest of the picture.
