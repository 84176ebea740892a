# Notes

## Open questions
None.

## Rules that must always hold
1. Neither drummer ever plays the whole name: its strokes one after another, in any rhythm at all.
2. At the bend, with both drums, I hear the name just as I wrote it, over and over. Moored anywhere
   from 38 to 62, I hear it in every round.
3. On any passage, I never hear the name away from the bend, or from one drum.
4. Only travel time brings the name out. The drummers keep one steady pulse all night, nothing is
   added at the bend, and if sound took no time there would be no name.
5. On every passage, the cloth has exactly the strokes that I hear.
6. The two dyes are in register at the bend, and nowhere else. Whoever plays which stroke, the fish is
   whole from 38 to 62, and has a plain gap or step wherever the drums are half a pulse or more out
   of step. Green alone isn't a break.
7. Each drummer plays all the praise that I wrote, in my order.
8. Wherever I listen, and to whichever drum, the drummers play the same strokes at the same times.
9. Whenever a birth with a share is drummed, each stroke of the name is played by the drummer that I
   chose, in every round.
10. Pointing at any sign, or the middle of a ring, gives its own stroke, as in `indigo low at 2.185 s`.
    Two signs that overlapped would have to give both, so none may overlap.

## Other rules
- Every round is of one length. It's filled out with rests to fit the longest praise, with two on each
  side, and to outlast the greatest slip. A slip is how far the river puts the drums out of step.
- The bend takes a quarter of the drift, however long the night is.
- The name is heard when its strokes arrive with no others among them, with each gap right to 30 ms,
  and with half a pulse clear on each side. The same stroke from both drums within 30 ms counts as
  one, at the time of the first. It's heard at the bend if its strokes are in step to half a pulse,
  and the boat is within places 33⅓ to 66⅔ at some time from its first stroke to its last.
- A deal gives the name away if one part has all of it, if a boat going from 0 to 100 would hear it
  off the bend even once, or if the parts make it again when one has slipped by whole pulses, up to
  30 ms beyond the greatest slip that way. A share is the only deal that's tried. Without one, the
  drummers take turns with the name's strokes, and up to 200 even deals are tried in all. If each
  gives the name away, the birth is refused to every listener, with no line number.
- The farther drummer plays harder all night, so that both are equally loud at the bend.
- A slice strays from the line of its row if the drums are over 30 ms out of step where it's heard,
  even with `--only`. It's slimmer then, but its sign is as large.
- The name's label chooses the cloth's ground colour and crackle. A birth always gives the same files.
- An output replaces a file that's there, but never the birth or the other output. Giving one file
  two jobs is refused before anything is saved. If two new names turn out to be one only when the
  cloth is saved, as through a dangling link, the cloth stays and the sound is refused.
