# Notes

## Open questions
- The spec doesn't say what counts as playing the whole name. It's read strictly here: a drummer
  may not play the name's strokes one after another, in any rhythm at all.
- The spec doesn't say what happens to a name that can't be hidden, as when a praise phrase has
  the name in it. The birth is refused with the reason, and its phrases are never altered.
- The spec doesn't say where the bend ends, and the lock fades gradually. A saying is taken to be at
  the bend if some of it is in the middle third of the drift, with the drums in step to half a pulse.
- Should a near miss off the bend count as giving the name away? Today it doesn't. About one
  ordinary birth in 3,000, with a name of four strokes or fewer, has the name there in rhythm, but
  with a different stroke less than half a pulse before or after it. Counting those would deal them
  again or refuse them. The same goes for a gap that's out by just over 30 ms.
- Should a run save both outputs or neither? Today the cloth is saved first. If the sound then fails
  or is interrupted, the new cloth is left beside any older sound, which it may not match.

## Rules that must always hold
1. Neither drummer ever plays the whole name.
2. At the bend I hear the name just as I wrote it, over and over.
3. I don't hear the name anywhere else on the river.
4. Only travel time brings the name out. The drummers keep one steady pulse all night, nothing is
   added at the bend, and if sound took no time there would be no name.
5. Every stroke on the cloth is one that I hear, and every stroke that I hear is on the cloth.
6. The two dyes are in register at the bend, and nowhere else.
7. Each drummer plays all the praise that I wrote, in my order.

## Other rules
- A night has 24 rounds, or as many as the longer line of praise. A line that runs out starts again.
- The bend takes a quarter of the drift, however long the night is.
- A round is filled out with rests to fit the longest praise, and to outlast the greatest slip.
- The drummers take turns with the name's strokes. If that gives it away, up to 200 even deals are
  tried before the birth is refused.
- A stroke rings if its drummer rests on both sides of it, and is damped otherwise.
- The farther drummer plays harder all night, so that both are equally loud at the bend.
- The name counts as heard when each gap in it is right to 30 ms, with half a pulse clear on each side.
  The same stroke from both drums within 30 ms counts as one, at the time of the first.
- A deal also gives the name away if the moving boat would hear it off the bend, even once.
- A birth that would be drummed for over six hours is refused, since a WAV file holds little more.
- The name's label chooses the cloth's ground colour and crackle. A birth always gives the same files.
- An output replaces a file that's there, but never the birth or the other output. Giving one file
  two jobs is refused before anything is saved. If two new names turn out to be one only when the
  cloth is saved, as through a dangling link, the cloth stays and the sound is refused.
