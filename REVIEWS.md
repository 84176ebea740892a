# Reviews

## 2027-01-07, at 0509bdb

One bug was found.

### Bug: a share that hides the name is refused, for a reason that isn't true

Take `births/rains.birth`, and give it this name and share:

    name   Ninini Momomo = H H H L L L
    share  indigo indigo ochre indigo indigo ochre

- **Right answer:** it's drummed with that share. README.md refuses a share if the name would be
  heard away from the bend, or if one drummer would play all of it, and neither happens here. Neither
  part has the name. The two make it again only with ochre 900 ms early, and on this river ochre is
  at most 794 ms early, at 100. A separate model, using NOTES.md's rule for hearing, found no saying
  off the bend on any of the 10,201 passages.
- **What it did:** exit code 1, no report, and `drums: with this share one drummer would play the
  whole name, or it would be heard away from the bend`. With `river 424` the same birth is drummed,
  and with `river 425` it's refused.

It happens without a share too. This birth gets `found no way to hide this name among this praise`,
though the even deal `indigo indigo ochre ochre` hides it on every passage. Writing that as its share
is refused as well.

    name   Ni = H H L L
    praise a = L H . H . .
    praise b = . \ \ \ / /
    indigo a
    ochre  b

It's rare: 17 of about 13,000 random shares were refused in this way.

### For the owner to decide

- **A near miss can be the whole name, in time, far from the bend.** You settled that near misses
  don't count, before shares existed. With this one, `--at 12` reports "The name is not heard". Yet
  in 23 of the 24 rounds its five strokes arrive with each gap right to 13 ms, as from 4.918 s to
  6.118 s. All that spoils it is an `L` from the farther drum, 13 ms after the last stroke.

      name   Ni = H L L H H
      share  indigo ochre indigo indigo indigo
      praise a = L L
      praise b = L .
      indigo a
      ochre  b

- **A `#` in a title cuts it short, with no warning.** `title Our #2` prints "Our". README.md does say
  that `#` begins a comment, but there's no way to write one.

### What was tried, and held

- About 22,000 random births, with and without a share, and 80,000 passages of them, against that
  model: the number of sayings, none off the bend, every round from 38 to 62, each mark's dye and
  time in the SVG, and time for the last stroke to ring. The two refused passages were rightly so.
- The WAV's strokes against the cloth's marks, at the four extremes of pulse and river: at both
  landings, at 62 and going upstream. Two cloths were looked at in Chromium. The given cases pass.
- Markup, joiners, emoji, CRLF and a byte-order mark in a birth; misplaced, doubled and empty shares;
  huge counts; and wrong options.
- Outputs that are the birth or each other by another name, dangling links, devices and missing
  folders. The birth was never changed.
- Nights of over five hours took under 2 s to compose or refuse. A name of one repeated stroke with
  a lopsided share took 5 s at 1,000 strokes, and 70 s at 4,496, which no real name comes near.
