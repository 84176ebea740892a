# Reviews

The three bugs below have since been fixed, and so have the sliver and the `#` in a title.

## 2027-01-07, at 822ed87

This looked where the review below didn't: mostly at the cloth as Chromium draws it. Two bugs were
found, both in the cloth. That review's bug is still open too.

### Bug: with some shares, the fish is in one piece far from the bend

Add this line, from one of the ticket's own cases, to `births/rains.birth`. Run it with
`--at 80 --svg cloth.svg`, and look at the cloth.

    share  indigo indigo indigo ochre ochre ochre

- **Right answer:** no fish at 80, where the report says "The name is not heard". SPEC.md has the
  marks form a single motif at the bend alone. README.md says that the slices "lie scattered and
  overprinted, except at the bend", and that "the fish is whole only around the bend". Without the
  share, they do lie scattered at 80.
- **What it did:** each round is one unbroken fish, from nose to tail, with the name's six signs in
  order. It's two pulses shorter than at the bend, and has a green band where the halves overlap, which
  looks like its markings. On the whole drift, the fish never comes apart after the bend. With
  `pulse 250` and `river 300`, it still spells the name at `--at 100`.

The dyes are out of register by measurement, so NOTES.md's rule 6 holds. It's the picture that's wrong.

### Bug: pointing at an indigo mark can give another stroke's time

Run `births/rains.birth --at 27 --svg cloth.svg`. In the first row, point at the ring in the green
slice just right of the middle, at (832, 378) in the SVG's units.

- **Right answer:** `indigo low at 2.185 s`. README.md says "point at a mark to see its time".
- **What it did:** the mark under the pointer is `ochre fall at 2.212 s`, there and all over the
  indigo slice. So 24 marks, one in each round, can't be pointed at, and 48 more give another
  mark at their own sign. On the plain drift it's 1 and 39, of 408. At `--at 50` all are right.

This was read from Chromium's `elementFromPoint`, at every second pixel of the mark.

### For the owner to decide

- **"Try a longer name" is the only advice, even where a share would save the name.** This birth gets
  `found no way to hide this name among this praise: try a longer name`, but it's drummed with
  `share indigo indigo ochre indigo`. NOTES.md does say that only even deals are tried. Of 747 random
  births that got this message, 85 were drummed with some uneven share.

      name   Ni = L L H L
      praise a = L
      indigo a
      ochre  a

- **`--svg /dev/stdout > cloth.svg` exits with 0, and the file isn't valid XML,** because the report
  follows the picture. `--wav /dev/stdout` is refused with 2.
- **A long cloth opens as a sliver.** The browser fits its whole length in the window. In one 900
  pixels high, the first rains is 260 pixels wide, and a six-minute night (`rain x100`) is 76.

### What was tried, and held

- 3,000 random births without a share, against builds from before the last two tickets. The report,
  the exit code and the marks were the same, and so was the sound where it was saved, for one in 60.
  Against the build before shares, the whole cloth was the same, on a random passage too.
- Every share of those 747 refused births: the search never missed an even deal that's accepted.
- Saves that were interrupted, killed, cut short by a size limit, or made by three runs at once. The
  output was always the old file or a whole new one. An interrupted save leaves a hidden file, which
  the next save removes. Outputs keep their modes and their symbolic links.
- Births from a pipe, the program's own outputs as births, and odd file names. A full or closed
  standard output exits with 101, after the files are saved.
- The six-hour WAV, which took about four minutes and has the size that its header gives.
- In Chromium: the shortest round and one of 81 pulses, the map's arrows at a landing and in the bend,
  and long titles in Cyrillic, Greek, Arabic, Hebrew, Georgian and Yoruba, which all fit their panels.

## 2027-01-07, at 0509bdb

One bug was found.

### Bug: a share that hides the name is refused, for a reason that isn't true

Take `births/rains.birth`, and give it this name and share:

    name   Ninini Momomo = H H H L L L
    share  indigo indigo ochre indigo indigo ochre

- **Right answer:** it's drummed with that share. README.md refuses a share if the name would be
  heard away from the bend, or if one drummer would play all of it, and neither happens here. Neither
  part has the name. The two make it again only with ochre 900 ms early, and on this river ochre is
  at most 794 ms early, at 100. A separate model, using NOTES.md's rule for hearing, found no saying
  off the bend on any of the 10,201 passages.
- **What it did:** exit code 1, no report, and `drums: with this share one drummer would play the
  whole name, or it would be heard away from the bend`. With `river 424` the same birth is drummed,
  and with `river 425` it's refused.

It happens without a share too. This birth gets `found no way to hide this name among this praise`,
though the even deal `indigo indigo ochre ochre` hides it on every passage. Writing that as its share
is refused as well.

    name   Ni = H H L L
    praise a = L H . H . .
    praise b = . \ \ \ / /
    indigo a
    ochre  b

It's rare: 17 of about 13,000 random shares were refused in this way.

### For the owner to decide

- **A near miss can be the whole name, in time, far from the bend.** You settled that near misses
  don't count, before shares existed. With this one, `--at 12` reports "The name is not heard". Yet
  in 23 of the 24 rounds its five strokes arrive with each gap right to 13 ms, as from 4.918 s to
  6.118 s. All that spoils it is an `L` from the farther drum, 13 ms after the last stroke.

      name   Ni = H L L H H
      share  indigo ochre indigo indigo indigo
      praise a = L L
      praise b = L .
      indigo a
      ochre  b

- **A `#` in a title cuts it short, with no warning.** `title Our #2` prints "Our". README.md does say
  that `#` begins a comment, but there's no way to write one.

### What was tried, and held

- About 22,000 random births, with and without a share, and 80,000 passages of them, against that
  model: the number of sayings, none off the bend, every round from 38 to 62, each mark's dye and
  time in the SVG, and time for the last stroke to ring. The two refused passages were rightly so.
- The WAV's strokes against the cloth's marks, at the four extremes of pulse and river: at both
  landings, at 62 and going upstream. Two cloths were looked at in Chromium. The given cases pass.
- Markup, joiners, emoji, CRLF and a byte-order mark in a birth; misplaced, doubled and empty shares;
  huge counts; and wrong options.
- Outputs that are the birth or each other by another name, dangling links, devices and missing
  folders. The birth was never changed.
- Nights of over five hours took under 2 s to compose or refuse. A name of one repeated stroke with
  a lopsided share took 5 s at 1,000 strokes, and 70 s at 4,496, which no real name comes near.
