// Why a deal of the written name's strokes is also a deal of the spoken name's.
part of score

// Speaking the name adds only rests, so a player for each written stroke is one for each spoken
// one.
proof fn has_player_for_each(written: [Mark], spoken: [Mark]) {
  require is_spoken(written, spoken)
  claim every at, mark in spoken {
    if mark is not none {
      weave.strokes_before(spoken, at) < written.count(each => each is not none)
    }
  } by {
    counts_alike(written, spoken, at / 2)
  }
}

proof fn counts_alike(written: [Mark], spoken: [Mark], at: Int) {
  require is_spoken(written, spoken) and 0 <= at < written.size
  claim weave.strokes_before(spoken, 2 * at) == weave.strokes_before(written, at)

  if at > 0 { counts_alike(written, spoken, at - 1) }
}
