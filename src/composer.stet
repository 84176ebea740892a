// Tries deals of the name until one keeps the rules, and refuses the birth if none does.
import ./birth { Birth }
import ./drift { Drift }
import ./ear
import ./listener { Listener }
import ./score
import ./secret

const deals_to_try = 200

pub type Refusal = name_in_praise(Text) | cannot_hide | share_cannot_hide | too_long
pub type HeardOffBend {}

pub fn compose(birth: Birth) -> Drift {
  claim if succeeds { result.score.birth == birth and result.score.keeps_secret() }

  // No stretch of either part, however long, has just the written name's strokes.
  claim if succeeds {
    not secret.plays(result.score.indigo, birth.name.marks)
      and not secret.plays(result.score.ochre, birth.name.marks)
  }

  // A deal is judged on the whole drift, with both drums.
  claim if succeeds { result.listener == Listener { from: 0, to: 100, only: none } }
  claim if succeeds { ear.is_said_only_at_bend(result) }

  for repeat in birth.indigo + birth.ochre {
    if secret.has_whole_name(repeat.phrase.marks, birth.name.marks) {
      fail Refusal.name_in_praise(repeat.phrase.label)
    }
  }

  if score.is_too_long(birth) { fail Refusal.too_long }

  // The writer's share is the only deal there can be, and it has to keep the same rules.
  deals = if birth.share is none { deals_to_try } else { 1 }
  for attempt in 0..deals {
    parts = score.arrange(birth, attempt)
    if not parts.keeps_secret() { continue }

    // That took the boat to be still. A moving one stretches one drum's gaps and squeezes the
    // other's, which can make the name out of strokes that no slip would.
    night = Drift(parts)
    if ear.hears_name_only_at_bend(night) { return night }
  }

  if birth.share is not none { fail Refusal.share_cannot_hide }
  fail Refusal.cannot_hide
}

// Returns a composed night as this listener hears it. The drummers don't know who's listening, so a
// passage that would give the name away is refused, and the name isn't dealt again.
pub fn listen(take night: Drift, listener: Listener) -> Drift {
  proved require ear.is_said_only_at_bend(night)
  claim if succeeds {
    result.score == (old night).score and result.length_ms == (old night).length_ms
  }

  claim if succeeds {
    result.listener == listener and ear.is_said_only_at_bend(result)
  }

  if listener == night.listener { return night }
  heard = Drift(night.score, listener)
  if not ear.hears_name_only_at_bend(heard) { fail HeardOffBend {} }
  heard
}
