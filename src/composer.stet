// Tries deals of the name until one keeps the rules, and refuses the birth if none does.
import random
import ./birth { Birth, Drummer, strokes_of }
import ./drift { Drift }
import ./ear
import ./listener { Listener }
import ./score { Score, arrange, is_too_long }
import ./secret

const deals_to_try = 200

pub type Refusal = name_in_praise(Text) | cannot_hide | share_cannot_hide | too_long
pub type HeardOffBend {}

pub fn compose(birth: Birth) -> Drift {
  claim if succeeds { result.score.birth == birth and keeps_secret(result.score) }

  // No stretch of either part, however long, has just the written name's strokes.
  claim if succeeds {
    not secret.plays(result.score.indigo, birth.name.marks)
      and not secret.plays(result.score.ochre, birth.name.marks)
  }

  // A deal is judged on the whole drift, with both drums.
  claim if succeeds { result.listener == Listener { from: 0, to: 100, only: none } }
  claim if succeeds { ear.is_said_only_at_bend(result) }

  for repeat in birth.indigo + birth.ochre {
    if secret.has_whole_name(repeat.phrase.marks, birth.name.marks) {
      fail Refusal.name_in_praise(repeat.phrase.label)
    }
  }

  if is_too_long(birth) { fail Refusal.too_long }

  // The writer's share is the only deal there can be, and it's judged as any other is.
  if birth.share is some(share) {
    return try_deal(birth, share) else fail Refusal.share_cannot_hide
  }

  for attempt in 0..deals_to_try {
    if try_deal(birth, even_deal(birth, attempt)) is some(night) { return night }
  }

  fail Refusal.cannot_hide
}

// Taking turns interlocks best, so that's tried first, each way round. After that the turns are
// shuffled, which still gives each drummer half of the strokes.
pub fn even_deal(birth: Birth, attempt: Int) -> List<Drummer> {
  strokes = strokes_of(birth.name.marks).size
  var turns = List.filled_by(strokes, at => Drummer.all[(at + attempt) % 2])
  if attempt >= 2 {
    var rng = random.new(attempt)
    rng.shuffle(edit turns)
  }

  turns
}

// Returns the whole drift with this deal, or none if it gives the name away.
fn try_deal(birth: Birth, players: [Drummer]) -> Drift? {
  claim if result is some(night) {
    night.score.birth == birth
      and keeps_secret(night.score)
      and night.listener == Listener {}
      and ear.is_said_only_at_bend(night)
  }

  score = arrange(birth, players)
  if not keeps_secret(score) { return none }

  // That took the boat to be still. A moving one stretches one drum's gaps and squeezes the
  // other's, which can make the name out of strokes that no slip would.
  night = Drift(score)
  if ear.hears_name_only_at_bend(night) { night } else { none }
}

// Neither part has the whole name, and no slip of a whole number of pulses makes it again. Slips of
// part of a pulse aren't tried here, but are left to the ear.
pub fn keeps_secret(score: Score) -> Bool {
  not secret.has_whole_name(score.indigo, score.birth.name.marks)
    and not secret.has_whole_name(score.ochre, score.birth.name.marks)
    and not locks_again(score)
}

// A slip that's just beyond a landing's counts too, since the ear would make up the difference.
fn locks_again(score: Score) -> Bool {
  (early_ms, late_ms) = score.water().greatest_slips_ms()
  earliest = -((early_ms + ear.tolerance_ms) / score.birth.pulse)
  latest = (late_ms + ear.tolerance_ms) / score.birth.pulse
  (indigo, ochre, name) = (score.indigo[..], score.ochre[..], score.name[..])
  any slip in earliest..=latest { slip != 0 and secret.sound_name(indigo, ochre, slip, name) }
}

// Returns a composed night as this listener hears it. The drummers don't know who's listening, so a
// passage that would give the name away is refused, and the name isn't dealt again.
pub fn listen(take night: Drift, listener: Listener) -> Drift {
  proved require ear.is_said_only_at_bend(night)
  claim if succeeds {
    result.score == (old night).score and result.length_ms == (old night).length_ms
  }

  claim if succeeds {
    result.listener == listener and ear.is_said_only_at_bend(result)
  }

  if listener == night.listener { return night }
  heard = Drift(night.score, listener)
  if not ear.hears_name_only_at_bend(heard) { fail HeardOffBend {} }
  heard
}
