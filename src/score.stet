// Composes the two parts for a birth, and says when each drummer begins.
import random
import ./birth { Birth, Drummer, Mark }
import ./river { River, mid_bend }
import ./secret
import ./weave

const fewest_rounds = 24  // The bend is a quarter of the drift, so it holds about six of these.
const longest_ms = 6 * 60 * 60 * 1000  // A WAV file can't hold much more.
const deals_to_try = 200

pub type Refusal = name_in_praise(Text) | cannot_hide | too_long

pub type Score {
  pub readonly birth: Birth,
  pub readonly name: List<Mark>,  // As it's spoken, with a mark for each pulse.
  pub readonly round_size: Size,
  pub readonly indigo: List<Mark>,
  pub readonly ochre: List<Mark>,
}
  claim @round_size > 0 and @indigo.size == @ochre.size

pub fn compose(birth: Birth) -> Score {
  claim if succeeds { result.birth == birth and result.keeps_secret() }

  // In every round, the two parts together are exactly the name, with no stroke played twice.
  claim if succeeds {
    every pulse in 0..result.indigo.size {
      if pulse % result.round_size < result.name.size {
        interlock(result.indigo[pulse], result.ochre[pulse], result.name[pulse % result.round_size])
      }
    }
  }

  claim if succeeds { is_spoken(birth.name.marks, result.name) }
  claim if succeeds { result.name.size < result.round_size }
  claim if succeeds { result.indigo.size >= 24 * result.round_size }

  for repeat in birth.indigo + birth.ochre {
    if secret.has_whole_name(repeat.phrase.marks, birth.name.marks) {
      fail Refusal.name_in_praise(repeat.phrase.label)
    }
  }

  name = weave.spoken(birth.name.marks)
  round_size = round_size_for(birth, name.size)
  rounds = max(fewest_rounds, max(rounds_in(birth.indigo), rounds_in(birth.ochre)))
  if rounds > longest_ms / birth.pulse / round_size { fail Refusal.too_long }

  indigo_praise = weave.praise_by_round(birth.indigo, rounds)
  ochre_praise = weave.praise_by_round(birth.ochre, rounds)
  for attempt in 0..deals_to_try {
    dealt = weave.deal(copy name, players(birth.name.marks, attempt))
    indigo = weave.part(:indigo, dealt, indigo_praise, round_size)
    ochre = weave.part(:ochre, dealt, ochre_praise, round_size)
    score = Score { birth, name, round_size, indigo, ochre }
    if score.keeps_secret() { return score }
  }

  fail Refusal.cannot_hide
}

spec fn interlock(indigo: Mark, ochre: Mark, heard: Mark) -> Bool {
  (indigo == heard and ochre is none) or (indigo is none and ochre == heard)
}

// The written marks fall on every other pulse, with rests between them.
spec fn is_spoken(written: [Mark], spoken: [Mark]) -> Bool {
  spoken.size == 2 * written.size - 1
    and (every at, mark in written { spoken[2 * at] == mark })
    and (every at in 1..written.size { spoken[2 * at - 1] is none })
}

fn rounds_in(line: [birth.Repeat]) -> Int { line.sum(repeat => Int(repeat.times)) }

// A round has to outlast the greatest slip, or the drums would lock again a whole round apart.
fn round_size_for(birth: Birth, name_size: Size) -> Size {
  claim result > name_size

  var praise_size = 0
  for repeat in birth.indigo + birth.ochre {
    praise_size = max(praise_size, repeat.phrase.marks.size)
  }

  (earliest, latest) = slip_range(birth)
  max(name_size + praise_size + 2 * weave.breath, max(-earliest, latest) + 2)
}

// The slips at the two landings, in pulses, rounded away from the bend.
fn slip_range(birth: Birth) -> (Int, Int) {
  water = River { span: birth.span }
  (water.slip_ms(1.0).floor_div(birth.pulse), water.slip_ms(0.0).ceil_div(birth.pulse))
}

// Taking turns interlocks best, so that's tried first, each way round. After that the turns are
// shuffled, which keeps each drummer's share at half.
fn players(name: [Mark], attempt: Int) -> List<Drummer> {
  var turns = List.filled_by(birth.strokes_of(name).size, at => Drummer.all[(at + attempt) % 2])
  if attempt >= 2 {
    var rng = random.new(attempt)
    rng.shuffle(edit turns)
  }

  turns
}

// Neither part has the whole name, and the two don't sound it anywhere but at the bend.
pub fn Score.keeps_secret(self) -> Bool {
  (earliest, latest) = slip_range(@birth)
  not secret.has_whole_name(@indigo, @name)
    and not secret.has_whole_name(@ochre, @name)
    and every slip in earliest..=latest {
      slip == 0 or not secret.sound_name(@indigo, @ochre, slip, @name)
    }
}

pub fn Score.water(self) -> River { River { span: @birth.span } }
pub fn Score.rounds(self) -> Int { @indigo.size / @round_size }
pub fn Score.round_ms(self) -> Int { @round_size * @birth.pulse }

pub fn Score.part(self, drummer: Drummer) -> [Mark] {
  match drummer {
    :indigo => @indigo
    :ochre => @ochre
  }
}

// When the first pulse of both parts reaches the bend. The farther drummer began at 0.
pub fn Score.meeting_ms(self) -> Int {
  max(@water().travel_ms(:indigo, mid_bend), @water().travel_ms(:ochre, mid_bend))
}

// When a drummer plays a pulse. The nearer one waits, so that both are heard together at the bend.
pub fn Score.played_ms(self, drummer: Drummer, pulse: Int) -> Int {
  claim result + @water().travel_ms(drummer, mid_bend) == @meeting_ms() + pulse * @birth.pulse

  start = @meeting_ms() - @water().travel_ms(drummer, mid_bend)
  start + pulse * @birth.pulse
}
