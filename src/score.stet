// Arranges the two parts for a birth, and says when each drummer begins.
part proofs/score

import ./birth { Birth, Drummer, Mark, Repeat, strokes_of }
import ./river { River, mid_bend }
import ./weave

const fewest_rounds = 24  // The bend is a quarter of the drift, so it holds about six of these.
const longest_ms = 6 * 60 * 60 * 1000  // A WAV file can't hold much more.

pub type Score {
  pub readonly birth: Birth,
  pub readonly name: List<Mark>,  // As it's spoken, with a mark for each pulse.
  pub readonly round_size: Size,
  pub readonly indigo: List<Mark>,
  pub readonly ochre: List<Mark>,
}
  claim @round_size > 0 and @indigo.size == @ochre.size
  claim is_spoken(@birth.name.marks, @name)
  claim @name.size < @round_size
  claim @indigo.size >= 24 * @round_size

  // In every round, the two parts together are exactly the name, with no stroke played twice.
  claim every pulse in 0..@indigo.size {
    if pulse % @round_size < @name.size {
      interlock(@indigo[pulse], @ochre[pulse], @name[pulse % @round_size])
    }
  }

  // In every round, each stroke of the name is played by the drummer that the writer chose.
  claim if @birth.share is some(share) {
    every pulse in 0..@indigo.size {
      if pulse % @round_size < @name.size and @name[pulse % @round_size] is not none {
        nth = weave.strokes_before(@name, pulse % @round_size)
        nth < share.size
          and (@indigo[pulse] is not none) == (share[nth] is :indigo)
          and (@ochre[pulse] is not none) == (share[nth] is :ochre)
      }
    }
  }

  claim plays_line(@indigo, @birth.indigo, @name.size, @round_size)
  claim plays_line(@ochre, @birth.ochre, @name.size, @round_size)

// Returns the score for one deal of the name, which may give it away. `players` has a drummer for
// each of the name's strokes.
pub fn arrange(birth: Birth, players: [Drummer]) -> Score {
  require not is_too_long(birth)
  require players.size == strokes_of(birth.name.marks).size
  require if birth.share is some(share) { players == share }
  claim result.birth == birth

  name = weave.spoken(birth.name.marks)
  round_size = round_size_for(birth, name.size)
  rounds = rounds_for(birth)
  proof has_player_for_each(birth.name.marks, name)
  dealt = weave.deal(copy name, players)
  indigo = weave.part(:indigo, dealt, weave.praise_by_round(birth.indigo, rounds), round_size)
  ochre = weave.part(:ochre, dealt, weave.praise_by_round(birth.ochre, rounds), round_size)
  Score { birth, name, round_size, indigo, ochre }
}

pub fn is_too_long(birth: Birth) -> Bool {
  round_size = round_size_for(birth, weave.spoken(birth.name.marks).size)
  rounds_for(birth) > longest_ms / birth.pulse / round_size
}

spec fn interlock(indigo: Mark, ochre: Mark, heard: Mark) -> Bool {
  (indigo == heard and ochre is none) or (indigo is none and ochre == heard)
}

// The written marks fall on every other pulse, with rests between them.
spec fn is_spoken(written: [Mark], spoken: [Mark]) -> Bool {
  spoken.size == 2 * written.size - 1
    and (every at, mark in written { spoken[2 * at] == mark })
    and (every at in 1..written.size { spoken[2 * at - 1] is none })
}

// The night is long enough for the whole line, and a round for any phrase with two rests on each
// side. After the name, each round has the phrase whose turn it is, and only rests besides.
spec fn plays_line(part: [Mark], line: [Repeat], name_size: Int, round_size: Int) -> Bool {
  round_size > 0
    and line.size > 0
    and part.size % round_size == 0
    and part.size / round_size >= weave.turns(line)
    and (every repeat in line { name_size + 2 + repeat.phrase.marks.size + 2 <= round_size })
    and every pulse, mark in part {
      if pulse % round_size >= name_size {
        phrase = weave.phrase_at(line, (pulse / round_size) % weave.turns(line))
        at = pulse % round_size - name_size - 2
        if 0 <= at < phrase.size { mark == phrase[at] } else { mark is none }
      }
    }
}

fn rounds_for(birth: Birth) -> Int {
  max(fewest_rounds, max(rounds_in(birth.indigo), rounds_in(birth.ochre)))
}

fn rounds_in(line: [Repeat]) -> Int { line.sum(repeat => Int(repeat.times)) }

// A round has to outlast the greatest slip, or the drums would lock again a whole round apart.
fn round_size_for(birth: Birth, name_size: Size) -> Size {
  claim result > name_size
  claim every repeat in birth.indigo + birth.ochre {
    result >= name_size + repeat.phrase.marks.size + 2 * weave.breath
  }

  var praise_size = 0
  for repeat in birth.indigo + birth.ochre {
    praise_size = max(praise_size, repeat.phrase.marks.size)
  }

  (early_ms, late_ms) = River { span: birth.span }.greatest_slips_ms()
  greatest_slip = max(early_ms, late_ms).ceil_div(birth.pulse)
  max(name_size + praise_size + 2 * weave.breath, greatest_slip + 2)
}

pub fn Score.water(self) -> River { River { span: @birth.span } }
pub fn Score.rounds(self) -> Int { @indigo.size / @round_size }
pub fn Score.round_ms(self) -> Int { @round_size * @birth.pulse }

pub fn Score.part(self, drummer: Drummer) -> [Mark] {
  match drummer {
    :indigo => @indigo
    :ochre => @ochre
  }
}

// When the first pulse of both parts reaches the bend. The farther drummer began at 0.
pub fn Score.meeting_ms(self) -> Int {
  max(@water().travel_ms(:indigo, mid_bend), @water().travel_ms(:ochre, mid_bend))
}

// When a drummer plays a pulse. The nearer one waits, so that both are heard together at the bend.
pub fn Score.played_ms(self, drummer: Drummer, pulse: Int) -> Int {
  claim result + @water().travel_ms(drummer, mid_bend) == @meeting_ms() + pulse * @birth.pulse

  start = @meeting_ms() - @water().travel_ms(drummer, mid_bend)
  start + pulse * @birth.pulse
}
