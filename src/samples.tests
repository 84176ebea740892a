// Births for the tests to share.
import ./birth { Birth, Drummer, Mark, Phrase, Pulse, Repeat, Span, Stroke, Times }
import ./composer
import ./notation
import ./score { Score }

const rains_text: [u8] = embed "../births/rains.birth"

pub fn composed(text: Str) -> Score { composer.compose(notation.parse(text)).score }

pub fn rains() -> Score {
  composed(rains_text.utf8() else panic("the example is text"))
}

// Gives a birth a share, which is spelled with an i or an o for each stroke.
pub fn with_share(written: Birth, initials: Str) -> Birth {
  Birth {
    ..written,
    share: initials.bytes.map(c => if c == 'i' { Drummer.indigo } else { :ochre }),
  }
}

// The first rains, with a bit for each of the name's six strokes: 0 for indigo and 1 for ochre.
pub fn rains_shared(bits: Int) -> Score {
  initials = bits.to_radix(2, 6).replace("0", "i").replace("1", "o")
  composer.compose(with_share(rains().birth, initials)).score
}

// A boat going from 100 to 0 would hear this name away from the bend.
pub const wide = """
  name Ni Nimo = H . . . . . . H L
  pulse 100
  river 1500
  praise far = H . . . . . . L
  praise late = . . . . . . . . . . . . . . H
  indigo far
  ochre late
  """

type Few = u32 where 1 <= it <= 4
type Many = u32 where 24 <= it <= 150
type Rests = Int where 0 <= it <= 30
type Marks = List<Mark> where it.size <= 10

// A pause is a long run of rests, which the boat's speed stretches.
type Tune { first: Mark, pause: Rests?, others: Marks }
type Praise { tune: Tune, times: Few }
type Praises = List<Praise> where it.size <= 2

// Any birth that the notation accepts, of a size that's quick to test.
pub type AnyBirth {
  name: (Stroke, Rests?, Marks, Stroke),
  share: [Drummer; 12]?,  // It's cut to fit the name.
  indigo: (Praise, Praises),
  ochre: (Praise, Praises),
  refrain: (Drummer, Tune, Many)?,  // It ends one drummer's line, and makes the night longer.
  pulse: Pulse,
  span: Span,
}

fn Tune.marks(self) -> List<Mark> {
  var marks: List<Mark> = [@first]
  marks.grow_by(@pause else 0, none)
  marks.extend(@others)
  marks
}

fn Tune.repeated(self, times: Times) -> Repeat {
  Repeat { phrase: Phrase { label: "praise", marks: @marks() }, times }
}

fn AnyBirth.line(self, drummer: Drummer) -> List<Repeat> {
  (first, others) = if drummer is :indigo { @indigo } else { @ochre }
  var line: List<Repeat> = [first.tune.repeated(first.times)]
  for praise in others { line.push(praise.tune.repeated(praise.times)) }
  if @refrain is some((player, tune, times)) and player == drummer {
    line.push(tune.repeated(times))
  }

  line
}

pub fn AnyBirth.written(self) -> Birth {
  (first, pause, others, last) = @name
  var marks = Tune { first, pause, others }.marks()
  marks.push(last)
  strokes = birth.strokes_of(marks).size
  Birth {
    title: "Born",
    name: Phrase { label: "Ni", marks },
    share: @share.map(players => players[..strokes].list()),
    indigo: @line(:indigo),
    ochre: @line(:ochre),
    pulse: @pulse,
    span: @span,
  }
}

// Returns none if the birth is refused. If only its share is, it's drummed without one, so that the
// input isn't wasted.
pub fn AnyBirth.composed(self) -> Score? {
  night = composer.compose(@written()) catch _ {
    return if @share is none { none } else { AnyBirth { ..self, share: none }.composed() }
  }

  night.score
}
