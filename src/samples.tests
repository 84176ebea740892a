// The births and shares that more than one test file uses, and generated births.
import ./birth { Birth, Drummer, Mark, Phrase, Pulse, Repeat, Span, Stroke, Times }
import ./composer
import ./notation
import ./score { Score, arrange }

const rains_file: [u8] = embed "../births/rains.birth"
const flood_file: [u8] = embed "../births/flood.birth"
const harvest_file: [u8] = embed "../births/harvest.birth"

pub fn rains_text() -> Text { text_of(rains_file) }
pub fn flood_text() -> Text { text_of(flood_file) }
pub fn harvest_text() -> Text { text_of(harvest_file) }

fn text_of(file: [u8]) -> Text { file.utf8() else panic("an example is text") }

pub fn composed(text: Str) -> Score { composer.compose(notation.parse(text)).score }

// The score for one of the even deals, whether or not it hides the name.
pub fn dealt(written: Birth, attempt: Int) -> Score {
  arrange(written, composer.even_deal(written, attempt))
}

pub fn rains() -> Score { composed(rains_text()) }

// Gives a birth a share, which is spelled as in the notation.
pub fn with_share(written: Birth, words: Str) -> Birth {
  share = words.words().map(word => Drummer.from_name(word) else panic("expected a drummer"))
  Birth { ..written, share }
}

// Returns each way to share this many strokes.
pub fn every_share(strokes: Int) -> List<Text> {
  if strokes == 1 { return ["indigo", "ochre"] }
  every_share(strokes - 1).flat_map(start => Drummer.all.map(last => "{start} {last.name}"))
}

expect every_share(2) == ["indigo indigo", "indigo ochre", "ochre indigo", "ochre ochre"]
expect Set.of(every_share(6)).size == 64

pub fn rains_with_share(words: Str) -> Score {
  composer.compose(with_share(rains().birth, words)).score
}

// The lines for a pulse and a river. A test that calls this runs at each extreme of both.
pub fn each_extreme() -> Text { "pulse {each(100, 250)}\nriver {each(300, 1500)}" }

// A boat going from 100 to 0 would hear this name away from the bend.
pub const wide = """
  name Ni Nimo = H . . . . . . H L
  pulse 100
  river 1500
  praise far = H . . . . . . L
  praise late = . . . . . . . . . . . . . . H
  indigo far
  ochre late
  """

// In these three, the first deal makes the name at no whole-pulse slip. But the boat's speed
// stretches or squeezes a long gap in the praise until it fits. Only this one has a deal that's
// safe.
pub const far_upstream = """
  name Ni Mowei = H . . . . . L /
  river 1500
  praise a = H . . . . . . . . . . . . /
  praise b = L
  indigo a
  ochre b
  """

// This one is heard within the middle third of the drift, where the drums are still out of step.
pub const just_upstream = """
  pulse 100
  river 1500
  name Ni = H......L/
  praise a = .H................/
  praise b = ................L
  indigo b
  ochre a
  """

pub const downstream = """
  pulse 100
  river 939
  name Ni = H..........L..../
  praise a = ........H................................/
  praise b = .....................L
  indigo b
  ochre a
  """

// The places from which every round is heard.
pub type InBend = Int where 38 <= it <= 62

type Few = u32 where 1 <= it <= 4
type Many = u32 where 24 <= it <= 150
type Rests = Int where 0 <= it <= 30
type Marks = List<Mark> where it.size <= 10

// A pause is a long run of rests, which the boat's speed stretches.
type Tune { first: Mark, pause: Rests?, others: Marks }
type Praise { tune: Tune, times: Few }
type Praises = List<Praise> where it.size <= 2

// Any birth that the notation accepts, of a size that's quick to test.
pub type AnyBirth {
  name: (Stroke, Rests?, Marks, Stroke),
  share: [Drummer; 12]?,  // It's cut to fit the name.
  indigo: (Praise, Praises),
  ochre: (Praise, Praises),
  refrain: (Drummer, Tune, Many)?,  // It ends one drummer's line, and makes the night longer.
  pulse: Pulse,
  span: Span,
}

fn Tune.marks(self) -> List<Mark> {
  var marks: List<Mark> = [@first]
  marks.grow_by(@pause else 0, none)
  marks.extend(@others)
  marks
}

fn Tune.repeated(self, times: Times) -> Repeat {
  Repeat { phrase: Phrase { label: "praise", marks: @marks() }, times }
}

fn AnyBirth.line(self, drummer: Drummer) -> List<Repeat> {
  (first, others) = if drummer is :indigo { @indigo } else { @ochre }
  var line: List<Repeat> = [first.tune.repeated(first.times)]
  for praise in others { line.push(praise.tune.repeated(praise.times)) }
  if @refrain is some((player, tune, times)) and player == drummer {
    line.push(tune.repeated(times))
  }

  line
}

pub fn AnyBirth.written(self) -> Birth {
  (first, pause, others, last) = @name
  var marks = Tune { first, pause, others }.marks()
  marks.push(last)
  strokes = birth.strokes_of(marks).size
  Birth {
    title: "Born",
    name: Phrase { label: "Ni", marks },
    share: @share.map(players => players[..strokes].list()),
    indigo: @line(:indigo),
    ochre: @line(:ochre),
    pulse: @pulse,
    span: @span,
  }
}

// Returns none if the birth is refused. If only its share is, it's drummed without one, so that the
// input isn't wasted.
pub fn AnyBirth.composed(self) -> Score? {
  night = composer.compose(@written()) catch _ {
    return if @share is none { none } else { AnyBirth { ..self, share: none }.composed() }
  }

  night.score
}
