// Births for the tests to share.
import ./birth { Birth, Mark, Phrase, Pulse, Repeat, Span, Stroke }
import ./composer
import ./notation
import ./score { Score }

const rains_text: [u8] = embed "../births/rains.birth"

pub fn composed(text: Str) -> Score { composer.compose(notation.parse(text)).score }

pub fn rains() -> Score {
  composed(rains_text.utf8() else panic("the example is text"))
}

type Few = u32 where 1 <= it <= 4
type Marks = List<Mark> where it.size <= 10
type Praise { first: Mark, others: Marks, times: Few }
type Praises = List<Praise> where it.size <= 2

// Any birth that the notation accepts, of a size that's quick to test.
pub type AnyBirth {
  name: (Stroke, Marks, Stroke),
  indigo: (Praise, Praises),
  ochre: (Praise, Praises),
  pulse: Pulse,
  span: Span,
}

fn line_of(first: Praise, others: [Praise]) -> List<Repeat> {
  var all: List<Praise> = [first]
  all.extend(others)
  all.map(praise => {
    var marks: List<Mark> = [praise.first]
    marks.extend(praise.others)
    Repeat { phrase: Phrase { label: "praise", marks }, times: praise.times }
  })
}

// Returns none if the birth is refused.
pub fn AnyBirth.composed(self) -> Score? {
  var marks: List<Mark> = [@name.0]
  marks.extend(@name.1)
  marks.push(@name.2)
  written = Birth {
    title: "Born",
    name: Phrase { label: "Ni", marks },
    indigo: line_of(@indigo.0, @indigo.1),
    ochre: line_of(@ochre.0, @ochre.1),
    pulse: @pulse,
    span: @span,
  }

  night = composer.compose(written) catch _ { return none }
  night.score
}
