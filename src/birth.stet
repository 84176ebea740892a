// What a birth announcement says, before anything is hidden or played.

// The drum language has four words. A bend slides between the two tones.
pub table Stroke | symbol: Str {
  high           | "H"
  low            | "L"
  rise           | "/"
  fall           | "\\"
}

// What fills one pulse: a stroke, or none for a rest.
pub type Mark = Stroke?

pub data Phrase { label: Text, marks: List<Mark> }
pub type Times = u32 where it >= 1
pub data Repeat { phrase: Phrase, times: Times }
pub type Line = List<Repeat> where it.size > 0

// Indigo drums in the upstream village, and ochre in the downstream one.
pub table Drummer {
  indigo
  ochre
}

// Milliseconds. Any quicker, and a listener couldn't tell a locked rhythm from a slipped one.
pub type Pulse = Int where 100 <= it <= 250

// Metres between the drums. Any closer, and sound takes too little time to hide a name in.
pub type Span = Int where 300 <= it <= 1500

pub data Birth {
  title: Text,
  name: Phrase,
  share: List<Drummer>? = none,  // Who plays each stroke of the name, if the writer has chosen.
  indigo: Line,
  ochre: Line,
  pulse: Pulse,
  span: Span,
} where share is none or share?.size == strokes_of(name.marks).size

pub fn Birth.line(self, drummer: Drummer) -> [Repeat] {
  match drummer {
    :indigo => @indigo
    :ochre => @ochre
  }
}

// Returns the strokes in order, without the rests.
pub fn strokes_of(marks: [Mark]) -> List<Stroke> { marks.filter_map(mark => mark) }

// Writes marks as the notation does.
pub fn spell(marks: [Mark]) -> Text { marks.map(mark => mark?.symbol else ".").join(" ") }
