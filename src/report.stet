// The announcement as text: what each drummer plays, and when to listen for the name.
import ./birth { Drummer, spell }
import ./drift { Drift }
import ./ear
import ./score { Score }

const margin = 8

pub fn text(night: Drift) -> Text {
  score = night.score
  written = score.birth
  wait_ms = score.played_ms(:ochre, 0) - score.played_ms(:indigo, 0)
  lone_drum = if night.listener.only is some(lone) { "Only {lone.name} is heard. " } else { "" }
  """
    {written.title}
    {written.name.label} = {spell(written.name.marks)}

    {rounds_of(score, :indigo)}
    {rounds_of(score, :ochre)}
    {"the bend".pad_end(margin)}  {spell(score.name)}

    The drums are {written.span} m apart, with a pulse of {written.pulse} ms. Ochre begins {wait_ms} ms after indigo.
    {describe_passage(night)} {lone_drum}{when_heard(night)}
    """
}

// One line for each phrase in a drummer's line, showing a round that has it.
fn rounds_of(score: Score, drummer: Drummer) -> Text {
  var lines = List<Text>(), round = 0
  for repeat in score.birth.line(drummer) {
    heading = if round == 0 { drummer.name } else { "" }
    marks = score.part(drummer)[round * score.round_size..(round + 1) * score.round_size]
    lines.push("{heading.pad_end(margin)}  {spell(marks)}  {repeat.phrase.label} x{repeat.times}")
    round += repeat.times
  }

  lines.join("\n")
}

fn describe_passage(night: Drift) -> Text {
  length = clock(night.length_ms)
  match night.listener.passage() {
    :whole => "The drift takes {length}."
    :moored(place) => "The boat is moored at {place} for {length}."
    :moving(from, to) => "The boat goes from {from} to {to} in {length}."
  }
}

fn when_heard(night: Drift) -> Text {
  starts = ear.sayings(night.score.birth, night.arrivals)
  (first, last) = ear.first_and_last(starts) else return "The name is not heard."
  end = last + night.score.name.size * night.score.birth.pulse
  how_often = if starts.size == 1 { "once" } else { "{starts.size} times" }
  "The name is heard {how_often}, from {clock(first)} to {clock(end)}."
}

pub fn clock(time_ms: Int) -> Text {
  seconds = time_ms / 1000
  "{seconds / 60}:{(seconds % 60).zero_pad(2)}"
}

expect clock(61_999) == "1:01"
