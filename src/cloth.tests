import ./samples { AnyBirth }

data Printed { shape: Text, x: F64, y: F64, caption: Text }

fn between(text: Str, start: Str, end: Str) -> Str {
  (_, some(rest)) = text.cut_text(start) else panic("expected {start}")
  rest.cut_text(end).0
}

// Reads one plate's marks back from the picture.
fn printed(picture: Str, drummer: Drummer) -> List<Printed> {
  between(picture, "<g id='{drummer.name}'>\n", "</g>").lines().map(line => {
    Printed {
      shape: between(line, "href='#", "'"),
      x: between(line, " x='", "'").to_float() else panic("x is a number"),
      y: between(line, " y='", "'").to_float() else panic("y is a number"),
      caption: between(line, "<title>", "<"),
    }
  })
}

test "each plate has a mark for each arrival, with its sign, at its time" (any_birth: AnyBirth) {
  night = Drift(any_birth.composed() else return)
  picture = svg(night)
  page = Layout(night)
  for drummer in Drummer.all {
    marks = printed(picture, drummer)
    heard = night.arrivals.filter(arrival => arrival.drummer == drummer)
    expect marks.size == heard.size
    for index, arrival in heard {
      rounds = (marks[index].y - 378.0) / 156.0 + (marks[index].x - 160.0) / 1080.0
      expect (rounds * F64(page.row_ms) - F64(arrival.heard_ms - page.start_ms)).abs() < 1.0
      expect marks[index].caption.starts_with("{drummer.name} {arrival.stroke.name} at ")
    }

    for (shape, stroke) in Set.of(
      List.filled_by(heard.size, at => (marks[at].shape, heard[at].stroke))
    ) {
      drawing = between(picture, "<g id='{shape}'>", "\n")
      expect drawing.contains(between(motif.sign(stroke, 0.0, 0.0, 1.0).text(), "d='", "'"))
    }
  }
}

// How far the fish is pulled apart in each round: 0 if the two plates are in register.
fn misregister(night: Drift) -> List<F64> {
  parts = night.score
  page = Layout(night)
  var offsets = List.filled(parts.rounds(), List<F64>())
  for arrival in night.arrivals {
    in_round = arrival.pulse % parts.round_size
    if in_round >= parts.name.size { continue }
    at = page.point(arrival.heard_ms)
    unrolled = at.x + (at.y - layout.row_y(0)) / layout.row_height * layout.row_width
    offsets[arrival.pulse / parts.round_size].push(unrolled / page.pulse_width - F64(in_round))
  }

  offsets.map(round => (round.max() else 0.0) - (round.min() else 0.0))
}

test "the fish is whole at the bend, and broken away from it" (any_birth: AnyBirth) {
  apart = misregister(Drift(any_birth.composed() else return))
  for round, pulses in apart {
    of_24 = 24.0 * F64(round) / F64(apart.size)
    if 10.0 <= of_24 <= 14.0 { expect pulses < 0.2 }
    if of_24 <= 6.0 or of_24 >= 18.0 { expect pulses > 0.4 }
  }
}

test "a title can't break the picture" {
  night =
    Drift(samples.composed("title <b> & 'c'\nname <Ni> = HL/H\npraise p = LL\nindigo p\nochre p"))
  expect svg(night).contains("<title>&lt;b&gt; &amp; ")
  expect not svg(night).contains("<b>") and not svg(night).contains("<Ni>")
}

test "the cloth bears its title, the child's name and the time of each row" {
  picture = svg(Drift(samples.rains()))
  for words in ["A daughter, born in the first rains", "Nimowei Yaumoni", "0:01", "0:46", "1:31"] {
    expect picture.contains(">{words}</text>")
  }
}
