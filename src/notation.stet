// Reads the notation for a birth, which README.md describes.
import ./birth { Birth, Drummer, Line, Mark, Phrase, Pulse, Repeat, Span, Stroke, Times }

const default_pulse = 150
const default_span = 450

// The line is none if the mistake is that something was left out.
pub data Mistake { line: Int?, message: Text }

// A mistake in the line that's being read.
data BadLine { message: Text }

// A drummer's line names its phrases, which may be written further down.
data Mention { label: Text, times: Times }
data Mentions { line: Int, items: List<Mention> }

// The share is counted against the name, which may be written further down.
data Share { line: Int, players: List<Drummer> }

type Draft {
  title: Text? = none,
  name: Phrase? = none,
  share: Share? = none,
  praise: Map<Text, Phrase> = Map(),
  indigo: Mentions? = none,
  ochre: Mentions? = none,
  pulse: Pulse? = none,
  span: Span? = none,
}

pub fn parse(text: Str) -> Birth {
  var draft = Draft {}
  for index, line in text.trim_prefix("\u{feff}").lines() {
    draft.read_line(index + 1, line) catch BadLine(bad) {
      fail Mistake { line: index + 1, message: bad.message }
    }
  }

  name = draft.name else fail missing("no phrase is marked as the name")
  Birth {
    title: draft.title else "A child is born",
    name,
    share: draft.share_for(name),
    indigo: draft.look_up(:indigo, draft.indigo),
    ochre: draft.look_up(:ochre, draft.ochre),
    pulse: draft.pulse else default_pulse,
    span: draft.span else default_span,
  }
}

fn missing(message: Str) -> Mistake { Mistake { line: none, message } }
fn bad(message: Str) -> BadLine { BadLine { message } }

// Any # begins a comment, except in a title's text, where it has to stand alone as a word.
fn words_before_comment(line: Str) -> List<Str> {
  var words = line.words().list()
  if words.first() != "title" { return line.cut('#').0.words().list() }
  if words.find("#") is some(comment) { words.truncate(comment) }
  words
}

fn Draft.read_line(edit self, number: Int, line: Str) {
  statement = words_before_comment(line).join(" ")
  if statement.is_empty() { return }
  if statement.char_list().any(c => c.is_unsafe_to_print() or c is '\u{fffe}' | '\u{ffff}') {
    fail bad("this line has a character that can't be printed")
  }

  (keyword, some(rest)) = statement.cut(' ') else fail bad("expected something after '{statement}'")
  match keyword {
    "title" => set_once(edit @title, copy rest, keyword)
    "pulse" => set_once(edit @pulse, parse_pulse(rest), keyword)
    "river" => set_once(edit @span, parse_span(rest), keyword)
    "indigo" => set_once(edit @indigo, parse_mentions(number, rest), keyword)
    "ochre" => set_once(edit @ochre, parse_mentions(number, rest), keyword)
    "name" => set_once(edit @name, parse_name(rest), keyword)
    "share" => set_once(edit @share, parse_share(number, rest), keyword)
    "praise" => @add_praise(parse_phrase(rest))
    else => fail bad(
      "expected title, name, share, praise, indigo, ochre, pulse or river, not '{keyword}'"
    )
  }
}

fn set_once<T>(edit slot: T?, take value: T, keyword: Str) {
  if slot is not none { fail bad("there's already a line for '{keyword}'") }
  slot = value
}

fn Draft.add_praise(edit self, take phrase: Phrase) {
  if phrase.label.has(' ') or count_digits(phrase.label) is not none {
    fail bad("a praise phrase is called by one word, which can't be a count such as x2")
  }

  if @praise.has(phrase.label) { fail bad("there's already a phrase called '{phrase.label}'") }
  @praise[copy phrase.label] = phrase
}

fn parse_pulse(text: Str) -> Pulse {
  if text.to_int() is some(number) and Pulse.of(number) is some(pulse) { return pulse }
  fail bad("the pulse is a number of milliseconds from 100 to 250")
}

fn parse_span(text: Str) -> Span {
  if text.to_int() is some(number) and Span.of(number) is some(span) { return span }
  fail bad("the river is a number of metres from 300 to 1500")
}

fn parse_name(text: Str) -> Phrase {
  name = parse_phrase(text)
  if birth.strokes_of(name.marks).size < 2 { fail bad("a name needs a stroke for each drummer") }
  if name.marks[0] is none or name.marks[name.marks.size - 1] is none {
    fail bad("a name begins and ends with a stroke, since a rest there can't be heard")
  }

  name
}

// Reads "ochre indigo indigo".
fn parse_share(line: Int, text: Str) -> Share {
  players = text.words().map(word => {
    Drummer.from_name(word) else fail bad("'{word}' isn't a drummer: write indigo or ochre")
  })

  Share { line, players }
}

// Reads "heron = H L . /". The spaces between marks are optional.
fn parse_phrase(text: Str) -> Phrase {
  (label, some(symbols)) = text.cut('=') else fail bad("expected a label, then =, then marks")
  if label.is_blank() { fail bad("expected a label before =") }
  marks = symbols.char_list().filter(c => c != ' ').map(c => parse_mark("{c}"))
  if marks.is_empty() { fail bad("expected marks after =") }
  Phrase { label: label.trim(), marks }
}

fn parse_mark(symbol: Str) -> Mark {
  if symbol == "." { return none }
  stroke = Stroke.all.first_where(each => each.symbol == symbol)
    else fail bad("'{symbol}' isn't a mark: write H, L, /, \\ or .")
  stroke
}

// Returns the digits of a count such as x3, or none for any other word.
fn count_digits(word: Str) -> Str? {
  digits = try word.strip_prefix("x")
  if digits.is_empty() or not digits.bytes.all(byte => byte.is_digit()) { return none }
  digits
}

fn parse_times(digits: Str) -> Times? { Times.of(try u32.of(try digits.to_int())) }

// Reads "heron x3 rain".
fn parse_mentions(line: Int, text: Str) -> Mentions {
  var items = List<Mention>(), can_count = false
  for word in text.words() {
    if count_digits(word) is some(digits) {
      if not can_count { fail bad("'{word}' has to come straight after a phrase") }
      times = parse_times(digits) else fail bad("a phrase can't be played {digits} times")
      items[items.size - 1].times = times
      can_count = false
    } else {
      items.push(Mention { label: word, times: 1 })
      can_count = true
    }
  }

  Mentions { line, items }
}

fn Draft.share_for(self, name: Phrase) -> List<Drummer>? {
  share = try @share
  strokes = birth.strokes_of(name.marks).size
  if share.players.size != strokes {
    message = "the name has {strokes} strokes, but the share has {share.players.size}"
    fail Mistake { line: share.line, message }
  }

  share.players
}

fn Draft.look_up(self, drummer: Drummer, written: Mentions?) -> Line {
  mentions = written else fail missing("there's no line for {drummer.name}")
  mentions.items.map(mention => {
    phrase = @praise.get(mention.label) else {
      message = if @name?.label == mention.label {
        "no drummer may play the name: it's hidden in both parts for you"
      } else {
        "there's no praise phrase called '{mention.label}'"
      }

      fail Mistake { line: mentions.line, message }
    }

    Repeat { phrase, times: mention.times }
  })
}
