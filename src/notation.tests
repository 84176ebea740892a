const whole = """
  title  Born in the rains   # A comment.
  pulse 120
  river 600

  indigo heron x3 rain
  ochre  rain
  share  ochre ochre indigo
  name   Ni Mowei = H . L /
  praise heron = HL.\\
  praise rain  = L L
  """

test "reads every kind of line" {
  heron = Phrase { label: "heron", marks: [:high, :low, none, :fall] }
  rain = Phrase { label: "rain", marks: [:low, :low] }
  expect parse(whole) == Birth {
    title: "Born in the rains",
    name: Phrase { label: "Ni Mowei", marks: [:high, none, :low, :rise] },
    share: [:ochre, :ochre, :indigo],
    indigo: [Repeat { phrase: heron, times: 3 }, Repeat { phrase: rain, times: 1 }],
    ochre: [Repeat { phrase: rain, times: 1 }],
    pulse: 120,
    span: 600,
  }
}

test "a byte-order mark, tabs and CR LF make no difference" {
  expect parse("\u{feff}" + whole.replace("\n", "\r\n").replace(" ", "\t")) == parse(whole)
}

test "the title, the pulse, the river and the share may be left out" {
  plain = parse("name A = HL\npraise p = .\nindigo p\nochre p")
  expect (plain.title, plain.pulse, plain.span) == ("A child is born", 150, 450)
  expect plain.share is none
}

table Piece | text: Str {
  hash      | "#"
  letter    | "C"
  digit     | "2"
  keyword   | "title"
  accent    | "é"
}

type Word = List<Piece> where it.size > 0 and it != [:hash]

test "a title reads back as it's written, up to a # that stands alone" (
  first: Word,
  others: List<Word>,
) {
  words = ([first].list() + others).map(word => word.map(piece => piece.text).join(""))
  space = each(" ", "\t ")
  comment = each("", "#", "# Who's #1? # \u{1b}")
  line = "{each("", space)}title{space}{words.join(space)}{space}{comment}"
  expect parse(whole.replace("title  Born in the rains   # A comment.", line)).title
    == words.join(" ")
}

test "on any other line, any # begins a comment" {
  comment = each("#", "#2", "#title x", " #x")
  lines =
    whole.lines().map(line => if line.starts_with("title") { copy line } else { line + comment })
  expect parse(lines.join("\n")) == parse(whole)
}

test "a comment isn't a title" {
  expect complaint(each("title # Later.", "title#2")) == "1: expected something after 'title'"
}

test "marks read back as they're spelled" (first: Mark, others: List<Mark>) {
  var marks = copy others
  marks.insert(0, first)
  expect parse_phrase("p = {birth.spell(marks)}").marks == marks
}

fn complaint(text: Str) -> Text {
  _ = parse(text) catch mistake { return "{mistake.line else 0}: {mistake.message}" }
  "none"
}

test "a mistake is reported with its line" {
  expect complaint("\nsing a")
    == "2: expected title, name, share, praise, indigo, ochre, pulse or river, not 'sing'"
  expect complaint("indigo") == "1: expected something after 'indigo'"
  expect complaint("title a\u{1b}") == "1: this line has a character that can't be printed"
  expect complaint("name A = HL\nname B = LH") == "2: there's already a line for 'name'"
  expect complaint("praise p = H\npraise p = L") == "2: there's already a phrase called 'p'"
  expect complaint("praise p = H é") == "1: 'é' isn't a mark: write H, L, /, \\ or ."
  expect complaint("praise p H") == "1: expected a label, then =, then marks"
  expect complaint("praise = H") == "1: expected a label before ="
  expect complaint("praise p =") == "1: expected marks after ="
  expect complaint("praise {each("x2", "a b")} = H").starts_with("1: a praise phrase is called by")
  expect complaint("name A = H") == "1: a name needs a stroke for each drummer"
  expect complaint("name A = {each(".HL", "HL.")}").starts_with("1: a name begins and ends with")
}

test "numbers are checked where they come in" {
  expect complaint("pulse {each("99", "251", "fast")}").starts_with("1: the pulse is a number")
  expect complaint("river {each("299", "1501")}").starts_with("1: the river is a number")
  expect complaint("ochre p x0") == "1: a phrase can't be played 0 times"
  expect complaint("ochre p x99999999999999999999").starts_with("1: a phrase can't be played 9")
  expect complaint("ochre {each("x2", "p x3 x2")}") == "1: 'x2' has to come straight after a phrase"
}

test "a birth needs a name, and praise for both drummers" {
  expect complaint("") == "0: no phrase is marked as the name"
  expect complaint("name A = HL\npraise p = H\nindigo p") == "0: there's no line for ochre"
  expect complaint("name A = HL\nindigo p") == "2: there's no praise phrase called 'p'"
  expect complaint("name A = HL\nindigo A").starts_with("2: no drummer may play the name")
}

test "a share reads back as it's written, on any line" (first: Drummer, others: List<Drummer>) {
  share = [first, first].list() + others
  var lines: List<Text> = [
    "name A = H{".L".repeat(share.size - 1)}",
    "praise p = .",
    "indigo p",
    "ochre p",
  ]
  lines.insert(each(0..=4), "share {share.map(drummer => drummer.name).join(" ")}  # Not a word.")
  expect parse(lines.join("\n")).share == share
}

test "a share has a drummer for each stroke, and none for a rest" {
  name = "name A = H.L"
  expect complaint("share indigo\n{name}") == "1: the name has 2 strokes, but the share has 1"
  expect complaint("{name}\n\nshare indigo ochre indigo")
    == "3: the name has 2 strokes, but the share has 3"
}

test "a word that isn't a drummer is reported, however many words there are" {
  word = each("blue", "Indigo", "x2", ".")
  expect complaint("name A = H.L\nshare {each("", "ochre", "ochre indigo")} {word} green")
    == "2: '{word}' isn't a drummer: write indigo or ochre"
}

test "a share can't be empty, or be given twice" {
  expect complaint(each("share", "share  # Later.")) == "1: expected something after 'share'"
  expect complaint("share ochre\nshare indigo") == "2: there's already a line for 'share'"
}

test "damaged text is read or refused, and never panics" (position: u16, inserted: Text) {
  at = Int(position) % whole.size
  _ = complaint(whole[..at] + inserted + whole[at + 1..])
}
