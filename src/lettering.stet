// The words on the cloth: the title at its head, the selvedges, and the name and key at its foot.
import markup
import unicode
import ./birth { Stroke }
import ./drift { Drift }
import ./ground { Ground, selvedge }
import ./layout { Layout, width }
import ./listener { Listener }
import ./motif { cotton, number }
import ./report
import ./river_map

const panel_width = 1100.0

pub fn print(night: Drift, page: Layout, colours: Ground) -> Html {
  """
    <g font-family='Georgia, serif' text-anchor='middle' fill='{colours.deep}'>
    {selvedges(night, page)}
    <g transform='translate({width / 2.0} 56)'>{head(night, colours)}</g>
    <g transform='translate({width / 2.0} {page.foot_y() + 30.0})'>{foot(night, colours)}</g>
    </g>
    """
}

// The left one has the time at which the middle of each row is heard.
fn selvedges(night: Drift, page: Layout) -> List<Html> {
  var words = List<Html>()
  for row in 0..page.rows {
    time_ms = page.start_ms + row * page.row_ms + page.row_ms / 2
    y = layout.row_y(row)
    if 0 <= time_ms <= night.length_ms {
      words.push(
        "<text transform='translate(23 {y}) rotate(-90)' font-size='18'>{report.clock(time_ms)}</text>\n"
      )
    }

    if row % 6 == 2 {
      words.push(
        "<text transform='translate({width - selvedge + 11.0} {y}) rotate(90)' font-size='16' letter-spacing='5'>TRUE RIVER WAX · EVERY STROKE AS HEARD</text>\n"
      )
    }
  }

  words
}

fn head(night: Drift, colours: Ground) -> Html {
  choices = describe(night.listener)
  third_line: Html = if choices.is_empty() { "" } else { line(choices, 160.0, 24.0) }
  lift = if choices.is_empty() { 0.0 } else { 22.0 }
  """
    {panel(colours, 200.0)}
    {line(night.score.birth.title, 104.0 - lift, 52.0)}
    {line("drummed from two villages, {night.score.birth.span} metres apart", 150.0 - lift, 24.0)}{third_line}
    """
}

// It's empty for the whole drift with both drums.
fn describe(listener: Listener) -> Text {
  var choices = List<Text>()
  match listener.passage() {
    :whole => {}
    :moored(place) => choices.push("the boat is moored at {place}")
    :moving(from, to) => {
      way = if from < to { "downstream" } else { "upstream" }
      choices.push("the boat goes {way} from {from} to {to}")
    }
  }

  if listener.only is some(lone) { choices.push("only {lone.name} is heard") }
  choices.join(", and ")
}

fn foot(night: Drift, colours: Ground) -> Html {
  name = night.score.birth.name
  """
    {panel(colours, layout.foot_height - 86.0)}
    {line(name.label, 92.0, 56.0)}
    <g transform='translate(0 276)'>{river_map.draw(night, colours)}</g>
    <g transform='translate(0 474)'>{key(colours)}</g>
    """
}

fn panel(colours: Ground, height: F64) -> Html {
  left = -panel_width / 2.0
  """
    <rect x='{left}' width='{panel_width}' height='{height}' rx='60' fill='{cotton}' stroke='{colours.deep}' stroke-width='12'/>
    <rect x='{left + 20.0}' y='20' width='{panel_width - 40.0}' height='{height - 40.0}' rx='42' fill='none' stroke='{colours.base}' stroke-width='7' stroke-linecap='round' stroke-dasharray='0 15'/>
    """
}

// A line of text, which is made smaller if it's too long for its panel.
fn line(words: Str, y: F64, size: F64) -> Html {
  fitted = min(size, (panel_width - 120.0) / words.char_list().sum(c => ems(c)))
  "<text y='{y}' font-size='{number(fitted)}' font-style='italic'>{words}</text>"
}

// The room to allow for a character. The viewer chooses the font, so this errs on the wide side.
fn ems(c: Char) -> F64 {
  columns = unicode.char_width(c)
  if columns == 2 { return 1.25 }  // An ideograph or an emoji.
  is_small = unicode.is_lower(c) and c is not 'm' | 'w'
  if is_small or columns == 0 or c is '0'..='9' | ' ' | ',' | '.' { 0.62 } else { 1.0 }
}

fn key(colours: Ground) -> List<Html> {
  Stroke.all.map(stroke => {
    entry: Html = """
      <g transform='translate({170 * Int(stroke) - 290})'><circle r='19' fill='{colours.deep}'/>{motif.sign(stroke, 0.0, 0.0, 1.0)}<text x='28' y='7' font-size='22' text-anchor='start'>{stroke.name}</text></g>
      """
    entry
  })
}
