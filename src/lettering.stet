// The words on the cloth: the title at its head, the selvedges, and the name, map and key at its
// foot.
import markup
import unicode
import ./birth { Drummer, Stroke }
import ./drift { Drift }
import ./ground { Ground, selvedge }
import ./layout { Layout, Point, width }
import ./listener { Listener }
import ./motif { cotton, dye, number }
import ./report
import ./river { Place, mid_bend }

const panel_width = 1100.0
const map_span = 760.0    // Between the drums on the map.
const arrow_spacing = 16  // In places, which are closest together in the bend.

pub fn print(night: Drift, page: Layout, colours: Ground) -> Html {
  """
    <g font-family='Georgia, serif' text-anchor='middle' fill='{colours.deep}'>
    {selvedges(night, page)}
    <g transform='translate({width / 2.0} 56)'>{head(night, colours)}</g>
    <g transform='translate({width / 2.0} {page.foot_y() + 30.0})'>{foot(night, colours)}</g>
    </g>
    """
}

// The left one has the time at which the middle of each row is heard.
fn selvedges(night: Drift, page: Layout) -> List<Html> {
  var words = List<Html>()
  for row in 0..page.rows {
    time_ms = page.start_ms + row * page.row_ms + page.row_ms / 2
    y = layout.row_y(row)
    if 0 <= time_ms <= night.length_ms {
      words.push(
        "<text transform='translate(23 {y}) rotate(-90)' font-size='18'>{report.clock(time_ms)}</text>\n"
      )
    }

    if row % 6 == 2 {
      words.push(
        "<text transform='translate({width - selvedge + 11.0} {y}) rotate(90)' font-size='16' letter-spacing='5'>TRUE RIVER WAX · EVERY STROKE AS HEARD</text>\n"
      )
    }
  }

  words
}

fn head(night: Drift, colours: Ground) -> Html {
  choices = describe(night.listener)
  third_line: Html = if choices.is_empty() { "" } else { line(choices, 160.0, 24.0) }
  lift = if choices.is_empty() { 0.0 } else { 22.0 }
  """
    {panel(colours, 200.0)}
    {line(night.score.birth.title, 104.0 - lift, 52.0)}
    {line("drummed from two villages, {night.score.birth.span} metres apart", 150.0 - lift, 24.0)}{third_line}
    """
}

// It's empty for the whole drift with both drums.
fn describe(listener: Listener) -> Text {
  var choices = List<Text>()
  match listener.passage() {
    :whole => {}
    :moored(place) => choices.push("the boat is moored at {place}")
    :moving(from, to) => {
      way = if from < to { "downstream" } else { "upstream" }
      choices.push("the boat goes {way} from {from} to {to}")
    }
  }

  if listener.only is some(lone) { choices.push("only {lone.name} is heard") }
  choices.join(", and ")
}

fn foot(night: Drift, colours: Ground) -> Html {
  name = night.score.birth.name
  """
    {panel(colours, layout.foot_height - 86.0)}
    {line(name.label, 92.0, 56.0)}
    <g transform='translate(0 276)'>{map(night, colours)}</g>
    <g transform='translate(0 474)'>{key(colours)}</g>
    """
}

fn panel(colours: Ground, height: F64) -> Html {
  left = -panel_width / 2.0
  """
    <rect x='{left}' width='{panel_width}' height='{height}' rx='60' fill='{cotton}' stroke='{colours.deep}' stroke-width='12'/>
    <rect x='{left + 20.0}' y='20' width='{panel_width - 40.0}' height='{height - 40.0}' rx='42' fill='none' stroke='{colours.base}' stroke-width='7' stroke-linecap='round' stroke-dasharray='0 15'/>
    """
}

// A line of text, which is made smaller if it's too long for its panel.
fn line(words: Str, y: F64, size: F64) -> Html {
  fitted = min(size, (panel_width - 120.0) / words.char_list().sum(c => ems(c)))
  "<text y='{y}' font-size='{number(fitted)}' font-style='italic'>{words}</text>"
}

// The room to allow for a character. The viewer chooses the font, so this errs on the wide side.
fn ems(c: Char) -> F64 {
  columns = unicode.char_width(c)
  if columns == 2 { return 1.25 }  // An ideograph or an emoji.
  is_small = unicode.is_lower(c) and c is not 'm' | 'w'
  if is_small or columns == 0 or c is '0'..='9' | ' ' | ',' | '.' { 0.62 } else { 1.0 }
}

fn map(night: Drift, colours: Ground) -> Html {
  water = night.score.water()
  course = stretch(night, 0, 100)
  bend = on_map(night, water.boat(mid_bend))
  villages = Drummer.all.map(drummer => village(drummer, on_map(night, water.drum(drummer))))
  """
    <g fill='none' stroke-linecap='round'>
    <polyline points='{course}' stroke='{colours.base}' stroke-width='26'/>
    <polyline points='{course}' stroke='{cotton}' stroke-width='5' stroke-dasharray='0 13'/>
    </g>
    <circle cx='{number(bend.x)}' r='44' fill='none' stroke='{colours.deep}' stroke-width='5'/>
    <text x='{number(bend.x - 56.0)}' y='7' font-size='22' text-anchor='end'>the bend, where the name is heard</text>
    {villages}{mark_passage(night, colours)}
    """
}

// An anchor at the mooring, or arrows along the stretch that's travelled. Ochre's name is close
// to the bank, so these keep within 16 of the middle of the river.
fn mark_passage(night: Drift, colours: Ground) -> Html {
  match night.listener.passage() {
    :whole => ""
    :moored(place) => anchor(night, place, colours)
    :moving(from, to) => route(night, from, to, colours)
  }
}

fn anchor(night: Drift, place: Int, colours: Ground) -> Html {
  mooring = pair(on_river(night, F64(place)))
  """
    <g id='mooring' transform='translate({mooring})' stroke='{colours.deep}' stroke-width='2.5' stroke-linecap='round'><circle r='14.5' fill='{cotton}'/><path d='M0-9V9M-4-5H4M-8 2Q-7 8 0 9 7 8 8 2' fill='none'/></g>
    """
}

fn route(night: Drift, from: Int, to: Int, colours: Ground) -> Html {
  start = pair(on_river(night, F64(from)))
  travelled = stretch(night, from, to)
  way = (to - from).sign()
  arrows = List.filled_by(max((to - from).abs() / arrow_spacing, 1), nth => {
    arrow(night, to - way * nth * arrow_spacing, way)
  })

  """
    <g id='passage' fill='{cotton}' stroke-linecap='round'>
    <polyline points='{travelled}' fill='none' stroke='{colours.deep}' stroke-width='32'/>
    <polyline points='{travelled}' fill='none' stroke='{cotton}' stroke-width='4'/>
    <circle transform='translate({start})' r='5'/>{arrows}
    </g>
    """
}

// It points downstream if `way` is 1, and upstream if it's -1.
fn arrow(night: Drift, place: Int, way: Int) -> Html {
  at = on_river(night, F64(place))
  astern = on_river(night, F64(place) - 0.5 * F64(way))
  heading = (at.y - astern.y).atan2(at.x - astern.x).to_degrees()
  "<path transform='translate({pair(at)}) rotate({number(heading)})' d='M14 0-9 11-6 0-9-11Z'/>"
}

// The points of a line along the river, through each place from one to another.
fn stretch(night: Drift, from: Int, to: Int) -> Text {
  places = List.filled_by((to - from).abs() + 1, step => from + step * (to - from).sign())
  places.map(place => pair(on_river(night, F64(place)))).join(" ")
}

fn pair(at: Point) -> Text { "{number(at.x)},{number(at.y)}" }

fn on_river(night: Drift, place: F64) -> Point {
  on_map(night, night.score.water().boat(place / 100.0))
}

// The map is squeezed from top to bottom to fit the panel.
fn on_map(night: Drift, place: Place) -> Point {
  scale = map_span / F64(night.score.birth.span)
  Point { x: place.x * scale, y: -0.85 * place.y * scale }
}

fn village(drummer: Drummer, at: Point) -> Html {
  """
    <g transform='translate({number(at.x)})'><path d='M-22-26H22L8 0 22 26H-22L-8 0Z' fill='{dye(drummer)}'/><text y='52' font-size='22'>{drummer.name}</text></g>
    """
}

fn key(colours: Ground) -> List<Html> {
  Stroke.all.map(stroke => {
    entry: Html = """
      <g transform='translate({170 * Int(stroke) - 290})'><circle r='19' fill='{colours.deep}'/>{motif.sign(stroke, 0.0, 0.0, 1.0)}<text x='28' y='7' font-size='22' text-anchor='start'>{stroke.name}</text></g>
      """
    entry
  })
}
