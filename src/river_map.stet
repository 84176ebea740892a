// The map at the cloth's foot: the river, its villages and its bend, and the listener's passage.
import markup
import ./birth { Drummer }
import ./drift { Drift }
import ./ground { Ground }
import ./layout { Point }
import ./listener { Place, last_place }
import ./motif { cotton, dye, number }
import ./river { Position, mid_bend }

const map_span = 760.0    // Between the drums on the map.
const arrow_spacing = 16  // In places, which are closest together in the bend.

pub fn draw(night: Drift, colours: Ground) -> Html {
  water = night.score.water()
  course = stretch(night, 0, last_place)
  bend = on_map(night, water.boat(mid_bend))
  villages = Drummer.all.map(drummer => village(drummer, on_map(night, water.drum(drummer))))
  """
    <g fill='none' stroke-linecap='round'>
    <polyline points='{course}' stroke='{colours.base}' stroke-width='26'/>
    <polyline points='{course}' stroke='{cotton}' stroke-width='5' stroke-dasharray='0 13'/>
    </g>
    <circle cx='{number(bend.x)}' r='44' fill='none' stroke='{colours.deep}' stroke-width='5'/>
    <text x='{number(bend.x - 56.0)}' y='7' font-size='22' text-anchor='end'>the bend, where the name is heard</text>
    {villages}{mark_passage(night, colours)}
    """
}

// An anchor at the mooring, or arrows along the stretch that's travelled. Ochre's name is close
// to the bank, so these keep within 16 of the middle of the river.
fn mark_passage(night: Drift, colours: Ground) -> Html {
  match night.listener.passage() {
    :whole => ""
    :moored(place) => anchor(night, place, colours)
    :moving(from, to) => route(night, from, to, colours)
  }
}

fn anchor(night: Drift, place: Place, colours: Ground) -> Html {
  mooring = pair(on_river(night, F64(place)))
  """
    <g id='mooring' transform='translate({mooring})' stroke='{colours.deep}' stroke-width='2.5' stroke-linecap='round'><circle r='14.5' fill='{cotton}'/><path d='M0-9V9M-4-5H4M-8 2Q-7 8 0 9 7 8 8 2' fill='none'/></g>
    """
}

fn route(night: Drift, from: Place, to: Place, colours: Ground) -> Html {
  start = pair(on_river(night, F64(from)))
  travelled = stretch(night, from, to)
  way = (to - from).sign()
  arrows = List.filled_by(max((to - from).abs() / arrow_spacing, 1), nth => {
    arrow(night, to - way * nth * arrow_spacing, way)
  })

  """
    <g id='passage' fill='{cotton}' stroke-linecap='round'>
    <polyline points='{travelled}' fill='none' stroke='{colours.deep}' stroke-width='32'/>
    <polyline points='{travelled}' fill='none' stroke='{cotton}' stroke-width='4'/>
    <circle transform='translate({start})' r='5'/>{arrows}
    </g>
    """
}

// It points downstream if `way` is 1, and upstream if it's -1.
fn arrow(night: Drift, place: Place, way: Int) -> Html {
  at = on_river(night, F64(place))
  astern = on_river(night, F64(place) - 0.5 * F64(way))
  heading = (at.y - astern.y).atan2(at.x - astern.x).to_degrees()
  "<path transform='translate({pair(at)}) rotate({number(heading)})' d='M14 0-9 11-6 0-9-11Z'/>"
}

// The points of a line along the river, through each place from one to another.
fn stretch(night: Drift, from: Place, to: Place) -> Text {
  places = List.filled_by((to - from).abs() + 1, step => from + step * (to - from).sign())
  places.map(place => pair(on_river(night, F64(place)))).join(" ")
}

fn pair(at: Point) -> Text { "{number(at.x)},{number(at.y)}" }

// Where the map shows a place, which here needn't be a whole number.
fn on_river(night: Drift, place: F64) -> Point {
  on_map(night, night.score.water().boat(place / F64(last_place)))
}

// Where the map shows a position. It's squeezed from top to bottom to fit the panel.
fn on_map(night: Drift, position: Position) -> Point {
  scale = map_span / F64(night.score.birth.span)
  Point { x: position.x * scale, y: -0.85 * position.y * scale }
}

fn village(drummer: Drummer, at: Point) -> Html {
  """
    <g transform='translate({number(at.x)})'><path d='M-22-26H22L8 0 22 26H-22L-8 0Z' fill='{dye(drummer)}'/><text y='52' font-size='22'>{drummer.name}</text></g>
    """
}
