// The cloth under and around the marks: waves, a moon on the bend, borders and crackle. It keeps
// clear of indigo and ochre, so that all of those dyes in the rows is strokes.
import markup
import math { pi }
import random
import ./birth { Phrase }
import ./layout { Layout, Point, width }
import ./motif { cotton, number }

pub const selvedge = 34.0
const border = 60.0
const moon_radius = 560.0

pub table Ground | base: Str | deep: Str | bright: Str {
  madder         | "#a02a20" | "#651518" | "#d4573a"
  reed           | "#0f6b55" | "#083f38" | "#3aa37e"
  kola           | "#7a2350" | "#451232" | "#b8507c"
}

// Each child's name chooses their cloth's colour, and how its wax cracks.
pub fn seed_of(name: Phrase) -> u64 {
  var seed: u64 = 0
  for byte in name.label.bytes { seed = seed *% 131 +% u64(byte) }
  seed
}

pub fn Ground.for_name(name: Phrase) -> Ground { Ground.all[Int(seed_of(name) % 3)] }

pub fn Ground.patterns(self) -> Html {
  // Each fan covers the lower half of those in the row above it.
  centres = [(0, 0), (104, 0), (52, 26), (0, 52), (104, 52), (52, 78), (0, 104), (104, 104)]
  fans = centres.map(((x, y)) => @fan(x, y))
  """
    <pattern id='waves' width='104' height='52' patternUnits='userSpaceOnUse'>{fans}</pattern>
    <pattern id='teeth' width='{border}' height='52' patternUnits='userSpaceOnUse'>
    <rect width='{border}' height='52' fill='{@deep}'/>
    <path d='M9 2 51 26 9 50Z' fill='{cotton}'/><path d='M15 13 38 26 15 39Z' fill='{@base}'/>
    <path d='M3 0V52M57 0V52' stroke='{@bright}' stroke-width='3'/>
    <path d='M43 0h0M43 52h0' stroke='{@bright}' stroke-width='13' stroke-linecap='round'/>
    </pattern>
    <pattern id='weave' width='4' height='4' patternUnits='userSpaceOnUse'>
    <path d='M0 .5H4' stroke='#000' opacity='.07'/><path d='M.5 0V4' stroke='#fff' opacity='.07'/>
    </pattern>
    """
}

fn Ground.fan(self, x: Int, y: Int) -> Html {
  """
    <g transform='translate({x} {y})' fill='{@base}' stroke='{@deep}' stroke-width='3'><circle r='54'/><circle r='43' stroke='{@bright}' stroke-linecap='round' stroke-dasharray='0 7.5' stroke-width='3.6'/><circle r='33'/><circle r='21' fill='{@deep}'/></g>
    """
}

// What goes under the marks.
pub fn Ground.field(self, page: Layout, moon_y: F64?) -> Html {
  moon: Html = if moon_y is some(y) { @moon(y) } else { "" }
  """
    <rect width='{width}' height='{page.height()}' fill='url(#waves)'/>
    {moon}
    """
}

fn Ground.moon(self, y: F64) -> Html {
  rays = List.filled_by(72, index => {
    ray: Html =
      "<path d='M-24 2 0-46 24 2Z' transform='rotate({5 * index}) translate(0 -{moon_radius})'/>"
    ray
  })

  ripples = List.filled_by(16, index => {
    ripple: Html = "<circle r='{moon_radius - 44.0 - 33.0 * F64(index)}'/>"
    ripple
  })

  """
    <g transform='translate({width / 2.0} {number(y)})' fill='{cotton}'>
    <circle r='{moon_radius + 52.0}' fill='{@deep}'/>{rays}<circle r='{moon_radius}'/>
    <circle r='{moon_radius - 16.0}' stroke='{@base}' stroke-width='11' stroke-linecap='round' stroke-dasharray='0 23.73'/>
    <g fill='none' stroke='{@bright}' stroke-width='2.5' opacity='.55'>{ripples}</g>
    </g>
    """
}

// The border and the undyed selvedge, down both sides.
pub fn edges(page: Layout) -> Html {
  edge: Html = """
    <rect width='{selvedge}' height='{page.height()}' fill='{cotton}'/>
    <rect transform='translate({selvedge})' width='{border}' height='{page.height()}' fill='url(#teeth)'/>
    """
  "{edge}<g transform='translate({width}) scale(-1 1)'>{edge}</g>"
}

// What goes over everything: the veins where dye crept into cracked wax, and the cotton's weave.
pub fn Ground.finish(self, page: Layout, seed: u64) -> Html {
  var rng = random.new(seed), veins = ""
  for _ in 0..7 * (page.rows + 6) {
    start = Point { x: rng.float() * width, y: rng.float() * page.height() }
    heading = 0.5 * pi + 0.7 * (rng.float() - 0.5)
    veins.add(crack(edit rng, start, heading, 14))
  }

  """
    <g pointer-events='none'>
    <path d='{veins}' fill='none' stroke='{@deep}' stroke-width='.9' opacity='.3'/>
    <rect width='{width}' height='{page.height()}' fill='url(#weave)'/>
    </g>
    """
}

// Wax cracks along the length of the cloth, in jagged lines that throw off shorter ones.
fn crack(edit rng: random.Rng, start: Point, heading: F64, steps: Int) -> Text {
  var line = "M{number(start.x)} {number(start.y)}", branches = "", at = start
  for step in 0..steps {
    angle = heading + 1.1 * (rng.float() - 0.5)
    length = 5.0 + 14.0 * rng.float()
    at = Point { x: at.x + length * angle.cos(), y: at.y + length * angle.sin() }
    line.add(" {number(at.x)} {number(at.y)}")
    if rng.chance(0.25) {
      turn = if rng.chance(0.5) { 0.7 } else { -0.7 }
      branches.add(crack(edit rng, at, heading + turn, (steps - step) / 2))
    }
  }

  line + branches
}
