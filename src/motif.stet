// The shapes that strokes are printed in. Each has its origin at the moment that it's heard.
//
// A stroke of praise is a leaf. A stroke of the name is one slice of a fish, so that each dye
// prints only scraps of it. Either way, the sign that's left undyed in it says which stroke it is.
// A shape takes its dye from whatever uses it.
import markup
import math { pi }
import ./birth { Drummer, Mark, Stroke }

pub const cotton = "#f7ecd2"

pub table dye(drummer: Drummer) -> Str {
  :indigo => "#1b3494"
  :ochre  => "#e59a0c"
}

pub const both_dyes = "#6f9c48"  // Indigo and ochre make green.

// What a sign is edged with in an overprint. Ochre itself would be too faint against the cotton.
pub table sign_edge(drummer: Drummer) -> Literal {
  :indigo => "#1b3494"
  :ochre  => "#9a5a00"
}

const fish_half_height = 58.0
const nose_pulses = 2.0  // How far the fish reaches ahead of the name's first stroke.
const body_pulses = 1.0  // How far its body reaches past the last one.
const tail_pulses = 1.4

// A stray slice lies off the line of its row, on the same side as its dye's leaves. That's far
// enough for its sign to clear the line, and it's slimmer so that it clears the next row.
const stray_offset = 26.0
const stray_girth = 0.66

pub fn number(value: F64) -> Text { value.to_fixed(1) }

// Lines and signs shrink when a long round leaves little room for each pulse.
pub fn fineness(pulse_width: F64) -> F64 { min(pulse_width / 42.0, 1.0) }

// A diamond for high, a ring for low, and a bar that slopes as the bend does. It sets its own fill
// and its edge's opacity, and inherits the edge's colour, so that overprint.stet can show it
// without the rest of its shape.
pub fn sign(stroke: Stroke, x: F64, y: F64, size: F64) -> Html {
  outline = match stroke {
    :high => "M0-12 8 0 0 12-8 0Z"
    :low => "M-10 0a10 10 0 1 0 20 0a10 10 0 1 0-20 0M-4.5 0a4.5 4.5 0 1 1 9 0a4.5 4.5 0 1 1-9 0"
    :rise => "M-10 10H-2L10-10H2Z"
    :fall => "M10 10H2L-10-10H-2Z"
  }

  "<path d='{outline}' transform='{transform_for(x, y, size)}' fill='{cotton}' stroke='currentColor' stroke-opacity='1' stroke-width='1.2'/>"
}

fn transform_for(x: F64, y: F64, size: F64) -> Text {
  "translate({number(x)} {number(y)}) scale({size.to_fixed(3)})"
}

// What's printed for a stroke, and a box around its sign for a browser's pointer to find.
pub data Shape { drawing: Html, target: Html }

fn box_around_sign(transform: Str) -> Html {
  "<path d='M-11-13H11V13H-11Z' transform='{transform}'/>"
}

// Indigo's leaves grow up from the line of the row, and ochre's hang down from it.
pub fn leaf(drummer: Drummer, stroke: Stroke, pulse_width: F64) -> Shape {
  outline = match stroke {
    :high => "M-13-1Q-32-34 0-72Q32-34 13-1Z"
    :low => "M-14-1C-28-26-19-54 0-54S28-26 14-1Z"
    :rise => "M-15-1Q-30-48 19-68Q26-30 13-1Z"
    :fall => "M15-1Q30-48-19-68Q-26-30-13-1Z"
  }

  turn = if drummer is :indigo { 0 } else { 180 }
  width = min(pulse_width / 44.0, 1.3).to_fixed(3)
  posture = "rotate({turn}) scale({width} 1)"
  sign_y = -30.0
  Shape {
    drawing: """
      <g transform='{posture}'><path d='{outline}'/>{sign(stroke, 0.0, sign_y, 1.0)}{dotted("M-7-9H8", 3.4)}</g>
      """,
    target: box_around_sign("{posture} {transform_for(0.0, sign_y, 1.0)}"),
  }
}

fn dotted(line: Str, size: F64) -> Html {
  """
    <path d='{line}' fill='none' stroke='{cotton}' stroke-width='{number(size)}' stroke-linecap='round' stroke-dasharray='0 {number(2.05 * size)}'/>
    """
}

// The fish for one name. Along it, distances are in pulses from the name's first stroke.
pub data Fish { name: List<Mark>, pulse_width: F64 }

fn Fish.body_end(self) -> F64 { F64(@name.size - 1) + body_pulses }

fn Fish.half_height(self, along: F64) -> F64 {
  fraction = (along + nose_pulses) / (@body_end() + nose_pulses)
  fish_half_height
    * (0.76 * (pi * fraction.pow(0.8)).sin().abs().pow(0.62) + 0.24 * fraction.sqrt())
}

// Where the slice for the stroke at this pulse begins and ends: halfway to each of its neighbours.
pub fn Fish.reach(self, pulse: Int) -> (F64, F64) {
  before = @name[..pulse].find_last_where(mark => mark is not none)
  after = @name[pulse + 1..].find_where(mark => mark is not none)
  front = if before is some(at) { F64(pulse + at) / 2.0 } else { -nose_pulses }
  back = if after is some(rests) { F64(pulse) + F64(rests + 1) / 2.0 } else { @body_end() }
  (front, back)
}

// One slice of a fish, while it's being drawn.
type Slice { fish: read Fish, pulse: Int, front: F64, back: F64, strays_to: Drummer? }

// The slice is in its place in the fish, unless it strays to a drummer's side of the row.
pub fn Fish.slice(self, pulse: Int, stroke: Stroke, strays_to: Drummer?) -> Shape {
  (front, back) = @reach(pulse)
  slice = Slice { fish: self, pulse, front, back, strays_to }
  fins: Html = if pulse == 0 or slice.is_last() { "" } else { slice.fins() }
  eye: Html = if pulse == 0 { slice.eye() } else { "" }
  rays: Html = if slice.is_last() { slice.tail_rays() } else { "" }
  sign_size = fineness(@pulse_width) * min(@half_height(F64(pulse)) / 24.0, 1.9)
  (x, y) = (slice.bulge(F64(pulse)) / 2.0, slice.y(0.0))
  badge = sign(stroke, x, y, sign_size)
  Shape {
    drawing: "{fins}<path d='{slice.outline()}'/>{slice.scales()}{eye}{rays}{badge}",
    target: box_around_sign(transform_for(x, y, sign_size)),
  }
}

fn Slice.is_last(self) -> Bool { @pulse == @fish.name.size - 1 }
fn Slice.x(self, along: F64) -> F64 { (along - F64(@pulse)) * @fish.pulse_width }

fn Slice.y(self, from_spine: F64) -> F64 {
  match @strays_to {
    none => from_spine
    some(:indigo) => stray_girth * from_spine - stray_offset
    some(:ochre) => stray_girth * from_spine + stray_offset
  }
}

fn Slice.point(self, along: F64, y: F64) -> Text { "{number(@x(along))} {number(@y(y))}" }

// A cut across the fish curves toward the tail, as a gill does.
fn Slice.bulge(self, along: F64) -> F64 {
  0.5 * fineness(@fish.pulse_width) * @fish.half_height(along)
}

fn Slice.cut_to(self, along: F64, y: F64) -> Text {
  "Q{number(@x(along) + @bulge(along))} {number(@y(0.0))} {@point(along, y)}"
}

// The back if `side` is -1, and the belly if it's 1.
fn Slice.edge(self, from: F64, to: F64, side: F64) -> Text {
  points = List.filled_by(17, step => {
    eased = (1.0 - (pi * F64(step) / 16.0).cos()) / 2.0  // The ends curve the most.
    along = from * (1.0 - eased) + to * eased
    @point(along, side * @fish.half_height(along))
  })

  points.join(" ")
}

fn Slice.outline(self) -> Text {
  end = if @is_last() { @tail() } else { @cut_to(@back, @fish.half_height(@back)) }
  start = @cut_to(@front, -@fish.half_height(@front))
  "M{@edge(@front, @back, -1.0)}{end}L{@edge(@back, @front, 1.0)}{start}Z"
}

fn Slice.tail(self) -> Text {
  tip = @back + tail_pulses
  upper = "Q{@point(@back + 0.4, -50.0)} {@point(tip, -64.0)}"
  fork = "Q{@point(@back + 0.55, 0.0)} {@point(tip, 64.0)}"
  "{upper}{fork}Q{@point(@back + 0.4, 50.0)} {@point(@back, @fish.half_height(@back))}"
}

fn Slice.tail_rays(self) -> Html {
  rays = [-44.0, -16.0, 16.0, 44.0].map(
    y => "M{@point(@back + 0.2, y / 5.0)} {@point(@back + 0.7 + y.abs() / 160.0, y)}"
  )
  dotted(rays.join(""), 3.6 * fineness(@fish.pulse_width))
}

fn Slice.fins(self) -> Html {
  fins = [-1.0, 1.0].map(side => {
    root = @front + 0.15
    end = @back - 0.3
    tip = side * (@fish.half_height(end) + 17.0)
    "M{@point(root, side * @fish.half_height(root))}Q{@point(root + 0.5, tip)} {@point(@back, tip)}L{@point(end, side * @fish.half_height(end))}Z"
  })

  "<path d='{fins.join("")}'/>"
}

// Curved lines of dots, a quarter of a pulse apart, that leave room for the sign and the face.
fn Slice.scales(self) -> Html {
  var lines = "", along = max(@front, 0.0) + 0.25
  while along < @back {
    if (along - F64(@pulse)).abs() > 0.7 {
      height = 0.84 * @fish.half_height(along)
      lines.add("M{@point(along, -height)}{@cut_to(along, height)}")
    }

    along += 0.25
  }

  dotted(lines, 4.6 * fineness(@fish.pulse_width))
}

fn Slice.eye(self) -> Html {
  fine = fineness(@fish.pulse_width)
  """
    <circle cx='{number(@x(-1.05))}' cy='{number(@y(-7.0))}' r='{number(5.5 * fine)}' stroke='{cotton}' stroke-width='{number(4.0 * fine)}'/>
    """
}
