// Reads a cloth back from its SVG, as its owner would, knowing nothing of the night it came from.
import ./birth { Drummer, Stroke }

pub data Corner { x: F64, y: F64 }
pub data Bounds { left: F64, top: F64, right: F64, bottom: F64 }

// A piece of a fish, by the two ends of its back. Its spine is midway between its back and its
// belly.
pub data Slice { front: Corner, back: Corner, spine_y: F64, has_eye: Bool, has_tail: Bool }

pub data Printed {
  drummer: Drummer,  // By its dye.
  stroke: Stroke,    // By the sign in its shape.
  slice: Slice?,     // It's none for a leaf.
  x: F64,
  y: F64,
  caption: Text,
  bounds: Bounds,  // Around all of it, on the cloth.
  sign: Bounds,
}

table colour(drummer: Drummer) -> Str {
  :indigo => "#1b3494"
  :ochre  => "#e59a0c"
}

// How the outlines begin of a diamond, a ring, a rising bar and a falling one.
table sign(stroke: Stroke) -> Str {
  :high => "d='M0-12 8 0 0 12-8 0Z'"
  :low  => "d='M-10 0a10 10 "
  :rise => "d='M-10 10H-2L10-10H2Z'"
  :fall => "d='M10 10H2L-10-10H-2Z'"
}

pub fn after(text: Str, start: Str) -> Str { text.cut_text(start).1 else panic("expected {start}") }

pub fn between(text: Str, start: Str, end: Str) -> Str { after(text, start).cut_text(end).0 }

pub fn number(text: Str) -> F64 { text.to_float() else panic("expected a number") }

// A `<use>` line, which puts something that's defined elsewhere at a point, with a caption.
data Use { id: Str, x: F64, y: F64, caption: Str }

fn read_use(line: Str) -> Use {
  Use {
    id: between(line, "href='#", "'"),
    x: number(between(line, " x='", "'")),
    y: number(between(line, " y='", "'")),
    caption: between(line, "<title>", "<"),
  }
}

fn definition(picture: Str, id: Str) -> Text { between(picture, "<g id='{id}'>", "\n") }

pub fn Printed.time_ms(self) -> Int {
  between(@caption, " at ", " s").replace(".", "").to_int() else panic("expected a time")
}

pub fn height(picture: Str) -> F64 { number(between(picture, "viewBox='0 0 1400.0 ", "'")) }

// The picture's size in pixels, in a window that's 1400 by 900. It fills that unless it has its
// own.
fn size_in_window(picture: Str) -> (F64, F64) {
  root = between(picture, "<svg ", ">")
  across = if root.contains(" width='") { number(between(root, " width='", "'")) } else { 1400.0 }
  down = if root.contains(" height='") { number(between(root, " height='", "'")) } else { 900.0 }
  (across, down)
}

// A browser fits the cloth's whole length into that size.
pub fn pixels_wide(picture: Str) -> F64 {
  (across, down) = size_in_window(picture)
  min(across, 1400.0 * down / height(picture))
}

// A picture that's taller than its cloth has the cloth in its middle, and so opens above the head.
pub fn pixels_above_head(picture: Str) -> F64 {
  (size_in_window(picture).1 - pixels_wide(picture) * height(picture) / 1400.0) / 2.0
}

// How far down the cloth the middle of the moon is.
pub fn moon_y(picture: Str) -> F64? {
  (before, some(_)) = picture.cut_text(")' fill='#f7ecd2'>\n<circle r='612'") else return none
  number(before.cut_last(' ').1 else panic("expected the moon's place"))
}

// Returns the marks in one dye, in the order that they're printed.
pub fn plate(picture: Str, drummer: Drummer) -> List<Printed> {
  dyed = between(picture, "\n<g fill='{colour(drummer)}'", "</g></g>")
  (opening, some(lines)) = dyed.cut_text("<g id='{drummer.name}'>\n") else panic("wrong dye")
  if dyed.contains("transform") or opening.count("<") > 0 { panic("the plate has been moved") }

  var shapes = Map<Text, Shape>(), marks = List<Printed>()
  for line in lines.lines() {
    Use { id, x, y, caption } = read_use(line)
    drawn = shapes.get_or_insert_by(id, () => shape(definition(picture, id)))
    marks.push(Printed {
      drummer,
      stroke: drawn.stroke,
      slice: drawn.slice,
      x,
      y,
      caption,
      bounds: drawn.bounds.moved(x, y),
      sign: drawn.sign.moved(x, y),
    })
  }

  marks
}

// Returns the marks of both dyes, in reading order.
pub fn marks(picture: Str) -> List<Printed> {
  (plate(picture, :indigo) + plate(picture, :ochre)).sorted_by(mark => (mark.y, mark.x))
}

data Shape { stroke: Stroke, slice: Slice?, bounds: Bounds, sign: Bounds }

fn shape(drawing: Str) -> Shape {
  [stroke] = Stroke.all.filter(each => drawing.contains(sign(each))) else panic("expected one sign")
  transform = between(after(drawing, sign(stroke)), "transform='", "'")
  around_sign = transformed(around([-10.0, -12.0, 10.0, 12.0]), transform)
  paths = drawing.split_text("<path d='M").map(path => path.cut('\'').0)
  if drawing.starts_with("<g transform='rotate(") {
    posture = between(drawing, "'", "'")
    bounds = transformed(around(numbers(paths[1])), posture)
    return Shape { stroke, slice: none, bounds, sign: transformed(around_sign, posture) }
  }

  // A slice's outline runs along its back, in many short steps, and then curves once to its belly.
  // Only a tail takes more curves than that.
  outline = paths.first_where(path => path.cut('Q').0.count(" ") > 10) else panic("no outline")
  back = outline.cut('Q').0.words().map(word => number(word))
  belly = between(outline, "L", "Q").words().map(word => number(word))
  slice = Slice {
    front: Corner { x: back[0], y: back[1] },
    back: Corner { x: back[back.size - 2], y: back[back.size - 1] },
    spine_y: (back[back.size - 1] + belly[1]) / 2.0,
    has_eye: drawing.contains("<circle"),
    has_tail: outline.cut('L').0.count("Q") > 1,
  }

  // Any fins are drawn before the outline.
  bounds = around(numbers("{paths[1]} {outline}"))
  Shape { stroke, slice, bounds, sign: around_sign }
}

const in_number = ascii_set_where(c => c is '0'..='9' | '.' | '-')

// The numbers in a path or a transform.
fn numbers(text: Str) -> List<F64> {
  spaced = text.replace("-", " -").bytes.map(c => if in_number.has(c) { c } else { ' ' })
  spaced.words().map(word => word.to_float() else panic("expected a number"))
}

// The bounds of some points, which are given as x, y, x, y and so on.
fn around(points: [F64]) -> Bounds {
  var bounds = Bounds { left: points[0], top: points[1], right: points[0], bottom: points[1] }
  for point in points.chunks(2) {
    (bounds.left, bounds.right) = (min(bounds.left, point[0]), max(bounds.right, point[0]))
    (bounds.top, bounds.bottom) = (min(bounds.top, point[1]), max(bounds.bottom, point[1]))
  }

  bounds
}

fn Bounds.moved(self, x: F64, y: F64) -> Bounds {
  around([@left + x, @top + y, @right + x, @bottom + y])
}

fn Bounds.scaled(self, x: F64, y: F64) -> Bounds {
  around([@left * x, @top * y, @right * x, @bottom * y])
}

// The cloth's shapes are only ever turned upside down.
fn transformed(start: Bounds, transform: Str) -> Bounds {
  var bounds = start
  for step in transform.split(')').filter(step => not step.is_blank()).reversed() {
    bounds = match (step.trim().cut('(').0, numbers(step)) {
      ("translate", [x, y]) => bounds.moved(x, y)
      ("scale", [size]) => bounds.scaled(size, size)
      ("scale", [x, y]) => bounds.scaled(x, y)
      ("rotate", [turn]) if turn == 0.0 => bounds
      ("rotate", [turn]) if turn == 180.0 => bounds.scaled(-1.0, -1.0)
      else => panic("can't follow {step}")
    }
  }

  bounds
}

fn Bounds.overlaps(self, other: Bounds) -> Bool {
  @left < other.right and other.left < @right and @top < other.bottom and other.top < @bottom
}

fn Bounds.covers(self, other: Bounds) -> Bool {
  @left <= other.left and other.right <= @right and @top <= other.top and other.bottom <= @bottom
}

// Something that a browser shows a caption for. A mark is taken to fill its bounds.
pub data Captioned { bounds: Bounds, caption: Text }

// Returns them from the bottom of the pile to its top.
pub fn pile(picture: Str) -> List<Captioned> {
  var all = (plate(picture, :indigo) + plate(picture, :ochre)).map(mark => {
    Captioned { bounds: mark.bounds, caption: mark.caption }
  })

  targets = after(picture, "<g id='targets' fill='none' pointer-events='all'>\n")
  var boxes = Map<Text, Bounds>()
  for line in targets.trim_suffix("</g>\n</svg>\n").lines() {
    Use { id, x, y, caption } = read_use(line)
    box = boxes.get_or_insert_by(id, () => target(definition(picture, id)))
    all.push(Captioned { bounds: box.moved(x, y), caption })
  }

  all
}

fn target(drawing: Str) -> Bounds {
  [left, top, right, bottom, _] = numbers(between(drawing, "d='", "'")) else panic("expected a box")
  transformed(Bounds { left, top, right, bottom }, between(drawing, "transform='", "'"))
}

// Returns each caption that might be shown when the pointer is somewhere in these bounds.
pub fn captions_in(from_bottom: [Captioned], bounds: Bounds) -> List<Text> {
  var shown = List<Text>()
  for _, each in reverse from_bottom {
    if each.bounds.overlaps(bounds) { shown.push(each.caption) }
    if each.bounds.covers(bounds) { break }
  }

  shown
}
