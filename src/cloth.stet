// The score, as a length of wax print. Each drummer has one plate, with a mark for each arrival.
import markup
import ./birth { Drummer, Stroke }
import ./drift { Arrival, Drift }
import ./ear
import ./ground { Ground }
import ./layout { Layout, width }
import ./lettering
import ./motif { Fish, Shape, cotton, dye, number }
import ./overprint

// A browser shrinks a picture with no size of its own until its whole length fits the window. This
// size leaves room for a scroll bar in one that's 1400 pixels wide.
const pixels_per_unit = 0.9

// The layers go from the bottom up: the ground and its lettering, the wax, the two dyes and their
// overprints, the crackle that runs over them all, and the pointer's unseen targets.
pub fn svg(night: Drift) -> Text {
  page = Layout(night)
  name = night.score.birth.name
  colours = Ground.for_name(name)
  size = "{number(width)} {number(page.height())}"
  (across, down) = (number(pixels_per_unit * width), number(pixels_per_unit * page.height()))
  picture: Html = """
    <svg xmlns='http://www.w3.org/2000/svg' viewBox='0 0 {size}' width='{across}' height='{down}' style='margin: auto' stroke-linejoin='round' color='{overprint.no_edge}'>
    <title>{night.score.birth.title}</title>
    <defs>
    {colours.patterns()}
    {definitions(night, page)}</defs>
    {colours.field(page, bend_y(night, page))}
    {ground.edges(page)}
    {lettering.print(night, page, colours)}
    {wax(page)}
    {plate(night, page, :indigo)}
    {plate(night, page, :ochre)}
    {overprint.draw(page)}
    {colours.finish(page, ground.seed_of(name))}
    {targets(night, page)}
    </svg>

    """
  picture.xml()
}

// The middle of the rows in which the name is heard, if there are any.
fn bend_y(night: Drift, page: Layout) -> F64? {
  (first_ms, last_ms) = try ear.first_and_last(ear.sayings(night.score.birth, night.arrivals))
  (page.point(first_ms).y + page.point(last_ms).y) / 2.0
}

// The wax keeps the ground's colour away from the marks. It's both plates again, in cotton and a
// little wider, so the dyes print true and each mark has a pale rim.
fn wax(page: Layout) -> Html {
  line_width = number(10.0 * motif.fineness(page.pulse_width))
  "<g fill='{cotton}' stroke='{cotton}' stroke-width='{line_width}'><use href='#indigo'/><use href='#ochre'/></g>"
}

// One drummer's marks. The dye is set outside the group that has the id, so that the wax and the
// overprints can show that group again in their own colours.
fn plate(night: Drift, page: Layout, drummer: Drummer) -> Html {
  own = night.arrivals.filter(arrival => arrival.drummer == drummer)
  line_width = number(2.0 * motif.fineness(page.pulse_width))
  """
    <g fill='{dye(drummer)}' stroke='#2a1a2e' stroke-width='{line_width}' opacity='0.9' style='mix-blend-mode: multiply'><g id='{drummer.name}'>
    {stamps(night, page, own, :drawing)}</g></g>
    """
}

// A browser gives the caption of whatever is on top, so each sign has an unseen target above both
// plates. No two of them overlap: the dyes are either in step, or on their own sides of the row.
fn targets(night: Drift, page: Layout) -> Html {
  all = stamps(night, page, night.arrivals, :target)
  "<g id='targets' fill='none' pointer-events='all'>\n{all}</g>"
}

// Puts one piece of each arrival's shape at the moment that it's heard, with its caption.
fn stamps(night: Drift, page: Layout, arrivals: [Arrival], piece: Piece) -> Html {
  var all: Html = ""
  for arrival in arrivals {
    Arrival { drummer, stroke, heard_ms, .. } = arrival
    link = shape_for(night, arrival).link(piece)
    at = page.point(heard_ms)
    (x, y) = (at.x.to_fixed(page.decimals()), number(at.y))
    (seconds, ms) = (heard_ms / 1000, (heard_ms % 1000).zero_pad(3))
    all.add(
      "<use href='{link}' x='{x}' y='{y}'><title>{drummer.name} {stroke.name} at {seconds}.{ms} s</title></use>\n"
    )
  }

  all
}

// Each shape is defined once, and placed wherever a stroke is printed in it. A slice of the fish
// goes by its pulse in the round, and has one shape in its place and another when it strays.
type ShapeId = leaf(Drummer, Stroke) | slice(Int) | stray(Int)

// A shape has two pieces: what's printed, and what a browser's pointer finds.
table Piece | prefix: Literal {
  drawing   | ""
  target    | "target-"
}

// This is an address and not a text, since markup doesn't let a text choose what a `<use>` shows.
fn ShapeId.link(self, piece: Piece) -> Url {
  match self {
    :leaf(drummer, stroke) => "#{piece.prefix}leaf-{Int(drummer)}-{Int(stroke)}"
    :slice(pulse) => "#{piece.prefix}name-{pulse}"
    :stray(pulse) => "#{piece.prefix}stray-{pulse}"
  }
}

fn definitions(night: Drift, page: Layout) -> List<Html> {
  var all = List<Html>()
  for drummer in Drummer.all {
    for stroke in Stroke.all {
      all.push(define(:leaf(drummer, stroke), motif.leaf(drummer, stroke, page.pulse_width)))
    }
  }

  fish = Fish { name: night.score.name, pulse_width: page.pulse_width }
  for pulse, mark in fish.name {
    if mark is some(stroke) {
      player: Drummer = if night.score.indigo[pulse] is none { :ochre } else { :indigo }
      all.push(define(:slice(pulse), fish.slice(pulse, stroke, none)))
      all.push(define(:stray(pulse), fish.slice(pulse, stroke, player)))
    }
  }

  all
}

fn define(id: ShapeId, shape: Shape) -> Html {
  "{group(id.link(:drawing), shape.drawing)}{group(id.link(:target), shape.target)}"
}

fn group(link: Url, content: Html) -> Html { "<g id='{link.trim_prefix("#")}'>{content}</g>\n" }

fn shape_for(night: Drift, arrival: Arrival) -> ShapeId {
  in_round = arrival.pulse % night.score.round_size
  if in_round >= night.score.name.size { return :leaf(arrival.drummer, arrival.stroke) }
  if has_slipped(night, arrival.heard_ms) { :stray(in_round) } else { :slice(in_round) }
}

// A slip along the row can push a fish's slices together as well as pull them apart. So they also
// stray from its line, wherever the drums are further out of step than the ear allows.
fn has_slipped(night: Drift, heard_ms: Int) -> Bool {
  night.score.water().slip_ms(night.progress(heard_ms)).abs() > ear.tolerance_ms
}
