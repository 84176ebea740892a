// What's drawn wherever both plates print. The two dyes together would be nearly black, and each
// would hide the other's sign. So they're covered with green, and both signs are put back.
//
// Each layer here shows a whole plate again, and chooses what is seen of its shapes by
// the attributes that they inherit. That rests on which ones motif.stet leaves unset:
// - `fill` reaches a shape's body, but not its sign, which is always cotton.
// - `fill-opacity` reaches both.
// - `stroke-opacity` reaches outlines and dots, but not a sign's edge, which has its own.
// - `color` reaches only a sign's edge.
import markup
import ./birth { Drummer }
import ./layout { Layout, width }
import ./motif

// The whole picture's `color`, so that no sign has an edge unless a layer here gives it one.
pub const no_edge: Literal = "transparent"

// Indigo's sign goes down in two passes, since ochre's cotton would cover its edge. With both edges
// on top, either sign can be read through the other. No outline or dot is put back.
pub fn draw(page: Layout) -> Html {
  """
    {mask(:indigo)}
    {mask(:ochre)}
    <g mask='url(#in-indigo)' pointer-events='none'><g mask='url(#in-ochre)' stroke-opacity='0'>
    <rect width='{width}' height='{page.height()}' fill='{motif.both_dyes}'/>
    {signs_without_edges(:indigo)}
    {signs_with_edges(:ochre)}
    {edges_alone(:indigo)}
    </g></g>
    """
}

// It lets through what's inside a plate's shapes, and leaves out their outlines.
fn mask(drummer: Drummer) -> Html {
  "<mask id='in-{drummer.name}' style='mask-type: alpha'><use href='#{drummer}' fill='#fff' stroke-opacity='0'/></mask>"
}

fn signs_without_edges(drummer: Drummer) -> Html { "<use href='#{drummer}' fill='none'/>" }

fn signs_with_edges(drummer: Drummer) -> Html {
  "<use href='#{drummer}' fill='none' color='{motif.sign_edge(drummer)}'/>"
}

fn edges_alone(drummer: Drummer) -> Html {
  "<use href='#{drummer}' fill-opacity='0' color='{motif.sign_edge(drummer)}'/>"
}
