// The river's course, and how long sound takes to cross it.
//
// The drums stand on the x axis, indigo to the left. The boat's progress along the course runs from
// 0 at indigo's landing to 1 at ochre's. What matters to a listener is the difference between their
// distances from the two drums. That changes all the way down, except at the bend, where the river
// turns across the valley and follows a curve along which it's constant.
import math { pi }
import ./birth { Drummer, Span }

const metres_per_ms = 0.34  // Sound, in the night air over water.

pub const mid_bend = 0.5
pub const bend_reach = 0.125  // The bend takes this much progress on each side of its middle.

// A bias is how much farther indigo is than ochre, as a fraction of the span. The bend's isn't 0,
// so the drummers have to be out of step with each other to be in step there.
const first_bias = -0.8
const bend_bias = 0.25
const last_bias = 0.85

pub data Position { x: F64, y: F64 }  // In metres.
pub data River { span: Span }

pub fn River.drum(self, drummer: Drummer) -> Position {
  half = F64(@span) / 2.0
  Position { x: if drummer is :indigo { -half } else { half }, y: 0.0 }
}

pub fn River.boat(self, progress: F64) -> Position {
  from_bend = progress - mid_bend
  across = if from_bend < 0.0 { meander(-from_bend) } else { -meander(from_bend) }

  // The positions with one bias form a hyperbola, whose foci are the drums.
  vertex = bias(from_bend) / 2.0
  along = vertex * (1.0 + across * across / (0.25 - vertex * vertex)).sqrt()
  Position { x: along * F64(@span), y: across * F64(@span) }
}

// How far the river has swung from the line between the drums, as a fraction of the span. The water
// is slack in the bend, so the boat lingers there.
fn meander(from_bend: F64) -> F64 {
  swing = (pi * from_bend / 0.62).sin()
  0.22 * from_bend + 0.13 * swing.powi(6)
}

fn bias(from_bend: F64) -> F64 {
  past_bend = max(from_bend.abs() - bend_reach, 0.0) / (mid_bend - bend_reach)
  eased = 1.08 * past_bend * past_bend / (past_bend + 0.08)
  landing_bias = if from_bend < 0.0 { first_bias } else { last_bias }
  bend_bias + eased * (landing_bias - bend_bias)
}

pub fn River.distance(self, drummer: Drummer, progress: F64) -> F64 {
  drum = @drum(drummer)
  boat = @boat(progress)
  (drum.x - boat.x).hypot(drum.y - boat.y)
}

pub fn River.travel_ms(self, drummer: Drummer, progress: F64) -> Int {
  (@distance(drummer, progress) / metres_per_ms).round().to_int()
    else panic("the river is of a finite size")
}

// How much later ochre's strokes fall against indigo's than they do at the bend.
pub fn River.slip_ms(self, progress: F64) -> Int { @lag_ms(progress) - @lag_ms(mid_bend) }

// The most that ochre falls early, at its own landing, and the most that it falls late, at
// indigo's.
pub fn River.greatest_slips_ms(self) -> (Int, Int) { (-@slip_ms(1.0), @slip_ms(0.0)) }

fn River.lag_ms(self, progress: F64) -> Int {
  @travel_ms(:ochre, progress) - @travel_ms(:indigo, progress)
}

// Where a drum sounds from, between -1 for left and 1 for right. The boat drifts broadside, with
// downstream to the right. So at the bend, both drums sound from the middle.
pub fn River.side(self, drummer: Drummer, progress: F64) -> F64 {
  step = 0.001
  before = @boat(progress - step)
  after = @boat(progress + step)
  closer_by = @distance(drummer, progress - step) - @distance(drummer, progress + step)
  closer_by / (after.x - before.x).hypot(after.y - before.y)
}
