// Where things go on the cloth. It reads like a page: time as it's heard in the boat runs along
// each row, and a row lasts one round. So only travel time can move a mark out of its column.
import ./drift { Drift }

pub const width = 1400.0
pub const row_width = 1080.0
pub const row_height = 156.0
pub const head_height = 300.0  // Room for the title.
pub const foot_height = 620.0  // Room for the name, the map and the key.

pub data Point { x: F64, y: F64 }
pub data Layout { start_ms: Int, row_ms: Int, rows: Int, pulse_width: F64 }

// The rows are cut so that the name is in the middle of the cloth at the bend.
pub fn Layout.new(night: Drift) -> Layout {
  score = night.score
  row_ms = score.round_ms()
  mid_name_ms = score.meeting_ms() + (score.name.size - 1) * score.birth.pulse / 2
  first_ms = night.arrivals[0].heard_ms
  last_ms = night.arrivals[night.arrivals.size - 1].heard_ms
  start_ms = first_ms - (first_ms - mid_name_ms + row_ms / 2).floor_mod(row_ms)
  rows = (last_ms - start_ms) / row_ms + 1
  Layout { start_ms, row_ms, rows, pulse_width: row_width / F64(score.round_size) }
}

pub fn Layout.point(self, heard_ms: Int) -> Point {
  elapsed_ms = heard_ms - @start_ms
  along = row_width * F64(elapsed_ms % @row_ms) / F64(@row_ms)
  Point { x: (width - row_width) / 2.0 + along, y: row_y(elapsed_ms / @row_ms) }
}

// How many decimals it takes to place a mark along its row to the millisecond.
pub fn Layout.decimals(self) -> Size {
  if @row_ms <= 20_000 { 1 } else { 3 }
}

pub fn row_y(row: Int) -> F64 { head_height + (F64(row) + 0.5) * row_height }
pub fn Layout.foot_y(self) -> F64 { head_height + F64(@rows) * row_height }
pub fn Layout.height(self) -> F64 { @foot_y() + foot_height }
