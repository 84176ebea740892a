// What the listener chooses. The drummers know none of it.
import ./birth { Drummer }

pub const last_place = 100  // Ochre's landing.

// Hundredths of the way from indigo's landing to ochre's, by the time that the current takes.
pub type Place = Int where 0 <= it <= last_place

// The boat passes evenly through the places between its ends, and takes all night to do it.
pub data Listener {
  from: Place = 0,
  to: Place = last_place,
  only: Drummer? = none,  // Both drums are heard if it's none.
}

// The three kinds of passage, which the report and the cloth each describe in their own words.
pub type Passage = whole | moored(Place) | moving(from: Place, to: Place)

pub fn Listener.passage(self) -> Passage {
  if @from == @to { return :moored(@from) }
  if @from == 0 and @to == last_place { :whole } else { :moving(@from, @to) }
}

pub fn Listener.hears(self, drummer: Drummer) -> Bool { @only is none or @only == drummer }

// Where the boat is at this time of a night, from 0 at indigo's landing to 1 at ochre's.
pub fn Listener.progress(self, time_ms: Int, length_ms: Int) -> F64 {
  F64(@scaled_place(time_ms, length_ms)) / F64(last_place * length_ms)
}

// The boat's place times the night's length, which is a whole number.
pub fn Listener.scaled_place(self, time_ms: Int, length_ms: Int) -> Int {
  @from * length_ms + (@to - @from) * time_ms
}

expect [0, 250, 1000].map(ms => Listener { from: 80, to: 40 }.progress(ms, 1000)) == [0.8, 0.7, 0.4]
expect Listener { from: 20, to: 20 }.progress(777, 1000) == 0.2
expect Listener { only: :ochre }.passage() == :whole
expect Listener { from: 0, to: 0 }.passage() == :moored(0)
expect Listener { from: 100, to: 0 }.passage() == :moving(100, 0)
