// What the listener chooses. The drummers know none of it.
import ./birth { Drummer }

// Hundredths of the way from indigo's landing to ochre's, by the time that the current takes.
pub type PlaceNumber = Int where 0 <= it <= 100

// The boat passes evenly through the places between its ends, and takes all night to do it.
pub data Listener {
  from: PlaceNumber = 0,
  to: PlaceNumber = 100,
  only: Drummer? = none,  // Both drums are heard if it's none.
}

pub fn Listener.is_whole_drift(self) -> Bool { @from == 0 and @to == 100 }
pub fn Listener.is_moored(self) -> Bool { @from == @to }
pub fn Listener.hears(self, drummer: Drummer) -> Bool { @only is none or @only == drummer }

// Where the boat is at this time of a night, from 0 at indigo's landing to 1 at ochre's.
pub fn Listener.progress(self, time_ms: Int, length_ms: Int) -> F64 {
  F64(@scaled_place(time_ms, length_ms)) / F64(100 * length_ms)
}

// The boat's place times the night's length, which is a whole number.
pub fn Listener.scaled_place(self, time_ms: Int, length_ms: Int) -> Int {
  @from * length_ms + (@to - @from) * time_ms
}

expect [0, 250, 1000].map(ms => Listener { from: 80, to: 40 }.progress(ms, 1000)) == [0.8, 0.7, 0.4]
expect Listener { from: 20, to: 20 }.progress(777, 1000) == 0.2
