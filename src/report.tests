import ./listener { Listener }
import ./samples

fn last_line(boat: Listener) -> Text {
  text(Drift(samples.rains(), boat)).lines().last() else panic("a report has lines")
}

test "the last line gives the passage, and how often the name is heard" {
  expect last_line(Listener { from: 50, to: 50 })
    == "The boat is moored at 50 for 1:33. The name is heard 24 times, from 0:00 to 1:29."
  expect last_line(Listener { from: 20, to: 20 })
    == "The boat is moored at 20 for 1:33. The name is not heard."
  expect last_line(Listener { from: 80, to: 45 })
    == "The boat goes from 80 to 45 in 1:33. The name is heard 13 times, from 0:42 to 1:29."
  expect last_line(Listener { to: 39 })
    == "The boat goes from 0 to 39 in 1:33. The name is heard once, from 1:27 to 1:29."
}
