// A skipper checks a new string against those that the harbor has shared. One unit is a meter.
import harborlines { Chart, Segment, Spacing }

data Shared { boat: Text, string: Segment }

const shared: List<Shared> = [
  Shared { boat: "Miss Ellie", string: Segment(100, 100, 160, 400) },
  Shared { boat: "Miss Ellie", string: Segment(150, 90, 210, 390) },
  Shared { boat: "Osprey", string: Segment(230, 250, 420, 280) },
  Shared { boat: "Second Wind", string: Segment(20, 450, 300, 470) },
]

fn describe(string: Segment) -> Text {
  "({string.start.x}, {string.start.y}) to ({string.end.x}, {string.end.y})"
}

fn advise(chart: Chart, proposed: Segment, spacing: Spacing = 1) {
  Console.print("Setting from {describe(proposed)}:")
  for number in chart.crossings(proposed) {
    Console.print("  It would cross string {number}, set by {shared[number].boat}.")
  }

  match chart.find_clear_shift(proposed, step: 10, max_distance: 100, spacing) {
    none => Console.print("  No shift of up to 100 m is clear.")
    some(shift) if shift.distance == 0 => Console.print("  It's clear.")
    some(shift) => {
      side = if shift.distance > 0 { "starboard" } else { "port" }
      Console.print("  Move {shift.distance.abs()} m to {side}: {describe(shift.string)}.")
    }
  }
}

fn main() {
  // Ashore, the index is built to fit the plotter.
  built = harborlines.build(shared.map(each => each.string), max_bytes: 4096)
  Console.print("{built.string_count()} strings take {built.bytes().size} bytes.")

  // Aboard, the plotter needs only those bytes.
  chart = harborlines.load(built.bytes())
  advise(chart, Segment(20, 100, 80, 400))
  advise(chart, Segment(130, 120, 220, 380))
  advise(chart, Segment(50, 260, 400, 260))
}
