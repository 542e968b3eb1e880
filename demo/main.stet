// A skipper checks a new string against those that the harbor has shared. One unit is a meter.
import harborlines { Chart, Move, Segment, Spacing }

data Shared { boat: Text, string: Segment }

const shared: List<Shared> = [
  Shared { boat: "Miss Ellie", string: Segment(100, 100, 160, 400) },
  Shared { boat: "Miss Ellie", string: Segment(150, 90, 210, 390) },
  Shared { boat: "Osprey", string: Segment(230, 250, 420, 280) },
  Shared { boat: "Second Wind", string: Segment(20, 450, 300, 470) },
]

fn describe(string: Segment) -> Text {
  "({string.start.x}, {string.start.y}) to ({string.end.x}, {string.end.y})"
}

fn advise(chart: Chart, proposed: Segment, spacing: Spacing = 1) {
  Console.print("Setting from {describe(proposed)}:")
  for number in chart.crossings(proposed) {
    Console.print("  It would cross string {number}, set by {shared[number].boat}.")
  }

  match chart.find_clear_shift(proposed, step: 10, max_distance: 100, spacing) {
    none => Console.print("  No shift of up to 100 m is clear.")
    some(shift) => Console.print("  {directions(shift.move_from(proposed), shift.string)}")
  }
}

// These come from the move, since a shift's distance leaves out the move to a mark.
fn directions(move: Move, place: Segment) -> Text {
  side = match move.side {
    :unmoved => return "It's clear."
    :starboard => "to starboard"
    :port => "to port"
    :along => "along its own line"
  }

  var legs = List<Text>()
  if move.east != 0 { legs.push(leg(move.east, "east", "west")) }
  if move.north != 0 { legs.push(leg(move.north, "north", "south")) }
  "Move {legs.join(" and ")}, {side}: {describe(place)}."
}

fn leg(meters: Int, forward: Str, back: Str) -> Text {
  "{meters.abs()} m {if meters > 0 { forward } else { back }}"
}

fn main() {
  // Ashore, the index is built to fit the plotter.
  built = harborlines.build(shared.map(each => each.string), max_bytes: 4096)
  Console.print("{built.string_count()} strings take {built.bytes().size} bytes.")

  // Aboard, the plotter needs only those bytes.
  chart = harborlines.load(built.bytes())
  advise(chart, Segment(20, 100, 80, 400))
  advise(chart, Segment(130, 120, 220, 380))
  advise(chart, Segment(50, 260, 400, 260))

  // The skipper wants to start on round figures, which here are multiples of 10.
  advise(chart, Segment(94, 104, 161, 396), spacing: 10)
}
