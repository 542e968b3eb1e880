// Loads whatever bytes it's given, and puts each question to the chart about a single trap. Its
// numbers come from outside too, so that no proof can rest on their values.

must not panic

import harborlines { Berth, Gear, Segment, Spacing, Step }
import io

data Question { mine: Gear, step: Step, max_distance: u32, spacing: Spacing }

fn parse(numbers: [Int]) -> Question? {
  [x, y, berth, step, max_distance, spacing] = numbers else return none
  trap = Segment(try i32.of(x), try i32.of(y), try i32.of(x), try i32.of(y))
  Question {
    mine: Gear { string: trap, berth: try Berth.of(berth) },
    step: try Step.of(step),
    max_distance: try u32.of(max_distance),
    spacing: try Spacing.of(spacing),
  }
}

fn main() -> u8 {
  question = parse(Env.args().filter_map(arg => arg.to_int())) else return 2
  Question { mine, step, max_distance, spacing } = question
  Gear { string, berth } = mine
  chart = harborlines.load(io.read_stdin()) catch harborlines.Damaged(damage) {
    Console.print("refused: {damage}")
    return 0
  }

  Console.print("{chart.string_count()} strings in {chart.square_count()} square")
  Console.print("crosses {chart.crossings(string)}, clear: {chart.is_clear(string)}")
  Console.print("keeps its berth: {chart.keeps_berth(string, berth)}")
  for neighbor in chart.too_close(string, berth) {
    theirs = Gear {
      string: chart.string(neighbor.number) else return 1,
      berth: chart.berth(neighbor.number) else return 1,
    }

    Console.print("{neighbor}: {theirs.string.crosses(string)}, {theirs.is_too_close(mine)}")
  }

  clear = chart.find_clear_shift(string, step, max_distance, spacing) else return 1
  kept = chart.find_shift_with_berth(string, berth, step, max_distance, spacing) else return 1
  for shift in [clear, kept] { Console.print("{shift.distance}: {shift.move_from(string)}") }
  0
}
