// What a chart costs when long strings share their squares with many short ones.
import harborlines { Segment, build }
import sim

const no_limit = 1 << 40
const channel = Segment(0, 0, 1_000_000, 0)

// Long strings down one channel, and then as many single traps, spaced evenly along it.
fn busy_channel(count: Size) -> List<Segment> {
  traps = List.filled_by(count, i => {
    x = i32(i * 1_000_000 / count)
    Segment(x, 1, x, 1)
  })

  List.filled(count, channel) + traps
}

test "checking a string down a busy channel takes little memory" {
  chart = build(busy_channel(1000), no_limit)
  expect chart.crossings(channel).size == 1000
  expect sim.bytes_allocated(() => { _ = chart.crossings(channel) }) <= 64_000
}
