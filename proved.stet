// The rules from end to end, in terms of the strings that the crews shared: a chart is built
// ashore, and its bytes are loaded and queried aboard. Nothing here is compiled.

import ./harborlines { Segment, Step, build, load }
import ./index/geometry { share_a_point }

// I'm told of every string that mine would cross, and of no other.
pub proof fn crossings_are_exact(shared: [Segment], max_bytes: Size, mine: Segment) {
  claim if build(shared, max_bytes) returns built {
    told = load(built.bytes()).crossings(mine)
    every number: u32 {
      told.has(number) == (number < shared.size and share_a_point(shared[number], mine))
    }
  }
}

// My string is called clear exactly when it would cross nothing.
pub proof fn is_clear_is_exact(shared: [Segment], max_bytes: Size, mine: Segment) {
  claim if build(shared, max_bytes) returns built {
    load(built.bytes()).is_clear(mine) == every string in shared { not share_a_point(string, mine) }
  }
}

// If I set my string where it's suggested, it tangles with nobody's.
pub proof fn a_suggestion_tangles_nothing(
  shared: [Segment],
  max_bytes: Size,
  mine: Segment,
  step: Step,
  max_distance: u32,
) {
  claim if build(shared, max_bytes) returns built {
    if load(built.bytes()).find_clear_shift(mine, step, max_distance) is some(shift) {
      every string in shared { not share_a_point(string, shift.string) }
    }
  }
}
