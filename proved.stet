// The rules from end to end, in terms of the strings that the crews shared: a chart is built
// ashore, and its bytes are loaded and queried aboard. Nothing here is compiled.

import ./harborlines {
  Chart, Gear, Segment, Shift, Spacing, Step, build, build_with_berths, is_mark, is_parallel_copy,
  load,
}
import ./index/berths { are_too_close }
import ./index/geometry { share_a_point }
import ./index/neighbors { has_no_repeats }
import ./index/shifts { Aim, Way, how_far_to_starboard, placed, shifted, skips_no_place }

// I'm told of every string that mine would cross, and of no other.
pub proof fn crossings_are_exact(shared: [Segment], max_bytes: Size, mine: Segment) {
  claim if build(shared, max_bytes) returns built {
    told = load(built.bytes()).crossings(mine)
    every number: u32 {
      told.has(number) == (number < shared.size and share_a_point(shared[number], mine))
    }
  }
}

// My string is called clear exactly when it would cross nothing.
pub proof fn is_clear_is_exact(shared: [Segment], max_bytes: Size, mine: Segment) {
  claim if build(shared, max_bytes) returns built {
    load(built.bytes()).is_clear(mine) == every string in shared { not share_a_point(string, mine) }
  }
}

// If I set my string where it's suggested, it tangles with nobody's.
pub proof fn a_suggestion_tangles_nothing(
  shared: [Segment],
  max_bytes: Size,
  mine: Segment,
  step: Step,
  max_distance: u32,
  spacing: Spacing,
) {
  claim if build(shared, max_bytes) returns built {
    if load(built.bytes()).find_clear_shift(mine, step, max_distance, spacing) is some(shift) {
      every string in shared { not share_a_point(string, shift.string) }
    }
  }
}

// Every berth comes back as it was shared, in a chart that fits my plotter.
pub proof fn berths_come_back(shared: [Gear], max_bytes: Size) {
  claim if build_with_berths(shared, max_bytes) returns built {
    aboard = load(built.bytes())
    aboard.bytes().size <= max_bytes and every number, gear in shared {
      aboard.string(number) == gear.string and aboard.berth(number) == gear.berth
    }
  }
}

// I'm told, once, of every string that mine would be too close to, and of no other.
pub proof fn too_close_is_exact(shared: [Gear], max_bytes: Size, mine: Gear) {
  claim if build_with_berths(shared, max_bytes) returns built {
    told = load(built.bytes()).too_close(mine.string, mine.berth)
    has_no_repeats(told) and every number: u32 {
      (any neighbor in told { neighbor.number == number })
        == (number < shared.size and are_too_close(shared[number], mine))
    }
  }
}

// My string keeps its berth exactly when it's too close to nothing.
pub proof fn keeps_berth_is_exact(shared: [Gear], max_bytes: Size, mine: Gear) {
  claim if build_with_berths(shared, max_bytes) returns built {
    load(built.bytes()).keeps_berth(mine.string, mine.berth)
      == every theirs in shared { not are_too_close(theirs, mine) }
  }
}

// The two answers never disagree on a chart that this package built.
pub proof fn keeps_berth_matches_the_report(chart: Chart, mine: Gear) {
  require chart.is_complete()
  claim chart.keeps_berth(mine.string, mine.berth)
    == chart.too_close(mine.string, mine.berth).is_empty()
}

// If I set my string where it's suggested, it's too close to nobody's, and so crosses nobody's.
pub proof fn a_suggestion_crowds_nobody(
  shared: [Gear],
  max_bytes: Size,
  mine: Gear,
  step: Step,
  max_distance: u32,
  spacing: Spacing,
) {
  claim if build_with_berths(shared, max_bytes) returns built {
    aboard = load(built.bytes())
    if aboard.find_shift_with_berth(mine.string, mine.berth, step, max_distance, spacing)
        is some(shift) {
      every theirs in shared {
        not are_too_close(theirs, Gear { ..mine, string: shift.string })
          and not share_a_point(theirs.string, shift.string)
      }
    }
  } by {
    prove every theirs in shared {
      every moved: Segment {
        if share_a_point(theirs.string, moved) {
          are_too_close(theirs, Gear { ..mine, string: moved })
        }
      }
    } by {
      berths.crossing_is_no_distance(theirs.string, moved, theirs.berth + mine.berth)
    }
  }
}

// Berths make no difference to what I'm told that I'd cross.
pub proof fn crossings_ignore_berths(shared: [Gear], max_bytes: Size, mine: Segment) {
  claim if build_with_berths(shared, max_bytes) returns built {
    told = load(built.bytes()).crossings(mine)
    every number: u32 {
      told.has(number) == (number < shared.size and share_a_point(shared[number].string, mine))
    }
  }
}

// With both berths 0, being too close is the same as crossing.
pub proof fn no_berths_is_crossing(a: Segment, b: Segment) {
  claim are_too_close(Gear { string: a }, Gear { string: b }) == share_a_point(a, b)
}

// A place is the shifted string, moved to start at the nearest mark, with a tie going east or
// north. It's skipped only if an end would be out of range, before or after that move.
pub proof fn a_place_is_on_the_nearest_mark(mine: Segment, aim: Aim, spacing: Spacing) {
  spec place = placed(mine, aim, spacing)

  claim if place is some(after) {
    shifted(mine, aim) is some(before) and is_on_nearest_mark(after, before, spacing)
  }

  claim every after: Segment {
    if shifted(mine, aim) is some(before) and is_on_nearest_mark(after, before, spacing) {
      place == after
    }
  }
}

spec fn is_on_nearest_mark(after: Segment, before: Segment, spacing: Spacing) -> Bool {
  is_parallel_copy(after, before)
    and is_mark(after.start, spacing)
    and -spacing < 2 * (Int(after.start.x) - before.start.x) <= spacing
    and -spacing < 2 * (Int(after.start.y) - before.start.y) <= spacing
}

// A single trap gets none only if every place to the east, west, north and south is blocked or out
// of range.
pub proof fn a_trap_gets_any_place_that_is_free(
  chart: Chart,
  mine: Gear,
  step: Step,
  max_distance: u32,
  spacing: Spacing,
  steps: Int,
  there: Segment,
  on_mark: Segment,
) {
  spec trap = mine.string

  require trap.start == trap.end, there.start == there.end
  require (steps * step).abs() <= max_distance
  require (there.start.x, there.start.y) == (trap.start.x + steps * step, trap.start.y)
    or (there.start.x, there.start.y) == (trap.start.x, trap.start.y + steps * step)
  require is_on_nearest_mark(on_mark, there, spacing)

  claim if chart.crosses_nothing(on_mark) {
    chart.find_clear_shift(trap, step, max_distance, spacing) is not none
  }

  claim if chart.is_too_close_to_nothing(on_mark, mine.berth) {
    chart.find_shift_with_berth(trap, mine.berth, step, max_distance, spacing) is not none
  }

  way: Way = if there.start.y == trap.start.y { :sideways } else { :lengthways }
  aim = Aim { way, distance: steps * step }
  prove shifted(trap, aim) == there
  a_place_is_on_the_nearest_mark(trap, aim, spacing)
}

// I'm told that my string is unmoved only if it's just where I proposed it, and a side that I'm
// told is the side that the suggestion lies on. That holds even on a forged chart.
pub proof fn a_move_says_how_the_suggestion_lies(
  chart: Chart,
  mine: Gear,
  step: Step,
  max_distance: u32,
  spacing: Spacing,
) {
  claim if chart.find_clear_shift(mine.string, step, max_distance, spacing) is some(shift) {
    move_is_true(shift, mine.string)
  }

  claim if chart.find_shift_with_berth(mine.string, mine.berth, step, max_distance, spacing)
      is some(shift) {
    move_is_true(shift, mine.string)
  }
}

// Whether what I'm told of the move is true of both ends of the suggestion.
spec fn move_is_true(shift: Shift, mine: Segment) -> Bool {
  told = shift.move_from(mine)
  Segment { start, end } = shift.string
  at_start = how_far_to_starboard(mine, start)
  at_end = how_far_to_starboard(mine, end)
  (start.x, start.y) == (mine.start.x + told.east, mine.start.y + told.north)
    and (end.x, end.y) == (mine.end.x + told.east, mine.end.y + told.north)
    and match told.side {
      :unmoved => shift.string == mine
      :starboard => at_start > 0 and at_end > 0
      :port => at_start < 0 and at_end < 0
      :along => at_start == 0 and at_end == 0 and shift.string != mine
    }
}

// At a spacing of 1, nothing is moved to a mark.
pub proof fn a_spacing_of_one_moves_nothing(mine: Segment, aim: Aim) {
  claim placed(mine, aim, 1) == shifted(mine, aim)
}

// With no spacing, nothing is moved to a mark, and I get the first shift that's clear.
pub proof fn no_spacing_gives_the_first_clear_shift(
  chart: Chart,
  mine: Segment,
  step: Step,
  max_distance: u32,
) {
  spec answer = chart.find_clear_shift(mine, step, max_distance)

  claim if answer is some(shift) { shifted(mine, shift.aim(mine, 1)) == shift.string }
  claim skips_no_place(answer, mine, step, max_distance, 1, string => chart.crosses_nothing(string))
}

// The same goes for the search with a berth.
pub proof fn no_spacing_gives_the_first_shift_with_berth(
  chart: Chart,
  mine: Gear,
  step: Step,
  max_distance: u32,
) {
  spec answer = chart.find_shift_with_berth(mine.string, mine.berth, step, max_distance)

  claim if answer is some(shift) {
    shifted(mine.string, shift.aim(mine.string, 1)) == shift.string
  }

  claim skips_no_place(
    answer,
    mine.string,
    step,
    max_distance,
    1,
    string => chart.is_too_close_to_nothing(string, mine.berth),
  )
}
