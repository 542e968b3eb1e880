// Describes the strings that a proposed one is too close to, and puts them in order.

import ./berths { Gear, gap_between, is_gap }
import ./gaps
import ./geometry { Segment, share_a_point }
import ./image { Image }
import ./search

// A recorded string that the proposed one is too close to. The gap is the least distance between
// them, rounded down, with no berth taken off.
pub data Neighbor { number: u32, gap: Int, crosses: Bool }

// Whether this has the gap between the two strings, and says whether they cross.
pub spec fn Neighbor.describes(self, theirs: Segment, mine: Segment) -> Bool {
  is_gap(theirs, mine, @gap) and @crosses == share_a_point(theirs, mine)
}

// Those that cross come first, then the smaller gap, then the lower number.
pub spec fn is_reported_before(a: Neighbor, b: Neighbor) -> Bool {
  if a.crosses != b.crosses {
    a.crosses
  } else if a.gap != b.gap {
    a.gap < b.gap
  } else {
    a.number < b.number
  }
}

pub spec fn has_no_repeats(neighbors: [Neighbor]) -> Bool {
  every j in 0..neighbors.size {
    every i in 0..j { neighbors[i].number != neighbors[j].number }
  }
}

pub fn report(image: Image, mine: Gear, numbers: [u32]) -> List<Neighbor> {
  proved require image.is_well_formed()
  proved require search.are_blockers(image, mine.string, :keep_berth(mine.berth), numbers)
  proved require gaps.is_rising(numbers)
  claim never panics
  claim every i in 1..result.size { is_reported_before(result[i - 1], result[i]) }
  claim has_no_repeats(result)
  claim every neighbor in result {
    numbers.has(neighbor.number)
      and neighbor.describes(image.recorded(neighbor.number), mine.string)
  }

  claim every number in numbers {
    any neighbor in result { neighbor.number == number }
  }

  var neighbors = List<Neighbor>()
  neighbors.reserve(numbers.size)
  for done, number in numbers {
    invariant neighbors.size == done
    invariant every i, neighbor in neighbors {
      neighbor.number == numbers[i] and neighbor.describes(image.recorded(numbers[i]), mine.string)
    }

    theirs = image.gear(number)
    crosses = theirs.string.crosses(mine.string)
    neighbors.push(Neighbor { number, gap: gap_between(theirs, mine), crosses })
  }

  put_in_order(edit neighbors)
  neighbors
}

fn put_in_order(edit neighbors: List<Neighbor>) {
  proved require has_no_repeats(neighbors)
  claim never panics
  claim is_permutation(neighbors, old neighbors), has_no_repeats(neighbors)
  claim every i in 1..neighbors.size { is_reported_before(neighbors[i - 1], neighbors[i]) }

  neighbors.sort_with(comes_first)
}

fn comes_first(a: Neighbor, b: Neighbor) -> Bool {
  if a.crosses != b.crosses { return a.crosses }
  a.gap < b.gap or (a.gap == b.gap and a.number < b.number)
}
