// Why a search can stop once both sides have run out of coordinates.

part of shifts

proof fn stays_out_of_range(string: Segment, nearer: u32, farther: u32) {
  require string.start != string.end, 0 < nearer <= farther
  claim if shifted(string, sideways(nearer)) is none { shifted(string, sideways(farther)) is none }
  claim if shifted(string, sideways(-Int(nearer))) is none {
    shifted(string, sideways(-Int(farther))) is none
  }

  direction.parts_grow(nearer, farther, starboard_direction(string).x)
  direction.parts_grow(nearer, farther, starboard_direction(string).y)
}
