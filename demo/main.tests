import random
import system { FakeLog, FakeStdout }
import ../tests/plain
import ../tests/samples { all_waters }

test "the demo finds a clear string, one that can move, one that can't, and a mark" {
  var stdout = FakeStdout.new()
  code = with Console = edit stdout, Log = FakeLog.new() { main() }
  expect code == 0
  expect stdout.out.utf8_lossy().lines() == [
    "4 strings take 64 bytes.",
    "Setting from (20, 100) to (80, 400):",
    "  It's clear.",
    "Setting from (130, 120) to (220, 380):",
    "  It would cross string 1, set by Miss Ellie.",
    "  Move 19 m west and 7 m north, to port: (111, 127) to (201, 387).",
    "Setting from (50, 260) to (400, 260):",
    "  It would cross string 0, set by Miss Ellie.",
    "  It would cross string 1, set by Miss Ellie.",
    "  It would cross string 2, set by Osprey.",
    "  No shift of up to 100 m is clear.",
    "Setting from (94, 104) to (161, 396):",
    "  It would cross string 0, set by Miss Ellie.",
    "  Move 4 m west and 4 m south, to port: (90, 100) to (157, 392).",
  ]
}

// The last line of the advice, in a harbor that has just one string.
fn verdict(recorded: Segment, proposed: Segment, spacing: Spacing) -> Text {
  var stdout = FakeStdout.new()
  with Console = edit stdout {
    advise(harborlines.build([recorded], 4096), proposed, spacing)
  }

  stdout.out.utf8_lossy().lines().last()?.trim() else panic("there's always advice")
}

test "a string that's on top of another is told to move to its mark" {
  string = Segment(12, 0, 12, 100)
  expect verdict(string, string, 10) == "Move 2 m west, to port: (10, 0) to (10, 100)."
}

test "a shift to port whose mark lies to starboard is told to go to starboard" {
  expect verdict(Segment(0, 0, 400, 100), Segment(-49, 30, 351, 130), 100)
    == "Move 51 m west and 30 m south, to starboard: (-100, 0) to (300, 100)."
}

test "a skipper stays put only if the string is unmoved, and is told the side that it goes to" (
  seed: Int,
) {
  var rng = random.new(seed)
  for waters in all_waters {
    recorded = waters.draw(edit rng)
    for proposed in [recorded, waters.draw(edit rng)] {
      spacing = rng.between(1, [1, 4, 100][rng.below(3)])
      chart = harborlines.build([recorded], 4096)
      shift = chart.find_clear_shift(proposed, 10, 100, spacing) else continue
      side = plain.side(proposed, shift.string)
      told = verdict(recorded, proposed, spacing)
      expect (told == "It's clear.") == (side == "unmoved")
      for word in ["starboard", "port", "along"] { expect told.contains(word) == (side == word) }
    }
  }
}
