import ./messages
import ./notation
import ./samples { heel, lesson_of }

fn maneuvers_after(cast_on: Int, source: Str) -> Text {
  steps = lesson_of("co {cast_on}, turn\n{source}").steps
  steps[cast_on + 1..].map(step => step.maneuver.name).join(" ")
}

// Says how many steps follow the cast-on and its turn, and why the lesson stopped.
pub fn ending(cast_on: Int, source: Str) -> Text {
  pattern = notation.parse("co {cast_on}, turn\n{source}")
  lesson = play(pattern)
  message = lesson.stop.map(stop => messages.of_stop(stop, pattern)) else "finished"
  "{lesson.steps.size - cast_on - 1}: {message}"
}

expect maneuvers_after(5, "(k1, p1) x2, turn") == "knit purl knit purl short_turn"
expect maneuvers_after(5, "k to last 3, ssk, sl to end, turn") == "knit knit ssk slip turn"
expect maneuvers_after(7, "[sl1, k2tog] to last 1") == "slip k2tog slip k2tog"
expect maneuvers_after(1, "repeat 2\nk1\nturn\nend\nbo") == "knit turn knit turn bind_off"

expect ending(10, "k10") == "10: finished"
expect ending(3, "k to last 3, k3, k to end") == "3: finished"
expect ending(10, "k11, turn, p1") == "0: `k11` needs 11 stitches, but only 10 remain"
expect ending(3, "k2, ssk") == "2: `ssk` needs 2 stitches, but only 1 remains"
expect ending(5, "k2tog to end") == "0: `k2tog to end` needs 6 stitches, but only 5 remain"
expect ending(2, "k to last 3") == "0: `k to last 3` needs 3 stitches, but only 2 remain"
expect ending(3, "(k1, p1) to end") == "3: `p1` needs 1 stitch, but none remain"

expect ending(6, "(k1, ssk) to last 1")
  == "3: `ssk` needs 2 stitches, but only 1 remains before the last 1"

expect ending(3, "repeat 5\nssk, k to end, turn\nend")
  == "5: `ssk` needs 2 stitches, but only 1 remains (repeat 3 of 5)"

expect ending(2, "ssk x9223372036854775807")
  == "0: `ssk x9223372036854775807` needs 18446744073709551614 stitches, but only 2 remain"

expect ending(2, "k1, next") == "1: `next` needs an empty left needle, but it still has 1 stitch"

expect ending(2, "k2, gather")
  == "2: `gather` needs another needle with stitches on it, but there isn't one"

test "a row doesn't spill onto the next needle" {
  lesson = lesson_of("co 2, spare, co 2, next\nk3")
  expect lesson.stop?.trouble == :too_few(3, 2, 0)
}

const short_rows = "k5, turn, p3, turn, "

expect ending(8, short_rows + "k to gap") == "13: finished"
expect ending(8, short_rows + "(k1, p1) to 1 before gap") == "12: finished"

expect ending(8, short_rows + "k2tog to 2 before gap")
  == "10: `k2tog to 2 before gap` needs 2 stitches, but only 1 remains before the last 5"

expect ending(8, short_rows + "k to 1 before gap, ssk, k to gap")
  == "13: `k to gap` needs the gap from a short row, but the left needle has none"

expect ending(8, short_rows + "k to 4 before gap")
  == "10: `k to 4 before gap` needs 4 stitches, but only 3 remain before the last 3"

test "of two gaps on the needle, `to gap` goes to the nearer" {
  expect ending(8, "k6, turn, p6, turn, k3, turn, p3, turn, k to gap") == "25: finished"
}

test "a gap that a purl row left is found when a round comes back to it from behind" {
  lesson = lesson_of("co 8, next, " + short_rows + "k to end, next, k to 1 before gap, k2tog")
  expect lesson.stop is none
  expect lesson.knitter.fabric.loops.last()?.through == [16, 9]
}

test "a turn between two needles leaves no gap" {
  between = each("co 2, spare, co 2, next, k2", "co 4, next, k2, spare")
  lesson = lesson_of("{between}, turn")
  expect lesson.steps.last()?.maneuver == :turn and lesson.knitter.gaps.is_empty()
}

test "a second gap beside a loop doesn't close the first" {
  lesson = lesson_of("co 4, next, k2, turn, p2, next, p1, turn, k1, next, k to gap")
  expect lesson.stop is none and lesson.knitter.remaining() == 2
}

test "the example heel has the stitch counts that a knitter expects" {
  for (label, counts) in [
    ("First gusset edge", [8, 8, 10]),
    ("# Rounds now", [14, 14, 16]),
    ("repeat 4", [8, 8, 16]),
    ("Finish", [2, 2, 4]),
  ] {
    lesson = lesson_of(heel.cut_text(label).0)
    expect lesson.stop is none
    expect lesson.knitter.fabric.needles.map(held => held.size).filter(size => size > 0).sorted()
      == counts
  }

  lesson = lesson_of(heel)
  expect lesson.stop is none and lesson.knitter.fabric.needles.all(held => held.is_empty())
}
