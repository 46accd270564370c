import ./messages
import ./notation
import ./samples { heel, wrapped_heel }

fn played(source: Str) -> Lesson { play(notation.parse(source)) }

fn maneuvers_after(cast_on: Int, source: Str) -> Text {
  steps = played("co {cast_on}, turn\n{source}").steps
  steps[cast_on + 1..].map(step => step.maneuver.name).join(" ")
}

// Says how many steps follow the cast-on and its turn, and why the lesson stopped.
fn ending(cast_on: Int, source: Str) -> Text {
  pattern = notation.parse("co {cast_on}, turn\n{source}")
  lesson = play(pattern)
  message = lesson.stop.map(stop => messages.of_stop(stop, pattern)) else "finished"
  "{lesson.steps.size - cast_on - 1}: {message}"
}

expect maneuvers_after(5, "(k1, p1) x2, turn") == "knit purl knit purl short_turn"
expect maneuvers_after(5, "k to last 3, ssk, sl to end, turn") == "knit knit ssk slip turn"
expect maneuvers_after(7, "[sl1, k2tog] to last 1") == "slip k2tog slip k2tog"
expect maneuvers_after(1, "repeat 2\nk1\nturn\nend\nbo") == "knit turn knit turn bind_off"

expect ending(10, "k10") == "10: finished"
expect ending(3, "k to last 3, k3, k to end") == "3: finished"
expect ending(10, "k11, turn, p1") == "0: `k11` needs 11 stitches, but only 10 remain"
expect ending(3, "k2, ssk") == "2: `ssk` needs 2 stitches, but only 1 remains"
expect ending(5, "k2tog to end") == "0: `k2tog to end` needs 6 stitches, but only 5 remain"
expect ending(2, "k to last 3") == "0: `k to last 3` needs 3 stitches, but only 2 remain"
expect ending(3, "(k1, p1) to end") == "3: `p1` needs 1 stitch, but none remain"

expect ending(6, "(k1, ssk) to last 1")
  == "3: `ssk` needs 2 stitches, but only 1 remains before the last 1"

expect ending(3, "repeat 5\nssk, k to end, turn\nend")
  == "5: `ssk` needs 2 stitches, but only 1 remains (repeat 3 of 5)"

expect ending(2, "ssk x9223372036854775807")
  == "0: `ssk x9223372036854775807` needs 18446744073709551614 stitches, but only 2 remain"

expect ending(2, "k1, next") == "1: `next` needs an empty left needle, but it still has 1 stitch"

expect ending(2, "k2, gather")
  == "2: `gather` needs another needle with stitches on it, but there isn't one"

test "a row doesn't spill onto the next needle" {
  lesson = played("co 2, spare, co 2, next\nk3")
  expect lesson.stop?.trouble == :too_few(3, 2, 0)
}

// Loops 0 to 2 are the heel and 3 and 4 the instep. From the bottom up, the flap's first edge is
// loops 6 and 10, and its second is 0 and 8.
const flap = """
  co 3, spare, co 2, next
  repeat 2
    sl1, k to end, turn
    sl1, p to end, turn
  end
  sl1, k to end

  """

fn picked_up_through(source: Str) -> List<LoopId> {
  lesson = played(source)
  picked = lesson.steps.filter(step => step.maneuver == :pick_up).filter_map(step => step.loop_id)
  picked.flat_map(id => lesson.knitter.fabric.loops[id].through)
}

test "a gusset is picked up down one side of the flap, and up the other" {
  expect picked_up_through(flap + "pu 2, next, k2, spare, pu 2") == [10, 6, 0, 8]
}

// Loop 0 is an edge stitch, then has loop 1 beyond it, and is slipped at the edge again.
test "a loop that comes back to the edge is still only picked up once" {
  odd_flap = "co 1, turn, sl1, co 1, turn, bo, sl1, turn, sl1, turn, k1, turn, k1, "
  expect picked_up_through(odd_flap + "pu 4") == [3, 2, 1, 0]
  expect played(odd_flap + "pu 5").stop?.trouble == :edge_too_short(5, 4)
}

// Loops 0 to 7 are the heel, and 8 and 9 the instep. From the bottom up, the loops that were
// slipped or waited at the first edge are 16, 30 and 48, and at the second they're 0, 23 and 37.
test "a turned heel's gussets go through the edge stitches, and not where a short row turned" {
  turned = """
    co 8, spare, co 2, next
    repeat 2
      sl1, k to end, turn
      sl1, p to end, turn
    end
    sl1, k4, ssk, turn
    sl1, p2, p2tog, turn
    sl1, k to 1 before gap, ssk, turn
    sl1, p to 1 before gap, p2tog, turn
    sl1, k to end

    """
  expect picked_up_through(turned + "pu 3, next, k2, spare, pu 3") == [48, 30, 16, 0, 23, 37]
  expect played(turned + "pu 4").stop?.trouble == :edge_too_short(4, 3)
}

test "a row that begins by binding off has that loop at the edge, and not the next one too" {
  stepped = "co 1, turn, sl1, co 1, turn, bo, sl1, turn, k1, turn, k1, turn, k1, "
  expect picked_up_through(stepped + "pu 5") == [4, 3, 2, 1, 0]
  expect picked_up_through("co 3, turn, bo 2, k1, turn, p1, pu 1") == [2]
  expect played("co 3, turn, bo 2, k1, turn, p1, pu 3").stop?.trouble == :edge_too_short(3, 2)
}

test "a bound-off row has its loop at an edge that no other row has reached" {
  expect picked_up_through("co 2, spare, co 2, next, k1, turn, p1, turn, bo 2, pu 1") == [7]
}

test "a round that's bound off is no flap, and no part of one that comes after it" {
  expect played("co 2, next, bo 2, pu 1").stop?.trouble == :edge_too_short(1, 0)
  expect picked_up_through("co 2, spare, co 2, next, bo 2, next, k2, turn, p2, pu 1") == [6]
}

// Loop 6 begins the second flap, and loop 2 begins the first, on the other side of the same corner.
test "`spare, turn` makes a flap of a needle, as `turn` does" {
  turn = each("turn", "spare, turn, next")
  flaps = "co 2, spare, co 2, next, k2, turn, p2, turn, k2, next, k2, {turn}, p2, pu 1"
  expect picked_up_through(flaps) == [10]
}

test "a row that works nothing adds no loop to an edge" {
  expect picked_up_through("co 3, turn, bo 1, turn, turn, k2, turn, p2, pu 3") == [4, 3, 2]
}

test "each row of a flap with no slipped stitches can be picked up" {
  expect picked_up_through("co 2, turn, p2, turn, k2, turn, p2, pu 3") == [4, 3, 0]
}

test "a flap that's worked across two needles has a loop for each row too" {
  rows = "(k2, next, k2, turn, p2, next, p2, turn) x2, k2, next, k2"
  expect picked_up_through("co 2, spare, co 2, spare, co 2, next, {rows}, pu 4") == [18, 17, 10, 9]
}

test "a short row that sets out from the edge has a loop there" {
  expect picked_up_through("co 3, turn, p2, turn, k2, pu 2") == [3, 2]
}

// Loop 0 begins the instep, and the flap's edge beyond it is loop 1.
test "slipping the very first loop in a round doesn't make an edge that hides a flap's" {
  expect picked_up_through("co 1, next, sl1, spare, co 1, turn, k1, next, k1, pu 1") == [1]
}

test "an edge can be too short, and is gone once it's picked up or passed" {
  expect played(flap + "pu 3").stop?.trouble == :edge_too_short(3, 2)
  expect played(flap + "pu 1, pu 1").stop?.trouble == :edge_too_short(1, 0)
  expect played(flap + "next, k2, next, k3, pu 1").stop?.trouble == :edge_too_short(1, 0)
}

test "one `pu` uses up its edge, even if it leaves some of its loops alone" {
  expect played(flap + "pu 1, spare, pu 1").stop?.trouble == :edge_too_short(1, 0)
}

expect ending(2, "p2, pu 2") == "2: `pu 2` needs 2 loops along a flap's edge, but only 1 remains"
expect ending(2, "p1, pu 1") == "1: `pu 1` needs an empty left needle, but it still has 1 stitch"

const short_rows = "k5, turn, p3, turn, "

expect ending(8, short_rows + "k to gap") == "13: finished"
expect ending(8, short_rows + "(k1, p1) to 1 before gap") == "12: finished"

expect ending(8, short_rows + "k2tog to 2 before gap")
  == "10: `k2tog to 2 before gap` needs 2 stitches, but only 1 remains before the last 5"

expect ending(8, short_rows + "k to 1 before gap, ssk, k to gap")
  == "13: `k to gap` needs the gap from a short row, but the left needle has none"

expect ending(8, short_rows + "k to 4 before gap")
  == "10: `k to 4 before gap` needs 4 stitches, but only 3 remain before the last 3"

test "of two gaps on the needle, `to gap` goes to the nearer" {
  expect ending(8, "k6, turn, p6, turn, k3, turn, p3, turn, k to gap") == "25: finished"
}

test "a gap that a purl row left is found when a round comes back to it from behind" {
  lesson = played("co 8, next, " + short_rows + "k to end, next, k to 1 before gap, k2tog")
  expect lesson.stop is none
  expect lesson.knitter.fabric.loops.last()?.through == [16, 9]
}

test "a turn between two needles leaves no gap" {
  between = each("co 2, spare, co 2, next, k2", "co 4, next, k2, spare")
  lesson = played("{between}, turn")
  expect lesson.steps.last()?.maneuver == :turn and lesson.knitter.gaps.is_empty()
}

test "a second gap beside a loop doesn't close the first" {
  lesson = played("co 4, next, k2, turn, p2, next, p1, turn, k1, next, k to gap")
  expect lesson.stop is none and lesson.knitter.remaining() == 2
}

expect ending(2, "k2, w&t") == "2: `w&t` needs 1 stitch, but none remain"

expect ending(2, "k1, w&t x5")
  == "5: `w&t x5` can't wrap the next stitch, which already has two wraps"

test "`w&t` makes no gap, and closes none" {
  expect played("co 4, turn, k2, w&t").knitter.gaps.is_empty()
  expect ending(4, "k2, turn, p2, turn, k2, w&t, p2, turn, k to gap") == "14: finished"
}

// Of three stitches, the first two are wrapped.
const two_wrapped = "w&t, turn, sl1, w&t, sl1, turn, "

expect ending(3, two_wrapped + "pw2, k1") == "9: finished"
expect ending(3, two_wrapped + "kw4") == "6: `kw4` needs 4 stitches, but only 3 remain"

expect ending(3, two_wrapped + "kw to end")
  == "6: `kw to end` needs wrapped stitches, but there's no wrap after the first 2"

expect ending(3, two_wrapped + "(kw) x3")
  == "8: `kw` needs a wrapped stitch, but the next one has no wrap"

// Of eight stitches, the third has a gap before it, and the fourth and sixth are wrapped.
const marked = "k5, w&t, p5, turn, k3, w&t, p3, turn, k2, turn, p2, turn, "

expect ending(8, marked + "k to wrap") == "29: finished"
expect ending(8, marked + "k to wrap, k to wrap, kw, k to wrap, kw") == "32: finished"
expect ending(8, marked + "k2, k1, k to gap").ends_with("but the left needle has none")

expect ending(8, marked + "k2tog to wrap")
  == "26: `k2tog to wrap` needs 4 stitches, but only 3 remain before the last 5"

expect ending(8, marked + "k to 4 before wrap")
  == "26: `k to 4 before wrap` needs 4 stitches, but only 3 remain before the last 5"

expect ending(2, "k1, w&t, p to wrap")
  == "2: `p to wrap` needs a wrapped stitch, but there's no wrap on the left needle"

test "the example heel has the stitch counts that a knitter expects" {
  for (label, counts) in [
    ("First gusset edge", [8, 8, 10]),
    ("# Rounds now", [14, 14, 16]),
    ("repeat 4", [8, 8, 16]),
    ("Finish", [2, 2, 4]),
  ] {
    lesson = played(heel.cut_text(label).0)
    expect lesson.stop is none
    expect lesson.knitter.fabric.needles.map(held => held.size).filter(size => size > 0).sorted()
      == counts
  }

  lesson = played(heel)
  expect lesson.stop is none and lesson.knitter.fabric.needles.all(held => held.is_empty())
}

test "the wrapped example wraps eight of its ten side stitches twice, and lifts every wrap" {
  lesson = played(wrapped_heel)
  fabric = lesson.knitter.fabric
  expect lesson.stop is none and fabric.needles.all(held => held.is_empty())
  expect [1, 2].map(wraps => fabric.loops.count(made => made.wraps == wraps)) == [2, 8]
  expect fabric.wraps.all(around => fabric.fate_of_wraps(around) is :lifted(_))
}
