// Checks what `pu` finds along a flap's edges: on written-out flaps, through the command, and then
// on made-up ones.
import random { Rng }
import server/scenarios
import ./command { expect_listing }
import ./lesson { Lesson, ending }
import ./samples { lesson_of }
import ./teacher { one_of }

// Loops 0 to 2 are the heel and 3 and 4 the instep. From the bottom up, the flap's first edge is
// loops 6 and 10, and its second is 0 and 8.
const sock_flap = """
  co 3, spare, co 2, next
  repeat 2
    sl1, k to end, turn
    sl1, p to end, turn
  end
  sl1, k to end

  """

fn picked_up_through(source: Str) -> List<LoopId> {
  lesson = lesson_of(source)
  picked = lesson.steps.filter(step => step.maneuver == :pick_up).filter_map(step => step.loop_id)
  picked.flat_map(id => lesson.knitter.fabric.loops[id].through)
}

test "a gusset is picked up down one side of the flap, and up the other" {
  expect picked_up_through(sock_flap + "pu 2, next, k2, spare, pu 2") == [10, 6, 0, 8]
}

// Loop 0 is an edge stitch, then has loop 1 beyond it, and is slipped at the edge again.
test "a loop that comes back to the edge is still only picked up once" {
  odd_flap = "co 1, turn, sl1, co 1, turn, bo, sl1, turn, sl1, turn, k1, turn, k1, "
  expect picked_up_through(odd_flap + "pu 4") == [3, 2, 1, 0]
  expect lesson_of(odd_flap + "pu 5").stop?.trouble == :edge_too_short(5, 4)
}

// Loops 0 to 7 are the heel, and 8 and 9 the instep. From the bottom up, the loops that were
// slipped or waited at the first edge are 16, 30 and 48, and at the second they're 0, 23 and 37.
test "a turned heel's gussets go through the edge stitches, and not where a short row turned" {
  turned = """
    co 8, spare, co 2, next
    repeat 2
      sl1, k to end, turn
      sl1, p to end, turn
    end
    sl1, k4, ssk, turn
    sl1, p2, p2tog, turn
    sl1, k to 1 before gap, ssk, turn
    sl1, p to 1 before gap, p2tog, turn
    sl1, k to end

    """
  expect picked_up_through(turned + "pu 3, next, k2, spare, pu 3") == [48, 30, 16, 0, 23, 37]
  expect lesson_of(turned + "pu 4").stop?.trouble == :edge_too_short(4, 3)
}

test "a row that begins by binding off has that loop at the edge, and not the next one too" {
  stepped = "co 1, turn, sl1, co 1, turn, bo, sl1, turn, k1, turn, k1, turn, k1, "
  expect picked_up_through(stepped + "pu 5") == [4, 3, 2, 1, 0]
  expect picked_up_through("co 3, turn, bo 2, k1, turn, p1, pu 1") == [2]
  expect lesson_of("co 3, turn, bo 2, k1, turn, p1, pu 3").stop?.trouble == :edge_too_short(3, 2)
}

test "a bound-off row has its loop at an edge that no other row has reached" {
  expect picked_up_through("co 2, spare, co 2, next, k1, turn, p1, turn, bo 2, pu 1") == [7]
}

test "a round that's bound off is no flap, and no part of one that comes after it" {
  expect lesson_of("co 2, next, bo 2, pu 1").stop?.trouble == :edge_too_short(1, 0)
  expect picked_up_through("co 2, spare, co 2, next, bo 2, next, k2, turn, p2, pu 1") == [6]
}

// Loop 6 begins the second flap, and loop 2 begins the first, on the other side of the same corner.
test "`spare, turn` makes a flap of a needle, as `turn` does" {
  turn = each("turn", "spare, turn, next")
  flaps = "co 2, spare, co 2, next, k2, turn, p2, turn, k2, next, k2, {turn}, p2, pu 1"
  expect picked_up_through(flaps) == [10]
}

test "a row that works nothing adds no loop to an edge" {
  expect picked_up_through("co 3, turn, bo 1, turn, turn, k2, turn, p2, pu 3") == [4, 3, 2]
}

test "each row of a flap with no slipped stitches can be picked up" {
  expect picked_up_through("co 2, turn, p2, turn, k2, turn, p2, pu 3") == [4, 3, 0]
}

test "a flap that's worked across two needles has a loop for each row too" {
  rows = "(k2, next, k2, turn, p2, next, p2, turn) x2, k2, next, k2"
  expect picked_up_through("co 2, spare, co 2, spare, co 2, next, {rows}, pu 4") == [18, 17, 10, 9]
}

test "a short row that sets out from the edge has a loop there" {
  expect picked_up_through("co 3, turn, p2, turn, k2, pu 2") == [3, 2]
}

// Loop 0 begins the instep, and the flap's edge beyond it is loop 1.
test "slipping the very first loop in a round doesn't make an edge that hides a flap's" {
  expect picked_up_through("co 1, next, sl1, spare, co 1, turn, k1, next, k1, pu 1") == [1]
}

test "an edge can be too short, and is gone once it's picked up or passed" {
  expect lesson_of(sock_flap + "pu 3").stop?.trouble == :edge_too_short(3, 2)
  expect lesson_of(sock_flap + "pu 1, pu 1").stop?.trouble == :edge_too_short(1, 0)
  expect lesson_of(sock_flap + "next, k2, next, k3, pu 1").stop?.trouble == :edge_too_short(1, 0)
}

test "one `pu` uses up its edge, even if it leaves some of its loops alone" {
  expect lesson_of(sock_flap + "pu 1, spare, pu 1").stop?.trouble == :edge_too_short(1, 0)
}

expect ending(2, "p2, pu 2") == "2: `pu 2` needs 2 loops along a flap's edge, but only 1 remains"
expect ending(2, "p1, pu 1") == "1: `pu 1` needs an empty left needle, but it still has 1 stitch"

test "a heel is turned with `ssk` and `ssp`, and both of its gussets are picked up" with scenarios {
  input = """
    co 6, spare, co 2, next
    repeat 2
      sl1, k to end, turn
      sl1, p to end, turn
    end
    sl1, k2, ssk, turn
    sl1, p1, ssp, turn
    sl1, k to 1 before gap, k2tog, pu 2, next
    k to end, spare, pu 2, gather, k1
    """
  listed = """
    loop 1: cast_on (line 1), worked into 18
    loop 2: cast_on (line 1), worked into 9
    loop 3: cast_on (line 1), worked into 10
    loop 4: cast_on (line 1), worked into 11
    loop 5: cast_on (line 1), worked into 12
    loop 6: cast_on (line 1), worked into 13
    loop 7: cast_on (line 1), worked into 38
    loop 8: cast_on (line 1), worked into 39
    loop 9: knit through 2 (line 3), worked into 17
    loop 10: knit through 3 (line 3), worked into 16
    loop 11: knit through 4 (line 3), worked into 15
    loop 12: knit through 5 (line 3), worked into 14
    loop 13: knit through 6 (line 3), worked into 23
    loop 14: purl through 12 (line 4), worked into 22
    loop 15: purl through 11 (line 4), worked into 21
    loop 16: purl through 10 (line 4), worked into 20
    loop 17: purl through 9 (line 4), worked into 19
    loop 18: purl through 1 (line 4), worked into 28
    loop 19: knit through 17 (line 3), worked into 27
    loop 20: knit through 16 (line 3), worked into 26
    loop 21: knit through 15 (line 3), worked into 25
    loop 22: knit through 14 (line 3), worked into 24
    loop 23: knit through 13 (line 3), worked into 35
    loop 24: purl through 22 (line 4), worked into 31
    loop 25: purl through 21 (line 4), worked into 31
    loop 26: purl through 20 (line 4), worked into 30
    loop 27: purl through 19 (line 4), worked into 29
    loop 28: purl through 18 (line 4), worked into 33
    loop 29: knit through 27 (line 6), worked into 33
    loop 30: knit through 26 (line 6), worked into 32
    loop 31: ssk through 24 25 (line 6), worked into 35
    loop 32: purl through 30 (line 7), worked into 34
    loop 33: ssp through 28 29 (line 7), worked into 42
    loop 34: knit through 32 (line 8), on needle A
    loop 35: k2tog through 23 31 (line 8), on needle A
    loop 36: pick_up through 23 (line 8), on needle A
    loop 37: pick_up through 13 (line 8), on needle A
    loop 38: knit through 7 (line 9), on needle B
    loop 39: knit through 8 (line 9), on needle B
    loop 40: pick_up through 1 (line 9), on needle D
    loop 41: pick_up through 28 (line 9), on needle D
    loop 42: knit through 33 (line 9), on needle D
    needle A: 37 36 35 34
    needle B: 39 38
    needle D: 40 41 42

    """
  expect_listing(input, listed, none)
}

test "on a flat piece, a second `pu` goes on to the far edge" with scenarios {
  input = """
    co 2, turn
    (k2, turn) x5
    k2, pu 2
    pu 3
    """
  listed = """
    loop 1: cast_on (line 1), worked into 4
    loop 2: cast_on (line 1), worked into 3
    loop 3: knit through 2 (line 2), worked into 6
    loop 4: knit through 1 (line 2), worked into 5
    loop 5: knit through 4 (line 2), worked into 8
    loop 6: knit through 3 (line 2), worked into 7
    loop 7: knit through 6 (line 2), worked into 10
    loop 8: knit through 5 (line 2), worked into 9
    loop 9: knit through 8 (line 2), worked into 12
    loop 10: knit through 7 (line 2), worked into 11
    loop 11: knit through 10 (line 2), worked into 14
    loop 12: knit through 9 (line 2), worked into 13
    loop 13: knit through 12 (line 3), on needle B
    loop 14: knit through 11 (line 3), on needle B
    loop 15: pick_up through 10 (line 3), on needle B
    loop 16: pick_up through 3 (line 3), on needle B
    loop 17: pick_up through 4 (line 4), on needle B
    loop 18: pick_up through 8 (line 4), on needle B
    loop 19: pick_up through 12 (line 4), on needle B
    needle B: 13 14 15 16 17 18 19

    """
  expect_listing(input, listed, none)
}

test "a row that ends with `spare, turn` has its loop in the flap's edge" with scenarios {
  input = """
    co 2, turn
    p2, turn
    k2, spare, turn
    next, p2, turn
    k2, pu 4
    """
  listed = """
    loop 1: cast_on (line 1), worked into 4
    loop 2: cast_on (line 1), worked into 3
    loop 3: purl through 2 (line 2), worked into 6
    loop 4: purl through 1 (line 2), worked into 5
    loop 5: knit through 4 (line 3), worked into 8
    loop 6: knit through 3 (line 3), worked into 7
    loop 7: purl through 6 (line 4), worked into 10
    loop 8: purl through 5 (line 4), worked into 9
    loop 9: knit through 8 (line 5), on needle B
    loop 10: knit through 7 (line 5), on needle B
    loop 11: pick_up through 7 (line 5), on needle B
    loop 12: pick_up through 6 (line 5), on needle B
    loop 13: pick_up through 3 (line 5), on needle B
    loop 14: pick_up through 2 (line 5), on needle B
    needle B: 9 10 11 12 13 14

    """
  expect_listing(input, listed, none)
}

test "a row that ends with `next, turn` has passed the edge, and loses it" with scenarios {
  input = """
    co 2, turn
    p2, turn
    k2, next, turn
    next, p2, turn
    k2, pu 2
    """
  listed = """
    loop 1: cast_on (line 1), worked into 4
    loop 2: cast_on (line 1), worked into 3
    loop 3: purl through 2 (line 2), worked into 6
    loop 4: purl through 1 (line 2), worked into 5
    loop 5: knit through 4 (line 3), worked into 8
    loop 6: knit through 3 (line 3), worked into 7
    loop 7: purl through 6 (line 4), worked into 10
    loop 8: purl through 5 (line 4), worked into 9
    loop 9: knit through 8 (line 5), on needle B
    loop 10: knit through 7 (line 5), on needle B
    needle B: 9 10

    """
  expect_listing(
    input,
    listed,
    "line 5: `pu 2` needs 2 loops along a flap's edge, but only 1 remains",
  )
}

test "a row that's bound off has just one loop in the flap's edge" with scenarios {
  flap = "co 2, turn\np2, turn\nbo 2"
  bound_off = """
    loop 1: cast_on (line 1), worked into 4
    loop 2: cast_on (line 1), worked into 3
    loop 3: purl through 2 (line 2), worked into 6
    loop 4: purl through 1 (line 2), worked into 5
    loop 5: bind_off through 4 (line 3), bound off
    loop 6: bind_off through 3 (line 3), bound off

    """
  picked_up = """
    loop 7: pick_up through 6 (line 3), on needle B
    loop 8: pick_up through 3 (line 3), on needle B
    loop 9: pick_up through 2 (line 3), on needle B
    needle B: 7 8 9

    """
  if each(true, false) {
    expect_listing("{flap}, pu 3\n", bound_off + picked_up, none)
  } else {
    stop = "line 3: `pu 4` needs 4 loops along a flap's edge, but only 3 remain"
    expect_listing("{flap}, pu 4\n", bound_off, stop)
  }
}

// The made-up flaps need no model, since their sides are known from how they were written.

// A flap has two sides. A row starts or ends at one of them, or at neither if it's short.
type Side = first | second

fn Side.other(self) -> Side {
  if self == :first { :second } else { :first }
}

// `turn` is how the next row is reached, if there is one.
data Row { text: Text, turn: Text, from: Side?, to: Side? }

data Flap { cast_on: Text, rows: List<Row> }

// Each needle has three stitches. In a sock, there's one more needle for the instep.
fn made_up_flap(seed: u64, needles: Int, is_in_sock: Bool) -> Flap {
  var rng = random.new(seed), rows = List<Row>(), side = Side.first
  heel = "co 3" + ", spare, co 3".repeat(needles - 1)
  if not is_in_sock {
    rows.push(Row { text: heel, turn: turning(edit rng), from: side, to: side.other() })
    side = side.other()
  }

  for rows_left in reverse 0..1 + rng.below(6) {
    if rng.chance(0.3) {
      crossings = rng.below(needles)
      out = "{setting_out(edit rng, crossings)}, k1"
      back = "k to end, next, ".repeat(crossings) + arriving(edit rng)
      rows.push(Row { text: out, turn: "turn", from: side, to: none })
      rows.push(Row { text: back, turn: turning(edit rng), from: none, to: side })
    }

    text = if rows_left == 0 and rng.chance(0.3) {
      "bo 3" + ", next, bo 3".repeat(needles - 1)
    } else {
      "{setting_out(edit rng, needles - 1)}, {arriving(edit rng)}"
    }

    rows.push(Row { text, turn: turning(edit rng), from: side, to: side.other() })
    side = side.other()
  }

  Flap { cast_on: if is_in_sock { "{heel}, spare, co 3, next" } else { "" }, rows }
}

// Each way takes one stitch from the left needle, and leaves one on the right.
fn edge_stitch(edit rng: Rng) -> Text {
  one_of(edit rng, ["k1", "sl1", "sl1", "bo 1, co 1", "co 1, bo 1"])
}

fn setting_out(edit rng: Rng, crossings: Int) -> Text {
  edge_stitch(edit rng) + ", k to end, next".repeat(crossings)
}

fn arriving(edit rng: Rng) -> Text { "k to last 1, {edge_stitch(edit rng)}" }

fn turning(edit rng: Rng) -> Text {
  one_of(edit rng, ["turn", "turn", "turn x3", "spare, turn, next", "spare x2, turn, gather"])
}

// The rows are on lines 2 and up, and the last of them has no turn.
fn Flap.played(self, last_line: Str) -> Lesson {
  turned = @rows[..@rows.size - 1].map(row => "{row.text}, {row.turn}\n").join("")
  lesson_of("{@cast_on}\n{turned}{@rows[@rows.size - 1].text}\n{last_line}")
}

// The loops that began or ended a row at this side and have left the needles, oldest first.
fn Flap.loops_along(self, side: Side) -> List<LoopId> {
  if @rows.size == 1 { return [] }  // It's no flap until it has been turned.

  played = @played("")
  first_row = Int(not @cast_on.is_empty())
  var ends = List<LoopId>()
  for at, row in @rows {
    ids = played.steps
      .filter(step => step.cue.row == first_row + at)
      .filter_map(step => step.loop_id)
    if row.from == side { ends.push_unique(ids[0]) }
    if row.to == side { ends.push_unique(ids[ids.size - 1]) }
  }

  ends.filter(id => played.knitter.fabric.loops[id].fate is not :on_needle(_))
}

// After `way_there`, these loops can be picked up, and no more.
fn Flap.expect_edge(self, way_there: Str, expected: [LoopId]) {
  expect @played("{way_there}pu {expected.size + 1}").stop?.trouble
    == :edge_too_short(expected.size + 1, expected.size)
  if expected.is_empty() { return }

  loops = @played("{way_there}pu {expected.size}").knitter.fabric.loops
  expect loops.last_items(expected.size).flat_map(made => made.through) == expected
}

test "any flap can be picked up through the end of every row, down one side and up the other" (
  seed: u64,
) {
  set_time_limit(120s)
  is_in_sock = each(false, true)
  flap = made_up_flap(seed, each(1..=3), is_in_sock)
  near = flap.rows.last()?.to else panic("the last row is a whole one")
  flap.expect_edge("", flap.loops_along(near).reversed())
  if is_in_sock {
    flap.expect_edge("next, {each("k3", "bo 3")}, ", flap.loops_along(near.other()))
  } else {
    far = flap.loops_along(near.other())
    near_size = flap.loops_along(near).size
    if near_size > 0 { flap.expect_edge("pu {near_size}, ", far) }
  }
}
