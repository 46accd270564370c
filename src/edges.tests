// Checks edges on flaps whose sides are known from how they were written, with no model.
import random { Rng }
import ./lesson { Lesson }
import ./notation
import ./teacher { one_of }

// A flap has two sides. A row starts or ends at one of them, or at neither if it's short.
type Side = first | second

fn Side.other(self) -> Side {
  if self == :first { :second } else { :first }
}

// `turn` is how the next row is reached, if there is one.
data Row { text: Text, turn: Text, from: Side?, to: Side? }

data Flap { cast_on: Text, rows: List<Row> }

// Each needle has three stitches. In a sock, there's one more needle for the instep.
fn made_up_flap(seed: u64, needles: Int, is_in_sock: Bool) -> Flap {
  var rng = random.new(seed), rows = List<Row>(), side = Side.first
  heel = "co 3" + ", spare, co 3".repeat(needles - 1)
  if not is_in_sock {
    rows.push(Row { text: heel, turn: turning(edit rng), from: side, to: side.other() })
    side = side.other()
  }

  for rows_left in reverse 0..1 + rng.below(6) {
    if rng.chance(0.3) {
      crossings = rng.below(needles)
      out = "{setting_out(edit rng, crossings)}, k1"
      back = "k to end, next, ".repeat(crossings) + arriving(edit rng)
      rows.push(Row { text: out, turn: "turn", from: side, to: none })
      rows.push(Row { text: back, turn: turning(edit rng), from: none, to: side })
    }

    text = if rows_left == 0 and rng.chance(0.3) {
      "bo 3" + ", next, bo 3".repeat(needles - 1)
    } else {
      "{setting_out(edit rng, needles - 1)}, {arriving(edit rng)}"
    }

    rows.push(Row { text, turn: turning(edit rng), from: side, to: side.other() })
    side = side.other()
  }

  Flap { cast_on: if is_in_sock { "{heel}, spare, co 3, next" } else { "" }, rows }
}

// Each way takes one stitch from the left needle, and leaves one on the right.
fn edge_stitch(edit rng: Rng) -> Text {
  one_of(edit rng, ["k1", "sl1", "sl1", "bo 1, co 1", "co 1, bo 1"])
}

fn setting_out(edit rng: Rng, crossings: Int) -> Text {
  edge_stitch(edit rng) + ", k to end, next".repeat(crossings)
}

fn arriving(edit rng: Rng) -> Text { "k to last 1, {edge_stitch(edit rng)}" }

fn turning(edit rng: Rng) -> Text {
  one_of(edit rng, ["turn", "turn", "turn x3", "spare, turn, next", "spare x2, turn, gather"])
}

// The rows are on lines 2 and up, and the last of them has no turn.
fn Flap.played(self, ending: Str) -> Lesson {
  turned = @rows[..@rows.size - 1].map(row => "{row.text}, {row.turn}\n").join("")
  lesson.play(notation.parse("{@cast_on}\n{turned}{@rows[@rows.size - 1].text}\n{ending}"))
}

// The loops that began or ended a row at this side and have left the needles, oldest first.
fn Flap.loops_along(self, side: Side) -> List<LoopId> {
  if @rows.size == 1 { return [] }  // It's no flap until it has been turned.

  played = @played("")
  first_row = Int(not @cast_on.is_empty())
  var ends = List<LoopId>()
  for at, row in @rows {
    ids = played.steps
      .filter(step => step.cue.row == first_row + at)
      .filter_map(step => step.loop_id)
    if row.from == side { ends.push_unique(ids[0]) }
    if row.to == side { ends.push_unique(ids[ids.size - 1]) }
  }

  ends.filter(id => played.knitter.fabric.loops[id].fate is not :on_needle(_))
}

// After `way_there`, these loops can be picked up, and no more.
fn Flap.expect_edge(self, way_there: Str, expected: [LoopId]) {
  expect @played("{way_there}pu {expected.size + 1}").stop?.trouble
    == :edge_too_short(expected.size + 1, expected.size)
  if expected.is_empty() { return }

  loops = @played("{way_there}pu {expected.size}").knitter.fabric.loops
  expect loops.last_items(expected.size).flat_map(made => made.through) == expected
}

test "any flap can be picked up through the end of every row, down one side and up the other" (
  seed: u64,
) {
  set_time_limit(120s)
  is_in_sock = each(false, true)
  flap = made_up_flap(seed, each(1..=3), is_in_sock)
  near = flap.rows.last()?.to else panic("the last row is a whole one")
  flap.expect_edge("", flap.loops_along(near).reversed())
  if is_in_sock {
    flap.expect_edge("next, {each("k3", "bo 3")}, ", flap.loops_along(near.other()))
  } else {
    far = flap.loops_along(near.other())
    near_size = flap.loops_along(near).size
    if near_size > 0 { flap.expect_edge("pu {near_size}, ", far) }
  }
}
