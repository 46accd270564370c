// Checks that flat pieces stay open, however they widen.
import vectors { Vec3 }
import server/scenarios
import ./command { expect_picture }
import ./measures { patches_of }
import ./samples { flat_heel, lesson_of }
import ./surface { Patch }

// The needle runs from one side to the other, and never turns back.
test "a flat piece that widens is an open sheet" {
  (source, size) = each(
    ("co 4, turn, p4, co 12, turn\n(k to end, turn, p to end, turn) x8", 16),
    ("co 4, turn, p4, turn\n(k1, co 1, k to last 1, co 1, k1, turn, p to end, turn) x10", 24),
  )

  needle = patches_of(source).last_items(size).map(patch => patch.center)
  chord = needle[size - 1] - needle[0]
  expect chord.length() > 0.7 * F64(size)
  for at in 1..size { expect (needle[at] - needle[at - 1]).dot(chord) > 0.0 }
}

test "the command draws a sheet that widens" with scenarios {
  set_time_limit(120s)
  expect_picture(
    "co 4, turn, p4, turn\n(k1, co 1, k to last 1, co 1, k1, turn, p to end, turn) x10\n"
  )
}

// Each is a row or a few, and can be worked on four stitches or more without leaving fewer.
table Rows     | text: Str {
  plain        | "k to end, turn, p to end"
  at_the_end   | "k to end, co 12"
  at_the_start | "co 9, k to end"
  at_each_edge | "co 1, k to end, co 1"
  inside_edges | "(k1, co 1, k to last 1, co 1, k1, turn, p to end, turn) x3, k to end"
  in_one_place | "k2, co 10, k to end"
  all_along    | "k1, (co 1, k1) x3, k to end"
  sideways     | "bo 3, k to end, co 3"
  on_the_bias  | "k2tog, k to end, co 1"
  slipped_edge | "sl1, k to end, co 2"
  short_pair   | "k to last 1, w&t, p to end, turn, k to end, turn, p to end"
}

type Piece = List<Rows> where it.size <= 12
type CastOn = Int where 4 <= it <= 12

// Works one more row. Returns all of the patches, and then those of that row.
fn with_last_row(source: Str) -> (List<Patch>, List<Patch>) {
  longer = "{source}, turn, k to end"
  (patches, knitter) = (patches_of(longer), lesson_of(longer).knitter)
  (patches, patches.last_items(knitter.fabric.needles[knitter.right].size))
}

// The needle's ends are well apart, and it never turns back on its way from one to the other. A
// very long row may still be squeezed.
fn expect_an_open_needle(row: [Patch]) {
  var length = 0.0
  chord = row[row.size - 1].center - row[0].center
  for at in 1..row.size {
    step = row[at].center - row[at - 1].center
    expect step.dot(chord) > 0.0
    length += step.length()
  }

  expect chord.length() > 0.7 * length and length > 0.7 * F64(min(row.size - 1, 24))
}

// Each ends by gaining a stitch, since a piece that never widens is left to cup at its short rows.
test "any flat piece that widens is open, and faces one way" (cast_on: CastOn, piece: Piece) {
  set_time_limit(120s)
  rows = piece.map(part => ", turn, {part.text}").join("")
  (patches, last_row) = with_last_row("co {cast_on}{rows}, co 1, (turn, k to end) x8")
  expect_an_open_needle(last_row)

  // Part of a tube or a scroll would face away from the rest.
  var front = Vec3<F64>.zero()
  for patch in patches { front = front + patch.normal() }
  expect patches.all(patch => patch.normal().dot(front) > 0.0)
}

test "a piece is as open if it's cast on in two parts as if it's cast on at once" {
  rows = "(turn, k to end) x15"
  (_, expected) = with_last_row("co 16, turn, p16, {rows}")
  (_, last_row) = with_last_row("co 4, turn, {each("p4, co 12", "co 12, p4")}, {rows}")
  expect (span(last_row) - span(expected)).abs() < 0.5
}

fn span(row: [Patch]) -> F64 { (row[row.size - 1].center - row[0].center).length() }

test "a piece stays open if it widens after a heel, or by picking up" {
  turned = flat_heel.cut_text("Gusset edge").0
  source = each("{turned}k to end, co 14", "{turned}co 14, k to end", "co 4, (turn, k4) x30, pu 24")

  expect_an_open_needle(with_last_row("{source}, (turn, k to end) x12").1)
}

test "a heel that widens first still cups" {
  turned =
    flat_heel.cut_text("Gusset edge").0.replace("co 14, turn, p to end", "co 4, turn, p4, co 10")
  (patches, last_row) = with_last_row("{turned}k to end")
  flap = patches[4..18][7].up.normalize_or_zero()
  expect last_row[4].up.normalize_or_zero().dot(flap) < 0.7
}

test "a piece that widens may end with a decrease that reaches around to its own row" {
  patches = patches_of("co 3, turn, k2, turn, k2, co 1, next, k2tog")
  expect patches.all(patch => patch.center.is_finite())
}
