import math { tau }
import ./lesson { Lesson }
import ./measures { expect_open_rounds, middle, patches_of, roundness }
import ./samples { heel, lesson_of, wrapped_heel }
import ./surface { row_height }

test "a swatch curls gently away from its right side, and its columns stay straight" {
  patches = patches_of("co 8, turn\nrepeat 4\np8, turn, k8, turn\nend")
  center = middle(patches)
  expect patches.all(
    patch => patch.up.normalize_or_zero().dot(patches[0].up.normalize_or_zero()) > 0.95
  )
  expect patches.all(patch => 0.0 < (patch.center - center).dot(patch.normal()) < 2.0)
}

test "rounds make a tube with its right side out" {
  patches = patches_of("co 12, spare, co 12, next\n(k12, next) x16")
  center = middle(patches)
  for patch in patches {
    expect 3.0 < (patch.center - center).dot(patch.normal()) < 5.0
  }
}

test "a cuff that's joined after its first row is still a tube" {
  patches = patches_of("co 24, turn\n(k24, next) x9")
  center = middle(patches)
  for patch in patches {
    expect 3.0 < (patch.center - center).dot(patch.normal()) < 5.0
  }
}

test "the example's heel turns a corner, so that its foot points away from its leg" {
  patches = patches_of(heel.cut_text("repeat 3\n  Toe").0)
  leg = middle(patches[256..288]) - middle(patches[..32])
  foot = middle(patches.last_items(32)) - middle(patches.last_items(128)[..32])
  angle = leg.normalize_or_zero().dot(foot.normalize_or_zero()).acos().to_degrees()
  expect 50.0 < angle < 100.0
}

// Each wrap's row ends with the stitch before it, and the wrapped loop was made in an earlier row.
fn widest_wrap(played: Lesson, patches: [Patch]) -> F64 {
  var stitches = List<Size>(), widest = 0.0, wraps = 0
  for step in played.steps {
    if step.loop_id is some(id) { stitches.push(id) }
    if step.maneuver != :wrap_turn { continue }
    wrapped = stitches.find(played.knitter.fabric.wraps[wraps]) else panic("it was made")
    widest = max(widest, (patches[stitches.size - 1].center - patches[wrapped].center).length())
    wraps += 1
  }

  widest
}

test "a wrapped heel is a cup that's held shut, whether its wraps are lifted or left" {
  set_time_limit(120s)
  sock = wrapped_heel.cut_text("repeat 3\n  Toe").0
  source = each("{sock}", sock.replace("kw", "k1").replace("pw", "p1"))
  patches = patches_of(source)

  // A wrap is 1.2 long before it's stretched. With nothing to hold them, the ends gape to 2.4.
  expect widest_wrap(lesson_of(source), patches) < 1.5

  // With no flap or gusset, the foot turns less sharply than the other example's.
  ankle = middle(patches[384..416])
  leg = ankle - middle(patches[..32])
  foot = middle(patches.last_items(32)) - middle(patches.last_items(256)[..32])
  expect 30.0 < leg.normalize_or_zero().dot(foot.normalize_or_zero()).acos().to_degrees() < 100.0

  // The heel's 200 stitches all face away from its inside.
  heel_rows = patches[432..632]
  inside = (middle(heel_rows) + ankle) * 0.5
  expect heel_rows.all(patch => (patch.center - inside).dot(patch.normal()) > 0.0)
}

test "however a tube is begun, each of its rounds is open and has its right side out" {
  set_time_limit(120s)
  size = each(16, 32)
  flat_rows = each(0, 1, 2, 7, 8)
  added = each(0, size / 2)
  source = "co {size - added}"
    + ", turn, k to end".repeat(flat_rows)
    + (if added > 0 { ", co {added}" } else { "" })
    + ", (next, k to end) x16"
  expect_open_rounds(patches_of(source).last_items(12 * size), size)
}

// Each round is open, with every stitch upright, and rises no more than a spiral has to.
fn expect_a_level_ring(source: Str, size: Int) {
  patches = patches_of(source)
  up = growth(patches[..size])
  expect patches.all(patch => patch.up.normalize_or_zero().dot(up) > 0.7)

  for round in patches[..patches.size / size * size].chunks(size) {
    expect_a_level_round(round, up)
  }
}

fn expect_a_level_round(round: [Patch], up: Point) {
  // A row's last knot faces the way that its one link does, which passes nearer to the middle.
  (least, most) = roundness(round)
  expect 0.7 * (tau / F64(2 * round.size)).cos() < least and most < 1.4
  heights = round.map(patch => patch.center.dot(up)).sorted_by(height => height)
  expect heights[round.size - 1] - heights[0] < 2.0 * row_height
}

fn growth(cast_on: [Patch]) -> Point {
  var total = Vec3<F64>.zero()
  for patch in cast_on { total = total + patch.up }
  total.normalize_or_zero()
}

test "a short, wide cuff is an open, level ring" {
  expect_a_level_ring("co 16, spare, co 16, spare, co 32, next, [(k2, p2) to end, next] x6", 64)
}

type Around = Int where 4 <= it <= 80
type FlatRows = Int where 0 <= it <= 2

table Texture | stitches: Str {
  plain       | "k1"
  purled      | "p1"
  ribbed      | "k1, p1"
  slipped     | "sl1, k1"
}

// The last round may be unfinished.
test "any cuff of one to three rounds is an open, level ring" (
  size: Around,
  flat_rows: FlatRows,
  texture: Texture,
  more: u8,
) {
  set_time_limit(120s)
  words = texture.stitches.split_text(", ").list()
  var source = "co {size}" + ", turn, k to end".repeat(flat_rows)
  for at in 0..size + Int(more) % (2 * size + 1) {
    if at % size == 0 { source.add(", next") }
    source.add(", {words[at % size % words.size]}")
  }

  expect_a_level_ring(source, size)
}

test "the widest cuffs are level rings too" {
  set_time_limit(120s)
  start = each("co 80", "co 20, spare, co 20, spare, co 40, turn, k40, gather, k20, gather, k20")
  expect_a_level_ring("{start}, (next, k to end) x{each(1..=3)}", 80)
}

test "a short cuff stays level if it loses or gains stitches, or is bound off" {
  set_time_limit(120s)
  (cast_on, rows, size) = each(
    (80, "next, (k2, k2tog) to end, (next, k to end) x2", 60),
    (64, "turn, (k14, k2tog) to end, (next, k to end) x3", 60),
    (60, "turn, k60, co 20, (next, k to end) x2", 80),
    (80, "(next, k80) x3, next, bo 80", 80),
    (35, "turn, k35, (next, (sl1, k1) to last 1, sl1) x3", 35),
  )

  patches = patches_of("co {cast_on}, {rows}")
  expect_a_level_round(patches.last_items(size), growth(patches[..cast_on]))
}
