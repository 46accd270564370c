import ./fabric { LoopId }
import ./model { Model }
import ./samples { small_sock, small_wrapped_heel }
import ./screening
import ./teacher
import ./viewer { Place, Seen, film_of, long_after, panel, rounded, shapes, words, words_in }

// What's in each hand at the end, from the tips outward for old loops and then in the order made.
fn hands(source: Str) -> Text {
  shapes(film_of(source), "hands", long_after).filter(shape => shape != "path.").join(" ")
}

test "a purl is a bump from the side that it's worked on, and a V from the other" {
  expect hands("co 1, turn, p1") == "left-needle. right-needle. loop.flat knot.flat purl.flat"
  expect hands("co 1, turn, p1, turn") == "left-needle. loop.flat knot.flat knit.flat right-needle."
  expect words(film_of("co 1, turn"), "hands", long_after) == "B|A|Wrong side facing you"
}

test "the right side is the one that faces you at the join, from the first step on" {
  film = film_of("co 24, turn, (k24, next) x9")
  expect words(film, "hands", 0).contains("Wrong side facing you")
  expect words(film, "hands", long_after).contains("Right side facing you")
}

test "a decrease hangs from two loops" {
  expect hands("co 2, next, k2tog").ends_with("loop.decrease knot.round knit.round knit.round")
}

test "a short row's gap is marked until a stitch closes it" {
  short_row = "co 3, next, k2, turn"
  expect hands(short_row).contains("loop.short") and hands(short_row).contains("gap.")
  expect hands(short_row + ", p2, turn, k1").contains("gap.")
  expect not hands(short_row + ", p2, turn, k1, ssk").contains("gap.")
}

test "a picked-up loop hangs from the side of the flap, and the left needle is out of the way" {
  expect hands("co 1, turn, p1, pu 1").ends_with("loop.picked" + " sideways.flat".repeat(4))
  expect not hands("co 1, turn, p1, pu 1").contains("left-needle")
}

test "a wrap is a collar until it's lifted away, or left as a bar" {
  (rest, collars, bars) = each(
    ("turn", 1, 0),
    ("turn, w&t, turn", 2, 0),
    ("turn, w&t, turn, sl1", 2, 0),
    ("turn, w&t, turn, kw", 0, 0),
    ("turn, k1", 0, 1),
    ("turn, bo", 0, 1),
    ("turn, w&t, turn, k1, turn, p1", 0, 2),
  )

  seen = hands("co 1, turn, w&t, {rest}")
  expect (seen.count("collar."), seen.count("bar.")) == (collars, bars)
}

test "a bound-off loop isn't on the needle" {
  expect hands("co 1, next, bo") == "left-needle. right-needle. chain.round knot.round knit.round"
}

test "a slow stitch has its old and new loops on screen together, but a slip makes no new one" {
  for (source, halfway) in [("co 1, next, k1", 2), ("co 1, next, sl1", 1)] {
    film = film_of(source)
    counts = [12_000, 15_000, 18_000].map(
      time => shapes(film, "hands", time).count(shape => shape.starts_with("loop."))
    )
    expect counts == [1, halfway, 1]
  }
}

// A live loop or a bound-off chain, with the stitches below it from the top down. `along` is its
// distance from the needle's tip, where loops are 46 apart. `bars` has the row that each bar is in.
data Column { along: Int, head: Text, below: List<Text>, collars: Int, bars: List<Int> }

// What's on one needle, as far as the edge of the panel.
data Hand { columns: List<Column>, gaps: List<Int> }

const farthest = 6 * 46

// How far below a loop each of these shapes is. Rows are 32 apart, and a collar is under 8 thick.
fn depths(parts: [Seen], name: Str, head: Place) -> List<Int> {
  parts.filter(part => part.name == name).map(part => rounded(part.place.seen_from(head).1))
}

// Finds what lies on a needle's shaft. `outward` is the direction that leads away from its tip.
fn hand_in(frame: [Seen], needle: Place, outward: F64) -> Hand {
  var columns = List<Column>(), gaps = Set<Int>()
  for seen in frame {
    (x, y) = seen.place.seen_from(needle)
    along = rounded(x * outward)
    if rounded(y) != 0 or not (0 < along <= farthest) { continue }
    if seen.name == "gap" { gaps.add(along) }
    if seen.name is not "loop" | "chain" { continue }
    parts = frame.filter(part => part.place.seen_from(seen.place).0.abs() < 20.0)
    below = parts.filter(cell => cell.name is "knit" | "purl" | "knot" | "sideways")
    columns.push(Column {
      along,
      head: seen.name,
      below: below.reversed().map(cell => cell.name),
      collars: Set.of(depths(parts, "collar", seen.place).map(depth => depth / 8)).size,
      bars: depths(parts, "bar", seen.place).map(depth => (depth - 32) / 32).sorted(),
    })
  }

  Hand { columns: columns.sorted_by(column => column.along), gaps: gaps.keys().sorted() }
}

// How a loop's stitch, and those under it, look from one side.
fn Model.stitches_under(self, id: LoopId, is_right_side: Bool) -> List<Text> {
  made = @made[id]
  if made.maneuver == :cast_on { return ["knot"] }
  if made.maneuver == :pick_up { return List.filled(4, "sideways") }
  is_bump =
    (made.maneuver is :purl | :purl_wrap | :p2tog | :ssp) == (made.is_right_side == is_right_side)
  made.through.map(_ => Text(if is_bump { "purl" } else { "knit" }))
    + @stitches_under(made.through[made.through.size - 1], is_right_side)
}

// The row of each wrap that was left under a loop, in the four rows that show. A loop takes up one
// more row for each time that it was slipped.
fn Model.bars_under(self, id: LoopId, row: Int) -> List<Int> {
  made = @made[id]
  if row >= 4 or made.maneuver is :cast_on | :pick_up { return [] }
  under = made.through[made.through.size - 1]
  @wraps.filter(wrap => wrap.into == id and not @is_lifted(wrap)).map(_ => row)
    + @bars_under(under, row + @moments.count(moment => moment.loop_id == under))
}

// The loops on the right needle from its tip, and among them the chains bound off since a move.
fn Model.right_of(self, at: Int) -> List<LoopId> {
  worked = @moments[..at + 1].split_where(moment => moment.loop_id is none).last() else []
  recent = worked.filter_map(moment => moment.loop_id)
  held = @moments[at].needles[@moments[at].needles.size - 1].loops
  (held.filter(id => not recent.has(id)) + recent).reversed()
}

// `ids` are in order from the tip.
fn Model.expect_hand(self, at: Int, seen: Hand, ids: [LoopId], is_left: Bool) {
  moment = @moments[at]
  var columns = List<Column>(), gaps = Set<Int>()
  for slot, id in ids.first_items(6) {
    along = 46 * (slot + 1)

    // Only the top few rows fit, so any start of the whole column will do.
    depth = max(seen.columns.get(slot)?.below.size else 0, 1)
    columns.push(Column {
      along,
      head: if @made[id].maneuver == :bind_off { "chain" } else { "loop" },
      below: @stitches_under(id, moment.is_right_side).first_items(depth),
      collars: moment.waiting.count(wrapped => wrapped == id),
      bars: @bars_under(id, 0),
    })

    for gap in moment.gaps.filter(gap => gap.beside == id) {
      gaps.add(if gap.comes_first == is_left { along - 23 } else { along + 23 })
    }
  }

  expect seen == Hand { columns, gaps: gaps.keys().filter(along => along < farthest).sorted() }
}

// The needles cross in the middle of the panel, each 10 degrees below the level.
fn needle_place(degrees: F64) -> Place {
  (sin, cos) = (degrees.to_radians().sin(), degrees.to_radians().cos())
  Place { a: cos, b: sin, c: -sin, d: cos, x: 290.0, y: 160.0 }
}

fn expect_the_models_hands(source: Str, from_line: Int = 1) {
  shown = screening.of(source, from_line)
  hands = panel(shown.film, "hands")
  (left, right) = (needle_place(-10.0), needle_place(10.0))
  for (at, time) in shown.pauses() {
    frame = hands.at(time).filter(seen => seen.opacity > 0.01)
    moment = shown.model.moments[at]
    held = [moment.needles[0], moment.needles[moment.needles.size - 1]]
    shown.model.expect_hand(at, hand_in(frame, left, -1.0), held[0].loops, true)
    shown.model.expect_hand(at, hand_in(frame, right, 1.0), shown.model.right_of(at), false)

    // No loop is anywhere else.
    for seen in frame.filter(seen => seen.name == "loop") {
      (on_left, on_right) = (seen.place.seen_from(left), seen.place.seen_from(right))
      expect (rounded(on_left.1) == 0 and on_left.0 < -1.0)
        or (rounded(on_right.1) == 0 and on_right.0 > 1.0)
    }

    // A flap's edge takes the empty left needle's place until the next move. At the opening, the
    // first step to be played has just begun.
    opens_picking_up = time == 0.0 and shown.model.moments.get(at + 1)?.maneuver == :pick_up
    is_picking_up = opens_picking_up
      or shown.model.moments[..at + 1].last_where(
        earlier => earlier.maneuver == :pick_up or earlier.loop_id is none
      )?.maneuver == :pick_up
    var needles = [("right-needle", held[1].id, right)] + List<(Str, Size, Place)>()
    if not is_picking_up { needles.insert(0, ("left-needle", held[0].id, left)) }
    drawn = frame.filter(seen => seen.name.ends_with("-needle"))
    expect drawn.size == needles.size
    for index, (name, id, place) in needles {
      expect (drawn[index].name, drawn[index].color) == (name, "needle{id % 6}")
      expect drawn[index].place.is_near(place)
    }

    letters = needles.map(needle => needle_name(needle.1)).join("|")
    expect words_in(frame)
      .starts_with("{letters}|{if moment.is_right_side { "Right" } else { "Wrong" }} side")
  }
}

fn Place.is_near(self, other: Place) -> Bool {
  [@a - other.a, @b - other.b, @c - other.c, @d - other.d, @x - other.x, @y - other.y].all(
    difference => difference.abs() < 0.01
  )
}

test "after every step of a sock, each hand has the model's loops and gaps, in order" {
  expect_the_models_hands(small_sock)
}

test "after every step of a wrapped heel, each hand has the model's collars and bars" {
  expect_the_models_hands(small_wrapped_heel)
}

test "after every step of any lesson, each hand has the model's loops and gaps, in order" (
  seed: u64,
) {
  set_time_limit(120s)
  expect_the_models_hands(teacher.directions(seed, 30))
}

test "from any line of a heel, each hand opens as the model left it, and goes on as it does" {
  set_time_limit(120s)
  source = each(small_sock, small_wrapped_heel)
  expect_the_models_hands(source, each(2..=source.lines().size))
}

test "from a later line of any lesson, each hand opens as the model left it" (seed: u64) {
  set_time_limit(120s)
  source = teacher.directions(seed, 30)
  expect_the_models_hands(source, screening.later_line(source, seed))
}

test "only working across from one edge to the other joins a round, and only the first time" {
  (source, side) = each(
    ("co 2, spare, co 2, turn, k2, next, k2", "Wrong"),
    ("co 4, turn, k4, next, turn, next, p4", "Right"),
    ("co 4, turn, bo 2, k2, next, k1", "Right"),
    ("co 4, turn, k4, next, k4, turn, p4, next, p4", "Wrong"),
    ("co 2, spare, co 2, turn, k2, turn, p2, next, p2, turn, (k2, next) x6", "Wrong"),
    ("co 2, spare, co 2, turn, k2, next, k1, turn, p1, turn, k1, spare, k1, next, k1", "Right"),
  )

  expect words(film_of(source), "hands", long_after).contains("{side} side facing you")
  expect_the_models_hands(source)
}

test "a gap that a round comes to from behind is marked on the far side of its loop" {
  expect_the_models_hands("co 5, next, k4, turn, p2, turn, k to end, next, k1, turn")
}
