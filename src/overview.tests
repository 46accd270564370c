import ./fabric { LoopId }
import ./samples { flat_heel, heel, small_sock, small_wrapped_heel }
import ./screening
import ./teacher
import ./viewer { Seen, film_of, long_after, panel, shapes, words }

test "each view gains a stitch with every step, and has a needle through just the live ones" {
  film = film_of("co 3, turn, p2tog, bo")
  for (time, stitches, live) in [(0, 0, 0), (7000, 3, 3), (18_400, 4, 2), (long_after, 5, 1)] {
    seen = shapes(film, "fabric", time)
    expect seen.count(shape => shape.starts_with("path.far")) == 2 * stitches
    expect seen.count(shape => shape.starts_with("path.rod")) == 2 * live
  }
}

test "the legend has just the colors that are used" {
  expect words(film_of("co 2, turn, ssk"), "fabric", 0).ends_with("|back and forth|decreases")
}

// The stitches at the end of a lesson, from back to front, as you hold it and from the side.
fn views(source: Str) -> [List<Seen>; 2] {
  frame = panel(film_of(source), "fabric").at(F64(long_after))
  stitches = frame.filter(seen => seen.class.starts_with("far "))
  [stitches[..stitches.size / 2], stitches[stitches.size / 2..]]
}

// A V is drawn with more curves than a bump.
fn Seen.is_smooth(self) -> Bool { @outline.size > 15 }

test "a cuff that's joined after a flat row has its smooth side outward" {
  for view in views("co 24, turn, (k24, next) x9") {
    rounds = view.filter(stitch => stitch.class.contains(" round "))
    expect rounds.last_items(40).all(stitch => stitch.is_smooth())
    expect rounds.first_items(40).all(stitch => not stitch.is_smooth())
  }
}

test "however a knitted tube is begun, it's smooth outside, and the yarn is at its near wall" {
  set_time_limit(120s)
  size = each(12, 32)
  flat_rows = ", turn, k to end".repeat(each(0, 1, 2, 3, 8))
  short_row = each("", ", turn, k3, turn, k3")
  source = "co {size}{flat_rows}{short_row}, (next, k to end) x8, next, k2tog"
  [held, side] = views(source)
  for view in [held, side] {
    rounds = view.filter(stitch => stitch.class.contains(" round "))
    expect rounds.last_items(size).all(stitch => stitch.is_smooth())
  }

  // The decrease begins a round, and it only gets this much light if it faces the viewer.
  expect held.any(stitch => stitch.class is "far decrease light3" | "far decrease light4")
}

test "the first view faces the heel, and its knitted side, however the cuff is begun" {
  set_time_limit(120s)
  cuff = each("co 32, turn", "co 32, turn, p32, turn") + ", k8, spare, k8, spare, k16"
  source = heel.replace("co 8, spare, co 8, spare, co 16", cuff)

  // The flap has 256 stitches, and any that face away get no light.
  lit = views(source)[0].count(
    stitch => stitch.class.contains(" flat ")
      and not stitch.class.ends_with("light0")
      and stitch.is_smooth()
  )
  expect lit >= 200
}

test "the first view faces a heel that comes before the join" {
  source = "{flat_heel}co 14, spare, co 5, next, (k to end, next) x16"
  turned = views(source)[0].filter(stitch => stitch.class.contains(" short "))
  expect turned.count(stitch => stitch.class.ends_with("light0")) < turned.size / 4
}

test "the slit beside a wrap is filled in once it's closed, but a plain turn's is left open" {
  (turn, closing, slits) = each(("w&t", "kw", 1), ("w&t", "k1", 1), ("turn", "k1", 0))
  open = "co 4, turn, k4, turn, p3, {turn}, k3, turn, p3"
  expect not shapes(film_of(open), "fabric", long_after).any(shape => shape.contains("bridge"))

  // In each view, it has a corner at each of the six stitches around the slit.
  frame = panel(film_of("{open}, {closing}"), "fabric").at(F64(long_after))
  centers =
    frame.filter(seen => seen.class.starts_with("far ")).map(seen => (seen.place.x, seen.place.y))
  bridges = frame.filter(seen => seen.class.starts_with("bridge short "))
  expect bridges.size == 2 * slits
  for bridge in bridges {
    expect bridge.outline.size == 12
    expect bridge.outline.chunks(2).all(corner => centers.has((corner[0], corner[1])))
  }
}

// A loop is known by the pieces of needle that appeared with its latest stitch, one in each view.
fn expect_the_models_fabric(source: Str) {
  shown = screening.of(source)
  fabric = panel(shown.film, "fabric")
  var known = Set<Int>(), rods_of = Map<LoopId, List<Int>>(), stitch_count = 0
  for (at, time) in shown.pauses() {
    moment = shown.model.moments[at]
    frame = fabric.at(time)
    rods = frame.filter(seen => seen.class.starts_with("rod "))
    stitches = frame.filter(seen => seen.class.starts_with("far "))
    new_rods = rods.filter(rod => not known.has(rod.serial))
    new_stitches = stitches.filter(stitch => not known.has(stitch.serial))
    for seen in frame { known.add(seen.serial) }

    if moment.loop_id is some(id) and time < F64(long_after) {
      stitch_count += 1
      rods_of[id] = new_rods.map(rod => rod.serial)
      expect new_stitches.size == 2
      expect new_rods.size == if moment.maneuver == :bind_off { 0 } else { 2 }

      // A slipped loop is drawn longer, and so has another middle.
      if moment.maneuver is not :slip | :bind_off {
        expect new_rods.map(rod => rod.place) == new_stitches.map(stitch => stitch.place)
      }
    }

    expect stitches.size == 2 * stitch_count
    var expected = List<(Int, Text)>()
    for needle in moment.needles {
      for id in needle.loops {
        for serial in rods_of[id] { expected.push((serial, "rod needle{needle.id % 6}")) }
      }
    }

    expect rods.map(rod => (rod.serial, rod.class)).sorted() == expected.sorted()
  }
}

test "after every step of a sock, each live loop has its own needle through it" {
  expect_the_models_fabric(small_sock)
}

test "after every step of any lesson, each live loop has its own needle through it" (seed: u64) {
  set_time_limit(120s)
  expect_the_models_fabric(teacher.directions(seed, 30))
}

// The ring sets off toward a quick stitch early, so it depends on the pace.
fn without_ring(frame: [Seen]) -> List<Seen> { frame.filter(seen => seen.class != "pointer") }

fn expect_the_whole_films_fabric(source: Str, from_line: Int) {
  (whole, later) = (screening.of(source), screening.of(source, from_line))
  (expected, fabric) = (panel(whole.film, "fabric"), panel(later.film, "fabric"))
  for (at, time) in later.pauses() {
    expect without_ring(fabric.looks_at(time))
      == without_ring(expected.looks_at(F64(whole.beats[at].end()) - 0.01))
  }
}

test "from any line of a heel, the fabric is what the whole picture has after the same step" {
  set_time_limit(120s)
  source = each(small_sock, small_wrapped_heel)
  expect_the_whole_films_fabric(source, each(2..=source.lines().size))
}

test "from a later line of any lesson, the fabric is what the whole picture has after the same step" (
  seed: u64,
) {
  set_time_limit(120s)
  source = teacher.directions(seed, 30)
  expect_the_whole_films_fabric(source, screening.later_line(source, seed))
}

test "a frilled cuff doesn't hide a sock's heel turn" {
  set_time_limit(120s)
  frill = "co 16, spare, co 16, spare, co 32, next, (k to end, next) x9, (k2tog to end, next) x3"
  frilled = heel.replace("co 8, spare, co 8, spare, co 16, next", frill)
  expect heel_turn_in_view(frilled) == heel_turn_in_view(heel)
}

// How the short rows are lit in each view, which says which way each of their stitches faces.
fn heel_turn_in_view(source: Str) -> List<List<Text>> {
  views(source)
    .map(view => view.map(stitch => stitch.class).filter(class => class.contains(" short ")))
}

test "a frill that's all on one side doesn't tip the view of the sock" {
  set_time_limit(120s)
  frill = "co 48, (next, k to end) x9, next, k2tog x8, spare, k2tog x8, spare, k16, next"
  frilled = heel.replace("co 8, spare, co 8, spare, co 16, next", frill)
  expect heel_turn_in_view(frilled) == heel_turn_in_view(heel)
}
