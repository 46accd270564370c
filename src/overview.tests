import ./viewer { film_of, long_after, shapes, words }

test "each view gains a stitch with every step, and has a needle through just the live ones" {
  film = film_of("co 3, turn, p2tog, bo")
  for (time, stitches, live) in [(0, 0, 0), (7000, 3, 3), (18_400, 4, 2), (long_after, 5, 1)] {
    seen = shapes(film, "fabric", time)
    expect seen.count(shape => shape.starts_with("path.far")) == 2 * stitches
    expect seen.count(shape => shape.starts_with("path.rod")) == 2 * live
  }
}

test "the legend has just the colors that are used" {
  expect words(film_of("co 2, turn, ssk"), "fabric", 0).ends_with("|back and forth|decreases")
}
