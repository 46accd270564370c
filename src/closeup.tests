import ./viewer { film_of, long_after, shapes, words }

// What's in each hand at the end, from the tips outward for old loops and then in the order made.
fn hands(source: Str) -> Text {
  shapes(film_of(source), "hands", long_after).filter(shape => shape != "path.").join(" ")
}

test "a purl is a bump from the side that it's worked on, and a V from the other" {
  expect hands("co 1, turn, p1") == "left-needle. right-needle. loop.flat knot.flat purl.flat"
  expect hands("co 1, turn, p1, turn") == "left-needle. loop.flat knot.flat knit.flat right-needle."
  expect words(film_of("co 1, turn"), "hands", long_after) == "B|A|Wrong side facing you"
}

test "a decrease hangs from two loops" {
  expect hands("co 2, next, k2tog").ends_with("loop.decrease knot.round knit.round knit.round")
}

test "a short row's gap is marked until a stitch closes it" {
  short_row = "co 3, next, k2, turn"
  expect hands(short_row).contains("loop.short") and hands(short_row).contains("gap.")
  expect hands(short_row + ", p2, turn, k1").contains("gap.")
  expect not hands(short_row + ", p2, turn, k1, ssk").contains("gap.")
}

test "a picked-up loop hangs from the side of the flap, and the left needle is out of the way" {
  expect hands("co 1, turn, p1, pu 1").ends_with("loop.picked" + " sideways.flat".repeat(4))
  expect not hands("co 1, turn, p1, pu 1").contains("left-needle")
}

test "a bound-off loop isn't on the needle" {
  expect hands("co 1, next, bo") == "left-needle. right-needle. chain.round knot.round knit.round"
}

test "a slow stitch has its old and new loops on screen together, but a slip makes no new one" {
  for (source, halfway) in [("co 1, next, k1", 2), ("co 1, next, sl1", 1)] {
    film = film_of(source)
    counts = [12_000, 15_000, 18_000].map(
      time => shapes(film, "hands", time).count(shape => shape.starts_with("loop."))
    )
    expect counts == [1, halfway, 1]
  }
}
