import ./samples { small_wrapped_heel }
import ./screening
import ./teacher
import ./viewer { film_of, long_after, panel, words, words_in }

test "each new maneuver is explained for six seconds, beside its instruction" {
  film = film_of("co 2\nrepeat 2\n  Back: turn, p2\nend")
  for time in [0, 5999] {
    expect words(film, "commentary", time).starts_with("New: Cast on|1. ")
  }

  expect words(film, "commentary", 6000) == "You know these now|✓ Cast on"
  expect words(film, "commentary", 6240).starts_with("New: Turn|")
  expect words(film, "directions", 6240) == "Back: |turn|, p2|line 3, repeat 1 of 2"
  expect words(film, "commentary", 12240).starts_with("New: Purl|")
  expect words(film, "commentary", long_after)
    .ends_with("Loops made: 6|Worked into later stitches: 4|Still on the needles: 2|Bound off: 0")
}

test "a lesson that stops ends on that instruction, and says why" {
  film = film_of("co 2, turn\nk1, k2tog, p1")
  expect words(film, "directions", long_after) == "k1, |k2tog|, p1|line 2"
  expect words(film, "commentary", long_after)
    == "The lesson stops at line 2|k2tog needs 2 stitches, but only 1 remains"
  expect words(film_of("k1"), "directions", 0) == "k1|line 1"
}

test "a finished lesson counts its wraps, if it made any" {
  expect words(film_of(small_wrapped_heel), "commentary", long_after)
    .ends_with("|Bound off: 0|Wraps: 3 lifted, 4 left, 2 waiting")
  expect not words(film_of("co 1, turn, w&t, k1"), "commentary", long_after).contains("Wraps")
}

// The panel is 580 by 228, and a letter is about 8 by 15.
test "all eighteen maneuvers fit in the list of those known, and none is over another" {
  known = panel("<g id='known'>{recap(Maneuver.all)}</g>", "known").at(0.0)[1..].map(seen => seen)
  expect known.size == 18
  for at, one in known {
    right = one.place.x + 8.0 * F64(one.words.char_count())
    expect right < 580.0 and 55.0 < one.place.y < 220.0
    expect known[at + 1..].all(other => other.place.x > right or other.place.y > one.place.y + 15.0)
  }
}

test "a teacher's words can't become markup" {
  film = film_of("title: </title><b>\n<b> & co: co 1")
  expect not film.contains("<b>")
  expect words(film, "directions", 0) == "<b> & co: |co 1|line 2"
}

test "a long row is cut down to the part around the instruction" {
  row = words(film_of("co 1, ".repeat(50) + "k9" + ", co 1".repeat(50)), "directions", long_after)
  expect row.starts_with("…") and row.contains("|k9|") and row.size < 110
}

test "each step lights its own instruction, and a stop marks its own once they're all done" (
  seed: u64,
) {
  set_time_limit(120s)
  source = teacher.directions(seed, 20)
  shown = screening.of(source, each(1, screening.later_line(source, seed)))
  rows = panel(shown.film, "directions")
  for (at, time) in shown.pauses() {
    if time == 0.0 { continue }  // By the opening, the next step's instruction is lit.
    stop = if time < F64(long_after) { none } else { shown.model.stop }
    cue = stop?.cue else shown.model.moments[at].cue
    row = shown.pattern.rows[cue.row]
    frame = rows.at(time)
    [lit] = frame.filter(seen => seen.class is "current" | "failed")[..] else panic("one is lit")
    expect lit.class == if stop is none { "current" } else { "failed" }
    expect lit.words == shortened(row.text[cue.span.from..cue.span.to], row_width)

    pass = cue.pass.map(pass => ", repeat {pass.number} of {pass.of}") else ""
    expect words_in(frame).ends_with("|line {row.line}{pass}")
  }

  expect words(shown.film, "commentary", long_after).starts_with("The lesson stops")
    == (shown.model.stop is not none)
}
