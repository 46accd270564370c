import ./lesson
import ./notation

// The tints of the loops that each line made.
fn tints(source: Str) -> List<List<Tint>> {
  pattern = notation.parse(source)
  played = lesson.play(pattern)
  looks = of_loops(played)
  var by_line = pattern.rows.map(_ => List<Tint>())
  for step in played.steps {
    if step.loop_id is some(id) { by_line[step.cue.row].push_unique(looks[id].tint) }
  }

  by_line
}

test "a flat piece on three needles isn't in the round" {
  expect tints("co 2, spare, co 2, spare, co 2, turn, (p2, next) x2, p2, turn") == [[Tint.flat]]
}

test "a row has one tint from turn to turn, however many needles it crosses" {
  crossings = each(0..4)
  cast_on = "co 3" + ", spare, co 3".repeat(crossings)
  across = "k to end, next, ".repeat(crossings)
  rows = "{across}k3, turn\n{across}k1, turn\n{across}k to end, turn\n{across}k3"

  // The last row is the one that closes the short rows' gap.
  expect tints("{cast_on}, turn\n{rows}")[..4]
    == [[Tint.flat], [Tint.flat], [Tint.short], [Tint.short]]
  expect not tints("{cast_on}, turn\n{rows}")[4].has(:round)

  // In a sock, the flap's first and last rows are also parts of rounds.
  sock = tints("{cast_on}, spare, co 3, next\n{across}k3, turn\n{rows}, turn\n{across}k3, next\nk3")
  expect sock[0] == [Tint.round] and sock[sock.size - 1] == [Tint.round]
  expect sock[2..5] == [[Tint.flat], [Tint.short], [Tint.short]]
}

test "a flat heel's rows are short from its first wrap until its last is worked" {
  last = each("pw", "p1")
  rows = "k4, turn\nk3, w&t\np2, w&t\nk to wrap, kw, turn\np to wrap, {last}, turn\nk4, turn"
  expect tints("co 4, turn\n{rows}").map(row => row.map(tint => tint.name).join("+")).join(" ")
    == "flat flat short short short short flat"
}

test "in a sock, a row is short even if its wrap is on the next needle, but a round isn't" {
  rows = "k3, next, w&t\nnext, p3, next, w&t\nnext, k3, next\nkw, k1, kw, next\nk3"
  expect tints("co 3, spare, co 3, next\n{rows}")
      .map(row => row.map(tint => tint.name).join("+"))
      .join(" ")
    == "round short short short round round"
}
