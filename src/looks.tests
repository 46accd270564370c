import ./lesson
import ./notation

// The tints of the loops that each line made.
fn tints(source: Str) -> List<List<Tint>> {
  pattern = notation.parse(source)
  played = lesson.play(pattern)
  looks = of_loops(played)
  var by_line = pattern.rows.map(_ => List<Tint>())
  for step in played.steps {
    if step.loop_id is some(id) { by_line[step.cue.row].push_unique(looks[id].tint) }
  }

  by_line
}

test "a flat piece on three needles isn't in the round" {
  expect tints("co 2, spare, co 2, spare, co 2, turn, (p2, next) x2, p2, turn") == [[Tint.flat]]
}
