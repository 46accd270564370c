// Checks whole lessons against the model.
import ./fabric { Fate }
import ./lesson
import ./model { Model, Needle }
import ./notation
import ./pacing
import ./teacher
import ./viewer { film_of, shapes, words }

fn expect_to_match_the_model(source: Str) {
  pattern = notation.parse(source)
  played = lesson.play(pattern)
  expected = model.of(pattern)

  expect played.stop == expected.stop
  expect played.steps.map(step => (step.maneuver, step.cue, step.loop_id))
    == expected.moments.map(moment => (moment.maneuver, moment.cue, moment.loop_id))

  knitter = played.knitter
  needles = knitter.fabric.needles
  ring = ([knitter.left] + knitter.resting).map(id => Needle { id, loops: needles[id].reversed() })
    + [Needle { id: knitter.right, loops: needles[knitter.right] }]
  expect ring == expected.ring
  expect knitter.fabric.loops.map(made => (made.through.reversed(), made.fate))
    == List.filled_by(expected.made.size, id => (expected.made[id].through, expected.fate(id)))
}

// Each loop has just one fate.
fn Model.fate(self, id: Int) -> Fate {
  var fates = List<Fate>()
  if @made[id].maneuver == :bind_off { fates.push(:bound_off) }
  for needle in @ring {
    if needle.loops.has(id) { fates.push(:on_needle(needle.id)) }
  }

  for later, made in @made {
    if made.through.has(id) { fates.push(:worked_into(later)) }
  }

  expect fates.size == 1
  fates[0]
}

test "a lesson matches the model, and stops only where the model does" (seed: u64) {
  set_time_limit(120s)
  expect_to_match_the_model(teacher.directions(seed, each(10, 80)))
}

test "after any step, the picture has the model's loops on the model's needles" (
  seed: u64,
  pause: u8,
) {
  set_time_limit(120s)
  source = teacher.directions(seed, 20)
  pattern = notation.parse(source)
  moments = model.of(pattern).moments
  at = Int(pause) % moments.size
  ring = moments[at].needles
  film = film_of(source)
  time = pacing.schedule(lesson.play(pattern).steps)[at].end() - 1

  var expected: List<Text> = [
    "{ring[0].loops.size} left hand",
    "{ring[ring.size - 1].loops.size} right hand",
  ]
  for needle in ring[1..ring.size - 1] { expected.push("{needle.loops.size} resting") }
  labels =
    words(film, "rack", time).split('|').filter(label => label.has(' ') and label != "0 spare")
  expect labels.map(label => "{label}").sorted() == expected.sorted()

  live = ring.sum(needle => needle.loops.size)
  expect shapes(film, "fabric", time).count(shape => shape.starts_with("path.rod")) == 2 * live
}
