// A lesson's film beside what the model says should be in it.
import ./lesson
import ./model { Model }
import ./notation { Pattern }
import ./pacing { Beat }
import ./viewer { film_of }

// There's a beat for each of the model's moments, and `first` is the first of them that's played.
pub data Screening { pattern: Pattern, film: Text, beats: List<Beat>, model: Model, first: Size }

pub fn of(source: Str, from_line: Int = 1) -> Screening {
  pattern = notation.parse(source)
  expected = model.of(pattern)
  first = expected.done_before(pattern, from_line)
  Screening {
    pattern,
    film: film_of(source, from_line),
    beats: pacing.schedule(lesson.play(pattern).steps, first),
    model: expected,
    first,
  }
}

// Pairs each played moment's position with the last instant of its beat, and the last one's with a
// time after the film has ended too. The last moment that's skipped is paired with the opening.
pub fn Screening.pauses(self) -> List<(Int, F64)> {
  var pauses = List<(Int, F64)>()
  if @first > 0 { pauses.push((@first - 1, 0.0)) }
  for at in @first..@beats.size { pauses.push((at, F64(@beats[at].end()) - 0.01)) }
  pauses + [(@beats.size - 1, F64(viewer.long_after))]
}

// A line after the first, which made-up directions always have.
pub fn later_line(source: Str, seed: u64) -> Int { 2 + Int(seed % u64(source.lines().size - 1)) }
