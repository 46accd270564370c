// A lesson's film beside what the model says should be in it.
import ./lesson
import ./model { Model }
import ./notation { Pattern }
import ./pacing { Beat }
import ./viewer { film_of }

// There's a beat for each of the model's moments, and `first` is the first of them that's played.
pub data Screening { pattern: Pattern, film: Text, beats: List<Beat>, model: Model, first: Size }

pub fn of(source: Str, from_line: Int = 1) -> Screening {
  pattern = notation.parse(source)
  expected = model.of(pattern)
  first = expected.done_before(pattern, from_line)
  Screening {
    pattern,
    film: film_of(source, from_line),
    beats: pacing.schedule(lesson.play(pattern).steps, first),
    model: expected,
    first,
  }
}

// Pairs each played moment's position with the last instant of its beat, and the last one's with a
// time after the film has ended too. The last moment that's skipped is paired with the opening.
pub fn Screening.pauses(self) -> List<(Int, F64)> {
  var pauses = List<(Int, F64)>()
  if @first > 0 { pauses.push((@first - 1, 0.0)) }
  for at in @first..@beats.size { pauses.push((at, F64(@beats[at].end()) - 0.01)) }
  pauses + [(@beats.size - 1, F64(viewer.long_after))]
}

// A line after the first, which made-up directions always have.
pub fn later_line(source: Str, seed: u64) -> Int { 2 + Int(seed % u64(source.lines().size - 1)) }

// This has more loops on a needle than fit in the close-up, and a turned heel with both gussets.
pub const small_sock = """
  co 8, spare, co 3, next
  repeat 2
    (sl1, k1) to end, turn
    sl1, p to end, turn
  end
  sl1, k4, ssk, turn
  sl1, p2, p2tog, turn
  sl1, k to 1 before gap, ssk, turn
  sl1, p to 1 before gap, ssp, turn
  sl1, k to end, pu 3, next
  p1, k2, spare, pu 3, gather, k2, spare
  k to last 2, k2tog, turn, p1, k2, turn, k to end, next
  bo to end
  """

// This has wraps that are lifted, left, slipped and still waiting, by ones and twos, and one that's
// made on the next needle.
pub const wrapped_heel = """
  co 9, spare, co 3, next
  k to end, next, w&t
  next, p to last 1, w&t
  repeat 2
    k to last 2, w&t
    p to 1 before wrap, w&t
  end
  k to wrap, kw, w&t
  p to wrap, pw, w&t
  k to last 2, sl1, k1, turn
  p to wrap, p2tog, p to end, turn
  k to last 1, w&t
  """
