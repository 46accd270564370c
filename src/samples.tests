// Directions that many tests play.
import ./lesson { Lesson }
import ./mesh { Knot }
import ./notation

pub fn lesson_of(source: Str) -> Lesson { lesson.play(notation.parse(source)) }

// The directions have to play to their end.
pub fn knots_of(source: Str) -> List<Knot> {
  played = lesson_of(source)
  expect played.stop is none
  mesh.of_lesson(played)
}

// Each example is named for its file.
pub const heel: Str = embed "../examples/heel.knit"
pub const flat_heel: Str = embed "../examples/flat-heel.knit"
pub const wrapped_heel: Str = embed "../examples/wrapped-heel.knit"

// This has more loops on a needle than fit in the close-up, and a turned heel with both gussets.
pub const small_sock = """
  co 8, spare, co 3, next
  repeat 2
    (sl1, k1) to end, turn
    sl1, p to end, turn
  end
  sl1, k4, ssk, turn
  sl1, p2, p2tog, turn
  sl1, k to 1 before gap, ssk, turn
  sl1, p to 1 before gap, ssp, turn
  sl1, k to end, pu 3, next
  p1, k2, spare, pu 3, gather, k2, spare
  k to last 2, k2tog, turn, p1, k2, turn, k to end, next
  bo to end
  """

// This has wraps that are lifted, left, slipped and still waiting, by ones and twos, and one that's
// made on the next needle.
pub const small_wrapped_heel = """
  co 9, spare, co 3, next
  k to end, next, w&t
  next, p to last 1, w&t
  repeat 2
    k to last 2, w&t
    p to 1 before wrap, w&t
  end
  k to wrap, kw, w&t
  p to wrap, pw, w&t
  k to last 2, sl1, k1, turn
  p to wrap, p2tog, p to end, turn
  k to last 1, w&t
  """
