// The fabric as a net of knots, one for each stitch. A slipped stitch gets a knot of its own, so
// that every row is complete.
import ./fabric { LoopId }
import ./lesson { Lesson }
import ./maneuvers { Maneuver }

pub data Knot {
  step: Size,
  loop_id: LoopId,
  maneuver: Maneuver,
  is_right_side: Bool,
  below: List<Size>,  // The knots of the loops that this one was pulled through or slipped from.
  beside: Size?,  // The knot that came just before this one in its row.
  round_from: Size?,  // The knot below, if the yarn has come around to it with no turn.
  wrapped: Size? = none,  // The knot that was wrapped, if this one's row ended here with `w&t`.
}

// The knots are in the order that they were worked, and only refer to earlier ones.
pub fn of_lesson(lesson: Lesson) -> List<Knot> {
  fabric = lesson.knitter.fabric
  var knots = List<Knot>(), beside: Size? = none, row_start = 0
  var latest: List<Size> = List.filled(fabric.loops.size, 0)  // Each loop's newest knot so far.
  for scene in lesson.scenes {
    is_right_side = scene.is_right_side(lesson.join)
    for at in scene.first_step..scene.end() {
      step = lesson.steps[at]
      maneuver = step.maneuver
      if step.wrapped is some(id) and beside is some(row_end) {
        knots[row_end].wrapped = latest[id]
      }

      if maneuver.is_turn() { (beside, row_start) = (none, knots.size) }

      loop_id = step.loop_id else continue
      below = step.entered(fabric).map(id => latest[id])
      parent = if maneuver == :pick_up { none } else { below.min() }
      round_from = if parent is some(knot) and knot >= row_start { knot } else { none }
      latest[loop_id] = knots.size
      knots.push(Knot { step: at, loop_id, maneuver, is_right_side, below, beside, round_from })
      beside = knots.size - 1
    }
  }

  knots
}

// The knots of one row or one round. `gained` is how many more it has than it was worked into.
pub data Course { from: Size, until: Size, gained: Int }

pub fn Course.new(knots: [Knot], from: Size, until: Size) -> Course {
  Course { from, until, gained: knots[from..until].sum(knot => 1 - knot.below.size) }
}

pub fn Course.size(self) -> Int { @until - @from }

// How many earlier knots it was worked into.
pub fn Course.worked(self) -> Int { @size() - @gained }

pub fn Course.has(self, at: Size) -> Bool { @from <= at < @until }

pub fn Course.of(self, knots: [Knot]) -> [Knot] { knots[@from..@until] }

// A round ends where the yarn comes back to it, wherever the directions take it to end.
pub fn courses(knots: [Knot]) -> List<Course> {
  var found = List<Course>(), from = 0
  for until in 1..=knots.size {
    goes_on = knots.get(until) is some(next)
      and next.beside is not none
      and (next.round_from is not some(below) or below < from)
    if goes_on { continue }
    found.push(Course(knots, from, until))
    from = until
  }

  found
}

// The first knots that the yarn went all the way around. There are none if the fabric is flat, but
// some flat rows may come before them.
pub fn first_round(knots: [Knot]) -> Course? {
  for until, knot in knots {
    if knot.round_from is some(from) { return Course(knots, from, until) }
  }

  none
}
