// The fabric as a net of knots, one for each stitch. A slipped stitch gets a knot of its own, so
// that every row is complete.
import ./fabric { LoopId }
import ./lesson { Lesson }
import ./maneuvers { Maneuver }

pub data Knot {
  step: Size,
  loop_id: LoopId,
  maneuver: Maneuver,
  is_right_side: Bool,
  below: List<Size>,  // The knots of the loops that this one was pulled through or slipped from.
  beside: Size?,  // The knot that came just before this one in its row.
  round_from: Size?,  // The knot below, if the yarn has come around to it with no turn.
  wrapped: Size? = none,  // The knot that was wrapped, if this one's row ended here with `w&t`.
}

// The knots are in the order that they were worked, and only refer to earlier ones.
pub fn of_lesson(lesson: Lesson) -> List<Knot> {
  var knots = List<Knot>(), latest = List<Size>(), beside: Size? = none, row_start = 0
  var wraps_made = 0
  for scene in lesson.scenes {
    if lesson.move_before(scene) == :wrap_turn {
      around = lesson.knitter.fabric.wraps[wraps_made]
      if beside is some(row_end) { knots[row_end].wrapped = latest[around] }
      wraps_made += 1
    }

    if lesson.move_before(scene) is some(move) and move.is_turn() {
      beside = none
      row_start = knots.size
    }

    for step in scene.first_step..scene.end_of_stitches {
      maneuver = lesson.steps[step].maneuver
      loop_id = lesson.steps[step].made()
      var below = List<Size>()
      if maneuver == :slip {
        below = [latest[loop_id]]
        latest[loop_id] = knots.size
      } else {
        below = lesson.knitter.fabric.loops[loop_id].through.map(id => latest[id])
        latest.push(knots.size)
      }

      parent = if maneuver == :pick_up { none } else { below.min() }
      round_from = if parent is some(at) and at >= row_start { at } else { none }
      knots.push(Knot {
        step,
        loop_id,
        maneuver,
        is_right_side: scene.is_right_side,
        below,
        beside,
        round_from,
      })

      beside = knots.size - 1
    }
  }

  knots
}

// The knots from `from` until `until` are the first that the yarn went all the way around.
pub data Round { from: Size, until: Size }

// There's none if the fabric is flat, but some flat rows may come before it.
pub fn first_round(knots: [Knot]) -> Round? {
  for until, knot in knots {
    if knot.round_from is some(from) { return Round { from, until } }
  }

  none
}

// The knots of one row or one round. `gained` is how many more it has than it was worked into.
pub data Course { from: Size, until: Size, gained: Int = 0 }

pub fn Course.size(self) -> Int { @until - @from }

// How many earlier knots it was worked into.
pub fn Course.worked(self) -> Int { @size() - @gained }

pub fn Course.has(self, at: Size) -> Bool { @from <= at < @until }

pub fn Course.of(self, knots: [Knot]) -> [Knot] { knots[@from..@until] }

// A round ends where the yarn comes back to it, wherever the directions take it to end.
pub fn courses(knots: [Knot]) -> List<Course> {
  var found = List<Course>()
  for at, knot in knots {
    has_come_around = knot.round_from is some(below) and found[found.size - 1].has(below)
    if knot.beside is none or has_come_around { found.push(Course { from: at, until: at }) }
    edit course = found[found.size - 1]
    course.until += 1
    course.gained += 1 - knot.below.size
  }

  found
}
