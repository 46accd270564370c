// The fabric as a net of knots, one for each stitch. A slipped stitch gets a knot of its own, so
// that every row is complete.
import ./fabric { LoopId }
import ./lesson { Lesson }
import ./maneuvers { Maneuver }

pub data Knot {
  step: Size,
  loop_id: LoopId,
  maneuver: Maneuver,
  is_right_side: Bool,
  below: List<Size>,  // The knots of the loops that this one was pulled through or slipped from.
  beside: Size?,      // The knot that came just before this one in its row.
}

// The knots are in the order that they were worked, and only refer to earlier ones.
pub fn of_lesson(lesson: Lesson) -> List<Knot> {
  var knots = List<Knot>(), latest = List<Size>(), beside: Size? = none
  for scene in lesson.scenes {
    if lesson.move_before(scene) is some(:turn | :short_turn) { beside = none }
    for step in scene.first_step..scene.end_of_stitches {
      maneuver = lesson.steps[step].maneuver
      loop_id = lesson.steps[step].made()
      var below = List<Size>()
      if maneuver == :slip {
        below = [latest[loop_id]]
        latest[loop_id] = knots.size
      } else {
        below = lesson.knitter.fabric.loops[loop_id].through.map(id => latest[id])
        latest.push(knots.size)
      }

      knots.push(Knot {
        step,
        loop_id,
        maneuver,
        is_right_side: scene.is_right_side,
        below,
        beside,
      })

      beside = knots.size - 1
    }
  }

  knots
}
