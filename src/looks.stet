// How each loop is drawn. Its color tells which part of the heel it belongs to.
import ./lesson { Lesson, Scene }
import ./maneuvers { Maneuver }

pub table Tint | meaning: Str {
  round        | "in the round"
  flat         | "back and forth"
  short        | "short rows"
  decrease     | "decreases"
  picked       | "picked up"
}

// `is_smooth` says that the stitch makes a V on the right side, and so a bump on the wrong side.
// `rows` is how many rows the loop spans, which is one more for each time that it's slipped.
pub data Look { maneuver: Maneuver, tint: Tint, is_smooth: Bool, rows: Int = 1 }

// Returns one Look for each loop, in order.
pub fn of_loops(lesson: Lesson) -> List<Look> {
  var looks = List<Look>()
  for scene in lesson.scenes {
    plain = row_tint(lesson, scene)
    for step in lesson.steps[scene.first_step..scene.end_of_stitches] {
      maneuver = step.maneuver
      if maneuver == :slip {
        looks[step.made()].rows += 1
        continue
      }

      tint: Tint = if maneuver == :pick_up {
        :picked
      } else if maneuver.takes > 1 {
        :decrease
      } else {
        plain
      }

      looks.push(Look { maneuver, tint, is_smooth: maneuver.is_purled() != scene.is_right_side })
    }
  }

  looks
}

fn row_tint(lesson: Lesson, scene: Scene) -> Tint {
  moves = [lesson.move_before(scene), lesson.move_after(scene)]
  if moves.has(:short_turn) { return :short }
  if not moves.has(:turn) { return :round }

  // The last short row runs from end to end, but it still closes a gap.
  if scene.gaps.any(gap => scene.left.loops.has(gap.unworked)) { :short } else { :flat }
}
