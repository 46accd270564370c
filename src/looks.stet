// How each loop is drawn. Its color tells which part of the heel it belongs to.
import ./lesson { Lesson }
import ./maneuvers { Maneuver }
import ./mesh
import ./scenes { Scene }
import ./steps { Step }

pub table Tint | meaning: Str {
  round        | "in the round"
  flat         | "back and forth"
  short        | "short rows"
  decrease     | "decreases"
  picked       | "picked up"
}

// `is_smooth` says that the stitch makes a V on the right side, and so a bump on the wrong side.
// `rows` is how many rows the loop spans, which is one more for each time that it's slipped.
pub data Look { maneuver: Maneuver, tint: Tint, is_smooth: Bool, rows: Int = 1 }

// Returns one Look for each loop, in order.
pub fn of_loops(lesson: Lesson) -> List<Look> {
  var looks = List<Look>()
  for at, plain in scene_tints(lesson) {
    scene = lesson.scenes[at]
    is_right_side = scene.is_right_side(lesson.join)
    for step in lesson.steps[scene.first_step..scene.end_of_stitches] {
      maneuver = step.maneuver
      if maneuver == :slip {
        looks[step.made()].rows += 1
        continue
      }

      tint: Tint = if maneuver == :pick_up {
        :picked
      } else if maneuver.takes > 1 {
        :decrease
      } else {
        plain
      }

      looks.push(Look { maneuver, tint, is_smooth: maneuver.is_purled() != is_right_side })
    }
  }

  looks
}

// Returns the tint of each scene's plain stitches. The scenes from one turn to the next are one
// row, unless the yarn goes around in them. So are those after a flat piece's last turn.
fn scene_tints(lesson: Lesson) -> List<Tint> {
  knots = mesh.of_lesson(lesson)
  round_steps = knots.filter(knot => knot.round_from is not none).map(knot => knot.step)
  var tints = List<Tint>()
  for at, last in lesson.scenes {
    is_turned = last.move_after is some(move) and move.is_turn()
    if not is_turned and at < lesson.scenes.size - 1 { continue }

    scenes = lesson.scenes[tints.size..at + 1]
    goes_around = round_steps.partition_point(step => step < scenes[0].first_step)
      < round_steps.partition_point(step => step < last.end_of_stitches)
    is_one_row = if is_turned { not goes_around } else { round_steps.is_empty() }
    for row in scenes.chunks(if is_one_row { scenes.size } else { 1 }) {
      tints.grow_by(row.size, row_tint(lesson, row))
    }
  }

  tints
}

fn row_tint(lesson: Lesson, scenes: [Scene]) -> Tint {
  moves = [scenes[0].move_before, scenes[scenes.size - 1].move_after]
  (from, until) = (scenes[0].first_step, scenes[scenes.size - 1].end_of_stitches)
  if moves.has(:short_turn) or (from < until and is_beside_a_wrap(lesson, from, until)) {
    return :short
  }

  if not moves.has(:turn) { return :round }

  // The last short row runs from end to end, but it still closes a gap or works a wrapped stitch.
  works_a_wrap = lesson.steps[from..until].any(step => works_a_wrapped_loop(lesson, step))
  if works_a_wrap or scenes.any(scene => scene.has_gap_ahead) { :short } else { :flat }
}

// Whether `w&t` comes just before or just after these steps, apart from any needle changes.
fn is_beside_a_wrap(lesson: Lesson, from: Size, until: Size) -> Bool {
  before = lesson.steps[..from].last_where(step => not step.maneuver.changes_needles())
  after = lesson.steps[until..].first_where(step => not step.maneuver.changes_needles())
  before?.maneuver == :wrap_turn or after?.maneuver == :wrap_turn
}

fn works_a_wrapped_loop(lesson: Lesson, step: Step) -> Bool {
  if step.maneuver.takes == 0 or step.maneuver == :slip { return false }
  loops = lesson.knitter.fabric.loops
  loops[step.made()].through.any(id => loops[id].wraps > 0)
}
