// The story of every loop, as text.
import ./fabric { LoopId, needle_name }
import ./lesson { Lesson }
import ./notation { Pattern }

// Writes a line for each loop, then for each wrap, and then for each needle that holds any loops.
// Loops and wraps are numbered from 1.
pub fn describe(pattern: Pattern, lesson: Lesson) -> Text {
  fabric = lesson.knitter.fabric
  var text = ""
  for step in lesson.steps {
    id = step.loop_id else continue
    if step.maneuver == :slip { continue }

    through = fabric.loops[id].through
    origin = if through.is_empty() { "" } else { " through {numbers(through.sorted())}" }
    fate = match fabric.loops[id].fate {
      :on_needle(needle) => "on needle {needle_name(needle)}"
      :worked_into(later) => "worked into {later + 1}"
      :bound_off => "bound off"
    }

    line = pattern.rows[step.cue.row].line
    text.add("loop {id + 1}: {step.maneuver.name}{origin} (line {line}), {fate}\n")
  }

  var wrap_number = 0
  for step in lesson.steps {
    around = step.wrapped else continue
    wrap_number += 1
    fate = match fabric.fate_of_wraps(around) {
      :waiting => "waiting"
      :lifted(later) => "lifted into {later + 1}"
      :left(later) => "left under {later + 1}"
    }

    line = pattern.rows[step.cue.row].line
    text.add("wrap {wrap_number}: around {around + 1} (line {line}), {fate}\n")
  }

  for needle, held in fabric.needles {
    if not held.is_empty() { text.add("needle {needle_name(needle)}: {numbers(held)}\n") }
  }

  text
}

fn numbers(ids: [LoopId]) -> Text {
  var text = ""
  for id in ids {
    if not text.is_empty() { text.push(' ') }
    text.add_int(id + 1)
  }

  text
}
