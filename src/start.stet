// Finds where `--from` starts a lesson.
import ./lesson { Lesson }
import ./notation { Pattern }

// How many steps come before the first that's from this line or a later one, which is all of them
// if there's none. A `to` that worked nothing counts, or its line could miss a repeat's first pass.
pub fn steps_before(lesson: Lesson, pattern: Pattern, line: Int) -> Size {
  // No step from that line or a later one is ever skipped.
  claim result <= lesson.steps.size
  claim every step in lesson.steps[..result] { pattern.rows[step.cue.row].line < line }

  // The start is at such a step, or where such a `to` was noted, unless no step is left.
  claim result == lesson.steps.size
    or pattern.rows[lesson.steps[result].cue.row].line >= line
    or any idle in lesson.idle {
      idle.steps_before == result and pattern.rows.get(idle.row) is some(row) and row.line >= line
    }

  step =
    lesson.steps.find_where(step => pattern.rows[step.cue.row].line >= line) else lesson.steps.size
  idle = lesson.idle.first_where(idle => pattern.rows[idle.row].line >= line)
  min(step, idle?.steps_before else step)
}
