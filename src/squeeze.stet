// Fabric can only widen so fast. Where the directions gain or lose stitches faster than that, the
// wider part's stitches are squeezed together, and less with each row.
import ./mesh { Course, Knot }

// How much longer a course may be than the one that it's worked into or from, in stitches.
const flare = 2.5

// How wide each knot is, which is 1 unless it's squeezed.
pub fn widths(knots: [Knot], courses: [Course]) -> List<F64> {
  added = increases(knots)

  // A stitch and the increases after it share the room that it was worked over.
  var rising = List.filled(knots.size, 1.0)
  for course in courses {
    for at in course.from..course.until {
      if knots[at].maneuver is :cast_on | :pick_up { continue }
      room = knots[at].below.sum(parent => rising[parent]) / F64(1 + added[at])
      for edit width in rising[at..=at + added[at]] { width = room }
    }

    ease(edit rising[course.from..course.until])
  }

  // The loops under a decrease share its room. A heel's turn takes them from the same row a few at
  // a time, so only the very next course counts.
  var falling = List.filled(knots.size, 1.0)
  for index, course in reverse courses {
    ease(edit falling[course.from..course.until])
    for at in course.from..course.until {
      if index == 0 or knots[at].maneuver == :pick_up { continue }
      room = falling[at..=at + added[at]].sum()
      for parent in knots[at].below {
        if courses[index - 1].has(parent) { falling[parent] = room / F64(knots[at].below.size) }
      }
    }
  }

  List.filled_by(knots.size, at => min(rising[at], falling[at]))
}

// Turns the room that a course's knots have into their widths, by sharing out the flare.
fn ease(edit rooms: [F64]) {
  lack = rooms.sum(room => 1.0 - room)
  for edit room in rooms {
    room = if lack <= flare { 1.0 } else { room + (1.0 - room) * flare / lack }
  }
}

// How many stitches are cast on just after each knot, with no room for them before the next one
// that's worked in its row. Those at a row's end, or over a hole, have room.
fn increases(knots: [Knot]) -> List<Int> {
  var added = List.filled(knots.size, 0), last: Size? = none
  for at, knot in knots {
    if knot.beside is none { last = none }
    if knot.below.is_empty() { continue }
    if last is some(before) {
      apart = knot.below.flat_map(one => knots[before].below.map(other => (one - other).abs()))
      added[before] = max(at - before - max(apart.min() else 1, 1), 0)
    }

    last = at
  }

  added
}

// How far the middle of each of a course's knots is from where it begins, given their widths.
pub fn offsets(own_widths: [F64]) -> List<F64> {
  var found = List<F64>(), done = 0.0
  for width in own_widths {
    found.push(done + width / 2.0)
    done += width
  }

  found
}
