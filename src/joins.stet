// Finds where a lesson joins a round, which decides which side of its fabric is the right side.
import ./steps { Step }

// The stitch that joins the round, and whether the front is showing as it's worked.
pub data Join { step: Size, is_front: Bool }

// Until the join, each live loop is ahead of the yarn or behind it, so a stitch that needs more
// than are ahead has reached around to the other edge.
pub fn find(steps: [Step]) -> Join? {
  var ahead = 0, behind = 0, is_front = true
  for at, step in steps {
    maneuver = step.maneuver
    if maneuver.is_turn() {
      swap(edit ahead, edit behind)
      is_front = not is_front
    } else if maneuver.kind == :stitch {
      if maneuver.takes > ahead { return Join { step: at, is_front } }
      ahead -= maneuver.takes
      behind += Int(maneuver != :bind_off)
    }
  }

  none
}
