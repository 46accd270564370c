// What the picture needs to know of the needles, which is noted as a lesson is played.
import ./fabric { LoopId, NeedleId }
import ./joins { Join }
import ./knitter { Gap, Knitter }
import ./maneuvers { Maneuver }

// A stretch of stitches that are worked with the same two needles, and how things stood before it.
// `move_after` is the step at `end_of_stitches`, and leads to the next scene.
pub data Scene {
  first_step: Size,
  end_of_stitches: Size,
  move_before: Maneuver?,
  move_after: Maneuver? = none,
  left: Held,
  right: Held,
  resting: List<(NeedleId, Size)>,  // Each needle comes with its number of loops.
  has_gap_ahead: Bool,              // Whether the left needle has an open gap anywhere.
  is_front: Bool,
}

// It has no stitches yet.
pub fn Scene.new(knitter: Knitter, first_step: Size, move_before: Maneuver?) -> Scene {
  fabric = knitter.fabric
  Scene {
    first_step,
    end_of_stitches: first_step,
    move_before,
    left: Held(knitter, knitter.left),
    right: Held(knitter, knitter.right),
    resting: knitter.resting.map(needle => (needle, fabric.needles[needle].size)),
    has_gap_ahead: knitter.gaps.any(
      gap => fabric.loops[gap.unworked].fate == :on_needle(knitter.left)
    ),
    is_front: knitter.is_front,
  }
}

// Where its steps end, counting the move after it.
pub fn Scene.end(self) -> Size { @end_of_stitches + Int(@move_after is not none) }

// The right side is the one that's showing at the join. With no join, it's the front.
pub fn Scene.is_right_side(self, join: Join?) -> Bool { @is_front == (join?.is_front else true) }

// This has to come before the knitter takes the stitches' loops from the left needle.
pub fn Scene.add_stitches(edit self, maneuver: Maneuver, count: Int, knitter: Knitter) {
  @end_of_stitches += count
  @left.look_past(@left.count - knitter.remaining() + count * maneuver.takes, knitter)
}

// This many loops can be seen on each side of the needles' tips.
const in_view = 7

// The sides are as the knitter sees them.
pub data HeldLoop { id: LoopId, has_gap_on_left: Bool, has_gap_on_right: Bool, wraps: Size }

// A needle in a hand, with `count` loops on it. `loops` starts at the tip, and has only those that
// come into view, since a lesson may turn thousands of times with thousands of loops in hand.
pub data Held { needle: NeedleId, count: Size, loops: List<HeldLoop> = [] }

fn Held.new(knitter: Knitter, needle: NeedleId) -> Held {
  var held = Held { needle, count: knitter.fabric.needles[needle].size }
  held.loops.reserve(min(in_view, held.count))
  held.look_past(0, knitter)
  held
}

// Adds the loops that will be in view once `worked` of them have been worked.
fn Held.look_past(edit self, worked: Int, knitter: Knitter) {
  for slot in @loops.size..min(worked + in_view, @count) {
    id = knitter.fabric.needles[@needle][@count - 1 - slot]

    // A gap is to the right of its loop from the side that it was made on, on either needle.
    @loops.push(HeldLoop {
      id,
      has_gap_on_left: knitter.gaps.has(Gap { unworked: id, is_front: not knitter.is_front }),
      has_gap_on_right: knitter.gaps.has(Gap { unworked: id, is_front: knitter.is_front }),
      wraps: knitter.fabric.loops[id].wraps,
    })
  }
}
