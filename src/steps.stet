// A step of a lesson, and the place in the directions that it came from.
import ./fabric { Fabric, LoopId }
import ./maneuvers { Maneuver }
import ./notation { Span }

// Which time through the innermost `repeat` block this is, counted from 1.
pub data Pass { number: Int, of: Int }

// A place in the directions.
pub data Cue { row: Size, span: Span, pass: Pass? }

// One stitch or one move. A stitch has the loop that it made or slipped, and `w&t` has the one that
// it wrapped.
pub data Step { maneuver: Maneuver, cue: Cue, loop_id: LoopId? = none, wrapped: LoopId? = none }

pub fn Step.made(self) -> LoopId { @loop_id else panic("a move has no loop") }

// The loops that the right needle went into: the one that it slipped or wrapped, or those that it
// pulled a new loop through. The last of them was nearest to the left needle's tip.
pub fn Step.entered(self, fabric: Fabric) -> List<LoopId> {
  if @wrapped is some(id) { return [id] }
  id = @loop_id else return []
  if @maneuver == :slip { [id] } else { fabric.loops[id].through }
}
