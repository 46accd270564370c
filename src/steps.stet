// A step of a lesson, and the place in the directions that it came from.
import ./fabric { LoopId }
import ./maneuvers { Maneuver }
import ./notation { Span }

// Which time through the innermost `repeat` block this is, counted from 1.
pub data Pass { number: Int, of: Int }

// A place in the directions.
pub data Cue { row: Size, span: Span, pass: Pass? }

// One stitch or one move. A stitch has the loop that it made or slipped.
pub data Step { maneuver: Maneuver, loop_id: LoopId?, cue: Cue }

pub fn Step.made(self) -> LoopId { @loop_id else panic("a move has no loop") }
