// Follows the directions one stitch at a time, and records each step.
import ./fabric { LoopId, NeedleId }
import ./knitter { Gap, Knitter, Trouble }
import ./maneuvers { Maneuver }
import ./notation { Action, Block, Count, Instruction, Landmark, Pattern, Span }

// Which time through the innermost `repeat` block this is, counted from 1.
pub data Pass { number: Int, of: Int }

// A place in the directions.
pub data Cue { row: Size, span: Span, pass: Pass? }

// One stitch or one move. A stitch has the loop that it made or slipped.
pub data Step { maneuver: Maneuver, loop_id: LoopId?, cue: Cue }

pub fn Step.made(self) -> LoopId { @loop_id else panic("a move has no loop") }

// A needle in a hand, with its loops from the far end to the tip.
pub data Held { needle: NeedleId, loops: List<LoopId> }

// A stretch of stitches that are worked with the same two needles, and how things stood before it.
// The step at `end_of_stitches`, if there is one, is the move that leads to the next scene.
pub data Scene {
  first_step: Size,
  end_of_stitches: Size,
  left: Held,
  right: Held,
  resting: List<(NeedleId, Size)>,  // Each needle comes with its number of loops.
  gaps: List<Gap>,
  is_right_side: Bool,
}

pub data Stop { cue: Cue, trouble: Trouble }

pub type Lesson {
  pub readonly knitter: Knitter,
  pub readonly steps: List<Step> = [],
  pub readonly scenes: List<Scene> = [],
  pub readonly stop: Stop? = none,
}

// Plays the directions to their end, or as far as the first instruction that can't be followed.
pub fn play(pattern: Pattern) -> Lesson {
  var lesson = Lesson { knitter: Knitter() }
  lesson.open_scene()
  lesson.play_blocks(pattern, pattern.blocks, none) catch stop { lesson.stop = stop }
  lesson.close_scene()
  lesson
}

pub fn Lesson.move_before(self, scene: Scene) -> Maneuver? {
  @steps.get(scene.first_step - 1)?.maneuver
}

pub fn Lesson.move_after(self, scene: Scene) -> Maneuver? {
  @steps.get(scene.end_of_stitches)?.maneuver
}

fn Lesson.open_scene(edit self) {
  needles = @knitter.fabric.needles
  @scenes.push(Scene {
    first_step: @steps.size,
    end_of_stitches: @steps.size,
    left: Held { needle: @knitter.left, loops: needles[@knitter.left] },
    right: Held { needle: @knitter.right, loops: needles[@knitter.right] },
    resting: @knitter.resting.map(needle => (needle, needles[needle].size)),
    gaps: @knitter.gaps.keys(),
    is_right_side: @knitter.is_right_side,
  })
}

fn Lesson.close_scene(edit self) { @scenes[@scenes.size - 1].end_of_stitches = @steps.size }

fn Lesson.play_blocks(edit self, pattern: Pattern, blocks: [Block], pass: Pass?) {
  for block in blocks {
    match block {
      :row(row) => for instruction in pattern.rows[row].instructions {
        @follow(instruction, Cue { row, span: instruction.span, pass }, 0)
      }
      :repeat(count, inner) => for number in 1..=count {
        @play_blocks(pattern, inner, Pass { number, of: count })
      }
    }
  }
}

// `reserved` is how many stitches an enclosing `to` keeps back.
fn Lesson.follow(edit self, instruction: Instruction, cue: Cue, reserved: Int) {
  match instruction.extent {
    :times(count) => @repeat(instruction.action, count, cue, reserved)
    :until(landmark, short_by) => @work_until(instruction.action, landmark, short_by, cue)
  }
}

fn Lesson.work_until(edit self, action: Action, landmark: Landmark, short_by: Int, cue: Cue) {
  beyond = match landmark {
    :end => 0
    :gap => @knitter.stitches_past_gap() else fail Stop { cue, trouble: :no_gap }
  }

  ahead = @knitter.remaining() - beyond
  if ahead < short_by {
    fail Stop { cue, trouble: :too_few(short_by, ahead, beyond) }
  }

  reserved = beyond + short_by
  match action {
    // Rounding up makes a decrease that's left with one stitch stop the lesson.
    :one(maneuver) =>
      @work_stitches(maneuver, (ahead - short_by).ceil_div(maneuver.takes), cue, reserved)
    :group(_) => while @knitter.remaining() > reserved { @repeat(action, 1, cue, reserved) }
  }
}

fn Lesson.repeat(edit self, action: Action, count: Count, cue: Cue, reserved: Int) {
  match action {
    :one(:pick_up) => @pick_up(count, cue)
    :one(maneuver) => match maneuver.kind {
      :stitch => @work_stitches(maneuver, count, cue, reserved)
      :move => for _ in 0..count { @move(maneuver, cue) }
    }
    :group(parts) => for _ in 0..count {
      for part in parts { @follow(part, Cue { ..cue, span: part.span }, reserved) }
    }
  }
}

fn Lesson.work_stitches(edit self, maneuver: Maneuver, count: Int, cue: Cue, reserved: Int) {
  require maneuver.kind == :stitch, maneuver != :pick_up
  require count >= 0, 0 <= reserved <= @knitter.remaining()

  // The lesson stops exactly when there are too few stitches, at this instruction, and before any
  // of it is worked.
  claim fails == (count * maneuver.takes > (old @knitter).remaining() - reserved)
  claim if fails Stop(stop) { stop.cue == cue and identical(self, old self) }
  claim if succeeds {
    @steps.size == (old @steps).size + count
      and @knitter.remaining() == (old @knitter).remaining() - count * maneuver.takes
  }

  needed: i128 = i128(count) * maneuver.takes
  available = @knitter.remaining() - reserved
  if needed > available {
    fail Stop { cue, trouble: :too_few(needed, available, reserved) }
  }

  for done in 0..count {
    invariant @steps.size == (old @steps).size + done

    @steps.push(Step { maneuver, loop_id: @knitter.stitch(maneuver), cue })
  }
}

fn Lesson.pick_up(edit self, count: Count, cue: Cue) {
  made = @knitter.pick_up(count) catch trouble { fail Stop { cue, trouble } }
  for id in made { @steps.push(Step { maneuver: :pick_up, loop_id: id, cue }) }
}

fn Lesson.move(edit self, maneuver: Maneuver, cue: Cue) {
  made = @knitter.move(maneuver) catch trouble { fail Stop { cue, trouble } }
  @close_scene()
  @steps.push(Step { maneuver: made, loop_id: none, cue })
  @open_scene()
}

// Says what went wrong, as in "`k12` needs 12 stitches, but only 10 remain".
pub fn Stop.message(self, pattern: Pattern) -> Text {
  written = pattern.rows[@cue.row].text[@cue.span.from..@cue.span.to]
  reason = match @trouble {
    :too_few(needed, remaining, reserved) => {
      noun = if needed == 1 { "stitch" } else { "stitches" }
      limit = if reserved > 0 { " before the last {reserved}" } else { "" }
      "needs {needed} {noun}, but {what_remains(remaining)}{limit}"
    }
    :edge_too_short(needed, remaining) =>
      "needs {needed.with_noun("loop", "loops")} along a flap's edge, but {what_remains(remaining)}"
    :left_needle_in_use(remaining) =>
      "needs an empty left needle, but it still has {remaining.with_noun("stitch", "stitches")}"
    :no_gap => "needs the gap from a short row, but the left needle has none"
    :no_other_needle => "needs another needle with stitches on it, but there isn't one"
  }

  pass = if @cue.pass is some(pass) { " (repeat {pass.number} of {pass.of})" } else { "" }
  "`{written}` {reason}{pass}"
}

fn what_remains(count: Int) -> Text {
  match count {
    0 => "none remain"
    1 => "only 1 remains"
    else => "only {count} remain"
  }
}
