// A plain model of a knitter, written from README.md and NOTES.md, which keeps all the live loops
// in one ring. It shares the program's types, but none of its logic.
import ./fabric { LoopId, NeedleId }
import ./lesson { Cue, Pass, Stop }
import ./maneuvers { Maneuver }
import ./notation { Action, Block, Instruction, Pattern }

// A needle's loops are in the order that the yarn will reach them.
pub data Needle { id: NeedleId, loops: List<LoopId> = [] }

pub data Made { maneuver: Maneuver, through: List<LoopId>, is_right_side: Bool }

// A gap beside the loop that a short row left unworked. The yarn will reach it either just before
// that loop, or just after it.
pub data Gap { beside: LoopId, comes_first: Bool }

// A step, and how it left the needles.
pub data Moment {
  maneuver: Maneuver,
  cue: Cue,
  loop_id: LoopId?,
  needles: List<Needle>,
  gaps: List<Gap>,
  is_right_side: Bool,
}

// The ring starts at the yarn, so the left needle comes first and the right needle last.
pub data Model {
  ring: List<Needle> = [Needle { id: 0 }, Needle { id: 1 }],
  is_right_side: Bool = true,
  gaps: List<Gap> = [],
  made: List<Made> = [],
  moments: List<Moment> = [],
  stop: Stop? = none,
}

pub fn of(pattern: Pattern) -> Model {
  var model = Model {}
  model.play(pattern)
  model
}

pub fn Model.play(edit self, pattern: Pattern) {
  @read(pattern, pattern.blocks, none) catch stop { @stop = stop }
}

fn Model.read(edit self, pattern: Pattern, blocks: [Block], pass: Pass?) {
  for block in blocks {
    match block {
      :row(row) => for instruction in pattern.rows[row].instructions {
        @follow(instruction, Cue { row, span: instruction.span, pass }, 0)
      }
      :repeat(count, inner) => for done in 0..count {
        @read(pattern, inner, Pass { number: done + 1, of: count })
      }
    }
  }
}

// The last `kept` loops on the left needle are out of bounds.
fn Model.follow(edit self, instruction: Instruction, cue: Cue, kept: Int) {
  match instruction.extent {
    :times(count) => @repeat(instruction.action, count, cue, kept)
    :until(landmark, short_by) => {
      beyond = if landmark == :end { 0 } else { @beyond_first_gap(cue) }
      @check_room(short_by, cue, beyond)
      goal = beyond + short_by
      if instruction.action is :one(maneuver) {
        var count = 0
        while @on_left() - count * loops_used(maneuver) > goal { count += 1 }
        @repeat(instruction.action, count, cue, goal)
      }

      while @on_left() > goal { @repeat(instruction.action, 1, cue, goal) }
    }
  }
}

fn Model.repeat(edit self, action: Action, count: Int, cue: Cue, kept: Int) {
  match action {
    :group(parts) => for _ in 0..count {
      for part in parts {
        @follow(part, Cue { row: cue.row, span: part.span, pass: cue.pass }, kept)
      }
    }
    :one(maneuver) if is_move(maneuver) => for _ in 0..count { @move(maneuver, cue) }
    :one(maneuver) => {
      @check_room(count * loops_used(maneuver), cue, kept)
      for _ in 0..count { @stitch(maneuver, cue) }
    }
  }
}

pub fn is_move(maneuver: Maneuver) -> Bool {
  maneuver is :turn | :short_turn | :next_needle | :gather | :spare
}

pub table loops_used(maneuver: Maneuver) -> Int {
  :knit or :purl or :slip or :bind_off => 1
  :k2tog or :ssk or :p2tog or :ssp     => 2
  else                                 => 0
}

fn Model.on_left(self) -> Int { @ring[0].loops.size }

fn Model.beyond_first_gap(self, cue: Cue) -> Int {
  var beyond = @on_left()
  for id in @ring[0].loops {
    if @gaps.has(Gap { beside: id, comes_first: true }) { return beyond }
    beyond -= 1
    if @gaps.has(Gap { beside: id, comes_first: false }) { return beyond }
  }

  fail Stop { cue, trouble: :no_gap }
}

fn Model.check_room(self, needed: Int, cue: Cue, kept: Int) {
  room = @on_left() - kept
  if needed > room { fail Stop { cue, trouble: :too_few(needed, room, kept) } }
}

fn Model.stitch(edit self, maneuver: Maneuver, cue: Cue) {
  used = List.filled_by(loops_used(maneuver), _ => @ring[0].loops.remove(0))
  @gaps.retain(gap => not used.has(gap.beside))
  id = if maneuver == :slip { used[0] } else { @made.size }
  if maneuver != :slip {
    @made.push(Made { maneuver, through: used, is_right_side: @is_right_side })
  }

  if maneuver != :bind_off { @ring[@ring.size - 1].loops.push(id) }
  @record(maneuver, cue, id)
}

fn Model.move(edit self, maneuver: Maneuver, cue: Cue) {
  if maneuver is :next_needle | :gather and @on_left() > 0 {
    fail Stop { cue, trouble: :left_needle_in_use(@on_left()) }
  }

  left = @ring[0]
  right = @ring[@ring.size - 1]
  var shown_as = maneuver
  match maneuver {
    :turn => {
      if not left.loops.is_empty() and not right.loops.is_empty() {
        shown_as = :short_turn
        @gaps.push_unique(Gap { beside: left.loops[0], comes_first: true })
      }

      for edit gap in @gaps { gap.comes_first = not gap.comes_first }
      @ring = @ring.reversed().map(needle => Needle { ..needle, loops: needle.loops.reversed() })
      @is_right_side = not @is_right_side
    }
    :next_needle => {
      if @ring.all(needle => needle.loops.is_empty()) {
        fail Stop { cue, trouble: :no_other_needle }
      }

      @ring.retain(needle => not needle.loops.is_empty())
      @ring.push(left)
    }
    :gather => {
      if @ring.size == 2 { fail Stop { cue, trouble: :no_other_needle } }
      _ = @ring.remove(0)
    }
    else => {
      if right.loops.is_empty() { _ = @ring.pop() }
      var id = 0
      while @ring.any(needle => needle.id == id) { id += 1 }
      @ring.push(Needle { id })
    }
  }

  @record(shown_as, cue, none)
}

fn Model.record(edit self, maneuver: Maneuver, cue: Cue, loop_id: LoopId?) {
  @moments.push(Moment {
    maneuver,
    cue,
    loop_id,
    needles: @ring,
    gaps: @gaps,
    is_right_side: @is_right_side,
  })
}
