// A plain model of a knitter, written from README.md and NOTES.md, which keeps all the live loops
// in one ring. It shares the program's types, but none of its logic.
import ./fabric { LoopId, NeedleId }
import ./lesson { Stop }
import ./maneuvers { Maneuver }
import ./notation { Action, Block, Instruction, Pattern }
import ./steps { Cue, Pass }

// A needle's loops are in the order that the yarn will reach them.
pub data Needle { id: NeedleId, loops: List<LoopId> = [] }

pub data Made { maneuver: Maneuver, through: List<LoopId>, is_right_side: Bool }

// A gap beside the loop that a short row left unworked. The yarn will reach it either just before
// that loop, or just after it.
pub data Gap { beside: LoopId, comes_first: Bool }

// `into` is the loop that the wrapped one was worked into, once it has been.
pub data Wrap { around: LoopId, cue: Cue, into: LoopId? = none }

// A step, and how it left the needles.
pub data Moment {
  maneuver: Maneuver,
  cue: Cue,
  loop_id: LoopId?,
  needles: List<Needle>,
  gaps: List<Gap>,
  waiting: List<LoopId>,  // A loop is here once for each wrap that waits on it.
  is_right_side: Bool,
}

// The side of a flap, with its loops in the order that the yarn will reach them. It's rising if
// that's from the oldest row. Until it's sure, it may be just where a round came to a needle.
pub data Edge { is_rising: Bool, is_sure: Bool, loops: List<LoopId> = [] }

pub type Piece = needle(Needle) | edge(Edge)

// The ring starts at the yarn, so the left needle comes first and the right needle last.
pub data Model {
  left: Needle = Needle { id: 0 },
  between: List<Piece> = [],
  right: Needle = Needle { id: 1 },
  is_right_side: Bool = true,
  is_joined: Bool = false,
  passed: Set<LoopId> = Set(),  // In a flat piece, these are between the yarn and its row's start.
  row: List<LoopId> = [],       // These have been made or slipped since the last turn.
  gaps: List<Gap> = [],
  wraps: List<Wrap> = [],
  made: List<Made> = [],
  moments: List<Moment> = [],
  counted: List<Cue> = [],  // There's one for each step, and for each `to` that worked nothing.
  reached: Map<Size, Int> = Map(),  // How many steps had been done when each row was first read.
  stop: Stop? = none,
}

pub fn of(pattern: Pattern) -> Model {
  var model = Model {}
  model.play(pattern)
  model
}

pub fn Model.needles(self) -> List<Needle> { [@left] + @resting() + [@right] }

// How many steps are done before the knitter first reads this line or a later one.
pub fn Model.done_before(self, pattern: Pattern, line: Int) -> Int {
  for row, done in @reached {
    if pattern.rows[row].line >= line { return done }
  }

  @moments.size
}

fn Model.resting(self) -> List<Needle> {
  @between.filter_map(piece => if piece is :needle(needle) { needle } else { none })
}

pub fn Model.play(edit self, pattern: Pattern) {
  @read(pattern, pattern.blocks, none) catch stop { @stop = stop }
}

fn Model.read(edit self, pattern: Pattern, blocks: [Block], pass: Pass?) {
  for block in blocks {
    match block {
      :row(row) => {
        if not @reached.has(row) { @reached[row] = @moments.size }
        for instruction in pattern.rows[row].instructions {
          @follow(instruction, Cue { row, span: instruction.span, pass }, 0)
        }
      }
      :repeat(count, inner) => for done in 0..count {
        @read(pattern, inner, Pass { number: done + 1, of: count })
      }
    }
  }
}

// The last `kept` loops on the left needle are out of bounds.
fn Model.follow(edit self, instruction: Instruction, cue: Cue, kept: Int) {
  match instruction.extent {
    :times(count) => @repeat(instruction.action, count, cue, kept)
    :until(landmark, short_by) => {
      beyond = match landmark {
        :end => 0
        :gap => @beyond_first_gap(cue)
        :wrap => @from_first_wrap(cue)
      }

      @check_room(short_by, cue, beyond)
      goal = beyond + short_by
      if @on_left() == goal { @counted.push(cue) }
      if instruction.action is :one(maneuver) {
        var count = 0
        while @on_left() - count * loops_used(maneuver) > goal { count += 1 }
        @repeat(instruction.action, count, cue, goal)
      }

      while @on_left() > goal { @repeat(instruction.action, 1, cue, goal) }
    }
  }
}

fn Model.repeat(edit self, action: Action, count: Int, cue: Cue, kept: Int) {
  match action {
    :group(parts) => for _ in 0..count {
      for part in parts {
        @follow(part, Cue { row: cue.row, span: part.span, pass: cue.pass }, kept)
      }
    }
    :one(:pick_up) => @pick_up(count, cue)
    :one(maneuver) if is_move(maneuver) => for _ in 0..count { @move(maneuver, cue) }
    :one(maneuver) => {
      @check_room(count * loops_used(maneuver), cue, kept)
      if maneuver is :knit_wrap | :purl_wrap
          and @left.loops[..count].find_where(id => not @waiting().has(id)) is some(at) {
        fail Stop { cue, trouble: :nothing_to_lift(at) }
      }

      for _ in 0..count { @stitch(maneuver, cue) }
    }
  }
}

pub fn is_move(maneuver: Maneuver) -> Bool {
  maneuver is :turn | :short_turn | :wrap_turn | :next_needle | :gather | :spare
}

pub table loops_used(maneuver: Maneuver) -> Int {
  :knit or :purl or :slip or :bind_off => 1
  :knit_wrap or :purl_wrap             => 1
  :k2tog or :ssk or :p2tog or :ssp     => 2
  else                                 => 0
}

fn Model.on_left(self) -> Int { @left.loops.size }

fn Model.waiting(self) -> List<LoopId> {
  @wraps.filter(wrap => wrap.into is none).map(wrap => wrap.around)
}

pub fn Model.is_lifted(self, wrap: Wrap) -> Bool {
  wrap.into is some(later) and @made[later].maneuver is :knit_wrap | :purl_wrap
}

fn Model.beyond_first_gap(self, cue: Cue) -> Int {
  var beyond = @on_left()
  for id in @left.loops {
    if @gaps.has(Gap { beside: id, comes_first: true }) { return beyond }
    beyond -= 1
    if @gaps.has(Gap { beside: id, comes_first: false }) { return beyond }
  }

  fail Stop { cue, trouble: :no_gap }
}

fn Model.from_first_wrap(self, cue: Cue) -> Int {
  for at, id in @left.loops {
    if @waiting().has(id) { return @on_left() - at }
  }

  fail Stop { cue, trouble: :no_wrap }
}

fn Model.check_room(self, needed: Int, cue: Cue, kept: Int) {
  room = @on_left() - kept
  if needed > room { fail Stop { cue, trouble: :too_few(needed, room, kept) } }
}

fn Model.stitch(edit self, maneuver: Maneuver, cue: Cue) {
  used = List.filled_by(loops_used(maneuver), _ => @left.loops.remove(0))
  if used.any(id => @passed.has(id)) { @join() }
  @gaps.retain(gap => not used.has(gap.beside))
  id = if maneuver == :slip { used[0] } else { @made.size }
  if maneuver != :slip {
    @made.push(Made { maneuver, through: used, is_right_side: @is_right_side })
    for edit wrap in @wraps {
      if used.has(wrap.around) { wrap.into = id }
    }
  }

  @add_to_row(id)
  if maneuver != :bind_off { @put_on_right(id) }
  @record(maneuver, cue, id)
}

// The side that's showing has been the right side all along.
fn Model.join(edit self) {
  if not @is_joined and not @is_right_side {
    @is_right_side = true
    for edit made in @made { made.is_right_side = not made.is_right_side }
    for edit moment in @moments { moment.is_right_side = not moment.is_right_side }
  }

  @is_joined = true
}

fn Model.put_on_right(edit self, id: LoopId) {
  @right.loops.push(id)
  @passed.add(id)
}

// An edge rises to each needle's far end, and is topped by the row's nearest loop, even if that's
// bound off.
fn Model.add_to_row(edit self, id: LoopId) {
  @row.push(id)
  if not @right.loops.is_empty() { return }
  if @between.last() is not some(:edge(Edge { is_rising: true, .. })) {
    @between.push(:edge(Edge {
      is_rising: true,
      is_sure: @moments.all(moment => moment.loop_id is none),
    }))
  }

  if edit @between[@between.size - 1] is :edge(edge) and not edge.loops.any(end => @row.has(end)) {
    edge.loops.push(id)
  }
}

fn Model.pick_up(edit self, count: Int, cue: Cue) {
  @check_left_is_empty(cue)
  var edge = List<LoopId>(), place = 0, has_edge = false
  if @between[..] is [:edge(Edge { is_sure: false, .. }), :edge(Edge { is_sure: true, .. }), ..] {
    place = 1
  }

  // The row has come to the top of a falling edge. It's no flap's if a round only set out from it.
  if @between.get(place) is some(:edge(found)) and (found.is_sure or not found.is_rising) {
    if not found.is_rising { edge.extend(@row.last_items(1)) }
    for id in found.loops { edge.push_unique(id) }
    has_edge = true
  } else if @between.any(piece => piece is :edge(Edge { is_rising: true, is_sure: true, .. })) {
    // The row set out from a flap's other side, and is the first to come to this one.
    edge.extend(@row.last_items(1))
  }

  edge.retain(id => not @needles().any(needle => needle.loops.has(id)))

  if count > edge.size {
    fail Stop { cue, trouble: :edge_too_short(count, edge.size) }
  }

  // Each stitch has an equal share of the edge, and goes through the loop in the middle of that.
  if has_edge { _ = @between.remove(place) }
  for share in 0..count {
    var at = 0
    while F64(at + 1) <= (F64(share) + 0.5) * F64(edge.size) / F64(count) { at += 1 }
    @made.push(Made { maneuver: :pick_up, through: [edge[at]], is_right_side: @is_right_side })
    @add_to_row(@made.size - 1)
    @put_on_right(@made.size - 1)
    @record(:pick_up, cue, @made.size - 1)
  }
}

fn Model.check_left_is_empty(self, cue: Cue) {
  if @on_left() > 0 { fail Stop { cue, trouble: :left_needle_in_use(@on_left()) } }
}

fn Model.move(edit self, maneuver: Maneuver, cue: Cue) {
  is_partway = not @left.loops.is_empty() and not @right.loops.is_empty()
  match maneuver {
    :turn => @turn(leaves_gap: true)
    :wrap_turn => {
      @check_room(1, cue, 0)
      around = @left.loops[0]
      if @waiting().count(id => id == around) >= 2 { fail Stop { cue, trouble: :third_wrap } }
      @wraps.push(Wrap { around, cue })
      @turn(leaves_gap: false)
    }
    :spare => {
      @put_down()
      var id = 0
      while id == @left.id or @resting().any(needle => needle.id == id) { id += 1 }
      @right = Needle { id }
    }
    else => {
      @check_left_is_empty(cue)
      if @resting().is_empty() and (maneuver == :gather or @right.loops.is_empty()) {
        fail Stop { cue, trouble: :no_other_needle }
      }

      // A round that has bound off a whole needle leaves no edge where that began.
      if @right.loops.is_empty()
          and @between.last() is some(:edge(Edge { is_rising: true, is_sure: false, .. })) {
        _ = @between.pop()
      }

      if maneuver == :next_needle {
        @put_down()
        @right = @left
      }

      // The yarn passes any edge on its way to the next needle.
      while @left.loops.is_empty() {
        if @between.remove(0) is :needle(needle) { @left = needle }
      }
    }
  }

  @record(if maneuver == :turn and is_partway { :short_turn } else { maneuver }, cue, none)
}

fn Model.put_down(edit self) {
  if not @right.loops.is_empty() { @between.push(:needle(@right)) }
}

fn Model.turn(edit self, leaves_gap: Bool) {
  if @left.loops.is_empty() {
    @end_row()
  } else if leaves_gap and not @right.loops.is_empty() {
    @gaps.push_unique(Gap { beside: @left.loops[0], comes_first: true })
  }

  // The edges on each side of the hands are a flap's.
  if edit @between.first() is some(:edge(ahead)) and not ahead.is_rising { ahead.is_sure = true }
  if edit @between.last() is some(:edge(behind)) and behind.is_rising { behind.is_sure = true }

  // Everything is now reached in the opposite order.
  swap(edit @left, edit @right)
  @left.loops.reverse()
  @right.loops.reverse()
  @between.reverse()
  for edit piece in @between {
    match piece {
      :needle(needle) => piece = :needle(Needle { ..needle, loops: needle.loops.reversed() })
      :edge(edge) =>
        piece = :edge(Edge { ..edge, is_rising: not edge.is_rising, loops: edge.loops.reversed() })
    }
  }

  for edit gap in @gaps { gap.comes_first = not gap.comes_first }
  @row = []
  @is_right_side = not @is_right_side
  @passed = Set.of(@needles().flat_map(needle => needle.loops).filter(id => not @passed.has(id)))
}

// The row's last loop tops the edge that falls away ahead of the yarn.
fn Model.end_row(edit self) {
  last = @row.last() else return

  // Taking a spare doesn't make the edge at the other end of the row's needle any less a flap's.
  if @right.loops.is_empty()
      and @between[..] is [.., :edge(Edge { is_rising: true, .. }), :needle(_)]
      and edit @between[@between.size - 2] is :edge(behind) {
    behind.is_sure = true
  }

  if @between.first() is not some(:edge(Edge { is_rising: false, .. })) {
    @between.insert(0, :edge(Edge { is_rising: false, is_sure: true }))
  }

  if edit @between[0] is :edge(edge) and not edge.loops.has(last) { edge.loops.insert(0, last) }
}

fn Model.record(edit self, maneuver: Maneuver, cue: Cue, loop_id: LoopId?) {
  @counted.push(cue)
  @moments.push(Moment {
    maneuver,
    cue,
    loop_id,
    needles: @needles(),
    gaps: @gaps,
    waiting: @waiting(),
    is_right_side: @is_right_side,
  })
}
