// A knitter's two hands, and the needles that rest in the work.
import ./edges { Edges, middle_of_share, spread_evenly }
import ./fabric { Fabric, LoopId, NeedleId }
import ./maneuvers { Maneuver }

// Why the knitter can't do what the directions say.
pub type Trouble =
  | too_few(needed: i128, remaining: Int, reserved: Int)
  | edge_too_short(needed: Int, remaining: Int)
  | left_needle_in_use(remaining: Int)
  | no_other_needle
  | no_gap
  | no_wrap
  | third_wrap
  | nothing_to_lift(ahead: Int)  // This many stitches come before the one that has no wrap.

// A short row's gap, as the loop that it left unworked and the side that was showing. While that
// side shows, the yarn reaches the gap just before the loop, and otherwise just after it.
pub data Gap { unworked: LoopId, is_front: Bool }

// A loop can have a gap on each side of it.
pub fn gaps_beside(unworked: LoopId) -> [Gap; 2] {
  [Gap { unworked, is_front: true }, Gap { unworked, is_front: false }]
}

pub type Knitter {
  pub readonly fabric: Fabric,
  pub readonly left: NeedleId,
  pub readonly right: NeedleId,
  // These are in the order that the yarn will reach them, each with its tip toward the yarn.
  pub readonly resting: List<NeedleId> = [],
  pub readonly is_front: Bool = true,   // The front is the side that shows as the cast-on begins.
  pub readonly gaps: Set<Gap> = Set(),  // These are the ones that are still open.
  edges: Edges = Edges(),
}
  claim @left != @right and @left < @fabric.needles.size and @right < @fabric.needles.size
  claim every needle in @resting { needle < @fabric.needles.size }
  claim @edges.has_only_loops_before(@fabric.loops.size)

  // No stitches are mislaid: each needle that has any is in a hand, or else rests in just one
  // place.
  claim every needle, held in @fabric.needles {
    @resting.count_of(needle) == Int(held.size > 0 and needle != @left and needle != @right)
  }

pub fn Knitter.new() -> Knitter {
  var fabric = Fabric()
  left = fabric.add_needle()
  right = fabric.add_needle()
  Knitter { fabric, left, right }
}

// The number of stitches that are still to be worked in this row.
pub fn Knitter.remaining(self) -> Size { @fabric.needles[@left].size }

// The same needle is in the left hand, and it has only lost loops from its tip.
pub spec fn Knitter.is_further_along(self, before: Knitter) -> Bool {
  @left == before.left and @fabric.needles[@left].is_prefix_of(before.fabric.needles[before.left])
}

// How many wraps wait on a stitch of the left needle, which has `ahead` others before it.
pub fn Knitter.wraps_on(self, ahead: Int) -> Size {
  require 0 <= ahead < @remaining()
  claim result == @fabric.wraps.count_of(@fabric.needles[@left].reversed()[ahead])

  @fabric.loops[@fabric.needles[@left][@remaining() - 1 - ahead]].wraps
}

// The first of the next `count` stitches that has no wrap, as the number that come before it.
pub fn Knitter.first_unwrapped(self, count: Int) -> Int? {
  require 0 <= count <= @remaining()
  claim (result is none) == @has_wraps_on_next(count)
  claim if result is some(ahead) {
    0 <= ahead < count and @wraps_on(ahead) == 0 and @has_wraps_on_next(ahead)
  }

  for ahead in 0..count {
    if @wraps_on(ahead) == 0 { return ahead }
  }

  none
}

pub spec fn Knitter.has_wraps_on_next(self, count: Int) -> Bool {
  count <= @remaining() and every ahead in 0..count { @wraps_on(ahead) > 0 }
}

// The number of stitches on the left needle from its nearest wrapped one on, if it has one.
pub fn Knitter.stitches_from_wrap(self) -> Int? {
  claim if result is some(kept) {
    0 < kept <= @remaining() and @wraps_on(@remaining() - kept) > 0
  }

  claim every ahead in 0..@remaining() - (result else 0) { @wraps_on(ahead) == 0 }

  1 + try @fabric.needles[@left].find_last_where(id => @fabric.loops[id].wraps > 0)
}

// The number of stitches on the left needle that are beyond its nearest gap, if it has one.
pub fn Knitter.stitches_past_gap(self) -> Int? {
  claim if result is some(beyond) { @has_gap_at(beyond) }
  claim every beyond in 0..=@remaining() {
    if @has_gap_at(beyond) { result is some(nearest) and nearest >= beyond }
  }

  claim result == @nearest_gap()

  held = @fabric.needles[@left]
  at = try held.find_last_where(id => gaps_beside(id).any(gap => @gaps.has(gap)))
  if @gaps.has(Gap { unworked: held[at], is_front: @is_front }) { at + 1 } else { at }
}

// Of several gaps, the nearest has the most stitches beyond it.
pub spec fn Knitter.nearest_gap(self) -> Int? {
  opaque

  claim if result is some(beyond) { 0 <= beyond <= @remaining() and @has_gap_at(beyond) }
  claim every beyond in 0..=@remaining() {
    if @has_gap_at(beyond) { result is some(nearest) and nearest >= beyond }
  }

  places = range_list(0, @remaining() + 1)
  prove every beyond in 0..=@remaining() { places[beyond] == beyond }
  places.find_last_where(beyond => @has_gap_at(beyond))
}

// Whether there's an open gap on the left needle with just this many stitches beyond it.
pub spec fn Knitter.has_gap_at(self, beyond: Int) -> Bool {
  held = @fabric.needles[@left]
  is_before_a_loop =
    0 < beyond <= held.size and @gaps.has(Gap { unworked: held[beyond - 1], is_front: @is_front })
  is_after_a_loop =
    0 <= beyond < held.size and @gaps.has(Gap { unworked: held[beyond], is_front: not @is_front })
  is_before_a_loop or is_after_a_loop
}

// Works one stitch, and returns the loop that it made or slipped.
pub fn Knitter.stitch(edit self, maneuver: Maneuver) -> LoopId {
  require maneuver.kind == :stitch, maneuver != :pick_up, maneuver.takes <= @remaining()
  claim @remaining() == (old self).remaining() - maneuver.takes

  // A new loop is pulled through the loops that were next on the left needle, and no others.
  claim if maneuver != :slip {
    @fabric.loops[result].through == (old @fabric.needles[@left])[@remaining()..]
  }

  // Those loops are worked into it, and a slip moves the next loop without making one.
  claim if maneuver == :slip {
    result == (old @fabric.needles[@left])[@remaining()]
      and @fabric.loops.size == (old @fabric.loops).size
  } else {
    result == (old @fabric.loops).size
      and @fabric.loops.size == result + 1
      and every id in @fabric.loops[result].through {
        @fabric.loops[id].fate == :worked_into(result)
      }
  }

  // `kw` and `pw` lift the wraps of the loop that they work, and any other stitch leaves them.
  claim @fabric.wraps == old @fabric.wraps
  claim if maneuver != :slip {
    every id in @fabric.loops[result].through {
      @fabric.fate_of_wraps(id)
        == if maneuver is :knit_wrap | :purl_wrap { :lifted(result) } else { :left(result) }
    }
  }

  // The loop goes to the right needle's tip, unless it's bound off. All the rest stay in order.
  claim @left == old @left and @right == old @right
  claim @fabric.loops[result].fate
    == if maneuver == :bind_off { :bound_off } else { :on_needle(@right) }
  claim every needle, held in old @fabric.needles {
    @fabric.needles[needle]
      == if needle == @left {
        held[..held.size - maneuver.takes]
      } else if needle == @right and maneuver != :bind_off {
        held + [result]
      } else {
        held
      }
  }

  for id in @fabric.needles[@left].last_items(maneuver.takes) {
    for gap in gaps_beside(id) { @gaps.swap_remove(gap) }
  }

  id = if maneuver == :slip {
    @fabric.slip(@left, @right)
  } else {
    @fabric.work(@left, @right, maneuver.takes, maneuver.lifts_wraps())
  }

  if maneuver == :bind_off { @fabric.bind_off(@right) }
  @add_to_row(id)
  id
}

// Tells the edges of a loop that has just gone to the right needle, or been bound off from it.
fn Knitter.add_to_row(edit self, id: LoopId) {
  proved require id < @fabric.loops.size

  starts_needle = @fabric.needles[@right].all(held => held == id)
  @edges.add_to_row(id, @resting.size, starts_needle)
}

// The loops that can be picked up along the edge that the yarn has reached, in the order that it
// meets them. A loop that's still on a needle isn't part of the edge yet.
pub fn Knitter.edge(self) -> List<LoopId> {
  claim never panics
  claim every id in result {
    id < @fabric.loops.size
      and @fabric.loops[id].fate is not :on_needle(_)
      and result.count_of(id) == 1
  }

  @edges.next().filter(id => @fabric.loops[id].fate is not :on_needle(_))
}

// Picks up `count` stitches along the edge that the yarn has reached, and returns their loops.
pub fn Knitter.pick_up(edit self, count: Int) -> List<LoopId> {
  require count >= 1
  spec edge_before = (old self).edge()

  // It's refused only for the reason that it gives, and then nothing changes.
  claim if (old self).remaining() > 0 {
    fails Trouble(trouble) and trouble == :left_needle_in_use((old self).remaining())
  } else if count > edge_before.size {
    fails Trouble(trouble) and trouble == :edge_too_short(count, edge_before.size)
  } else {
    succeeds and result.size == count
  }

  claim if fails { identical(self, old self) }

  // Each new loop is pulled through one loop of the edge, in the middle of its share.
  claim if succeeds {
    every share, id in result {
      id == (old @fabric.loops).size + share
        and @fabric.loops[id].through
          == [edge_before[middle_of_share(share, count, edge_before.size)]]
    }
  }

  // No two go through the same loop.
  claim if succeeds {
    every later in 0..count {
      every earlier in 0..later {
        @fabric.loops[result[earlier]].through != @fabric.loops[result[later]].through
      }
    }
  }

  // They join the right needle in order, and no other loop is touched.
  claim if succeeds {
    @left == old @left
      and @right == old @right
      and @fabric.needles
        == (old @fabric.needles).with_item_at(@right, (old @fabric.needles)[@right] + result)
      and @fabric.loops[..@fabric.loops.size - count] == old @fabric.loops
  }

  if @remaining() > 0 { fail Trouble.left_needle_in_use(@remaining()) }

  edge = @edge()
  if count > edge.size { fail Trouble.edge_too_short(count, edge.size) }

  @edges.close_next()
  var made = List<LoopId>()
  for through in spread_evenly(edge, count) {
    id = @fabric.add_loop(@right, [through])
    @add_to_row(id)
    made.push(id)
  }

  made
}

// Makes a move, and returns it, or for a turn, the kind of turn that it was.
pub fn Knitter.move(edit self, maneuver: Maneuver) -> Maneuver {
  require maneuver.kind == :move
  claim succeeds == (old self).can_move(maneuver)
  claim if succeeds { result == (old self).kind_of_move(maneuver) }
  claim if fails Trouble(trouble) { @is_why_not(maneuver, trouble) and identical(self, old self) }

  // No loop is made or worked, or changes its needle. Only `w&t` wraps one, and that's the next.
  claim if succeeds { @has_moved_from(old self, maneuver) }

  // `w&t` makes no gap, and closes none.
  claim if maneuver == :wrap_turn { identical(@gaps, old @gaps) }

  // A needle is only added when a spare is wanted, and there's none.
  claim @fabric.needles.size
    == (old @fabric.needles).size + Int(maneuver == :spare and (old self).has_no_spare())

  match maneuver {
    :turn | :short_turn => return @turn()
    :wrap_turn => @wrap_and_turn()
    :next_needle => @next_needle()
    :gather => @gather()
    :spare => @take_spare()
    else => panic("a stitch isn't a move")
  }

  maneuver
}

// Going on to another needle needs an empty left one, and some stitches to go on to. Wrapping needs
// a stitch with room for a wrap.
pub spec fn Knitter.can_move(self, maneuver: Maneuver) -> Bool {
  match maneuver {
    :next_needle => @remaining() == 0 and (@resting.size > 0 or @fabric.needles[@right].size > 0)
    :gather => @remaining() == 0 and @resting.size > 0
    :wrap_turn => @remaining() > 0 and @wraps_on(0) < 2
    else => true
  }
}

// Only `w&t` can run short, or meet a stitch that has two wraps.
pub spec fn Knitter.is_why_not(self, maneuver: Maneuver, trouble: Trouble) -> Bool {
  if maneuver != :wrap_turn { return trouble is :left_needle_in_use(_) | :no_other_needle }
  trouble == if @remaining() == 0 { :too_few(1, 0, 0) } else { :third_wrap }
}

// The loops and their wraps are as they were before the move, but for the wrap that `w&t` makes.
pub spec fn Knitter.has_moved_from(self, before: Knitter, maneuver: Maneuver) -> Bool {
  (loops, wraps) = (before.fabric.loops, before.fabric.wraps)
  if maneuver != :wrap_turn { return @fabric.loops == loops and @fabric.wraps == wraps }

  next = before.fabric.needles[before.left].last() else return false
  @fabric.wraps == wraps + [next]
    and @fabric.loops.size == loops.size
    and every id, earlier in loops {
      @fabric.loops[id].through == earlier.through and @fabric.loops[id].fate == earlier.fate
    }
}

pub spec fn Knitter.has_no_spare(self) -> Bool {
  every needle, held in @fabric.needles { needle == @left or held.size > 0 }
}

// A turn is partway through a row if both hands have stitches.
pub spec fn Knitter.kind_of_move(self, maneuver: Maneuver) -> Maneuver {
  if maneuver is not :turn | :short_turn { return maneuver }
  if @remaining() > 0 and @fabric.needles[@right].size > 0 { :short_turn } else { :turn }
}

fn Knitter.turn(edit self) -> Maneuver {
  var kind = Maneuver.turn
  if @fabric.needles[@left].last() is some(unworked) {
    if not @fabric.needles[@right].is_empty() {
      kind = :short_turn
      @gaps.add(Gap { unworked, is_front: @is_front })
    }
  } else {
    @edges.end_row()
  }

  @turn_over()
  kind
}

// The wrap bridges the place where a plain turn would leave a gap.
fn Knitter.wrap_and_turn(edit self) {
  if @remaining() == 0 { fail Trouble.too_few(1, 0, 0) }
  if @wraps_on(0) == 2 { fail Trouble.third_wrap }

  @fabric.wrap(@left)
  @turn_over()
}

fn Knitter.turn_over(edit self) {
  @edges.turn(@resting.size)
  swap(edit @left, edit @right)
  @is_front = not @is_front
  @resting.reverse()
  for needle in @resting { @fabric.change_ends(needle) }
}

// Puts the right needle down, and uses the empty left one to work the next needle's stitches.
fn Knitter.next_needle(edit self) {
  if @remaining() > 0 { fail Trouble.left_needle_in_use(@remaining()) }
  if @resting.is_empty() and @fabric.needles[@right].is_empty() { fail Trouble.no_other_needle }

  put_down(edit @fabric, edit @resting, @right)
  @right = @left
  @left = @resting.remove(0)
  @edges.pass_needle(@resting.size, is_right_empty: true)
}

// Keeps the right needle in hand, so that the next needle's stitches will join those on it.
fn Knitter.gather(edit self) {
  if @remaining() > 0 { fail Trouble.left_needle_in_use(@remaining()) }
  if @resting.is_empty() { fail Trouble.no_other_needle }

  @left = @resting.remove(0)
  @edges.pass_needle(@resting.size, is_right_empty: @fabric.needles[@right].is_empty())
}

// Puts the right needle down, and carries on with an empty one.
fn Knitter.take_spare(edit self) {
  put_down(edit @fabric, edit @resting, @right)
  for needle, held in @fabric.needles {
    if held.is_empty() and needle != @left {
      @right = needle
      return
    }
  }

  @right = @fabric.add_needle()
}

// The yarn will come around to this needle last, and at its other end.
fn put_down(edit fabric: Fabric, edit resting: List<NeedleId>, needle: NeedleId) {
  if fabric.needles[needle].is_empty() { return }
  fabric.change_ends(needle)
  resting.push(needle)
}
