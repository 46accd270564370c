// The side edges that grow while a flap is worked back and forth, and wait to be picked up.
import ./fabric { LoopId }

// Wherever the yarn starts on a needle, it may later come back and turn, so an edge is begun there.
// That's only sure to be a flap's once the work is turned with its needle in hand, or if it's where
// the cast-on began.
data Edge {
  needles_before: Int,  // How many resting needles the yarn has to pass to get here.
  is_rising: Bool,      // Whether the yarn will meet the oldest row first.
  loops: Set<LoopId>,   // These are oldest first.
  is_sure: Bool,
}

// The loop that a row has most lately made or slipped, which is its last if it ends here, and how
// many needles were resting then. It may be bound off, or its needle may have been put down.
data Latest { id: LoopId, resting_needles: Int }

pub type Edges { open: List<Edge> = [], latest: Latest? = none }

pub fn Edges.new() -> Edges { Edges {} }

pub spec fn Edges.has_only_loops_before(self, limit: Int) -> Bool {
  (@latest is not some(latest) or latest.id < limit) and every edge in @open {
    every id in edge.loops { id < limit }
  }
}

// Records a loop that was made or slipped, whether or not it stays on the right needle.
pub fn Edges.add_to_row(
  edit self,
  id: LoopId,
  resting_needles: Int,
  was_right_empty: Bool,
  is_first_stitch: Bool,
) {
  // Binding off leaves the needle empty, but the edge behind it already has this row's loop.
  if was_right_empty and (@latest is none or @find(resting_needles, true) is none) {
    @extend(resting_needles, true, id, is_sure: is_first_stitch)
  }

  @latest = Latest { id, resting_needles }
}

// Ends a row that turns with nothing on the left needle. Its last needle has an edge at each end.
pub fn Edges.end_row(edit self) {
  last = @latest else return
  if @find(last.resting_needles, true) is some(at) { @open[at].is_sure = true }
  @extend(0, false, last.id, is_sure: true)
}

fn Edges.extend(edit self, needles_before: Int, is_rising: Bool, id: LoopId, is_sure: Bool) {
  if @find(needles_before, is_rising) is some(at) {
    // A slipped loop is the end of two rows or more, but it's only one place to pick up.
    @open[at].loops.add(id)
  } else {
    @open.push(Edge { needles_before, is_rising, loops: Set.of([id]), is_sure })
  }
}

fn Edges.find(self, needles_before: Int, is_rising: Bool) -> Int? {
  @open.find_where(edge => edge.needles_before == needles_before and edge.is_rising == is_rising)
}

pub fn Edges.turn(edit self, resting_needles: Int) {
  @latest = none
  for edit edge in @open {
    is_in_hand = edge.needles_before == if edge.is_rising { resting_needles } else { 0 }
    edge.is_sure = edge.is_sure or is_in_hand
    edge.needles_before = resting_needles - edge.needles_before
    edge.is_rising = not edge.is_rising
  }
}

// Going on to another needle closes any edge that the yarn has skipped.
pub fn Edges.pass_needle(edit self, resting_needles: Int, is_right_empty: Bool) {
  @open.retain(edge => edge.needles_before > 0)
  for edit edge in @open { edge.needles_before -= 1 }

  // A round that has bound off a whole needle leaves no edge where that began.
  if is_right_empty and @find(resting_needles, true) is some(at) and not @open[at].is_sure {
    _ = @open.remove(at)
  }
}

// Between two needles, the yarn goes down one edge before it goes up the other. But it never goes
// up one that may be no flap's, or stops for one if the other is sure.
fn Edges.find_next(self) -> Int? {
  falling = @find(0, false)
  if @find(0, true) is some(rising) and @open[rising].is_sure {
    if falling is not some(at) or not @open[at].is_sure { return rising }
  }

  falling
}

// The loops of the edge that's just beyond the left needle, in the order that the yarn meets them.
pub fn Edges.next(self) -> List<LoopId> {
  claim every id in result { result.count_of(id) == 1 }

  edge = @open[@find_next() else return @first_at_new_edge()]
  if edge.is_rising { return edge.loops.keys() }

  // The row that's being worked has come to the top of it.
  falling = edge.loops.keys().reversed()
  if @latest is some(last) and not edge.loops.has(last.id) { [last.id] + falling } else { falling }
}

// If only short rows have come before it, a flap's row is the first to reach this side.
fn Edges.first_at_new_edge(self) -> List<LoopId> {
  is_in_flap = @open.any(edge => edge.is_sure and edge.is_rising)
  if is_in_flap and @latest is some(last) { [last.id] } else { [] }
}

pub fn Edges.close_next(edit self) {
  if @find_next() is some(at) { _ = @open.remove(at) }
}

// Chooses `count` of an edge's loops, each from the middle of an equal share of it.
pub fn spread_evenly(loops: [LoopId], count: Int) -> List<LoopId> {
  require 1 <= count <= loops.size
  claim result.size == count
  claim every share, id in result { id == loops[middle_of_share(share, count, loops.size)] }

  List.filled_by(count, share => loops[(2 * share + 1) * loops.size / (2 * count)])
}

// The position that's halfway through one of `count` equal shares of `size` places.
pub spec fn middle_of_share(share: Int, count: Int, size: Int) -> Int {
  claim if 0 <= share < count <= size { 0 <= result < size }

  if count < 1 { 0 } else { (share * size + (share + 1) * size) / (2 * count) }
}

// Stitches are picked up in order along an edge, and never two in one place.
pub proof fn shares_are_in_order(earlier: Int, later: Int, count: Int, size: Int) {
  require 0 <= earlier < later < count <= size
  claim middle_of_share(earlier, count, size) < middle_of_share(later, count, size)
}

expect spread_evenly([10, 11, 12], 3) == [10, 11, 12]
expect spread_evenly([10, 11, 12, 13, 14, 15], 3) == [11, 13, 15]
expect spread_evenly([10, 11, 12], 1) == [11]
