// The side edges that grow while a flap is worked back and forth, and wait to be picked up.
//
// The rule is that each row at an edge gives it one loop, the nearest (`Edge.meet_row`). A row is
// at the edge behind the yarn as it starts on a needle, and at the one ahead as it ends.
//
// When a row starts on a needle, it's too soon to tell a flap from a round. So an edge is begun in
// either case, and `Edges.confirm` later finds it to be a flap's.
import ./fabric { LoopId }

// The yarn meets a rising edge's oldest row first, and a falling edge's newest.
type Slope = rising | falling

// Where an edge is, with how many resting needles the yarn has to pass to get there.
data Place { needles_before: Int, slope: Slope }

// These two are just past the left needle. The yarn would go down the first, and up the second.
const ahead = Place { needles_before: 0, slope: :falling }
const opposite = Place { needles_before: 0, slope: :rising }

// This is where the right needle's loops begin, so the yarn would come around to it last.
fn behind(resting_needles: Int) -> Place {
  Place { needles_before: resting_needles, slope: :rising }
}

// After a turn, the yarn comes to it from the other direction.
fn Place.turned(self, resting_needles: Int) -> Place {
  Place {
    needles_before: resting_needles - @needles_before,
    slope: if @slope == :rising { :falling } else { :rising },
  }
}

data Edge {
  place: Place,
  loops: Set<LoopId> = Set(),  // These are oldest first.
  has_this_row: Bool = false,  // Whether the row that's being worked has given it a loop.
  is_confirmed: Bool = false,
}

// A loop that's slipped may be the nearest in two rows or more, but it's only one place to pick up.
fn Edge.meet_row(edit self, nearest: LoopId) {
  if @has_this_row { return }
  @loops.add(nearest)
  @has_this_row = true
}

// The row that's being worked. `last` is the loop that it has most lately made or slipped, even if
// that's bound off. `behind` was behind the yarn then, even if that needle has since been put down.
data CurrentRow { last: LoopId, behind: Place }

// There's no `row` from a turn until the next stitch.
pub type Edges { open: List<Edge> = [], row: CurrentRow? = none, has_begun: Bool = false }

pub fn Edges.new() -> Edges { Edges {} }

pub spec fn Edges.has_only_loops_before(self, limit: Int) -> Bool {
  (@row is not some(row) or row.last < limit) and every edge in @open {
    every id in edge.loops { id < limit }
  }
}

// Records a loop that was made or slipped, whether or not it stays on the right needle.
pub fn Edges.add_to_row(edit self, id: LoopId, resting_needles: Int, starts_needle: Bool) {
  row = CurrentRow { last: id, behind: behind(resting_needles) }
  if starts_needle { @meet_row_at(row.behind, id) }
  if not @has_begun { @confirm(row.behind) }
  (@row, @has_begun) = (row, true)
}

// Ends a row that turns with nothing on the left needle, and so has come to an edge.
pub fn Edges.end_row(edit self) {
  row = @row else return
  @meet_row_at(ahead, row.last)
  @confirm(row.behind)
}

pub fn Edges.turn(edit self, resting_needles: Int) {
  @confirm(ahead)
  @confirm(behind(resting_needles))
  @row = none
  for edit edge in @open {
    edge.place = edge.place.turned(resting_needles)
    edge.has_this_row = false
  }
}

// Going on to another needle loses the edges that the yarn passes. `resting_needles` is how many
// there are afterward.
pub fn Edges.pass_needle(edit self, resting_needles: Int, is_right_empty: Bool) {
  @open.retain(edge => edge.place.needles_before > 0)
  for edit edge in @open { edge.place.needles_before -= 1 }

  // An edge can't become a flap's once a round has bound off the whole needle that it's beside.
  if is_right_empty and not @is_confirmed(behind(resting_needles)) {
    @close(behind(resting_needles))
  }
}

// The loops of the edge that the yarn has reached, in the order that it meets them.
pub fn Edges.next(self) -> List<LoopId> {
  claim every id in result { result.count_of(id) == 1 }

  place = @reached() else return []
  loops = if @find(place) is some(at) { @open[at].loops.keys() } else { [] }
  if place.slope == :rising { return loops }

  // The row that's being worked hasn't ended, but it has come to the top of this edge.
  falling = loops.reversed()
  if @row is some(row) and not falling.has(row.last) { [row.last] + falling } else { falling }
}

pub fn Edges.close_next(edit self) {
  if @reached() is some(place) { @close(place) }
}

// Between two needles, the yarn goes down one edge before it goes up the other, unless only the
// other is confirmed. A flap's row may be the first to reach its side, if the earlier were short.
fn Edges.reached(self) -> Place? {
  if @is_confirmed(opposite) and not @is_confirmed(ahead) { return opposite }

  is_in_flap = @open.any(edge => edge.is_confirmed and edge.place.slope == :rising)
  if is_in_flap or @find(ahead) is not none { ahead } else { none }
}

fn Edges.meet_row_at(edit self, place: Place, nearest: LoopId) {
  at = @find(place) else @open.size
  if at == @open.size { @open.push(Edge { place }) }
  @open[at].meet_row(nearest)
}

// An edge is a flap's if the cast-on began at it, or once the work is turned on the needle beside
// it. At a row's end, that includes a needle that `spare` has just put down.
fn Edges.confirm(edit self, place: Place) {
  if @find(place) is some(at) { @open[at].is_confirmed = true }
}

fn Edges.is_confirmed(self, place: Place) -> Bool {
  @find(place) is some(at) and @open[at].is_confirmed
}

fn Edges.close(edit self, place: Place) { @open.retain(edge => edge.place != place) }

fn Edges.find(self, place: Place) -> Int? { @open.find_where(edge => edge.place == place) }

// Chooses `count` of an edge's loops, each from the middle of an equal share of it.
pub fn spread_evenly(loops: [LoopId], count: Int) -> List<LoopId> {
  require 1 <= count <= loops.size
  claim result.size == count
  claim every share, id in result { id == loops[middle_of_share(share, count, loops.size)] }

  List.filled_by(count, share => loops[(2 * share + 1) * loops.size / (2 * count)])
}

// The position that's halfway through one of `count` equal shares of `size` places.
pub spec fn middle_of_share(share: Int, count: Int, size: Int) -> Int {
  claim if 0 <= share < count <= size { 0 <= result < size }

  if count < 1 { 0 } else { (share * size + (share + 1) * size) / (2 * count) }
}

// Stitches are picked up in order along an edge, and never two in one place.
pub proof fn shares_are_in_order(earlier: Int, later: Int, count: Int, size: Int) {
  require 0 <= earlier < later < count <= size
  claim middle_of_share(earlier, count, size) < middle_of_share(later, count, size)
}

expect spread_evenly([10, 11, 12], 3) == [10, 11, 12]
expect spread_evenly([10, 11, 12, 13, 14, 15], 3) == [11, 13, 15]
expect spread_evenly([10, 11, 12], 1) == [11]
