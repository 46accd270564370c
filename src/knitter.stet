// A knitter's two hands, and the needles that rest in the work.
import ./fabric { Fabric, LoopId, NeedleId }
import ./maneuvers { Maneuver }

// Why the knitter can't do what the directions say.
pub type Trouble =
  | too_few(needed: i128, remaining: Int, reserved: Int)
  | left_needle_in_use(remaining: Int)
  | no_other_needle

pub type Knitter {
  pub readonly fabric: Fabric,
  pub readonly left: NeedleId,
  pub readonly right: NeedleId,
  // These are in the order that the yarn will reach them, each with its tip toward the yarn.
  pub readonly resting: List<NeedleId> = [],
  pub readonly is_right_side: Bool = true,
}

pub fn Knitter.new() -> Knitter {
  var fabric = Fabric()
  left = fabric.add_needle()
  right = fabric.add_needle()
  Knitter { fabric, left, right }
}

// The number of stitches that are still to be worked in this row.
pub fn Knitter.remaining(self) -> Size { @fabric.needles[@left].size }

// Works one stitch, and returns the loop that it made or slipped.
pub fn Knitter.stitch(edit self, maneuver: Maneuver) -> LoopId {
  require maneuver.kind == :stitch, maneuver.takes <= @remaining()
  claim @remaining() == (old self).remaining() - maneuver.takes

  // A new loop is pulled through the loops that were next on the left needle, and no others.
  claim if maneuver != :slip {
    @fabric.loops[result].through == (old @fabric.needles[@left])[@remaining()..]
  }

  if maneuver == :slip { return @fabric.slip(@left, @right) }
  id = @fabric.work(@left, @right, maneuver.takes)
  if maneuver == :bind_off { @fabric.bind_off(@right) }
  id
}

// Makes a move, and returns it, or for a turn, the kind of turn that it was.
pub fn Knitter.move(edit self, maneuver: Maneuver) -> Maneuver {
  require maneuver.kind == :move

  match maneuver {
    :turn | :short_turn => return @turn()
    :next_needle => @next_needle()
    :gather => @gather()
    :spare => @take_spare()
    else => panic("a stitch isn't a move")
  }

  maneuver
}

fn Knitter.turn(edit self) -> Maneuver {
  kind: Maneuver = if @remaining() > 0 { :short_turn } else { :turn }
  swap(edit @left, edit @right)
  @is_right_side = not @is_right_side
  @resting.reverse()
  for needle in @resting { @fabric.change_ends(needle) }
  kind
}

// Puts the right needle down, and uses the empty left one to work the next needle's stitches.
fn Knitter.next_needle(edit self) {
  if @remaining() > 0 { fail Trouble.left_needle_in_use(@remaining()) }
  if @resting.is_empty() and @fabric.needles[@right].is_empty() { fail Trouble.no_other_needle }

  @rest_right_needle()
  @right = @left
  @left = @resting.remove(0)
}

// Keeps the right needle in hand, so that the next needle's stitches will join those on it.
fn Knitter.gather(edit self) {
  if @remaining() > 0 { fail Trouble.left_needle_in_use(@remaining()) }
  if @resting.is_empty() { fail Trouble.no_other_needle }

  @left = @resting.remove(0)
}

// Puts the right needle down, and carries on with an empty one.
fn Knitter.take_spare(edit self) {
  @rest_right_needle()
  for needle, held in @fabric.needles {
    if held.is_empty() and needle != @left {
      @right = needle
      return
    }
  }

  @right = @fabric.add_needle()
}

// The yarn will come around to this needle last, and at its other end.
fn Knitter.rest_right_needle(edit self) {
  if @fabric.needles[@right].is_empty() { return }
  @fabric.change_ends(@right)
  @resting.push(@right)
}
