// The loops of yarn and the needles that hold them. Only this module can move a loop, so its claims
// hold for the whole program.

// Loops and needles are both numbered from 0, in the order that they first appear.
pub type LoopId = Size
pub type NeedleId = Size

pub type Fate = on_needle(NeedleId) | worked_into(LoopId) | bound_off

pub data Loop {
  through: List<LoopId>,  // The earlier loops that this one was pulled through.
  fate: Fate,
  wraps: Size = 0,  // How many times it was wrapped. This stays the same once it's worked.
  lifts_wraps: Bool = false,  // Whether it was also pulled through those earlier loops' wraps.
}

// A wrap that has stopped waiting names the loop that the wrapped one was worked into.
pub type WrapFate = waiting | lifted(LoopId) | left(LoopId)

// Each needle lists its loops from the far end to the working tip.
pub type Fabric {
  pub readonly loops: List<Loop> = [],
  pub readonly needles: List<List<LoopId>> = [],
  pub readonly wraps: List<LoopId> = [],  // The loop that each wrap is around, in the order made.
}
  // Whatever a needle holds is a live loop that belongs on that needle, and so on no other.
  claim every needle, held in @needles {
    every id in held { id < @loops.size and @loops[id].fate == :on_needle(needle) }
  }

  // A live loop is on its needle just once, and a worked one has a later loop pulled through it.
  claim every id, each_loop in @loops {
    match each_loop.fate {
      :on_needle(needle) => needle < @needles.size and @needles[needle].count_of(id) == 1
      :worked_into(later) => id < later < @loops.size and @loops[later].through.has(id)
      :bound_off => true
    }
  }

  // A loop is only pulled through loops that were there before it.
  claim every id, each_loop in @loops {
    every earlier in each_loop.through { earlier < id }
  }

  // Each wrap is around one loop. No loop has more than two, or is bound off with any.
  claim every around in @wraps { around < @loops.size }
  claim every id, each_loop in @loops {
    each_loop.wraps == @wraps.count_of(id)
      and each_loop.wraps <= 2
      and (each_loop.wraps == 0 or each_loop.fate != :bound_off)
  }

  // No wrap is forgotten or moved to another loop, and once it stops waiting its fate is settled.
  claim every method {
    (old @wraps).is_prefix_of(@wraps) and every around in old @wraps {
      (old self).fate_of_wraps(around) == :waiting
        or @fate_of_wraps(around) == (old self).fate_of_wraps(around)
    }
  }

  // What's knitted stays knitted. No loop is forgotten or pulled through anything else, and one
  // that has left the needles never comes back, so it can't be worked twice.
  claim every method {
    every id, earlier in old @loops {
      id < @loops.size
        and @loops[id].through == earlier.through
        and (earlier.fate is :on_needle(_) or @loops[id].fate == earlier.fate)
    }
  }

pub fn Fabric.new() -> Fabric { Fabric {} }

pub fn Fabric.add_needle(edit self) -> NeedleId {
  claim result == (old @needles).size and @needles == old @needles + [[]]
  claim @loops == old @loops

  @needles.push([])
  @needles.size - 1
}

// Puts a new loop on a needle without using up a live one, as casting on and picking up do.
pub fn Fabric.add_loop(
  edit self,
  needle: NeedleId,
  through: [LoopId],
  lifts_wraps: Bool = false,
) -> LoopId {
  require needle < @needles.size
  proved require every id in through { id < @loops.size }
  claim result == (old @loops).size
  claim @loops == old @loops + [Loop { through, fate: :on_needle(needle), lifts_wraps }]
  claim @needles == (old @needles).with_item_at(needle, (old @needles)[needle] + [result])

  id = @loops.size
  @loops.push(Loop { through, fate: :on_needle(needle), lifts_wraps })
  @needles[needle].push(id)
  id
}

// Pulls a new loop through the `count` loops at the tip of one needle, and onto another.
pub fn Fabric.work(
  edit self,
  from: NeedleId,
  to: NeedleId,
  count: Size,
  lifts_wraps: Bool = false,
) -> LoopId {
  require from < @needles.size, to < @needles.size, from != to, count <= @needles[from].size
  spec kept = (old @needles)[from].size - count
  claim result == (old @loops).size and @loops.size == result + 1
  claim @loops[result].through == (old @needles)[from][kept..]
  claim @loops[result].lifts_wraps == lifts_wraps
  claim every id in @loops[result].through { @loops[id].fate == :worked_into(result) }
  claim @needles == (old @needles)
    .with_item_at(from, (old @needles)[from][..kept])
    .with_item_at(to, (old @needles)[to] + [result])

  through = copy @needles[from][@needles[from].size - count..]
  id = @add_loop(to, through, lifts_wraps)
  for done in 0..count {
    invariant @needles
      == (old @needles)
        .with_item_at(from, (old @needles)[from][..kept + count - done])
        .with_item_at(to, (old @needles)[to] + [id])
    invariant every at in count - done..count { @loops[through[at]].fate == :worked_into(id) }

    @drop_into(from, id)
  }

  id
}

// Lets the loop at a needle's tip slide off, now that a later loop holds it.
fn Fabric.drop_into(edit self, needle: NeedleId, later: LoopId) {
  require needle < @needles.size, later < @loops.size
  proved require @needles[needle].last() is some(tip) and @loops[later].through.has(tip)

  id = @needles[needle].pop() else panic("the needle has a loop")
  @loops[id].fate = :worked_into(later)
}

// Moves the loop at the tip of one needle to the tip of another, without working it.
pub fn Fabric.slip(edit self, from: NeedleId, to: NeedleId) -> LoopId {
  require from < @needles.size, to < @needles.size, from != to, @needles[from].size > 0
  claim @loops.size == (old @loops).size and @needles.size == (old @needles).size
  claim @needles[from] + [result] == (old @needles)[from]
  claim @needles[to] == (old @needles)[to] + [result]
  claim every other, held in @needles {
    other == from or other == to or held == (old @needles)[other]
  }

  id = @needles[from].pop() else panic("the needle has a loop")
  @loops[id].fate = :on_needle(to)
  @needles[to].push(id)
  id
}

// Takes the loop at a needle's tip off it for good.
pub fn Fabric.bind_off(edit self, needle: NeedleId) {
  require needle < @needles.size, @needles[needle].size > 0
  require @loops[@needles[needle][@needles[needle].size - 1]].wraps == 0
  spec held = (old @needles)[needle]
  claim @needles == (old @needles).with_item_at(needle, held[..held.size - 1])
  claim @loops[held[held.size - 1]].fate == :bound_off

  id = @needles[needle].pop() else panic("the needle has a loop")
  @loops[id].fate = :bound_off
}

// Takes the yarn around the loop at a needle's tip.
pub fn Fabric.wrap(edit self, needle: NeedleId) {
  require needle < @needles.size, @needles[needle].size > 0
  require @loops[@needles[needle][@needles[needle].size - 1]].wraps < 2

  id = @needles[needle][@needles[needle].size - 1]
  @loops[id].wraps += 1
  @wraps.push(id)
}

// A loop's wraps all share one fate.
pub fn Fabric.fate_of_wraps(self, around: LoopId) -> WrapFate {
  require around < @loops.size
  claim if @wraps.has(around) {
    match result {
      :waiting => @loops[around].fate is :on_needle(_)
      :lifted(later) | :left(later) => @loops[around].fate == :worked_into(later)
    }
  }

  :worked_into(later) = @loops[around].fate else return :waiting
  if @loops[later].lifts_wraps { :lifted(later) } else { :left(later) }
}

// Makes the other end of a double-pointed needle its working tip.
pub fn Fabric.change_ends(edit self, needle: NeedleId) {
  require needle < @needles.size
  claim @loops == old @loops
  claim @needles == (old @needles).with_item_at(needle, (old @needles)[needle].reversed())

  @needles[needle].reverse()
}

// Needles are called A to Z.
pub fn needle_name(needle: NeedleId) -> Text {
  require needle < 26

  "{Char(u8(65 + needle))}"
}
