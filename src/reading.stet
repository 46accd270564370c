// What it means to follow a whole lesson's directions. This is only for the claims on
// `lesson.play`, and none of it runs.
//
// The directions are written out as one list of orders, with no brackets or repeats. A reading then
// takes them from the front, one at a time.
import ./knitter { Knitter }
import ./lesson { Stop, TooLarge }
import ./maneuvers { Maneuver }
import ./notation { Action, Block, Count, Instruction, Landmark, Pattern }
import ./steps { Cue, Pass, Step }

// `reserved` is how many stitches a `to` keeps back at the far end of the left needle.
pub spec type Task =
  | work(Maneuver, count: Int, reserved: Int)
  | pick_up(count: Int)
  | move(Maneuver)
  | until(Action, Landmark, short_by: Int)  // This has yet to look for its landmark.
  | down_to(Action, reserved: Int)

pub spec data Order { task: Task, cue: Cue }

pub spec fn written_out(pattern: Pattern, blocks: [Block], pass: Pass?) -> [Order] {
  decreases (blocks.sum(block => weight(block)), 1, blocks.size)

  first = blocks.first() else return []
  block_orders(pattern, first, pass) + written_out(pattern, blocks[1..], pass)
}

pub spec fn block_orders(pattern: Pattern, block: Block, pass: Pass?) -> [Order] {
  decreases (weight(block), 0, 0)

  match block {
    :row(row) => {
      found = pattern.rows.get(row) else return []
      row_orders(found.instructions, row, pass)
    }
    :repeat(count, inner) => passes_from(0, count, pattern, inner)
  }
}

pub spec fn passes_from(done: Int, count: Count, pattern: Pattern, blocks: [Block]) -> [Order] {
  decreases (blocks.sum(block => weight(block)), 2, count - done)

  if not (0 <= done < count) { return [] }
  written_out(pattern, blocks, Pass { number: done + 1, of: count })
    + passes_from(done + 1, count, pattern, blocks)
}

// This only shows that writing the blocks out comes to an end.
spec fn weight(block: Block) -> Int {
  claim result >= 0

  if block is :repeat(_, inner) { 1 + inner.sum(each_block => weight(each_block)) } else { 0 }
}

pub spec fn row_orders(parts: [Instruction], row: Size, pass: Pass?) -> [Order] {
  parts.flat_map(part => orders_of(part, Cue { row, span: part.span, pass }, 0))
}

pub spec fn group_orders(parts: [Instruction], cue: Cue, reserved: Int) -> [Order] {
  parts.flat_map(part => orders_of(part, Cue { ..cue, span: part.span }, reserved))
}

pub spec fn orders_of(instruction: Instruction, cue: Cue, reserved: Int) -> [Order] {
  match instruction.extent {
    :times(count) => times_over(instruction.action, count, cue, reserved)
    :until(landmark, short_by) => [
      Order { task: :until(instruction.action, landmark, short_by), cue },
    ]
  }
}

pub spec fn times_over(action: Action, count: Int, cue: Cue, reserved: Int) -> [Order] {
  match action {
    :one(:pick_up) => [Order { task: :pick_up(count), cue }]
    :one(maneuver) => if maneuver.kind == :move {
      repeated([Order { task: :move(maneuver), cue }], count)
    } else {
      [Order { task: :work(maneuver, count, reserved), cue }]
    }
    :group(parts) => repeated(group_orders(parts, cue, reserved), count)
  }
}

pub spec fn repeated(orders: [Order], count: Int) -> [Order] {
  if count <= 0 { [] } else { orders + repeated(orders, count - 1) }
}

// How things stand between two orders. `size` is how much counts toward the limit on steps.
pub spec data Stage { to_do: List<Order>, knitter: Knitter, steps: List<Step>, size: Int }

// Each stage comes from the one before it by carrying out the first order that was still to do.
pub spec fn is_reading(orders: [Order], stages: [Stage]) -> Bool {
  opaque
  stages.size > 0
    and stages[0].to_do == orders
    and stages[0].steps.size == 0
    and stages[0].size == 0
    and stages[0].knitter.fabric.loops.size == 0
    and every at in 1..stages.size { leads_to(stages[at - 1], stages[at]) }
}

pub proof fn reads_on(orders: [Order], stages: [Stage], next: Stage) {
  require is_reading(orders, stages), stages.size > 0, leads_to(stages[stages.size - 1], next)
  claim is_reading(orders, stages + [next])
}

spec fn leads_to(before: Stage, after: Stage) -> Bool {
  after.to_do == before.still_to_do()
    and is_carried_out(before, after.knitter, after.steps, after.size)
}

pub spec fn Stage.still_to_do(self) -> [Order] {
  order = @to_do.first() else return []
  in_place_of(order, @knitter) + @to_do[1..]
}

// The stage's first order was possible, and has added its own steps and no others.
pub spec fn is_carried_out(before: Stage, knitter: Knitter, steps: [Step], size: Int) -> Bool {
  opaque
  order = before.to_do.first() else return false
  is_possible(order.task, before.knitter)
    and before.steps.is_prefix_of(steps)
    and (every step in steps[before.steps.size..] { step.cue == order.cue })
    and is_done(order.task, before.knitter, steps[before.steps.size..], knitter)
    and size == before.size + size_of(order.task, before.knitter)
}

// Each stitch and each move counts as one, and so does a `to` that's already at its goal.
pub spec fn size_of(task: Task, knitter: Knitter) -> Int {
  match task {
    :work(_, count, _) | :pick_up(count) => count
    :move(_) => 1
    :until(_, landmark, short_by) =>
      Int(stitches_beyond(landmark, knitter) == knitter.remaining() - short_by)
    :down_to(_, _) => 0
  }
}

pub spec fn is_possible(task: Task, knitter: Knitter) -> Bool {
  match task {
    :work(maneuver, count, reserved) => count * maneuver.takes <= knitter.remaining() - reserved
      and (maneuver is not :knit_wrap | :purl_wrap or knitter.has_wraps_on_next(count))
    :pick_up(count) => knitter.remaining() == 0 and count <= knitter.edge().size
    :move(maneuver) => knitter.can_move(maneuver)
    :until(_, landmark, short_by) => stitches_beyond(landmark, knitter) is some(beyond)
      and beyond + short_by <= knitter.remaining()
    :down_to(_, _) => true
  }
}

pub spec fn stitches_beyond(landmark: Landmark, knitter: Knitter) -> Int? {
  match landmark {
    :end => 0
    :gap => knitter.nearest_gap()
    :wrap => knitter.stitches_from_wrap()
  }
}

// A `to` isn't worked itself, but gives way to other orders.
pub spec fn in_place_of(order: Order, knitter: Knitter) -> [Order] {
  match order.task {
    :until(action, landmark, short_by) => {
      reserved = (stitches_beyond(landmark, knitter) else 0) + short_by
      task: Task = if action is :one(maneuver) and maneuver.takes > 0 {
        :work(maneuver, (knitter.remaining() - reserved).ceil_div(maneuver.takes), reserved)
      } else {
        :down_to(action, reserved)
      }

      [Order { task, cue: order.cue }]
    }
    :down_to(action, reserved) if knitter.remaining() > reserved =>
      times_over(action, 1, order.cue, reserved) + [order]
    else => []
  }
}

// Whether these are just the steps that the task asks for.
pub spec fn is_done(task: Task, before: Knitter, steps: [Step], after: Knitter) -> Bool {
  match task {
    :work(maneuver, count, _) => steps.size == count
      and (every step in steps { step.maneuver == maneuver })
      and after.remaining() == before.remaining() - count * maneuver.takes
    :pick_up(count) => steps.size == count
      and (every step in steps { step.maneuver == :pick_up })
      and after.remaining() == 0
    :move(maneuver) => steps.size == 1
      and steps[0].maneuver == before.kind_of_move(maneuver)
      and after.has_moved_from(before, maneuver)
    :until(_, _, _) | :down_to(_, _) => steps.size == 0 and identical(after, before)
  }
}

// The stop names the order, which really can't be followed. If it says that stitches are short,
// then its numbers are the true ones. A run of stitches is only said to lack a wrap if it fits.
pub spec fn is_fair(stop: Stop, order: Order, knitter: Knitter) -> Bool {
  stop.cue == order.cue and not is_possible(order.task, knitter) and match stop.trouble {
    :too_few(needed, available, kept) => available + kept == knitter.remaining()
      and needed > available
      and match order.task {
        :work(maneuver, count, reserved) => needed == count * maneuver.takes and kept == reserved
        :until(_, landmark, short_by) =>
          needed == short_by and stitches_beyond(landmark, knitter) == kept
        :move(maneuver) => knitter.is_why_not(maneuver, stop.trouble)
        else => false
      }
    :nothing_to_lift(ahead) => order.task is :work(:knit_wrap | :purl_wrap, count, reserved)
      and 0 <= ahead < count <= knitter.remaining() - reserved
      and knitter.has_wraps_on_next(ahead)
      and not knitter.has_wraps_on_next(ahead + 1)
    :third_wrap => order.task is :move(:wrap_turn) and knitter.remaining() > 0
    else => order.task is not :work(_, _, _)
  }
}

// A reading of the orders comes to the one that's named, which can be followed, but only by going
// past the limit that's named.
pub spec fn goes_past(refusal: TooLarge, orders: [Order]) -> Bool {
  stage = refusal.stages.last() else return false
  order = stage.to_do.first() else return false
  is_reading(orders, refusal.stages)
    and refusal.cue == order.cue
    and is_possible(order.task, stage.knitter)
    and match refusal.limit {
      :steps => stage.size + size_of(order.task, stage.knitter) > 50_000
      :needles => order.task is :move(:spare)
        and stage.knitter.has_no_spare()
        and stage.knitter.fabric.needles.size >= 26
    }
}
