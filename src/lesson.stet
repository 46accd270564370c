// Follows the directions one stitch at a time, and records each step. Its claims say that this is
// done as reading.stet defines it.
import ./joins { Join }
import ./knitter { Knitter, Trouble }
import ./maneuvers { Maneuver }
import ./notation {
  Action, Block, Count, Instruction, Landmark, Pattern, is_fixed, total_width, width,
}
import ./reading {
  Order, Stage, block_orders, is_carried_out, is_fair, is_reading, orders_of, reads_on, times_over,
  written_out, row_orders, stitches_beyond, passes_from, group_orders, goes_past,
}
import ./scenes { Scene }
import ./steps { Cue, Pass, Step }

// A `to` that worked nothing, and how many steps came before it.
pub data Idle { row: Size, steps_before: Size }

pub data Stop { cue: Cue, trouble: Trouble }

spec fn Stop.lacks_wrap(self) -> Bool { @trouble is :nothing_to_lift(_) }

pub table Limit | most: Size | noun: Str {
  steps         | 50_000     | "steps"
  needles       | 26         | "needles"
}

// The instruction that would take a lesson past a limit, and for the claims, what led up to it.
pub data TooLarge { cue: Cue, limit: Limit, stages: ProofOnly<List<Stage>> }

pub type Lesson {
  pub readonly knitter: Knitter,
  pub readonly steps: List<Step> = [],
  pub readonly scenes: List<Scene>,
  pub readonly join: Join? = none,
  pub readonly stop: Stop? = none,
  pub readonly idle: List<Idle> = [],
  size: Size = 0,  // This counts the steps, and each `to` that worked nothing.
  // These are only for the claims: the directions written out, and each stage in reading them.
  orders: ProofOnly<List<Order>>,
  stages: ProofOnly<List<Stage>>,
}

// Plays the directions to their end, or as far as the first instruction that can't be followed.
// Fails if they go past a limit before that.
pub fn play(pattern: Pattern) -> Lesson {
  spec orders = written_out(pattern, pattern.blocks, none)

  // The lesson is the directions' orders, each done just as it's written and with none left out.
  claim if succeeds { result.orders == orders and result.is_as_read() }

  // It does them all, or else stops at one that can't be followed, and plays nothing after that.
  claim if succeeds {
    if result.stop is some(stop) { result.is_stuck(stop) } else { result.to_do().size == 0 }
  }

  // I'm never told that I'm short of stitches that are there on my needle.
  claim if succeeds
      and result.stop is some(stop)
      and stop.trouble is :too_few(needed, available, reserved) {
    needed > available and available + reserved == result.knitter.remaining()
  }

  // No lesson is too large, and none is refused unless playing it would really go past a limit.
  claim if succeeds {
    result.steps.size <= result.size <= 50_000 and result.knitter.fabric.needles.size <= 26
  }

  claim if fails TooLarge(refusal) { goes_past(refusal, orders) }

  knitter = Knitter()
  var lesson = Lesson {
    knitter,
    scenes: [Scene(knitter, 0, none)],
    orders: proof_only(orders),
    stages: proof_only([Stage { to_do: orders, knitter, steps: [], size: 0 }]),
  }

  lesson.play_blocks(pattern, pattern.blocks, none) catch Stop(stop) { lesson.stop = stop }
  lesson.join = joins.find(lesson.steps)
  lesson
}

// The stages are a reading of the orders, and the last of them is how the lesson stands.
spec fn Lesson.is_as_read(self) -> Bool {
  @stages.size > 0
    and is_reading(@orders, @stages)
    and identical(@stages[@stages.size - 1].knitter, @knitter)
    and @stages[@stages.size - 1].steps == @steps
    and @stages[@stages.size - 1].size == @size
    and @is_within_limits()
}

spec fn Lesson.is_within_limits(self) -> Bool {
  @steps.size <= @size <= Limit.steps.most and @knitter.fabric.needles.size <= Limit.needles.most
}

spec fn Lesson.to_do(self) -> [Order] {
  if @stages.last() is some(stage) { stage.to_do } else { [] }
}

spec fn Lesson.is_stuck(self, stop: Stop) -> Bool {
  @to_do().first() is some(order) and is_fair(stop, order, @knitter)
}

// The lesson has been read faithfully so far, and has come to these orders.
spec fn Lesson.is_at(self, orders: [Order]) -> Bool {
  @is_as_read() and orders.is_prefix_of(@to_do())
}

spec fn Lesson.goes_on_from(self, before: Lesson) -> Bool {
  @is_as_read() and @orders == before.orders and @stop == before.stop
}

// Since `before`, it has done these orders, apart from those that are `left`.
spec fn Lesson.has_left(self, before: Lesson, orders: [Order], left: [Order]) -> Bool {
  @goes_on_from(before)
    and orders.size <= before.to_do().size
    and @to_do() == left + before.to_do()[orders.size..]
}

spec fn Lesson.has_read(self, before: Lesson, orders: [Order]) -> Bool {
  @has_left(before, orders, [])
}

// The stitches were worked just if that many were there, unless one had no wrap to lift, and the
// reserved ones weren't touched.
spec fn Lesson.used_if_there(
  self,
  before: Lesson,
  needed: Int,
  reserved: Int,
  was_worked: Bool,
  lacks_wrap: Bool,
) -> Bool {
  had = before.knitter.remaining()
  if not (0 <= reserved <= had) { return true }
  (lacks_wrap or was_worked == (needed <= had - reserved))
    and @knitter.remaining() >= reserved
    and @knitter.is_further_along(before.knitter)
    and (not was_worked or @knitter.remaining() == had - needed)
}

// Notes that the first order is done, or has given way to others. Nothing happens at run time.
fn Lesson.tick_off(edit self) {
  proved require is_reading(@orders, @stages) and @stages.size > 0
  spec before = (old @stages)[(old @stages).size - 1]
  proved require is_carried_out(before, @knitter, @steps, @size) and @is_within_limits()
  claim @goes_on_from(old self) and @to_do() == before.still_to_do()

  spec after = Stage { to_do: before.still_to_do(), knitter: @knitter, steps: @steps, size: @size }
  proof reads_on(@orders, @stages, after)
  @stages = proof_only(@stages + [after])
}

fn Lesson.play_blocks(edit self, pattern: Pattern, blocks: [Block], pass: Pass?) {
  spec orders = written_out(pattern, blocks, pass)
  proved require @is_at(orders)
  claim if succeeds { @has_read(old self, orders) }
  claim if fails Stop(stop) { @goes_on_from(old self) and @is_stuck(stop) }
  claim if fails TooLarge(refusal) { goes_past(refusal, old @orders) }

  for at, block in blocks {
    invariant @has_left(old self, orders, written_out(pattern, blocks[at..], pass))

    @play_block(pattern, block, pass)
  }
}

fn Lesson.play_block(edit self, pattern: Pattern, block: Block, pass: Pass?) {
  spec orders = block_orders(pattern, block, pass)
  proved require @is_at(orders)
  claim if succeeds { @has_read(old self, orders) }
  claim if fails Stop(stop) { @goes_on_from(old self) and @is_stuck(stop) }
  claim if fails TooLarge(refusal) { goes_past(refusal, old @orders) }

  match block {
    :row(row) => for at, instruction in pattern.rows[row].instructions {
      invariant @has_left(
        old self,
        orders,
        row_orders(pattern.rows[row].instructions[at..], row, pass),
      )

      @follow(instruction, Cue { row, span: instruction.span, pass }, 0)
    }
    :repeat(count, inner) => for done in 0..count {
      invariant @has_left(old self, orders, passes_from(done, count, pattern, inner))

      @play_blocks(pattern, inner, Pass { number: done + 1, of: count })
    }
  }
}

// `reserved` is how many stitches an enclosing `to` keeps back.
fn Lesson.follow(edit self, instruction: Instruction, cue: Cue, reserved: Int) {
  spec orders = orders_of(instruction, cue, reserved)
  proved require @is_at(orders)
  claim if succeeds { @has_read(old self, orders) }
  claim if fails Stop(stop) { @goes_on_from(old self) and @is_stuck(stop) }
  claim if fails TooLarge(refusal) { goes_past(refusal, old @orders) }
  claim if not fails TooLarge
      and instruction.extent is :times(count)
      and is_fixed(instruction.action) {
    @used_if_there(
      old self,
      count * width(instruction.action),
      reserved,
      succeeds,
      fails Stop(stop) and stop.lacks_wrap(),
    )
  }

  match instruction.extent {
    :times(count) => @repeat(instruction.action, count, cue, reserved)
    :until(landmark, short_by) => @work_until(instruction.action, landmark, short_by, cue)
  }
}

fn Lesson.work_until(edit self, action: Action, landmark: Landmark, short_by: Int, cue: Cue) {
  spec orders = [Order { task: :until(action, landmark, short_by), cue }]
  proved require @is_at(orders)
  claim if succeeds { @has_read(old self, orders) }
  claim if fails Stop(stop) { @goes_on_from(old self) and @is_stuck(stop) }
  claim if fails TooLarge(refusal) { goes_past(refusal, old @orders) }

  // `to` works whenever whole repeats fit before its goal, unless one has no wrap to lift, and then
  // it ends just there. It never goes past, even if it stops the lesson.
  claim if not fails TooLarge
      and is_fixed(action)
      and width(action) > 0
      and short_by >= 0
      and stitches_beyond(landmark, old @knitter) is some(past) {
    room = (old @knitter).remaining() - past - short_by
    ((fails Stop(stop) and stop.lacks_wrap())
        or succeeds == (room >= 0 and room % width(action) == 0))
      and (fails or @knitter.remaining() == past + short_by)
      and (room < 0 or @knitter.remaining() >= past + short_by)
  }

  // `to wrap` never works or passes a wrapped stitch. Each is still where it was on the left
  // needle.
  claim if not fails TooLarge
      and is_fixed(action)
      and width(action) > 0
      and short_by >= 0
      and landmark == :wrap {
    every at, id in (old @knitter).fabric.needles[(old @knitter).left] {
      (old @knitter).fabric.loops[id].wraps == 0
        or @knitter.fabric.needles[@knitter.left].get(at) == id
    }
  }

  beyond = match landmark {
    :end => 0
    :gap => @knitter.stitches_past_gap() else fail Stop { cue, trouble: :no_gap }
    :wrap => @knitter.stitches_from_wrap() else fail Stop { cue, trouble: :no_wrap }
  }

  ahead = @knitter.remaining() - beyond
  if ahead < short_by {
    fail Stop { cue, trouble: :too_few(short_by, ahead, beyond) }
  }

  if ahead == short_by {
    @grow(1, cue)
    @idle.push(Idle { row: cue.row, steps_before: @steps.size })
  }

  @tick_off()
  reserved = beyond + short_by
  match action {
    // Rounding up makes a decrease that's left with one stitch stop the lesson.
    :one(maneuver) =>
      @work_stitches(maneuver, (ahead - short_by).ceil_div(maneuver.takes), cue, reserved)
    :group(_) => {
      spec var repeats = 0
      while @knitter.remaining() > reserved {
        invariant @has_left(old self, orders, [Order { task: :down_to(action, reserved), cue }])
        invariant if is_fixed(action) and width(action) > 0 and short_by >= 0 {
          @knitter.remaining() >= reserved
            and @knitter.is_further_along(old @knitter)
            and (ahead - short_by) - (@knitter.remaining() - reserved) == repeats * width(action)
        }

        spec repeats += 1
        @tick_off()
        @repeat(action, 1, cue, reserved)
      }

      @tick_off()
    }
  }
}

fn Lesson.repeat(edit self, action: Action, count: Count, cue: Cue, reserved: Int) {
  spec orders = times_over(action, count, cue, reserved)
  proved require @is_at(orders)
  claim if succeeds { @has_read(old self, orders) }
  claim if fails Stop(stop) { @goes_on_from(old self) and @is_stuck(stop) }
  claim if fails TooLarge(refusal) { goes_past(refusal, old @orders) }
  claim if not fails TooLarge and is_fixed(action) {
    @used_if_there(
      old self,
      count * width(action),
      reserved,
      succeeds,
      fails Stop(stop) and stop.lacks_wrap(),
    )
  }

  match action {
    :one(:pick_up) => @pick_up(count, cue)
    :one(maneuver) => match maneuver.kind {
      :stitch => @work_stitches(maneuver, count, cue, reserved)
      :move => for done in 0..count {
        invariant @has_left(old self, orders, times_over(action, count - done, cue, reserved))

        @move(maneuver, cue)
      }
    }
    :group(parts) => for done in 0..count {
      invariant @has_left(old self, orders, times_over(action, count - done, cue, reserved))
      invariant if is_fixed(action) {
        @used_if_there(old self, done * width(action), reserved, true, false)
      }

      @follow_group(parts, cue, reserved)
    }
  }
}

fn Lesson.follow_group(edit self, parts: [Instruction], cue: Cue, reserved: Int) {
  spec orders = group_orders(parts, cue, reserved)
  proved require @is_at(orders)
  claim if succeeds { @has_read(old self, orders) }
  claim if fails Stop(stop) { @goes_on_from(old self) and @is_stuck(stop) }
  claim if fails TooLarge(refusal) { goes_past(refusal, old @orders) }
  spec are_fixed = every part in parts { part.extent is :times(_) and is_fixed(part.action) }
  claim if not fails TooLarge and are_fixed {
    @used_if_there(
      old self,
      total_width(parts),
      reserved,
      succeeds,
      fails Stop(stop) and stop.lacks_wrap(),
    )
  }

  for at, part in parts {
    invariant @has_left(old self, orders, group_orders(parts[at..], cue, reserved))
    invariant if are_fixed {
      @used_if_there(old self, total_width(parts[..at]), reserved, true, false)
    }

    @follow(part, Cue { ..cue, span: part.span }, reserved)
  }
}

fn Lesson.work_stitches(edit self, maneuver: Maneuver, count: Int, cue: Cue, reserved: Int) {
  require maneuver.kind == :stitch, maneuver != :pick_up
  require count >= 0, 0 <= reserved <= @knitter.remaining()
  spec orders = [Order { task: :work(maneuver, count, reserved), cue }]
  proved require @is_at(orders)
  claim if succeeds { @has_read(old self, orders) }
  claim if fails Stop(stop) { @goes_on_from(old self) and @is_stuck(stop) }
  claim if fails TooLarge(refusal) { goes_past(refusal, old @orders) }

  // The lesson stops exactly when there are too few stitches, or else one has no wrap to lift, at
  // this instruction, and before any of it is worked.
  spec is_short = count * maneuver.takes > (old @knitter).remaining() - reserved
  claim (fails Stop)
    == (is_short or (maneuver.lifts_wraps() and not (old @knitter).has_wraps_on_next(count)))
  claim if fails Stop(stop) { stop.lacks_wrap() == not is_short }
  claim if fails Stop(stop) { stop.cue == cue and identical(self, old self) }
  claim if succeeds {
    @steps.size == (old @steps).size + count
      and @knitter.is_further_along(old @knitter)
      and @knitter.remaining() == (old @knitter).remaining() - count * maneuver.takes
  }

  needed: i128 = i128(count) * maneuver.takes
  available = @knitter.remaining() - reserved
  if needed > available {
    fail Stop { cue, trouble: :too_few(needed, available, reserved) }
  }

  if maneuver.lifts_wraps() and @knitter.first_unwrapped(count) is some(ahead) {
    fail Stop { cue, trouble: :nothing_to_lift(ahead) }
  }

  @grow(count, cue)
  @scenes[@scenes.size - 1].add_stitches(maneuver, count, @knitter)
  for done in 0..count {
    invariant every step in @steps[(old @steps).size..] {
      step.maneuver == maneuver and step.cue == cue
    }

    invariant @knitter.remaining() == (old @knitter).remaining() - done * maneuver.takes
    invariant @knitter.is_further_along(old @knitter)

    @steps.push(Step { maneuver, loop_id: @knitter.stitch(maneuver), cue })
  }

  @tick_off()
}

fn Lesson.pick_up(edit self, count: Count, cue: Cue) {
  spec orders = [Order { task: :pick_up(count), cue }]
  proved require @is_at(orders)
  claim if succeeds { @has_read(old self, orders) }
  claim if fails Stop(stop) { @goes_on_from(old self) and @is_stuck(stop) }
  claim if fails TooLarge(refusal) { goes_past(refusal, old @orders) }

  made = @knitter.pick_up(count) catch trouble { fail Stop { cue, trouble } }
  @grow(count, cue)
  @scenes[@scenes.size - 1].add_stitches(:pick_up, count, @knitter)
  for id in made { @steps.push(Step { maneuver: :pick_up, loop_id: id, cue }) }
  @tick_off()
}

fn Lesson.move(edit self, maneuver: Maneuver, cue: Cue) {
  spec orders = [Order { task: :move(maneuver), cue }]
  proved require @is_at(orders)
  claim if succeeds { @has_read(old self, orders) }
  claim if fails Stop(stop) { @goes_on_from(old self) and @is_stuck(stop) }
  claim if fails TooLarge(refusal) { goes_past(refusal, old @orders) }

  made = @knitter.move(maneuver) catch trouble { fail Stop { cue, trouble } }
  @grow(1, cue)
  if @knitter.fabric.needles.size > Limit.needles.most {
    fail TooLarge { cue, limit: :needles, stages: @stages }
  }

  wrapped = if made == :wrap_turn { @knitter.fabric.wraps.last() } else { none }
  @steps.push(Step { maneuver: made, wrapped, cue })
  @scenes[@scenes.size - 1].move_after = made
  @scenes.push(Scene(@knitter, @steps.size, made))
  @tick_off()
}

// Counts steps toward the limit. That comes after finding that they can be worked at all.
fn Lesson.grow(edit self, count: Int, cue: Cue) {
  if count > Limit.steps.most - @size { fail TooLarge { cue, limit: :steps, stages: @stages } }
  @size += count
}
