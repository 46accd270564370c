// The ticks that mark wrapped stitches in the needles' panel, one for each waiting wrap.
//
// A needle is shown as it's seen from the right side, so a turn moves nothing. Its loops have
// places that count from left to right, and each keeps its place while others come and go at the
// ends. So a tick is drawn just once for each stay on a needle, and a needle's ticks all slide
// together.
import ./fabric { LoopId, NeedleId }
import ./lesson { Lesson }
import ./pacing { Beat, change_time, wrap_time }
import ./steps { Step }
import ./svg { Track, shown }

// A needle's loops are in the places from `first` until `end`.
data Run { first: Int = 0, end: Int = 0, slide: Track = Track(0, "0") }

// `order` is 1 for a loop's second wrap.
data Tick { needle: NeedleId, place: Int, order: Int, from: Int, until: Int? = none }

// The needles in the knitter's hands, and which side of the fabric is showing.
data Hands { left: NeedleId, right: NeedleId, is_right_side: Bool }

data Ticks {
  runs: List<Run>,
  all: List<Tick> = [],
  waiting: Map<LoopId, List<Size>> = Map(),  // Where in `all` each live loop's ticks are.
}

// Returns each needle's ticks, in units of one loop from the left end of its strokes.
pub fn draw(lesson: Lesson, beats: [Beat]) -> List<Text> {
  fabric = lesson.knitter.fabric
  var ticks = Ticks { runs: fabric.needles.map(_ => Run {}) }
  for scene in lesson.scenes {
    is_right_side = scene.is_right_side(lesson.join)
    hands = Hands { left: scene.left.needle, right: scene.right.needle, is_right_side }
    for at in scene.first_step..scene.end() {
      step = lesson.steps[at]
      if step.wrapped is some(id) {
        ticks.wrap(hands, id, wrap_time(beats[at]))
      } else if step.maneuver.kind == :stitch {
        ticks.stitch(hands, step, step.entered(fabric), change_time(step.maneuver, beats[at]))
      }
    }
  }

  List.filled_by(ticks.runs.size, needle => ticks.on(needle))
}

fn Ticks.add(edit self, id: LoopId, needle: NeedleId, place: Int, from: Int) {
  edit own = @waiting.get_or_insert(id, [])
  @all.push(Tick { needle, place, order: own.size, from })
  own.push(@all.size - 1)
}

// The wrapped loop is the next on the left needle.
fn Ticks.wrap(edit self, hands: Hands, id: LoopId, time: Int) {
  left = @runs[hands.left]
  place = if hands.is_right_side { left.end - 1 } else { left.first }
  @add(id, hands.left, place, time)
}

// Moves the ticks of a slipped loop across, and ends those of a worked one.
fn Ticks.stitch(edit self, hands: Hands, step: Step, entered: [LoopId], time: Int) {
  @runs[hands.left].grow(-step.maneuver.takes, not hands.is_right_side, time)
  @runs[hands.right].grow(Int(step.maneuver != :bind_off), hands.is_right_side, time)

  right = @runs[hands.right]
  place = if hands.is_right_side { right.first } else { right.end - 1 }
  for id in entered {
    for at in @waiting.swap_remove(id) else [] {
      @all[at].until = time
      if step.maneuver == :slip { @add(id, hands.right, place, time) }
    }
  }
}

// This is less than the shortest beat.
const slide_length = 30

fn Run.grow(edit self, loops: Int, is_at_left: Bool, time: Int) {
  if not is_at_left {
    @end += loops
  } else if loops != 0 {
    @first -= loops
    until = if time == 0 { 0 } else { time + slide_length }  // A skipped step takes no time.
    @slide.glide(time, until, "{-@first}")
  }
}

fn Ticks.on(self, needle: NeedleId) -> Text {
  drawn = @all.filter(tick => tick.needle == needle).map(tick => tick.draw())
  if drawn.is_empty() { "" } else { @runs[needle].slide.around("translate", drawn.join("")) }
}

fn Tick.draw(self) -> Text {
  shown(@from, @until, "<use href='#tick' x='{@place}' y='{-6 * @order}' class='wrap'/>")
}
