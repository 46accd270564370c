// Decides when each step is shown, and for how long. All times are in milliseconds.
import ./maneuvers { Maneuver }
import ./scenes { Scene }
import ./steps { Step }

// `slow` introduces a maneuver, `steady` is an instruction's first step, and `quick` is a repeat. A
// `skipped` step is already done when the picture opens, and nothing else changes at time 0.
pub type Pace = slow | steady | quick | skipped

pub data Beat { pace: Pace, start: Int, length: Int }

pub fn Beat.end(self) -> Int { @start + @length }

// The time at which this percentage of the beat has passed.
pub fn Beat.at(self, percent: Int) -> Int { @start + @length * percent / 100 }

// The part of a move's beat in which the needles change. A slow `w&t` spends the first half on its
// wrap.
pub fn moving_part(maneuver: Maneuver, beat: Beat) -> Beat {
  if maneuver != :wrap_turn or beat.pace != :slow { return beat }
  Beat { ..beat, start: beat.at(50), length: beat.end() - beat.at(50) }
}

// A slow `w&t` has made its wrap once this percentage of its beat has passed. The yarn, the collar
// and the tick all go by it.
pub const wrap_percent = 41

// When a `w&t` has made its wrap.
pub fn wrap_time(beat: Beat) -> Int {
  if beat.pace == :slow { beat.at(wrap_percent) } else { beat.start }
}

// When a step's result shows. A slow stitch has three quarters of its beat to be formed first.
pub fn change_time(maneuver: Maneuver, beat: Beat) -> Int {
  match maneuver.kind {
    :move => moving_part(maneuver, beat).at(50)
    :stitch => if beat.pace == :slow { beat.at(75) } else { beat.start }
  }
}

// A scene takes over in the middle of the move that leads to it.
pub fn scene_start(scene: Scene, beats: [Beat]) -> Int {
  move = scene.move_before else return 0
  change_time(move, beats[scene.first_step - 1])
}

const slow_length = 6000

// The picture opens at the step `first`, and goes by only what it has shown since then.
pub fn schedule(steps: [Step], first: Size) -> List<Beat> {
  claim result.size == steps.size

  // The earlier steps take no time, and the picture opens as the next one starts.
  claim every at, beat in result { (beat.pace == :skipped) == (at < first) }
  claim every at, beat in result {
    (at >= first or beat.length == 0) and (at > first or beat.start == 0)
  }

  // The first use that's shown of each maneuver is slow, and nothing else is.
  claim every at, beat in result { (beat.pace == :slow) == is_first_use(steps, first, at) }

  // From there on, there's time to follow a new maneuver, nobody waits for an old one, and no step
  // is skipped.
  claim every at, beat in result {
    at < first
      or if is_first_use(steps, first, at) {
        beat.length >= 5000
      } else {
        50 <= beat.length <= 1000
      }
  }

  // I never see a maneuver hurried before I've seen it slowly.
  claim every at, beat in result {
    beat.length == 0 or any shown in 0..at + 1 {
      steps[shown].maneuver == steps[at].maneuver and result[shown].length >= 5000
    }
  }

  // Each step starts as the one before it ends, so none is cut short.
  claim every at in 1..result.size {
    result[at].start == result[at - 1].start + result[at - 1].length
  }

  var beats = List<Beat>(), known = Set<Maneuver>(), plays = Map<(Size, Size), Size>()
  for at, step in steps {
    invariant every maneuver: Maneuver {
      known.has(maneuver) == any earlier in first..at { steps[earlier].maneuver == maneuver }
    }

    if at < first {
      beats.push(Beat { pace: :skipped, start: 0, length: 0 })
      continue
    }

    instruction = (step.cue.row, step.cue.span.from)
    earlier_plays = plays.get(instruction) else 0
    pace: Pace = if not known.has(step.maneuver) {
      :slow
    } else if earlier_plays == 0 {
      :steady
    } else {
      :quick
    }

    length = if pace == :slow { slow_length } else { familiar_length(step.maneuver, earlier_plays) }
    start = if beats.last() is some(before) { before.end() } else { 0 }
    beats.push(Beat { pace, start, length })
    known.add(step.maneuver)
    plays[instruction] = earlier_plays + 1
  }

  beats
}

spec fn is_first_use(steps: [Step], first: Size, at: Int) -> Bool {
  first <= at < steps.size
    and every earlier in first..at { steps[earlier].maneuver != steps[at].maneuver }
}

// An instruction speeds up as it repeats. Moves and decreases stay slow enough to be noticed.
fn familiar_length(maneuver: Maneuver, earlier_plays: Size) -> Int {
  claim 50 <= result <= 1000

  (first, least) = match maneuver.kind {
    :move => (900, 300)
    :stitch => if maneuver.takes > 1 { (900, 200) } else { (480, 60) }
  }

  max(first / (earlier_plays + 1), least)
}
