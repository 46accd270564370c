// The things that a knitter can be told to do.

// A stitch puts a loop on the right needle, or binds one off, and a move rearranges the needles.
pub type Kind = stitch | move

// `takes` is how many loops it uses from the left needle.
pub table Maneuver | kind: Kind | takes: Size | title: Str {
  cast_on          | :stitch    | 0           | "Cast on"
  knit             | :stitch    | 1           | "Knit"
  purl             | :stitch    | 1           | "Purl"
  knit_wrap        | :stitch    | 1           | "Knit with its wraps"
  purl_wrap        | :stitch    | 1           | "Purl with its wraps"
  slip             | :stitch    | 1           | "Slip"
  k2tog            | :stitch    | 2           | "Knit two together"
  ssk              | :stitch    | 2           | "Slip, slip, knit"
  p2tog            | :stitch    | 2           | "Purl two together"
  ssp              | :stitch    | 2           | "Slip, slip, purl"
  pick_up          | :stitch    | 0           | "Pick up and knit"
  bind_off         | :stitch    | 1           | "Bind off"
  turn             | :move      | 0           | "Turn"
  short_turn       | :move      | 0           | "Turn partway: a short row"
  wrap_turn        | :move      | 0           | "Wrap and turn"
  next_needle      | :move      | 0           | "Go on to the next needle"
  gather           | :move      | 0           | "Gather onto one needle"
  spare            | :move      | 0           | "Take a spare needle"
}

pub fn Maneuver.is_purled(self) -> Bool { self is :purl | :purl_wrap | :p2tog | :ssp }

pub fn Maneuver.lifts_wraps(self) -> Bool { self is :knit_wrap | :purl_wrap }

pub fn Maneuver.is_turn(self) -> Bool { self is :turn | :short_turn | :wrap_turn }

pub fn Maneuver.changes_needles(self) -> Bool { self is :next_needle | :gather | :spare }
