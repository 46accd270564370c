// Draws a live loop from close by, above the loops that it was pulled through.
import ./fabric { Loop, LoopId }
import ./looks { Look }
import ./svg { number }

pub const pitch = 46
const row_height = 32
const rows_shown = 4

pub data Columns { loops: [Loop], looks: [Look], is_right_side: Bool }

// The needle runs along y = 0.
pub fn Columns.draw(self, id: LoopId, x: Int) -> Text {
  var below = "", bars = "", upper = id, row = 0
  while row < rows_shown {
    if @looks[upper].maneuver == :pick_up {
      below = @on_its_side(upper, row) + below
      break
    }

    below = @cell(upper, row) + below
    bars.add(@bars(upper, row))
    upper = @loops[upper].through.first() else break
    row += @looks[upper].rows
  }

  head = if @looks[id].maneuver == :bind_off { "chain" } else { "loop" }
  "<g transform='translate({x})'>{@shape(head, id, 0)}{below}{bars}</g>"
}

// A wrap that waits on a live loop. `order` is 1 for its second, which sits above the first.
pub fn collar(order: Int, x: Int) -> Text {
  "<use href='#collar' x='{x}' y='{27 - 11 * order}' class='wrap'/>"
}

pub fn collars(count: Int, x: Int) -> Text {
  List.filled_by(count, order => collar(order, x)).join("")
}

// The wraps that were left on the loops that `upper` was pulled through.
fn Columns.bars(self, upper: LoopId, row: Int) -> Text {
  if @loops[upper].lifts_wraps { return "" }
  count = @loops[upper].through.sum(id => @loops[id].wraps)
  List
    .filled_by(
      count,
      order => "<use href='#bar' y='{row_height * row + 58 - 7 * order}' class='wrap'/>",
    )
    .join("")
}

// The stretch of a flap's edge that a loop will be picked up through.
pub fn Columns.edge_under(self, picked: LoopId, x: Int) -> Text {
  "<g transform='translate({x} -20)'>{@on_its_side(picked, 0)}</g>"
}

// The loops that `upper` was pulled through, which look like a V or a bump because of how it was
// worked.
fn Columns.cell(self, upper: LoopId, row: Int) -> Text {
  y = row_height * row
  shape = if @looks[upper].is_smooth == @is_right_side { "knit" } else { "purl" }
  match @loops[upper].through[..] {
    [] => @shape("knot", upper, y)
    [only] => @stretched(shape, only, row)
    [second, first, ..] => {
      // The first loop on the needle lies on top in a decrease that leans left.
      (top, under, lean) = if @looks[upper].maneuver is :ssk | :ssp {
        (first, second, -1)
      } else {
        (second, first, 1)
      }

      "<g transform='translate({8 * lean} {y}) rotate({-8 * lean} 0 20)'>{@shape(shape, under, 0)}</g>"
        + "<g transform='translate(0 {y}) rotate({22 * lean} 0 30)'>{@shape(shape, top, 0)}</g>"
    }
  }
}

// A loop that was slipped is one long V from the front, and has yarn carried across its back.
fn Columns.stretched(self, shape: Str, id: LoopId, row: Int) -> Text {
  y = row_height * row
  rows = min(@looks[id].rows, rows_shown - row)
  if rows == 1 { return @shape(shape, id, y) }
  if shape == "knit" {
    return "<g transform='translate(0 {y + 24}) scale(1 {number(0.3 + 0.7 * F64(rows))})'>{@shape(shape, id, -24)}</g>"
  }

  List
    .filled_by(rows, at => @shape(if at == 0 { shape } else { "float" }, id, y + row_height * at))
    .join("")
}

// A flap's rows run at right angles to the stitches that are picked up from it.
fn Columns.on_its_side(self, picked: LoopId, first_row: Int) -> Text {
  edge = @loops[picked].through[0]
  List
    .filled_by(
      rows_shown - first_row,
      at => @shape("sideways", edge, row_height * (first_row + at)),
    )
    .join("")
}

fn Columns.shape(self, name: Str, id: LoopId, y: Int) -> Text {
  "<use href='#{name}' y='{y}' class='{@looks[id].tint.name}'/>"
}
