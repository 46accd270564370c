// Plays a film as a browser would, so that tests can ask what's on the screen, and where. It panics
// at anything that moves in a way that it doesn't know, or that a browser would ignore.
import html
import ./film
import ./lesson
import ./notation

pub fn film_of(source: Str, from_line: Int = 1) -> Text {
  pattern = notation.parse(source)
  film.draw(pattern, lesson.play(pattern), from_line)
}

pub const long_after = 1_000_000_000

// Maps a shape's own coordinates to its panel's, as SVG's `matrix(a b c d x y)` does.
pub data Place {
  a: F64 = 1.0,
  b: F64 = 0.0,
  c: F64 = 0.0,
  d: F64 = 1.0,
  x: F64 = 0.0,
  y: F64 = 0.0,
}

fn Place.within(self, outer: Place) -> Place {
  Place {
    a: outer.a * @a + outer.c * @b,
    b: outer.b * @a + outer.d * @b,
    c: outer.a * @c + outer.c * @d,
    d: outer.b * @c + outer.d * @d,
    x: outer.a * @x + outer.c * @y + outer.x,
    y: outer.b * @x + outer.d * @y + outer.y,
  }
}

// Where this is, in the other's own coordinates.
pub fn Place.seen_from(self, other: Place) -> (F64, F64) {
  (x, y) = (@x - other.x, @y - other.y)
  area = other.a * other.d - other.b * other.c
  ((other.d * x - other.c * y) / area, (other.a * y - other.b * x) / area)
}

// Something that's on the screen.
pub data Seen {
  serial: Int,  // This is the same in every frame.
  name: Text,   // This is a shape from shapes.svg, a tag such as "path", or "words".
  class: Text,
  color: Text,  // This is the class of the nearest group that has one, such as a needle's.
  words: Text,
  outline: List<F64>,  // These are the numbers in a path's outline, and then its dashes.
  place: Place,
  opacity: F64,
}

pub type Panel { elements: List<Element> }

type Element {
  tag: html.Tag,
  words: Text = "",
  children: List<Size> = [],
  is_hidden: Bool = false,
  switches: List<Switch> = [],
  glides: List<Glide> = [],
}

// A <set>, which shows or hides its parent from each of `begins` to the matching one of `ends`.
type Switch { is_hidden: Bool, begins: List<F64>, ends: List<F64> }

// An <animate> or an <animateTransform>. `times` are in milliseconds.
type Glide { attribute: Text, kind: Text, times: List<F64>, values: List<List<F64>> }

pub fn panel(svg: Str, id: Str) -> Panel {
  inside = svg.cut_text("<g id='{id}'").1 else panic("the film has no such panel")
  var elements = [Element { tag: html.Tag { name: "g" } }] + List<Element>()
  var open: List<Size> = [0]
  for token in html.tokenizer(inside.cut('>').1 else panic("the panel's tag ends")) {
    parent = open.last() else break
    match token {
      :start(tag) if tag.name == "set" => elements[parent].switches.push(Switch(tag))
      :start(tag) if tag.name.starts_with("animate") => elements[parent].glides.push(Glide(tag))
      :start(tag) => {
        elements[parent].children.push(elements.size)
        if not tag.is_self_closing { open.push(elements.size) }
        elements.push(Element { tag, is_hidden: tag.get("display") == "none" })
      }
      :text(text) if not text.is_blank() => {
        elements[parent].children.push(elements.size)
        elements.push(Element { tag: html.Tag { name: "words" }, words: text })
      }
      :end(_) => _ = open.pop()
      else => {}
    }
  }

  Panel { elements }
}

fn Switch.new(tag: html.Tag) -> Switch {
  if tag.get("attributename") != "display" { panic("a set only shows or hides") }
  Switch {
    is_hidden: tag.get("to") == "none",
    begins: times(tag, "begin"),
    ends: times(tag, "end"),
  }
}

fn Glide.new(tag: html.Tag) -> Glide {
  shares = numbers(attribute(tag, "keytimes"))
  values = attribute(tag, "values").split(';').map(value => numbers(value))
  if shares.size != values.size
      or shares.first() != 0.0
      or shares.last() != 1.0
      or (any at in 1..shares.size { shares[at] < shares[at - 1] })
      or values.any(value => value.size != values[0].size) {
    panic("a browser would ignore this animation")
  }

  begin = times(tag, "begin")[0]
  length = times(tag, "dur")[0]
  Glide {
    attribute: attribute(tag, "attributename"),
    kind: tag.get("type") else "",
    times: shares.map(share => begin + share * length),
    values,
  }
}

fn attribute(tag: html.Tag, name: Str) -> Str { tag.get(name) else panic("it has this attribute") }

fn times(tag: html.Tag, name: Str) -> List<F64> {
  attribute(tag, name).split(';').map(time => {
    digits = time.strip_suffix("ms") else panic("a time is in ms")
    F64(digits.to_int() else panic("a time is whole"))
  })
}

const between_numbers = ascii_set_where(c => c.is_letter() or c is ' ' | ';' | '(' | ')')

fn numbers(text: Str) -> List<F64> {
  text.replace("-", " -").split_in(between_numbers).filter_map(part => part.to_float())
}

// What's showing at a time in milliseconds, from the back to the front.
pub fn Panel.at(self, time: F64) -> List<Seen> {
  var seen = List<Seen>()
  @look(0, time, Inherited {}, edit seen)
  seen
}

// The same, but whichever elements draw it, so that two films can be compared.
pub fn Panel.looks_at(self, time: F64) -> List<Seen> {
  @at(time).map(seen => Seen { ..seen, serial: 0 })
}

data Inherited { class: Text = "", color: Text = "", place: Place = Place {}, opacity: F64 = 1.0 }

fn Panel.look(self, serial: Size, time: F64, outer: Inherited, edit seen: List<Seen>) {
  element = @elements[serial]
  if element.is_hidden_at(time) { return }

  tag = element.tag
  var place = Place {}, opacity = numbers(tag.get("opacity") else "1")[0]
  var outline = numbers(tag.get("d") else "") + numbers(tag.get("stroke-dasharray") else "")
  for step in (tag.get("transform") else "").split(')') {
    if step.cut('(') is (kind, some(amounts)) {
      place = transform(kind.trim(), numbers(amounts)).within(place)
    }
  }

  for glide in element.glides {
    value = glide.at(time) else continue
    match glide.attribute {
      "transform" => place = transform(glide.kind, value)
      "opacity" => opacity = value[0]
      "d" => outline = value
      else => panic("the viewer can't animate this")
    }
  }

  offset = Place { x: numbers(tag.get("x") else "0")[0], y: numbers(tag.get("y") else "0")[0] }
  own = Inherited {
    class: if tag.name == "words" { outer.class } else { tag.get("class") else "" },
    color: if tag.name == "g" { tag.get("class") else outer.color } else { outer.color },
    place: offset.within(place).within(outer.place),
    opacity: opacity * outer.opacity,
  }

  if own.opacity == 0.0 { return }
  for child in element.children { @look(child, time, own, edit seen) }
  if tag.name is "g" | "text" | "tspan" { return }

  seen.push(Seen {
    serial,
    name: (tag.get("href") else tag.name).trim_prefix("#"),
    class: own.class,
    color: own.color,
    words: element.words,
    outline,
    place: own.place,
    opacity: own.opacity,
  })
}

fn Element.is_hidden_at(self, time: F64) -> Bool {
  for switch in reverse @switches {
    if switch.begins.count(begin => begin <= time) > switch.ends.count(end => end <= time) {
      return switch.is_hidden
    }
  }

  @is_hidden
}

// Outside its times, a glide has no effect.
fn Glide.at(self, time: F64) -> List<F64>? {
  next = @times.partition_point(key => key <= time)
  if next == 0 or next == @times.size { return none }
  share = (time - @times[next - 1]) / (@times[next] - @times[next - 1])
  (from, to) = (@values[next - 1], @values[next])
  List.filled_by(from.size, at => from[at] + (to[at] - from[at]) * share)
}

fn transform(kind: Str, amounts: [F64]) -> Place {
  match (kind, amounts) {
    ("matrix", [a, b, c, d, x, y]) => Place { a, b, c, d, x, y }
    ("translate", [x]) => Place { x }
    ("translate", [x, y]) => Place { x, y }
    ("scale", [both]) => Place { a: both, d: both }
    ("scale", [a, d]) => Place { a, d }
    ("rotate", [degrees]) => {
      (sin, cos) = (degrees.to_radians().sin(), degrees.to_radians().cos())
      Place { a: cos, b: sin, c: -sin, d: cos }
    }
    ("rotate", [degrees, x, y]) =>
      Place { x: -x, y: -y }.within(transform("rotate", [degrees])).within(Place { x, y })
    else => panic("the viewer doesn't know this transform")
  }
}

// The words in a frame, with a bar between the pieces.
pub fn words_in(frame: [Seen]) -> Text {
  frame.filter(seen => seen.name == "words").map(seen => seen.words).join("|")
}

pub fn words(svg: Str, id: Str, time: Int) -> Text { words_in(panel(svg, id).at(F64(time))) }

// The shapes and paths in a panel, each with its class, as in "loop.round".
pub fn shapes(svg: Str, id: Str, time: Int) -> List<Text> {
  panel(svg, id)
    .at(F64(time))
    .filter(seen => seen.name is not "words" | "rect" | "circle")
    .map(seen => "{seen.name}.{seen.class}")
}

fn places(content: Str, times: [F64]) -> List<(Int, Int)> {
  drawn = panel("<g id='test' transform='translate(9 9)'>{content}</g>", "test")
  times.flat_map(time => drawn.at(time).map(seen => (rounded(seen.place.x), rounded(seen.place.y))))
}

pub fn rounded(value: F64) -> Int { value.round().to_int() else panic("it's on the screen") }

expect places("<g transform='translate(1 2) rotate(90)'><use href='#a' x='5'/></g>", [0.0])
  == [(1, 7)]

test "the viewer follows a glide, and goes back to the plain transform on each side of it" {
  content = "<g transform='translate(7)'><animateTransform attributeName='transform' "
    + "type='translate' begin='100ms' dur='200ms' keyTimes='0;0.5;1' values='0 0;0 0;40 -20'/>"
    + "<use href='#a'/></g>"
  expect places(content, [99.0, 100.0, 250.0, 300.0]) == [(7, 0), (0, 0), (20, -10), (7, 0)]
}
