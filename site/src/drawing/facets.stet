// The shapes that stones are drawn with, seen from above. They're in hundredths of a millimeter,
// round the origin, with the stone's length running from side to side.
import random
import ../rules/stone { Cut, Dimensions, Stone }

const full_turn = 6.283185307179586

data Point { x: F64, y: F64 }

// `light` runs from -1 for a face in full shadow to 1 for one that catches the lamp.
pub data Facet { points: Text, light: F64 }
pub data Drawing { outline: Text, facets: List<Facet> }

// A stone that wasn't measured is drawn at a typical size for its weight.
pub fn extent(stone: Stone) -> (F64, F64) {
  if stone.size is some(size) { return (F64(size.length), F64(size.width)) }
  length = 145.0 * F64(stone.weight).cbrt()
  (length, length * 0.78)
}

// The seed gives each piece lumps of its own, which stay the same from one visit to the next.
pub fn pebble(stone: Stone, seed: Int) -> Drawing {
  var rng = random.new(u64.wrap(seed)), rim = List<Point>(), ridge = List<Point>()
  for corner in 0..10 {
    angle = full_turn * (F64(corner) + 0.5 * rng.float() - 0.25) / 10.0
    rim.push(polar(angle, 0.95 + 0.2 * rng.float()))
    if corner % 2 == 0 { ridge.push(polar(angle + 0.3, 0.3 + 0.35 * rng.float())) }
  }

  drawing(stone, rim, crown(rim, ridge), sparkle: 0.12)
}

pub fn jewel(stone: Stone, cut: Cut) -> Drawing {
  match cut {
    :cabochon => drawing(stone, girdle(cut, 40), [])
    :step => {
      rim = girdle(cut, 8)
      (middle, top) = (scaled(rim, 0.76), scaled(rim, 0.52))
      drawing(stone, rim, steps(rim, middle) + steps(middle, top) + [top])
    }
    else => {
      rim = girdle(cut, 16)
      top = List.filled_by(8, corner => rim[corner * 2 + 1])
      drawing(stone, rim, crown(rim, scaled(top, 0.56)))
    }
  }
}

fn girdle(cut: Cut, corners: Size) -> List<Point> {
  List.filled_by(corners, corner => {
    half_step = if cut == :step { 0.5 } else { 0.0 }
    Point { x, y } = polar(full_turn * (F64(corner) + half_step) / F64(corners), 1.0)
    match cut {
      :cushion => Point { x: squared_off(x, 0.6), y: squared_off(y, 0.6) }
      :step => Point { x: squared_off(x, 0.3), y: squared_off(y, 0.3) }
      :pear => Point { x, y: y * (0.9 - 0.42 * x) }
      else => Point { x, y }
    }
  })
}

// Fills the ring between a rim and a top that has half as many corners, and then the top itself.
fn crown(rim: [Point], top: [Point]) -> List<List<Point>> {
  var faces = List<List<Point>>()
  for corner, peak in top {
    (left, middle, right) = (rim[corner * 2], rim[corner * 2 + 1], rim[(corner * 2 + 2) % rim.size])
    faces.push([left, middle, peak])
    faces.push([middle, right, peak])
    faces.push([peak, right, top[(corner + 1) % top.size]])
  }

  faces + [top.list()]
}

fn steps(outer: [Point], inner: [Point]) -> List<List<Point>> {
  List.filled_by(outer.size, corner => {
    next = (corner + 1) % outer.size
    [outer[corner], outer[next], inner[next], inner[corner]].list()
  })
}

// The lamp is at the top left, and `sparkle` sets neighboring faces apart.
fn drawing(stone: Stone, rim: [Point], faces: [List<Point>], sparkle: F64 = 0.38) -> Drawing {
  var facets = List<Facet>()
  for index, face in faces {
    toward_lamp = -face.sum(point => 0.6 * point.x + 0.8 * point.y) / F64(face.size)
    glint = if index == faces.size - 1 { 0.6 } else { F64(index % 3 - 1) }
    facets.push(Facet {
      points: points_text(stone, face),
      light: 0.6 * toward_lamp + sparkle * glint,
    })
  }

  Drawing { outline: points_text(stone, rim), facets }
}

fn points_text(stone: Stone, points: [Point]) -> Text {
  (length, width) = extent(stone)
  points
    .map(it => "{(it.x * length / 2.0).to_fixed(0)},{(it.y * width / 2.0).to_fixed(0)}")
    .join(" ")
}

fn polar(angle: F64, radius: F64) -> Point {
  Point { x: radius * angle.cos(), y: radius * angle.sin() }
}

fn scaled(points: [Point], by: F64) -> List<Point> {
  points.map(it => Point { x: it.x * by, y: it.y * by })
}

fn squared_off(value: F64, power: F64) -> F64 {
  if value < 0.0 { -(-value).pow(power) } else { value.pow(power) }
}

test "an oval is drawn at its measured length and width" {
  stone = Stone { kind: :spinel, color: :red, weight: 150, size: Dimensions(400, 800, 600) }
  corners = jewel(stone, :oval).outline.split(' ').list()
  expect corners[0] == "400,0" and corners[4] == "0,300"
}
