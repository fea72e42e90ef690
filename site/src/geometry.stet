// Where things go in the two drawings, in the units of their SVG view boxes.
import math { tau }
import ./band { Place, last_column }
import ./polygon { Chord, Corner, Sides }

const column_width = 38.0
const row_height = 40.0

// The top border stands this much further off than the other rows, to leave room for the letters.
const letter_room = 42.0

pub data Point { x: F64, y: F64 }

pub fn Point.text(self) -> Text { "{@x.to_fixed(1)},{@y.to_fixed(1)}" }

pub fn Point.plus(self, x: F64, y: F64) -> Point { Point { x: @x + x, y: @y + y } }

pub fn outline(points: [Point]) -> Text { points.map(point => point.text()).join(" ") }

// The slug's middle is at the origin. Its rows ride a wave, and draw together toward its two ends.
pub fn on_slug(sides: Sides, column: Int, span: Int) -> Point {
  middle = F64(last_column(sides)) / 2.0
  along = F64(column) - middle
  girth = 1.06 - 0.17 * (along / middle) * (along / middle)
  wave = 11.0 * (F64(column) * 0.62 + 2.6).sin()
  row = (F64(span) - F64(sides) / 2.0) * row_height * girth
  shift = if span == 1 { -letter_room / 2.0 } else { letter_room / 2.0 }
  Point { x: along * column_width, y: row + shift + wave }
}

pub fn place_point(sides: Sides, place: Place) -> Point {
  on_slug(sides, place.column(), place.span)
}

pub fn diamond_outline(sides: Sides, left: Place) -> Text {
  [_, right, top, bottom] = left.around()
  outline([left, top, right, bottom].map(place => place_point(sides, place)))
}

// How large the head and the tail are drawn, next to a hexagon's.
pub fn slug_scale(sides: Sides) -> F64 { 1.0 + 0.05 * F64(sides - 6) }

// How far the drawing extends from its middle, across and down.
pub fn slug_extent(sides: Sides) -> Point {
  band = F64(last_column(sides)) / 2.0 * column_width
  rows = F64(sides - 2) * row_height + letter_room
  Point { x: band + 150.0 * slug_scale(sides), y: rows / 2.0 + 82.0 }
}

// How many times wider the whole slug is than its band, which is all that a phone has room for.
pub fn slug_overhang(sides: Sides) -> F64 {
  slug_extent(sides).x / (on_slug(sides, last_column(sides), 1).x + 30.0)
}

// The path round the body: along the top border, round the tail, back, and round the shoulders.
pub fn body_path(sides: Sides) -> Text {
  last = last_column(sides)
  top = List.filled_by(last + 1, column => on_slug(sides, column, 1))
  bottom = List.filled_by(last + 1, column => on_slug(sides, last - column, sides - 1))
  size = slug_scale(sides)
  tip = Point { x: top[last].x + 142.0 * size, y: 26.0 * size }
  upper = [top[last].plus(75.0 * size, 8.0), tip.plus(-62.0 * size, 2.0), tip]
  lower = [tip.plus(-36.0 * size, 34.0 * size), bottom[0].plus(62.0 * size, 0.0), bottom[0]]
  shoulders = [bottom[last].plus(-104.0 * size, -4.0), top[0].plus(-104.0 * size, 4.0), top[0]]
  "M{outline(top)} C{outline(upper)} C{outline(lower)} L{outline(bottom)} C{outline(shoulders)}Z"
}

// The polygon's view box extends this far from its middle, each way.
pub const polygon_extent = 200.0

// The first corner is at the top, and the rest follow clockwise.
pub fn corner_point(sides: Sides, corner: Corner, radius: F64 = 148.0) -> Point {
  angle = tau * F64(corner) / F64(sides)
  Point { x: radius * angle.sin(), y: -radius * angle.cos() }
}

// A press this near a corner can begin a drag. Unless it's on a cut, it can click the corner too.
pub const press_reach = 36.0

// Once a drag has begun, it's at a corner while it's this near, whether it's leaving or ending.
pub const drag_reach = 42.0

// The corner that's within reach of a point, if one is.
pub fn corner_near(sides: Sides, point: Point, reach: F64) -> Corner? {
  for corner in 0..sides {
    at = corner_point(sides, corner)
    if (at.x - point.x).hypot(at.y - point.y) < reach { return corner }
  }

  none
}

pub fn chord_path(sides: Sides, chord: Chord) -> Text {
  "M{outline([corner_point(sides, chord.low), corner_point(sides, chord.high)])}"
}

pub fn corners_outline(sides: Sides, corners: [Corner]) -> Text {
  outline(corners.map(corner => corner_point(sides, corner)))
}
