// Outlines are SVG paths in which every point is absolute and is written as one word, such as
// "M 0,0 Q 4,-2 8,0 Z". That lets them be moved about and joined into one path with real holes.
import math { pi }

pub data Point { x: F64, y: F64 }

pub const origin = Point { x: 0, y: 0 }

// Angles are in degrees, clockwise from straight up.
pub fn Point.toward(self, angle: F64, distance: F64) -> Point {
  radians = angle * pi / 180.0
  Point { x: @x + distance * radians.sin(), y: @y - distance * radians.cos() }
}

pub fn Point.word(self) -> Text { "{rounded(@x)},{rounded(@y)}" }

// Adding zero turns a negative zero into a plain one.
fn rounded(number: F64) -> Text { ((number * 100.0).round() / 100.0 + 0.0).to_fixed(2) }

// Scales and turns an outline about its origin, and then puts that at `to`.
pub fn moved(outline: Str, to: Point = origin, angle: F64 = 0, scale: F64 = 1) -> Text {
  map_points(outline, point => {
    to.toward(angle + 90.0, point.x * scale).toward(angle, -point.y * scale)
  })
}

pub fn mirrored(outline: Str) -> Text {
  map_points(outline, point => Point { x: -point.x, y: point.y })
}

pub const half_circle = "M 0,-100 C 55,-100 100,-55 100,0 C 100,55 55,100 0,100"

pub fn dot(x: F64, y: F64, radius: F64) -> Text {
  circle = "{half_circle} C -55,100 -100,55 -100,0 C -100,-55 -55,-100 0,-100 Z"
  moved(circle, to: Point { x, y }, scale: radius / 100.0)
}

fn map_points(outline: Str, change: fn(Point) -> Point) -> Text {
  var words = List<Text>()
  for word in outline.split(' ') {
    words.push(if read_point(word) is some(point) { change(point).word() } else { word })
  }

  words.join(" ")
}

fn read_point(word: Str) -> Point? {
  (x, some(y)) = word.cut(',') else return none
  Point { x: try x.to_float(), y: try y.to_float() }
}

expect mirrored("M 1,2 L -3,4 Z") == "M -1.00,2.00 L 3.00,4.00 Z"
expect moved("M 1,-2", to: Point { x: 10, y: 20 }, angle: 90, scale: 3) == "M 16.00,23.00"
