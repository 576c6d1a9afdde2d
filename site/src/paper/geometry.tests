// Measures what an SVG path draws, for the tests of the paper. It shares no code with outline.stet,
// so that a slip there can't hide itself.

pub data Place { x: F64, y: F64 }

pub fn Place.distance(self, other: Place) -> F64 {
  (across, down) = (@x - other.x, @y - other.y)
  (across * across + down * down).sqrt()
}

pub fn Place.part_way(self, to: Place, share: F64) -> Place {
  Place { x: @x + (to.x - @x) * share, y: @y + (to.y - @y) * share }
}

// One closed outline, with its curves cut into short straight sides.
pub data Ring { corners: List<Place> }

const sides_per_curve = 16

// A browser stops drawing at a path's first mistake, and says nothing. This panics instead.
pub fn rings(path: Str) -> List<Ring> {
  var found = List<Ring>()
  for part in (path.strip_suffix(" Z") else panic("a path is closed")).split_text(" Z ") {
    found.push(read_ring(part.split(' ').list()) else panic("an outline is well formed"))
  }

  found
}

fn read_ring(words: [Str]) -> Ring? {
  ["M", start, ..] = words else return none
  var corners: List<Place> = [try read_place(start)]
  var at = 2
  while at < words.size {
    count = try points_after(words[at])
    var controls: List<Place> = [try corners.last()]
    for i in 1..=count { controls.push(try read_place(try words.get(at + i))) }

    sides = if count == 1 { 1 } else { sides_per_curve }
    for i in 1..sides { corners.push(on_curve(controls, F64(i) / F64(sides))) }

    corners.push(controls[count])
    at += count + 1
  }

  if corners.last() == corners.first() { _ = corners.pop() }
  Ring { corners }
}

table points_after(command: Str) -> Int? {
  "L"  => 1
  "Q"  => 2
  "C"  => 3
  else => none
}

fn read_place(word: Str) -> Place? {
  (x, some(y)) = word.cut(',') else return none
  Place { x: try x.to_float(), y: try y.to_float() }
}

fn on_curve(controls: [Place], share: F64) -> Place {
  if controls.size == 1 { return controls[0] }
  on_curve(controls[..controls.size - 1], share).part_way(on_curve(controls[1..], share), share)
}

test "a path is read as its rings, and a curve bends halfway to its control point" {
  [triangle, arch] = rings("M 0,0 L 4,0 L 0,3 Z M 0,0 Q 4,-8 8,0 Z") else panic("there are two")
  expect triangle.corners[1].distance(triangle.corners[2]) == 5.0
  expect arch.corners[sides_per_curve / 2] == Place { x: 4, y: -4 }
}
