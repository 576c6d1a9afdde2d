import ./geometry { Ring, rings }

// Names the half of a motif that some rings draw, wherever it's cut. It doesn't ask `half_pattern`,
// so it notices if that gives a motif the wrong drawing.
pub fn shape_of(half: [Ring]) -> Text {
  on_a_fold = half.count(ring => {
    ring.corners.count(corner => corner.x == 0.0) > 1
      or ring.corners.count(corner => corner.x == -corner.y) > 1
  })

  shape_with(half.size, on_a_fold)
}

// These were counted by hand, from the drawings.
table shape_with(outlines: Int, on_a_fold: Int) -> Text {
  0  | _ => ""
  6  | 0 => "magpies"
  6  | 2 => "plum blossom"
  10 | 5 => "carp"
  8  | 5 => "lantern"
  _  | _ => "something else"
}

test "each pattern is the shape that its motif is called" {
  motif = each(Motif.all)
  expect shape_of(rings(half_pattern(motif))) == motif.shape
}

test "each pattern keeps to the right half of a circle of radius 85" {
  for ring in rings(half_pattern(each(Motif.all))) {
    for corner in ring.corners {
      expect corner.x >= 0.0
      expect corner.x.hypot(corner.y) <= 85.0
    }
  }
}
