import ./geometry { rings }

test "each pattern keeps to the right half of a circle of radius 85" {
  for ring in rings(half_pattern(each(Motif.all))) {
    for corner in ring.corners {
      expect corner.x >= 0.0
      expect corner.x.hypot(corner.y) <= 85.0
    }
  }
}
