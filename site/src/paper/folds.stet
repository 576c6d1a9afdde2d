// The sheet is folded three times, into a wedge of eight layers, and the scissors go through them
// all. So the unfolded design is one wedge, drawn once for each layer.

// Which of the three folds a layer is turned over, as the sheet opens.
pub data Layer { over_diagonal: Bool, over_level: Bool, over_upright: Bool }

pub const layers = [
  Layer { over_diagonal: false, over_level: false, over_upright: false },
  Layer { over_diagonal: true, over_level: false, over_upright: false },
  Layer { over_diagonal: false, over_level: true, over_upright: false },
  Layer { over_diagonal: true, over_level: true, over_upright: false },
  Layer { over_diagonal: false, over_level: false, over_upright: true },
  Layer { over_diagonal: true, over_level: false, over_upright: true },
  Layer { over_diagonal: false, over_level: true, over_upright: true },
  Layer { over_diagonal: true, over_level: true, over_upright: true },
]

// A spot is measured from the middle of the sheet, and y grows downward, as it does in SVG.
type Coordinate = Int where -1_000_000 <= it <= 1_000_000
data Spot { x: Coordinate, y: Coordinate }

// Where a spot on the folded wedge ends up.
fn Layer.unfold(self, spot: Spot) -> Spot {
  (x, y) = if @over_diagonal { (-spot.y, -spot.x) } else { (spot.x, spot.y) }
  Spot { x: if @over_upright { -x } else { x }, y: if @over_level { -y } else { y } }
}

// The same move, as an SVG transform.
pub fn Layer.transform(self) -> Text {
  across = @unfold(Spot { x: 1, y: 0 })
  down = @unfold(Spot { x: 0, y: 1 })
  "matrix({across.x} {across.y} {down.x} {down.y} 0 0)"
}

// SVG's `matrix(a b c d 0 0)` takes (x, y) to (ax + cy, bx + dy), which is where it unfolds to.
pub proof fn a_layer_is_drawn_where_it_unfolds(layer: Layer, spot: Spot) {
  spec across = layer.unfold(Spot { x: 1, y: 0 })
  spec down = layer.unfold(Spot { x: 0, y: 1 })
  claim layer.transform() == "matrix({across.x} {across.y} {down.x} {down.y} 0 0)"
  claim layer.unfold(spot).x == across.x * spot.x + down.x * spot.y
  claim layer.unfold(spot).y == across.y * spot.x + down.y * spot.y
}

spec fn has_hole(pricked: Spot, x: Int, y: Int) -> Bool {
  any layer in layers {
    layer.unfold(pricked).x == x and layer.unfold(pricked).y == y
  }
}

// Wherever the wedge is pricked, the holes look the same in a mirror and after a quarter turn.
pub proof fn the_sheet_is_symmetrical(pricked: Spot, x: Int, y: Int) {
  claim has_hole(pricked, pricked.x, pricked.y)
  claim has_hole(pricked, x, y) == has_hole(pricked, -x, y)
  claim has_hole(pricked, x, y) == has_hole(pricked, -y, x)
}

expect Set.of(layers.map(layer => layer.transform())).size == 8
expect layers[3].transform() == "matrix(0 1 -1 0 0 0)"
