// A wedge is in one piece if its holes lie inside its edge and apart from each other, and each
// meets a fold in one stretch at most. The holes keep clear of the trimmed edge too, so there's
// paper at the end of both folds, which holds each layer to the next.
import ../helpers { design_of }
import ./geometry { Place, Ring, rings }
import ./motif { Motif }
import ./sheet

// Cuts that come closer than this count as touching. It's 0.15 mm in the saved file.
const hair = 0.5

// A path's points are rounded to two places.
const rounding = 0.02

data Side { from: Place, to: Place }

// This is positive to one side of the line, and negative to the other.
fn Side.lean(self, place: Place) -> F64 {
  (@to.x - @from.x) * (place.y - @from.y) - (@to.y - @from.y) * (place.x - @from.x)
}

fn Side.crosses(self, other: Side) -> Bool {
  @lean(other.from) * @lean(other.to) < 0.0 and other.lean(@from) * other.lean(@to) < 0.0
}

fn Side.distance(self, place: Place) -> F64 {
  (across, down) = (@to.x - @from.x, @to.y - @from.y)
  along = (place.x - @from.x) * across + (place.y - @from.y) * down
  @from.part_way(@to, (along / (across * across + down * down)).clamp(0, 1)).distance(place)
}

fn Side.touches(self, other: Side) -> Bool {
  @crosses(other)
    or min(@distance(other.from), @distance(other.to)) < hair
    or min(other.distance(@from), other.distance(@to)) < hair
}

fn Side.retraces(self, other: Side) -> Bool {
  self == other or self == Side { from: other.to, to: other.from }
}

fn sides_of(ring: Ring) -> List<Side> {
  count = ring.corners.size
  List.filled_by(count, i => Side { from: ring.corners[i], to: ring.corners[(i + 1) % count] })
}

// A whole petal is drawn as two halves, one after the other. The side that they share isn't cut.
fn outlines(path: Str) -> List<List<Side>> {
  var found = List<List<Side>>()
  for ring in rings(path) {
    sides = sides_of(ring)
    both = (found.last() else []) + sides
    unshared = both.filter(side => both.count(other => other.retraces(side)) == 1)
    if unshared.size == both.size - 2 {
      found[found.size - 1] = unshared
    } else {
      found.push(sides)
    }
  }

  found
}

fn encloses(outline: [Side], place: Place) -> Bool {
  to_the_right = outline.count(side => {
    (side.from.y > place.y) != (side.to.y > place.y)
      and (side.lean(place) > 0.0) == (side.to.y > side.from.y)
  })

  to_the_right % 2 == 1
}

// Only the sides that come within the hole's reach have to be compared with all of its own.
fn touch(hole: [Side], others: [Side]) -> Bool {
  start = hole[0].from
  var reach = 0.0
  for side in hole {
    reach = max(reach, max(start.distance(side.from), start.distance(side.to)))
  }

  others.any(
    other => other.distance(start) < reach + hair and hole.any(side => side.touches(other))
  )
}

// A stretch has one more corner than it has sides.
fn stretches_on(fold: Side, hole: [Side]) -> Int {
  corners = hole.filter(side => fold.distance(side.from) < rounding)
  corners.size - corners.count(side => fold.distance(side.to) < rounding)
}

// Outline 0 is the edge, and the rest are its holes.
type Flaw =
  | crosses_itself(outline: Int)
  | off_the_paper(hole: Int)
  | nicks_the_edge(hole: Int)
  | frees_a_piece_of_the_fold(hole: Int)
  | holes_meet(Int, Int)

fn flaws(wedge: Str) -> List<Flaw> {
  all = outlines(wedge)
  edge = all[0]
  folds = [edge[0], edge[edge.size - 1]]
  var found = List<Flaw>()
  for i, outline in all {
    if outline.any(side => outline.any(other => side.crosses(other))) {
      found.push(:crosses_itself(i))
    }
  }

  for i in 1..all.size {
    hole = all[i]
    off_the_folds = hole.filter(side => folds.all(fold => fold.distance(side.from) >= rounding))
    if not off_the_folds.all(side => encloses(edge, side.from)) { found.push(:off_the_paper(i)) }
    if touch(hole, edge[1..edge.size - 1]) { found.push(:nicks_the_edge(i)) }
    if folds.sum(fold => stretches_on(fold, hole)) > 1 { found.push(:frees_a_piece_of_the_fold(i)) }
    for j in 1..i {
      is_nested = encloses(hole, all[j][0].from) or encloses(all[j], hole[0].from)
      if is_nested or touch(hole, all[j]) { found.push(:holes_meet(j, i)) }
    }
  }

  found
}

const plain_wedge = "M 0,0 L 0,-100 L 100,-100 Z"

test "each way of spoiling a wedge is noticed" {
  square = "M 10,-90 L 30,-90 L 30,-70 L 10,-70 Z"
  expect flaws("{plain_wedge} {square} M 0,-50 L 9,-45 L 0,-40 Z") == []
  expect flaws("{plain_wedge} {square} M 30,-90 L 40,-80 L 30,-70 Z") == []
  expect flaws("{plain_wedge} {square} M 35,-85 L 35,-75 L 25,-80 Z") == [:holes_meet(1, 2)]
  expect flaws("{plain_wedge} {square} M 35,-85 L 35,-75 L 30.2,-80 Z") == [:holes_meet(1, 2)]
  expect flaws("{plain_wedge} {square} M 15,-85 L 25,-85 L 20,-75 Z") == [:holes_meet(1, 2)]
  expect flaws("{plain_wedge} M 10,-90 L 30,-70 L 30,-90 L 10,-70 Z") == [:crosses_itself(1)]
  expect flaws("{plain_wedge} M -5,-50 L 9,-45 L 9,-55 Z") == [:off_the_paper(1)]
  expect flaws("{plain_wedge} M 20,-99.8 L 30,-90 L 10,-90 Z") == [:nicks_the_edge(1)]

  crescent = "M 0,-80 L 20,-60 L 0,-40 L 0,-50 L 10,-60 L 0,-70 Z"
  expect flaws("{plain_wedge} {crescent}") == [:frees_a_piece_of_the_fold(1)]

  from_fold_to_fold = "M 0,-50 L 50,-50 L 40,-40 L 0,-40 Z"
  expect flaws("{plain_wedge} {from_fold_to_fold}") == [:frees_a_piece_of_the_fold(1)]
}

// This tries every motif in every frame. That covers the mixed designs too, since sheet.tests shows
// that a motif stays in its frame, and that no two frames overlap.
test "the paper stays in one piece, whatever is cut" {
  set_time_limit(120s)
  motif = each(Motif.all)
  expect flaws(sheet.wedge(design_of("{motif.letter}".repeat(6)))) == []
}

test "the wedge runs from fold to fold, so its eight layers meet with no gap or overlap" {
  corners = rings(sheet.wedge(design_of("")))[0].corners
  (top, far) = (corners[1], corners[corners.size - 1])
  expect corners[0] == Place { x: 0, y: 0 }
  expect top.x == 0.0 and top.y < 0.0
  expect far.x == -far.y and far.x > 0.0
  expect corners.all(corner => 0.0 <= corner.x <= -corner.y <= 300.0)
}
