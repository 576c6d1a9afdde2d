import ../helpers { design_of }
import ./geometry { Place, rings }

// Names what a path has in each frame, from the middle outward, by looking at its holes.
pub fn shapes_in(path: Str) -> List<Text> {
  all = rings(path)
  frames.map(frame => {
    // The frame's own teeth stop at 0.88.
    inside = all.filter(ring => ring.corners.any(corner => frame.share_out(corner) < 0.87))
    patterns.shape_of(inside)
  })
}

// How far a place is from the frame's middle, as a share of its radius.
fn Frame.share_out(self, place: Place) -> F64 {
  center = @center()
  place.distance(Place { x: center.x, y: center.y }) / @radius
}

test "Speak up cuts magpies, Wait a plum blossom, Give a carp and Go home a lantern" {
  expect shapes_in(wedge(design_of("swgh")))
    == ["magpies", "plum blossom", "carp", "lantern", "", ""]
  expect shapes_in(wedge(design_of("hhgswg")))
    == ["lantern", "lantern", "carp", "magpies", "plum blossom", "carp"]
}

test "a fresh sheet has nothing in its frames" {
  expect shapes_in(wedge(Design())) == ["", "", "", "", "", ""]
}

test "the frames go from the middle outward, on each fold in turn" {
  for i in 1..frames.size {
    expect frames[i].distance > frames[i - 1].distance and frames[i].fold != frames[i - 1].fold
  }
}

test "the wedge has each chosen motif in its own frame, and no other" (motifs: List<Motif>) {
  var design = Design()
  for motif in motifs { design = design.with_cut(motif) }

  path = wedge(design)
  for i, frame in frames {
    for motif in Motif.all {
      expect path.contains(frame.fit(half_pattern(motif))) == (design.cuts.get(i) == motif)
    }
  }
}

test "no two frames overlap" {
  for i, frame in frames {
    for other in frames[..i] {
      (a, b) = (frame.center(), other.center())
      expect (a.x - b.x).hypot(a.y - b.y) > frame.radius + other.radius
    }
  }
}

test "a motif keeps its shape in its frame, with its top pointing outward" {
  (frame, half) = (each(frames), half_pattern(each(Motif.all)))
  slant = 0.5.sqrt()
  drawn = rings(half).flat_map(ring => ring.corners)
  fitted = rings(frame.fit(half)).flat_map(ring => ring.corners)
  expect fitted.size == drawn.size
  for i, corner in drawn {
    along = frame.distance - corner.y * frame.radius / 100.0
    aside = corner.x * frame.radius / 100.0
    expected = match frame.fold {
      :upright => Place { x: aside, y: -along }
      :diagonal => Place { x: (along - aside) * slant, y: -(along + aside) * slant }
    }

    expect fitted[i].distance(expected) < 0.02
  }
}
