import ./geometry { Place, rings }

test "the wedge has each chosen motif in its own frame, and no other" (motifs: List<Motif>) {
  var design = Design()
  for motif in motifs { design = design.with_cut(motif) }

  path = wedge(design)
  for i, frame in frames {
    for motif in Motif.all {
      expect path.contains(frame.fit(half_pattern(motif))) == (design.cuts.get(i) == motif)
    }
  }
}

test "no two frames overlap" {
  for i, frame in frames {
    for other in frames[..i] {
      (a, b) = (frame.center(), other.center())
      expect (a.x - b.x).hypot(a.y - b.y) > frame.radius + other.radius
    }
  }
}

test "a motif keeps its shape in its frame, with its top pointing outward" {
  (frame, half) = (each(frames), half_pattern(each(Motif.all)))
  slant = 0.5.sqrt()
  drawn = rings(half).flat_map(ring => ring.corners)
  fitted = rings(frame.fit(half)).flat_map(ring => ring.corners)
  expect fitted.size == drawn.size
  for i, corner in drawn {
    along = frame.distance - corner.y * frame.radius / 100.0
    aside = corner.x * frame.radius / 100.0
    expected = match frame.fold {
      :upright => Place { x: aside, y: -along }
      :diagonal => Place { x: (along - aside) * slant, y: -(along + aside) * slant }
    }

    expect fitted[i].distance(expected) < 0.02
  }
}
