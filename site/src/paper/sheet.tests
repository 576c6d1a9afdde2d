test "the wedge has each chosen motif in its own frame, and no other" (motifs: List<Motif>) {
  var design = Design()
  for motif in motifs { design = design.with_cut(motif) }

  path = wedge(design)
  for i, frame in frames {
    for motif in Motif.all {
      expect path.contains(frame.fit(half_pattern(motif))) == (design.cuts.get(i) == motif)
    }
  }
}

test "no two frames overlap" {
  for i, frame in frames {
    for other in frames[..i] {
      (a, b) = (frame.center(), other.center())
      expect (a.x - b.x).hypot(a.y - b.y) > frame.radius + other.radius
    }
  }
}
