// The folded wedge: its trimmed edge, its six frames, and the motifs that are cut in them. The
// wedge lies between the upright fold and the diagonal one, with its point at the origin.
import ./design { Design }
import ./motif { Motif }
import ./outline { Point, dot, mirrored, moved, origin }
import ./patterns { half_pattern }

pub const view_box = "-300 -300 600 600"

table Fold | angle: F64 {
  upright  | 0
  diagonal | 45
}

// A round place for one motif, which is centered on a fold.
pub type Frame { fold: Fold, distance: F64, radius: F64 }

// The cuts go from the middle outward, on each fold in turn.
pub const frames = [
  Frame { fold: :upright, distance: 47, radius: 30 },
  Frame { fold: :diagonal, distance: 93, radius: 35 },
  Frame { fold: :upright, distance: 123, radius: 42 },
  Frame { fold: :diagonal, distance: 178, radius: 46 },
  Frame { fold: :upright, distance: 222, radius: 53 },
  Frame { fold: :diagonal, distance: 286, radius: 58 },
]

fn Frame.center(self) -> Point { origin.toward(@fold.angle, @distance) }

// Fits the right half of a drawing of radius 100 into the half of this frame that's on the wedge.
pub fn Frame.fit(self, half: Str) -> Text {
  on_wedge: Text = if @fold == :upright { half } else { mirrored(half) }
  moved(on_wedge, to: @center(), angle: @fold.angle, scale: @radius / 100.0)
}

data Cut { frame: Size, motif: Motif }

fn cuts(design: Design) -> List<Cut> {
  claim result.size == design.cuts.size
  claim every i in 0..result.size { result[i].motif == design.cuts[i] }

  // Each has a frame to itself, so no motif is cut through another, or off the sheet.
  claim every i in 0..result.size { result[i].frame == i and i < frames.size }

  var placed = List<Cut>()
  for frame, motif in design.cuts { placed.push(Cut { frame, motif }) }

  placed
}

// Each cut adds its motif's pattern in the next frame, and changes nothing else.
spec fn wedge_after(motifs: [Motif]) -> [u8] {
  require motifs.size <= 6

  latest = motifs.last() else return blank_wedge.bytes
  earlier = motifs[..motifs.size - 1]
  wedge_after(earlier) + " {frames[earlier.size].fit(half_pattern(latest))}".bytes
}

// The outline of the wedge and all its holes, to be filled by the even-odd rule.
pub fn wedge(design: Design) -> Text {
  claim result.bytes == wedge_after(design.cuts)

  var path = copy blank_wedge
  for cut in cuts(design) {
    path.add(" {frames[cut.frame].fit(half_pattern(cut.motif))}")
  }

  path
}

const blank_wedge = [edge(), lace(), frames.map(frame => frame.fit(sawteeth())).join(" ")].join(" ")

// The edge is scalloped round the two outermost frames, and comes to a point between them.
fn edge() -> Text {
  point = "Q 82,-274 {origin.toward(22.2, 312).word()} Q 138,-260 131,-226"
  "M 0,0 {scallops(frames[4], from: 0, count: 4)} {point} {scallops(frames[5], from: -67, count: 7)} Z"
}

fn scallops(frame: Frame, from: F64, count: Int) -> Text {
  (center, radius, step) = (frame.center(), frame.radius + 10.0, 16.0)
  var path = "L {center.toward(from, radius).word()}"
  for i in 1..=count {
    end = from + step * F64(i)
    bulge = center.toward(end - step / 2.0, radius + 12.0)
    path.add(" Q {bulge.word()} {center.toward(end, radius).word()}")
  }

  path
}

fn sawteeth() -> Text {
  tooth = "M -10,-100 Q 0,-101 10,-100 L 0,-88 Z"
  List.filled_by(12, i => moved(tooth, angle: 7.5 + 15.0 * F64(i))).join(" ")
}

// Plain slits, which lighten the paper between the two rows of frames.
fn lace() -> Text {
  spray = [
    "M 3,-168 C 3,-182 12,-192 24,-194 C 24,-182 14,-172 3,-168 Z",
    "M 3,-192 C 3,-208 12,-220 26,-222 C 27,-206 16,-197 3,-192 Z",
    "M 3,-218 C 4,-236 14,-250 27,-253 C 29,-236 17,-224 3,-218 Z",
    "M 3,-148 C 3,-158 8,-166 17,-169 C 18,-160 12,-151 3,-148 Z",
  ].join(" ")
  buds =
    "M 0,-244 Q 24,-270 0,-298 Q -24,-270 0,-244 Z M 4,-116 Q 15,-136 3,-144 Q -5,-136 4,-116 Z"
  moved("{spray} {mirrored(spray)} {buds} {dot(-7, -82, 3.2)}", angle: 22.2)
}
