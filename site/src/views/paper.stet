import ../paper/design { Design }
import ../paper/folds { layers }
import ../paper/motif { Motif }
import ../paper/outline { half_circle, moved }
import ../paper/patterns { half_pattern, whole_pattern }
import ../paper/sheet

// The sheet on the cutter's table. It's folded while it waits for a cut, and opens afterward.
pub view Paper(design: Design, traced: Motif?) {
  live is_folded = traced is not none or design.cuts.is_empty()

  <svg
    class="paper"
    class.folded={@is_folded}
    viewBox={sheet.view_box}
    role="img"
    aria-label={describe(design, @is_folded)}
  >
    <g class="held">
      <Layers design={design}/>
      if @is_folded {
        <Chalk frame={design.cuts.size} traced={traced}/>
      } else {
        <Offcut design={design}/>
      }
    </g>
  </svg>
}

fn describe(design: Design, is_folded: Bool) -> Text {
  paper = if is_folded { "Folded red paper" } else { "Unfolded red paper" }
  if design.cuts.is_empty() { return "{paper}, with no motifs yet" }
  "{paper}, cut with {design.cuts.map(motif => motif.shape).join(", ")}"
}

view Layers(design: Design) {
  live wedge = sheet.wedge(design)

  for i, layer in layers key i {
    <path
      class="layer"
      class.over-diagonal={layer.over_diagonal}
      class.over-level={layer.over_level}
      class.over-upright={layer.over_upright}
      transform={layer.transform()}
      fill-rule="evenodd"
      d={@wedge}
    />
  }
}

// Marks where the next cut will go.
view Chalk(frame: Size, traced: Motif?) {
  next = sheet.frames.get(frame) else return

  if traced is some(motif) {
    <path class="chalk" d={next.fit(half_pattern(motif))}/>
  } else {
    <path class="chalk vacant" d={next.fit(moved(half_circle, scale: 0.75))}/>
  }
}

// The scraps of the latest cut, which fall away as the paper opens.
view Offcut(design: Design) {
  motif = design.cuts.last() else return

  <path class="offcut" d={sheet.frames[design.cuts.size - 1].fit(half_pattern(motif))}/>
}

pub view MotifIcon(motif: Motif) {
  <svg class="motif-icon" viewBox="-105 -105 210 210" aria-hidden="true">
    <path d={whole_pattern(motif)}/>
  </svg>
}

// The design as it's pasted on a window.
pub view Decoration(design: Design) {
  <svg class="decoration" viewBox={sheet.view_box} aria-hidden="true">
    <Layers design={design}/>
  </svg>
}
