import ../art/pieces { Piece }
import ../art/scenes { scene }
import ../story/courtyard { Plight }

// The words beside a picture say all that it shows, so screen readers skip it.
pub view Picture(plight: Plight) {
  <svg
    class="picture"
    viewBox="-150 -152 300 160"
    preserveAspectRatio="xMidYMax"
    data-title={plight.situation().ending_title}
    aria-hidden="true"
  >
    for i, piece in scene(plight) key i { <PaperPiece piece={piece}/> }
    <path class="ground" d="M-600 0H600V60H-600Z"/>
  </svg>
}

view PaperPiece(piece: Piece) {
  cutout = piece.cutout

  <g class.red={piece.is_red} transform={piece.transform}>
    <path d={cutout.paper}/>
    if not cutout.sleeves.is_empty() {
      <path class="line sleeve-edges" d={cutout.sleeves}/>
      <path class="line sleeves" d={cutout.sleeves}/>
    }
    <path class="holes" d={cutout.holes}/>
    <path class="line slits" d={cutout.slits}/>
    <path class="line" d={cutout.strips}/>
  </g>
}
