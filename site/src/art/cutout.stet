// One piece of paper in a picture. Each field is an SVG path, and they're drawn in this order. The
// origin is on the ground, under the middle of the piece, and a grown-up is about 110 tall.
pub data Cutout {
  paper: Text = "",
  sleeves: Text = "",  // Thick lines of paper.
  holes: Text = "",
  slits: Text = "",   // Thin lines of light.
  strips: Text = "",  // Thin lines of paper.
}
