import markup
import ./design { Design }
import ./folds { layers }
import ./sheet

// The unfolded design as an SVG file, 18 cm across, with real holes.
pub fn svg_file(design: Design) -> Text {
  wedge = sheet.wedge(design)
  var paths = List<Html>()
  for layer in layers {
    paths.push("<path transform='{layer.transform()}' d='{wedge}'></path>")
  }

  file: Html = """
    <svg xmlns="http://www.w3.org/2000/svg" viewBox="{sheet.view_box}" width="18cm" height="18cm">
    <g fill="#cb221b" fill-rule="evenodd">{paths}</g>
    </svg>
    """
  file.text()
}
