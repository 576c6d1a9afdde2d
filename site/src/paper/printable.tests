import ../helpers { design_of, eight_ways }

fn tags_of(file: Str) -> List<Text> {
  file.split('<').list().filter_map(part => part.trim().strip_suffix(">").map(tag => "{tag}"))
}

fn attribute(tag: Str, name: Str) -> Text? {
  rest = try tag.cut_text(" {name}=").1
  quote = try rest.bytes.first()
  "{try rest.bytes[1..].cut(quote).0.utf8()}"
}

test "the file is the whole sheet, 18 cm across, and is filled so that its holes are holes" {
  tags = tags_of(svg_file(design_of("hhgswh")))
  names = tags.map(tag => "{tag.cut(' ').0}").join(" ")
  expect names == "svg g {"path /path ".repeat(8)}/g /svg"

  (svg, group) = (tags[0], tags[1])
  expect attribute(svg, "xmlns") == "http://www.w3.org/2000/svg"
  expect attribute(svg, "viewBox") == "-300 -300 600 600"
  expect attribute(svg, "width") == "18cm" and attribute(svg, "height") == "18cm"
  expect attribute(group, "fill") == "#cb221b"
  expect attribute(group, "fill-rule") == "evenodd"
  expect tags[2..].all(tag => not tag.contains("fill"))
}

test "the file has the chosen motifs, all eight ways round" {
  paths = tags_of(svg_file(design_of("hhgswg"))).filter(tag => tag.starts_with("path "))
  expect paths.filter_map(path => attribute(path, "transform")).sorted() == eight_ways.sorted()
  for path in paths {
    expect sheet.shapes_in(attribute(path, "d") else "")
      == ["lantern", "lantern", "carp", "magpies", "plum blossom", "carp"]
  }
}
