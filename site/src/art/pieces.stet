// People and props, placed on a stage that runs from -150 to 150 across, and from 0 to 150 up.
import ./cutout { Cutout }
import ./people { Arms, Face, Person }
import ./props { Prop }

// Red paper is for people and what they care about, and black is for everything else.
pub data Piece { cutout: Cutout, transform: Text, is_red: Bool }

pub fn person(
  who: Person,
  face: Face,
  arms: Arms,
  x: Int,
  up: Int = 0,
  size: F64 = 1,
  flip: Bool = false,
) -> List<Piece> {
  feet = placement(x, up, size, flip)
  shoulders = "{feet} translate(0 {who.shortness})"
  upper =
    who.upper_half(face, arms).map(cutout => Piece { cutout, transform: shoulders, is_red: true })
  [Piece { cutout: who.body(), transform: feet, is_red: true }] + upper
}

pub fn prop(
  what: Prop,
  x: Int,
  up: Int = 0,
  size: F64 = 1,
  flip: Bool = false,
  red: Bool = false,
) -> List<Piece> {
  [Piece { cutout: props.drawing(what), transform: placement(x, up, size, flip), is_red: red }]
}

fn placement(x: Int, up: Int, size: F64, flip: Bool) -> Text {
  "translate({x} {-up}) scale({if flip { -size } else { size }} {size})"
}

expect placement(10, 20, 0.5, true) == "translate(10 -20) scale(-0.5 0.5)"
