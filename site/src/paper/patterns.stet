// What the scissors cut. A motif is cut on a fold, so a pattern is only its right half. Each fits
// a circle of radius 85, and its holes don't touch, so the paper stays in one piece.
// patterns.tests and one_piece.tests measure that.
import ./motif { Motif }
import ./outline { dot, half_circle, mirrored, moved }

pub table half_pattern(motif: Motif) -> Text {
  :speak => magpie
  :wait  => half_blossom
  :give  => half_carp
  :home  => half_lantern
}

pub fn whole_pattern(motif: Motif) -> Text { opened(half_pattern(motif)) }

fn opened(half: Str) -> Text { "{half} {mirrored(half)}" }

// The body, three wing feathers and two tail feathers.
const magpie = [
  "M 3,-66 L 18,-62 Q 24,-72 34,-69 L 29,-62 Q 21,-60 26,-55 Q 33,-53 31,-61 L 37,-68 C 48,-60 40,-46 43,-34 C 50,-16 50,4 44,22 C 14,12 4,-20 18,-47 L 5,-50 L 16,-56 Z",
  "M 48,-38 C 48,-50 52,-58 58,-62 C 64,-52 60,-36 52,-28 Z",
  "M 53,-22 C 60,-30 66,-38 73,-42 C 76,-26 66,-14 55,-11 Z",
  "M 55,-5 C 66,-8 76,-14 83,-17 C 82,0 68,10 53,9 Z",
  "M 34,24 L 41,27 C 38,52 24,74 4,84 C 8,62 26,48 34,24 Z",
  "M 46,27 L 50,20 C 58,42 52,62 34,77 C 36,60 45,46 46,27 Z",
].join(" ")

const half_petal =
  "M 2,-19 L 8,-19 C 16,-34 32,-44 31,-61 C 30,-77 14,-84 0,-84 L 0,-62 C 8,-62 9,-50 2,-47 Z"

const half_blossom = [
  half_petal,
  moved(opened(half_petal), angle: 72),
  moved(opened(half_petal), angle: 144),
  moved("{half_circle} Z", scale: 0.13),
].join(" ")

// A carp that leaps straight up: the head, four rows of scales, a fin and the tail.
const half_carp = [
  "M 1,-74 L 8,-84 C 22,-74 32,-58 35,-42 Q 18,-32 0,-32 L 0,-47 C 10,-47 10,-61 1,-62 Z",
  "M 0,-27 L 12,-28 C 13,-16 7,-11 0,-11 Z",
  "M 16,-29 Q 27,-31 36,-36 Q 38,-26 37,-17 C 26,-8 16,-16 16,-29 Z",
  "M 2,-6 Q 10,-8 14,-15 Q 18,-9 25,-8 C 24,9 4,10 2,-6 Z",
  "M 29,-8 L 36,-10 Q 35,-2 32,5 Q 27,0 29,-8 Z",
  "M 0,4 Q 4,9 11,10 C 11,19 6,23 0,23 Z",
  "M 15,10 Q 22,9 25,4 L 30,10 Q 27,17 23,23 Q 15,20 15,10 Z",
  "M 0,28 Q 9,28 13,21 L 20,28 Q 15,36 9,42 L 0,42 Z",
  "M 42,-32 C 58,-26 66,-6 64,16 Q 52,4 39,2 Q 44,-14 42,-32 Z",
  "M 0,47 L 9,47 C 26,48 40,58 43,73 Q 24,68 12,56 Q 18,68 27,80 Q 8,78 0,64 Z",
].join(" ")

// The hook, the cap, three ribs, the base and the tassel.
const half_lantern = [
  "M 0,-84 C 12,-84 12,-67 0,-67 Z",
  "M 0,-62 L 24,-62 L 29,-50 L 0,-50 Z",
  "M 0,-44 L 5,-44 C 18,-24 18,12 5,32 L 0,32 Z",
  "M 12,-44 L 19,-44 C 52,-26 52,14 19,32 L 12,32 C 25,12 25,-24 12,-44 Z",
  "M 30,-44 C 86,-38 86,26 30,32 C 57,12 57,-24 30,-44 Z",
  "M 0,38 L 29,38 L 24,49 L 0,49 Z",
  "M 0,54 L 3,54 L 5,84 L 0,84 Z",
  "M 8,54 L 13,54 L 24,80 L 12,83 Z",
].join(" ")
