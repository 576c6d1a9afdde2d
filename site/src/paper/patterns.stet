// What the scissors cut. A motif is cut on a fold, so a pattern is only its right half. Each fits
// a circle of radius 85, and its holes don't touch, so the paper stays in one piece.
import ./motif { Motif }
import ./outline { dot, half_circle, mirrored, moved }

pub table half_pattern(motif: Motif) -> Text {
  :speak => magpie
  :wait  => half_blossom
  :give  => half_goldfish
  :home  => half_lantern
}

pub fn whole_pattern(motif: Motif) -> Text { opened(half_pattern(motif)) }

fn opened(half: Str) -> Text { "{half} {mirrored(half)}" }

// The body, three wing feathers and two tail feathers.
const magpie = [
  "M 3,-66 L 18,-62 Q 24,-72 34,-69 L 29,-62 Q 21,-60 26,-55 Q 33,-53 31,-61 L 37,-68 C 48,-60 40,-46 43,-34 C 50,-16 50,4 44,22 C 14,12 4,-20 18,-47 L 5,-50 L 16,-56 Z",
  "M 48,-38 C 48,-50 52,-58 58,-63 C 64,-52 60,-36 52,-28 Z",
  "M 53,-22 C 60,-30 66,-38 73,-42 C 76,-26 66,-14 55,-11 Z",
  "M 55,-5 C 66,-8 76,-14 83,-17 C 82,0 68,10 53,9 Z",
  "M 34,24 L 41,27 C 38,52 24,74 4,84 C 8,62 26,48 34,24 Z",
  "M 46,27 L 50,20 C 58,42 52,62 34,77 C 36,60 45,46 46,27 Z",
].join(" ")

const half_petal =
  "M 2,-19 L 8,-19 C 16,-34 32,-44 31,-61 C 30,-77 14,-84 0,-84 L 0,-62 C 8,-62 9,-50 2,-47 Z"

const half_blossom = [
  half_petal,
  moved(opened(half_petal), angle: 72),
  moved(opened(half_petal), angle: 144),
  moved("{half_circle} Z", scale: 0.13),
].join(" ")

// Seen from above: the head, an eye, three rows of scales, a fin and the plumes of the tail.
const half_goldfish = [
  "M 0,-84 C 13,-84 21,-70 24,-54 Q 13,-44 0,-44 Z",
  dot(33, -67, 9.5),
  "M 0,-39 Q 14,-39 26,-48 Q 31,-38 30,-28 Q 22,-17 13,-25 Q 8,-18 0,-18 Z",
  "M 0,-13 Q 8,-13 13,-18 Q 22,-14 29,-20 Q 28,-10 23,-3 Q 12,7 0,-1 Z",
  "M 0,5 Q 10,10 19,5 Q 11,21 0,24 Z",
  "M 36,-38 C 54,-48 72,-36 78,-16 C 58,-8 42,-18 36,-38 Z",
  "M 3,30 C 22,42 36,64 20,82 C 4,70 1,50 3,30 Z",
  "M 10,26 C 38,28 58,46 48,69 C 36,60 32,40 10,26 Z",
  "M 16,19 C 42,4 76,14 74,41 C 56,44 48,20 16,19 Z",
].join(" ")

// The hook, the cap, three ribs, the base and the tassel.
const half_lantern = [
  "M 0,-84 C 12,-84 12,-67 0,-67 Z",
  "M 0,-62 L 24,-62 L 29,-50 L 0,-50 Z",
  "M 0,-44 L 5,-44 C 18,-24 18,12 5,32 L 0,32 Z",
  "M 12,-44 L 19,-44 C 52,-26 52,14 19,32 L 12,32 C 25,12 25,-24 12,-44 Z",
  "M 30,-44 C 86,-38 86,26 30,32 C 57,12 57,-24 30,-44 Z",
  "M 0,38 L 29,38 L 24,49 L 0,49 Z",
  "M 0,54 L 3,54 L 5,84 L 0,84 Z",
  "M 8,54 L 13,54 L 24,80 L 12,83 Z",
].join(" ")
