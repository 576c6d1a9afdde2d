// The ways in which the six days can begin.
import ./courtyard { Courtyard }

pub table Opening | title: Literal   | difficulty: Literal? {
  mynah           | "The Lost Mynah" | none
  order           | "The Big Order"  | "gentle"
  week            | "A Bad Week"     | "hard"
  train           | "The Last Train" | "very hard"
}

// Where the households stand before the first cut.
pub table first_morning(opening: Opening) -> Courtyard {
  :mynah => Courtyard { shen: :proud, duoduo: :hiding, gaos: :empty, xiaoman: :unpaid }
  :order => Courtyard { shen: :asking, duoduo: :hiding, gaos: :swamped, xiaoman: :broke }
  :week  => Courtyard { shen: :away, duoduo: :attached, gaos: :quarreling, xiaoman: :broke }
  :train => Courtyard { shen: :mobbed, duoduo: :attached, gaos: :apart, xiaoman: :stranded }
}
