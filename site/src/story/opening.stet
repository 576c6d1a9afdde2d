// The ways in which the six days can begin.
import ./courtyard { Courtyard }

// `code` is how links and albums name it. The first has none, since it's older than the rest.
pub table Opening | title: Literal   | difficulty: Literal? | code: Str? {
  mynah           | "The Lost Mynah" | none                 | none
  order           | "The Big Order"  | "gentle"             | "order"
  week            | "A Bad Week"     | "hard"               | "week"
  train           | "The Last Train" | "very hard"          | "train"
}

pub fn Opening.from_code(code: Str?) -> Opening? {
  Opening.all.first_where(opening => opening.code == code)
}

// Where the households stand before the first cut.
pub table first_morning(opening: Opening) -> Courtyard {
  :mynah => Courtyard { shen: :proud, duoduo: :hiding, gaos: :empty, xiaoman: :unpaid }
  :order => Courtyard { shen: :asking, duoduo: :hiding, gaos: :swamped, xiaoman: :broke }
  :week  => Courtyard { shen: :away, duoduo: :attached, gaos: :quarreling, xiaoman: :broke }
  :train => Courtyard { shen: :mobbed, duoduo: :attached, gaos: :apart, xiaoman: :stranded }
}
