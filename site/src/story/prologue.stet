// What happened before an opening's first cut. It's made of the same deeds as the days are, so that
// a household can remember it in the same way.
import ../paper/motif { Motif }
import ./courtyard { Courtyard }
import ./household { Household }
import ./opening { Opening, first_morning }

// The deed that a household did in the prologue, if any, and how things stood when it did. It's
// listed just as a day's `earlier` lists the days.
pub fn deeds_of(opening: Opening, household: Household) -> List<(Courtyard, Motif)> {
  motif = course(opening, household) else return []
  [(before_the_prologue(opening), motif)]
}

// Mrs. Gao only leaves for the station in a quarrel.
table before_the_prologue(opening: Opening) -> Courtyard {
  :train => Courtyard { ..first_morning(:mynah), gaos: :quarreling }
  else   => first_morning(:mynah)
}

table course(opening: Opening, household: Household) -> Motif? {
  :mynah           | _        => none
  :order           | :shen    => :speak
  :week            | :shen    => :home
  :train           | :shen    => :give
  :order           | :duoduo  => none
  :week or :train  | :duoduo  => :give
  :week            | :gaos    => :speak
  :order or :train | :gaos    => :home
  :order or :week  | :xiaoman => :speak
  :train           | :xiaoman => :home
}

// Each has to tell all that a second telling of its deed or outcome will take for granted.
pub table words(opening: Opening, household: Household) -> Literal? {
  :mynah          | _        => none
  :order          | :shen    => "His mynah flew, and he swallowed his pride and announced the loss. Nobody laughed. The whole lane knows, and his notices are up."
  :week           | :shen    => "His mynah flew, and he set out for the old house, where he lived with his wife. He found only snow in the persimmon tree."
  :train          | :shen    => "His mynah flew, and he poured out a whole sack of millet to tempt it back. Every pigeon in the district accepted."
  :order          | :duoduo  => "She found a talking bird, and put it in a box under her bed. She hasn’t mentioned this to Baba."
  :week or :train | :duoduo  => "She found a talking bird, and hid it in a box. Nobody was asking for it, so she decided to give it a name: General Sesame."
  :order          | :gaos    => "With the shop empty, they spent a day at his mother’s. She parted with her recipe, word spread, and now there are three hundred orders."
  :week           | :gaos    => "It took an empty shop to make them finally say whose fault it is. They didn’t agree, and they are still at it."
  :train          | :gaos    => "Mrs. Gao announced that she was going home to her sister. To the horror of them both, he let her leave for the station."
  :order or :week | :xiaoman => "She asked for three months’ wages, in front of everyone, and was fired in front of everyone. That leaves her the scooter."
  :train          | :xiaoman => "Still unpaid, she went to the station anyway, with empty pockets. The gate was not moved by her story, and she is there yet."
}
