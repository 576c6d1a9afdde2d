// The words for one household's day, as they're told the first time. memory.stet retells them.
import ../paper/motif { Motif }
import ./courtyard { Courtyard }
import ./duoduo
import ./gaos
import ./household { Household, Turn }
import ./shen
import ./xiaoman

// One household's part in a day.
pub data Episode { deed: Literal, outcome: Literal, neighbor: Household? }

pub fn first_deed(before: Courtyard, motif: Motif, household: Household) -> Literal {
  // A household reads the motif through its own trouble, and nobody else's.
  claim result == match before.plight(household) {
    :shen(trouble) => shen.deed(trouble, motif)
    :duoduo(trouble) => duoduo.deed(trouble, motif)
    :gaos(trouble) => gaos.deed(trouble, motif)
    :xiaoman(trouble) => xiaoman.deed(trouble, motif)
  }

  match household {
    :shen => shen.deed(before.shen, motif)
    :duoduo => duoduo.deed(before.duoduo, motif)
    :gaos => gaos.deed(before.gaos, motif)
    :xiaoman => xiaoman.deed(before.xiaoman, motif)
  }
}

pub fn first_telling(before: Courtyard, motif: Motif, household: Household) -> Episode {
  // The words tell of the same turn that `next_morning` takes in tale.stet.
  claim result.deed == first_deed(before, motif, household)
  claim match household {
    :shen => tells_of(result, shen.turn(before, motif))
    :duoduo => tells_of(result, duoduo.turn(before, motif))
    :gaos => tells_of(result, gaos.turn(before, motif))
    :xiaoman => tells_of(result, xiaoman.turn(before, motif))
  }

  done = first_deed(before, motif, household)
  match household {
    :shen => episode_of(done, shen.turn(before, motif))
    :duoduo => episode_of(done, duoduo.turn(before, motif))
    :gaos => episode_of(done, gaos.turn(before, motif))
    :xiaoman => episode_of(done, xiaoman.turn(before, motif))
  }
}

fn episode_of<Trouble>(done: Literal, turn: Turn<Trouble>) -> Episode {
  Episode { deed: done, outcome: turn.outcome, neighbor: turn.neighbor }
}

spec fn tells_of<Trouble>(episode: Episode, turn: Turn<Trouble>) -> Bool {
  episode.outcome == turn.outcome and episode.neighbor == turn.neighbor
}
