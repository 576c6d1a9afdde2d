import ./duoduo
import ./gaos
import ./household { Household, Situation }
import ./shen
import ./xiaoman

// Where all four households stand at one moment.
pub data Courtyard {
  shen: shen.Trouble,
  duoduo: duoduo.Trouble,
  gaos: gaos.Trouble,
  xiaoman: xiaoman.Trouble,
}

// One household's trouble, for code that treats all four alike.
pub type Plight =
  | shen(shen.Trouble)
  | duoduo(duoduo.Trouble)
  | gaos(gaos.Trouble)
  | xiaoman(xiaoman.Trouble)

pub table plights_of(household: Household) -> List<Plight> {
  :shen    => shen.Trouble.all.map(trouble => Plight.shen(trouble))
  :duoduo  => duoduo.Trouble.all.map(trouble => Plight.duoduo(trouble))
  :gaos    => gaos.Trouble.all.map(trouble => Plight.gaos(trouble))
  :xiaoman => xiaoman.Trouble.all.map(trouble => Plight.xiaoman(trouble))
}

pub fn Plight.situation(self) -> Situation {
  match self {
    :shen(trouble) => shen.situation(trouble)
    :duoduo(trouble) => duoduo.situation(trouble)
    :gaos(trouble) => gaos.situation(trouble)
    :xiaoman(trouble) => xiaoman.situation(trouble)
  }
}

pub fn Courtyard.plight(self, household: Household) -> Plight {
  match household {
    :shen => :shen(@shen)
    :duoduo => :duoduo(@duoduo)
    :gaos => :gaos(@gaos)
    :xiaoman => :xiaoman(@xiaoman)
  }
}

pub fn Courtyard.is_happy(self, household: Household) -> Bool {
  claim result == match household {
    :shen => @shen == :happy
    :duoduo => @duoduo == :happy
    :gaos => @gaos == :happy
    :xiaoman => @xiaoman == :happy
  }

  @plight(household).situation().mood == :happy
}

pub fn Courtyard.happy_count(self) -> Int {
  claim result
    == [@shen == :happy, @duoduo == :happy, @gaos == :happy, @xiaoman == :happy].count(it => it)

  Household.all.count(household => @is_happy(household))
}

pub fn Courtyard.is_all_happy(self) -> Bool {
  claim result == every household: Household { @is_happy(household) }

  @shen == :happy and @duoduo == :happy and @gaos == :happy and @xiaoman == :happy
}
