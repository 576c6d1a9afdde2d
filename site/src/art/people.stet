// Paper puppets, which face right. They share a head, faces and arms, and differ in hair and dress.
import ../paper/outline { dot }
import ./cutout { Cutout }

// `shortness` is how far the head and arms are below a tall person's.
pub table Person | shortness: Int {
  shen           | 0
  duoduo         | 28
  baba           | 0
  mr_gao         | 4
  mrs_gao        | 6
  xiaoman        | 2
  ma             | 10
}

pub table Face | lines: Literal {
  sad          | "M-4-88v1M8-88v1M-8-91l5-2M12-91l-5-2M-1-79q3-3 6 0"
  calm         | "M-4-89v1.5M8-89v1.5M0-81q2 1.5 4 0"
  glad         | "M-7-87q3-5 6 0M5-87q3-5 6 0M-2-82q4 6 8 0"
  cross        | "M-4-87v1M8-87v1M-8-92l6 3M12-92l-6 3M-1-78q3-8 6 0z"
  startled     | "M-4-89v2M8-89v2M2-82a2 2.4 0 1 0 .1 0"
  asleep       | "M-7-88q3 3 6 0M5-88q3 3 6 0M1-80h2"
}

pub table Arms | lines: Literal {
  down         | "M-13-64Q-22-54-20-42M13-64Q22-54 20-42"
  folded       | "M-13-64Q-24-44-2-46M13-64Q24-44 2-46"
  offering     | "M13-64Q22-52 34-58M-11-63Q-6-44 20-48"
  raised       | "M-13-65Q-28-70-30-88M13-65Q28-70 30-88"
  pointing     | "M-13-64L-27-53-17-44M13-65Q28-64 40-74"
}

pub fn Person.body(self) -> Cutout {
  legs = "M-13-32H13L12-5l6 5H3L0-24-3 0H-16l4-5Z"
  match self {
    :shen => Cutout {
      paper: "M-12-72H12Q18-40 22-6H-22Q-18-40-12-72ZM-13-5h10v5h-14zM3-5h10l5 5H3z",
      slits: "M-19-12H19M9-50V-16{dot(-4, -28, 7)}M-7-31h6v6h-6z",
    }
    :duoduo => Cutout {
      paper: "M-11-44H11L21-14Q0-9-21-14ZM-11-14h8V0h-11l3-4zM3-14h8v10l4 4H3z",
      holes: "{dot(-10, -20, 2.4)}{dot(0, -18, 2.4)}{dot(10, -20, 2.4)}{dot(0, -30, 2.4)}",
    }
    :baba => Cutout {
      paper: "M-15-72H15L18-30H-18Z{legs}",
      slits: "M-7-70l7 8 7-8M0-62V-33M-17-31H17M5-55h7M-12-55h7",
    }
    :mr_gao => Cutout {
      paper: "M-13-68H13Q34-42 20-22H-20Q-34-42-13-68Z{legs}",
      holes: "M-8-58H8Q9-47 17-44Q19-26 0-25Q-19-26-17-44Q-9-47-8-58Z",
      strips: "M-7-40H7Q7-31 0-31T-7-40",
    }
    :mrs_gao | :ma => Cutout {
      paper: "M-12-66H12Q20-42 25-12Q0-6-25-12Q-20-42-12-66ZM-11-10h8V0h-12l4-4zM3-10h8v6l5 4H3z",
      slits: "M-15-42H15M-20-19q5 6 10 0q5 7 10 1q5 6 10-1q5 6 10 0M0-35v10M-5-30H5M-3-33l6 6M3-33l-6 6",
    }
    :xiaoman => Cutout {
      paper: "M-12-70H12Q19-50 16-32H-16Q-19-50-12-70Z{legs}M-8-70Q-22-74-33-66l5 7Q-20-66-8-64Z",
      slits: "M-10-64Q0-60 10-64M-13-52H13M-15-43H15M-15-33H15M1-60V-34",
    }
  }
}

pub fn Person.upper_half(self, face: Face, arms: Arms) -> List<Cutout> {
  head = Cutout { paper: dot(0, -88, 16.5), holes: dot(1, -87.5, 13.8) }
  [Cutout { sleeves: arms.lines }, head, hair(self), Cutout { strips: face.lines }]
}

const parted_hair = "M-17-84Q-19-106 0-106T17-88Q8-92 3-99Q-4-92-11-92Z"

table hair(person: Person) -> Cutout {
  :shen    => Cutout {
    paper: "M-16-94Q-14-110 0-110T16-94Q0-99-16-94Z{dot(0, -112, 3)}",
    holes: "M-5-76H9Q8-62 1-53Q-4-64-5-76Z",
    slits: "M-12-100Q0-104 12-100",
    strips: "M0-73l1 9M4-73l-1 6",
  }
  :duoduo  => Cutout {
    paper: "M-17-88Q-17-106 0-106T17-90Q10-97 0-95Q-10-96-17-88Z{dot(-16, -104, 7)}{dot(16, -104, 7)}",
    slits: "M-18-99l7-6M18-99l-7-6",
  }
  :baba    => Cutout { paper: "M-16-95L-19-108Q2-114 18-108L16-99l10 4Z", holes: dot(4, -105, 2.5), slits: "M-14-99H14" }
  :mr_gao  => Cutout {
    paper: "M-14-96V-108C-28-116-14-130-7-122C-3-132 8-130 10-122C20-128 27-114 14-108V-96Z",
    slits: "M-12-101H12M-7-106l-1-9M1-106v-12M8-106l2-9",
  }
  :mrs_gao => Cutout { paper: "{parted_hair}{dot(-4, -111, 8)}", slits: "M-10-105q6-3 13-1", strips: "M-18-109L11-117" }
  :xiaoman => Cutout {
    paper: "M-18-90Q-19-110 0-110Q17-110 18-98l5 3Q0-98-18-90ZM-15-92Q-32-98-34-76Q-22-76-15-86Z",
    slits: "M-11-101Q-6-107 3-106",
  }
  :ma      => Cutout { paper: "{parted_hair}{dot(-19, -85, 7)}", slits: "M-14-96Q-6-97 0-103M7-101l6 6" }
}

test "no two people look alike" {
  expect Set.of(Person.all.map(person => hair(person).paper)).size == Person.all.size
}
