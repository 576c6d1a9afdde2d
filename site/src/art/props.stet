// The animals, furniture and scenery that the pictures are made from.
import ../paper/outline { dot, moved }
import ./cutout { Cutout }

pub type Prop =
  | mynah
  | pigeon
  | duck
  | cage
  | notice
  | couplet
  | brush
  | cottage
  | tree
  | hills
  | bed
  | box
  | door
  | television
  | bus
  | table
  | bowl
  | steamers
  | steam
  | shop_sign
  | scooter
  | parcels
  | bench
  | suitcase
  | clock
  | train
  | ticket
  | coin
  | lantern
  | cord
  | perch
  | firework
  | moon
  | cloud
  | lightning
  | heart
  | snore
  | question

pub table drawing(prop: Prop) -> Cutout {
  :mynah      => Cutout {
    paper: "M-27-6L-10-17Q-4-25 3-26Q4-35 11-34l3-6 2 8 9 4-8 3Q18-6 0-6L-10-8-24-1Z",
    holes: dot(11, -29, 1.8),
    slits: "M6-21Q5-11-9-13M1-19l-6 3",
    strips: "M1-6V0h4M7-7V0h4",
  }
  :pigeon     => Cutout {
    paper: "M-21-15L-6-14Q2-16 3-22Q8-29 13-22l5 2-5 2Q17-4 1-4Q-12-4-21-15Z",
    holes: dot(9, -22, 1.3),
    slits: "M6-13Q0-6-8-11",
    strips: "M0-4V0h3M5-4V0h3",
  }
  :duck       => Cutout {
    paper: "M-26-28Q-10-20 6-26Q0-48 13-48Q20-48 21-42l11 2q-4 5-13 4Q15-32 20-22Q22-6 0-6T-26-28Z",
    holes: dot(14, -42, 1.7),
    slits: "M8-19Q0-8-14-18M2-19l-8 1",
    strips: "M-3-6V0h7M7-7V0h7",
  }
  :cage       => Cutout {
    paper: "M-22-5H22V0H-22Z",
    strips: "M-19-5V-30C-19-56 19-56 19-30V-5M-10-5V-30Q-9-46 0-49Q9-46 10-30V-5M0-5V-54q8-3 0-9M-19-30H19l15 4v18L19-10M26-28v19",
  }
  :notice     => Cutout {
    paper: "M-15-40H15V0H-15Z",
    holes: "M-11-21l8-5q3-9 8-6l5 2-4 2q0 9-9 8Z",
    slits: "M-9-13H9M-9-7H4",
  }
  // It reads 大吉, which wishes great good luck.
  :couplet    => Cutout {
    paper: "M-14-84H14V0H-14Z",
    slits: "M-8-60H8M0-68Q0-54-8-48M0-59Q3-51 8-48M-8-34H8M0-40v12M-5-28H5M-5-23H5v8H-5z",
  }
  :brush      => Cutout { paper: "M-2-28H2V4H-2ZM0-48Q10-32 0-27Q-9-32 0-48Z" }
  :cottage    => Cutout {
    paper: "M-58-66Q-40-62-32-84H32Q40-62 58-66Q52-54 42-54V0H-42V-54Q-52-54-58-66Z",
    holes: "M-30-42h22V0h-22zM6-42h26v22H6z",
    slits: "M-42-55H42M-24-78l-5 17M-12-78l-2 17M0-78v17M12-78l2 17M24-78l5 17",
    strips: "M15-42v22M23-42v22M6-31h26",
  }
  :tree       => Cutout {
    paper: "M-9 0Q0-30-6-56L-30-84-1-66 4-116 7-70 34-92 7-56Q4-26 11 0Z{dot(-30, -74, 4)}{dot(28, -76, 4)}{dot(-13, -98, 4)}",
    strips: "M-20-76l-2-18M-28-83l-12-2M4-92l-16-13M5-86l14-18M28-87l14 2",
  }
  :hills      => Cutout {
    paper: "M-62 0Q-44-70-28-62Q-20-58-14-40Q-2-104 14-92Q26-80 32-36Q48-58 62 0Z",
    slits: "M-14-40Q-8-20-6-6M32-36q2 18-3 30M2-68q7-9 14 0M0-56q9-9 18 0M-38-38q6-8 12 0",
  }
  :bed        => Cutout {
    paper: "M-52-70h6v34H46V-54h6V0h-6V-29H-46V0h-6ZM-43-38q0-16 22-10v10ZM-18-38V-52Q20-60 43-48v10Z",
    slits: "M-12-45l6-5 6 6 6-7 6 7 6-7 6 7 6-6 6 6",
  }
  :box        => Cutout {
    paper: "M-20-18H20V0H-20ZM-20-18l-11-7 2-3 12 10ZM17-18l12-10 2 3-11 7Z",
    holes: "{dot(-9, -9, 2)}{dot(0, -9, 2)}{dot(9, -9, 2)}",
  }
  :door       => Cutout {
    paper: "M-38-116q10 4 14-6H24q4 10 14 6q-3 10-12 10V0H-26V-106q-9 0-12-10Z",
    slits: "M-20-3V-100H20V-3M0-100V-3M-26-107H26{dot(-7, -52, 3.5)}{dot(7, -52, 3.5)}",
  }
  :television => Cutout {
    paper: "M-28-42H28V0H-28Z",
    holes: "M-23-37H15V-5H-23Z{dot(21, -32, 2)}{dot(21, -23, 2)}",
    strips: "M-12-56L0-42l14-17M-9-14V-29l11-3v15{dot(-11, -14, 2)}{dot(0, -17, 2)}",
  }
  :bus        => Cutout {
    paper: "M-120-56H120V-14H-120ZM-120-104q0-12 12-12H100q16 0 18 12ZM-120-105h7v50h-7ZM-62-105h5v50h-5ZM4-105h5v50H4ZM40-105h5v50h-5ZM113-105h5l2 50h-5Z{dot(-72, -15, 15)}{dot(76, -15, 15)}",
    holes: "{dot(-72, -15, 6)}{dot(76, -15, 6)}{dot(113, -32, 4)}M11-52h12v34H11zM26-52h12v34H26z",
    slits: "M-116-48H4M46-48h70M-91-15a19 19 0 0 1 38 0M57-15a19 19 0 0 1 38 0{dot(-24, -36, 5)}M-19-36q0 14-9 14",
  }
  :table      => Cutout { paper: "M-44-40H44v6H38V0H33V-27H-33V0h-5V-34h-6Z", slits: "M-30-32h18M-7-32H7M12-32h18" }
  :bowl       => Cutout { paper: "M-13-13H13Q12-4 5-2V0H-5V-2Q-12-4-13-13Z", slits: "M-9-9H9", strips: "M-15-15l31-3" }
  :steamers   => Cutout {
    paper: "M-21-12H21V0H-21ZM-21-26H21v12H-21ZM-21-40H21v12H-21Z",
    slits: "M-16-6H6M11-9v6M15-9v6M-6-20H16M-11-23v6M-15-23v6M-16-34H6M11-37v6M15-37v6",
  }
  :steam      => Cutout { strips: "M-9 0q-6-6 0-11t0-11M0-2q-6-7 0-13t0-13M9 0q-6-6 0-11t0-11" }
  :shop_sign  => Cutout {
    paper: "M-22-52H22V0L11-7 0 0-11-7-22 0Z",
    holes: "M-17-24Q-12-42 0-42T17-24Q0-14-17-24Z",
    strips: "M-8-38l3 7M0-41v9M8-38l-3 7M-16-52V-140M16-52V-140",
  }
  :scooter    => Cutout {
    paper: "M-48-16Q-48-38-28-38H-8Q-10-20 4-20H14Q26-26 22-58h6Q34-40 34-30Q48-30 50-16H24L18-12H-16ZM-42-47H-8v7H-42Z{dot(-32, -11, 11)}{dot(37, -11, 11)}{dot(31, -56, 5)}",
    holes: "{dot(-32, -11, 4)}{dot(37, -11, 4)}",
    slits: "M-40-27h22M-36-32h18",
    strips: "M25-57l-3-8H11",
  }
  :parcels    => Cutout {
    paper: "M-20-24H20V0H-20ZM-13-45H19v19H-13ZM-15-62H9v15H-15Z",
    slits: "M0-23V-1M-19-12H19M3-44v17M-12-35H18M-3-61v13",
  }
  :bench      => Cutout { paper: "M-46-26H46v6H-46ZM-44-52H44v7H-44ZM-44-41H44v7H-44ZM-38-52h5V0h-5ZM33-52h5V0h-5Z" }
  :suitcase   => Cutout { paper: "M-20-30H20V0H-20Z", slits: "M-12-29V-1M12-29V-1M-4-19h8v6h-8z", strips: "M-7-30v-6H7v6" }
  :clock      => Cutout { paper: dot(0, -16, 16), holes: dot(0, -16, 12.5), strips: "M0-26v10H-7M0-32V-140" }
  :train      => Cutout {
    paper: "M-110-62H10Q50-60 82-22Q86-9 66-9H-110Z{dot(-80, -7, 7)}{dot(-60, -7, 7)}{dot(20, -7, 7)}{dot(40, -7, 7)}",
    holes: "M-96-52h20v16h-20zM-68-52h20v16h-20zM-40-52h20v16h-20zM14-52Q36-50 52-36H14z",
    slits: "M-110-26H72M-10-14V-52H5v38M-110-10H70",
  }
  :ticket     => Cutout { paper: "M-16-18H16v6a3 3 0 0 0 0 6V0H-16V-6a3 3 0 0 0 0-6Z", slits: "M-8-9H8l-4-4M8-9l-4 4" }
  :coin       => Cutout { paper: dot(0, -9, 9), holes: "M-3-12h6v6h-6z" }
  :lantern    => Cutout {
    paper: "M-7-42H7v4C22-34 22-16 7-13v4H-7v-4C-22-16-22-34-7-38Z",
    slits: "M0-36v21M-5-36q-10 10 0 21M5-36q10 10 0 21",
    strips: "M0-42V-54M0-9V2M-3-9l-1 9M3-9l1 9",
  }
  :cord       => Cutout { strips: "M0 0V-100" }
  :perch      => Cutout { strips: "M-55 0H55" }
  :firework   => Cutout { paper: List.filled_by(12, ray => moved(spark, angle: 30.0 * F64(ray))).join(" ") }
  :moon       => Cutout { paper: "M4-28A14 14 0 1 0 13-6A13 13 0 0 1 4-28Z" }
  :cloud      => Cutout {
    paper: "M-34 0Q-22-3-22-9C-22-19-12-20-9-17C-6-30 12-28 13-16C28-20 30 0 16 0Z",
    slits: "M-13-9q3 6 11 4q10-4 6-11q-5-4-7 2M13-10q7-2 6 4",
  }
  :lightning  => Cutout { paper: "M-2-40H12L3-25H13L-10 0-3-18H-12Z" }
  :heart      => Cutout { paper: "M0 0C-24-14-10-32 0-20C10-32 24-14 0 0Z", slits: "M-9-16q1-5 5-3" }
  :snore      => Cutout { strips: "M-8-6h6l-6 6h6M3-20h9l-9 10h9" }
  :question   => Cutout { paper: dot(0, 0, 2), strips: "M-6-18q1-7 7-6q9 3 2 10q-3 2-3 8" }
}

const spark = "M 0,-5 Q 5,-18 0,-20 Q -5,-18 0,-5 Z {dot(0, -25, 1.7)}"
