// A picture for each trouble. The pieces are listed from back to front.
import ../story/courtyard { Plight, plights_of }
import ../story/duoduo
import ../story/gaos
import ../story/household { Household }
import ../story/shen
import ../story/xiaoman
import ./pieces { Piece, person, prop }

pub fn scene(plight: Plight) -> List<Piece> {
  figures = match plight {
    :shen(trouble) => shen_scene(trouble)
    :duoduo(trouble) => duoduo_scene(trouble)
    :gaos(trouble) => gaos_scene(trouble)
    :xiaoman(trouble) => xiaoman_scene(trouble)
  }

  figures.flat_map(pieces => pieces)
}

table shen_scene(trouble: shen.Trouble) -> List<List<Piece>> {
  :proud    => [
    prop(:table, 55),
    prop(:cage, 50, up: 40, size: 1.2),
    prop(:moon, -105, up: 100),
    person(:shen, :sad, :folded, -45, size: 1.1, flip: true),
  ]
  :asking   => [
    prop(:door, -95),
    prop(:notice, 50, up: 75, red: true),
    prop(:notice, 92, up: 88),
    prop(:notice, 72, up: 25),
    prop(:notice, 115, up: 38),
    person(:shen, :startled, :pointing, -15, size: 1.1),
  ]
  :mobbed   => [
    prop(:perch, -140, up: 55),
    prop(:perch, -100, up: 85),
    prop(:perch, -150, up: 110),
    prop(:perch, 115, up: 100),
    prop(:table, 92),
    person(:shen, :startled, :raised, 0),
    prop(:pigeon, 0, up: 114),
    prop(:duck, -62),
    prop(:pigeon, -120),
    prop(:pigeon, -110, up: 55),
    prop(:pigeon, -68, up: 85),
    prop(:pigeon, -115, up: 110),
    prop(:pigeon, 70, up: 40, flip: true),
    prop(:pigeon, 115, up: 40, flip: true),
    prop(:pigeon, 92, size: 0.9, flip: true),
    prop(:pigeon, 85, up: 100, flip: true),
  ]
  :away     => [
    prop(:cottage, 80, size: 1.1),
    prop(:tree, -100, size: 1.1),
    prop(:cloud, 60, up: 112),
    person(:shen, :sad, :down, -25),
  ]
  :reunited => [
    prop(:table, 88),
    prop(:bowl, 88, up: 40),
    prop(:cage, -110),
    person(:shen, :calm, :pointing, -35, size: 1.1),
    prop(:mynah, 15, up: 85, flip: true),
    prop(:question, 52, up: 110, red: true),
  ]
  :happy    => [
    prop(:couplet, -125, up: 40, red: true), prop(:couplet, 125, up: 40, red: true),
    prop(:table, 55), prop(:bowl, 37, up: 40, red: true), prop(:bowl, 75, up: 40, red: true),
    prop(:steam, 37, up: 62), prop(:steam, 75, up: 62), prop(:brush, -13, up: 78),
    person(:shen, :glad, :pointing, -55), prop(:mynah, -58, up: 111, size: 0.85),
  ]
}

table duoduo_scene(trouble: duoduo.Trouble) -> List<List<Piece>> {
  :hiding   => [
    prop(:bed, 50, size: 1.6, flip: true),
    prop(:mynah, 45, up: 6, size: 0.95, flip: true),
    prop(:box, 45, red: true),
    prop(:moon, 20, up: 110),
    person(:duoduo, :startled, :folded, -85, size: 1.2),
  ]
  :attached => [
    prop(:cage, 72, size: 1.9),
    prop(:mynah, 74, up: 10, size: 1.2, red: true),
    prop(:heart, 5, up: 90, red: true),
    prop(:cloud, -105, up: 112),
    person(:duoduo, :cross, :offering, -45, size: 1.2),
  ]
  :willing  => [
    prop(:door, -105),
    prop(:door, 105),
    prop(:mynah, 25, up: 46),
    prop(:box, 25, up: 34),
    person(:duoduo, :calm, :offering, -28, size: 1.15),
    prop(:question, 10, up: 108, red: true),
  ]
  :lonely   => [
    prop(:table, 88),
    prop(:television, 88, up: 40),
    prop(:box, -108),
    prop(:clock, 15, up: 100),
    person(:duoduo, :sad, :down, -35, size: 1.1),
  ]
  :riding   => [
    person(:baba, :calm, :offering, 80, up: 25, size: 0.8),
    person(:duoduo, :asleep, :down, -30, up: 35, size: 0.9),
    prop(:bus, 0, size: 1.1),
    prop(:snore, -98, up: 80, red: true),
  ]
  :happy    => [
    prop(:cottage, -92, size: 0.85),
    prop(:cottage, 95, size: 0.7, flip: true),
    person(:duoduo, :glad, :raised, 0, up: 80, size: 0.8),
    person(:baba, :glad, :raised, 0, size: 0.88),
    prop(:firework, -70, up: 112, red: true),
    prop(:firework, 82, up: 105, size: 1.3, red: true),
  ]
}

table gaos_scene(trouble: gaos.Trouble) -> List<List<Piece>> {
  :empty      => [
    prop(:shop_sign, 0, up: 88),
    prop(:table, 0),
    prop(:bowl, 0, up: 40),
    person(:mr_gao, :sad, :down, -88),
    person(:mrs_gao, :sad, :folded, 88, flip: true),
  ]
  :quarreling => [
    prop(:steamers, 0),
    prop(:cloud, 0, up: 112, size: 1.2),
    prop(:lightning, 0, up: 70, red: true),
    prop(:bowl, -120, up: 100),
    prop(:bowl, 120, up: 112),
    person(:mr_gao, :cross, :pointing, -68),
    person(:mrs_gao, :cross, :pointing, 68, flip: true),
  ]
  :apart      => [
    prop(:steamers, -45),
    prop(:lightning, 0, up: 35, size: 2),
    prop(:suitcase, 120),
    prop(:clock, 122, up: 105),
    person(:mr_gao, :sad, :down, -102, flip: true),
    person(:mrs_gao, :sad, :down, 68),
  ]
  :swamped    => [
    prop(:steamers, -122),
    prop(:steamers, -119, up: 42),
    prop(:steamers, -124, up: 84),
    prop(:steamers, 122),
    prop(:steamers, 125, up: 42),
    prop(:steamers, 120, up: 84),
    prop(:steamers, 0),
    prop(:steamers, 2, up: 42),
    prop(:steam, 2, up: 90, size: 1.4),
    person(:mr_gao, :startled, :raised, -60),
    person(:mrs_gao, :startled, :raised, 61, flip: true),
  ]
  :weary      => [
    prop(:table, 0),
    prop(:coin, -20, up: 40, red: true),
    prop(:coin, 0, up: 40, red: true),
    prop(:coin, 20, up: 40, red: true),
    prop(:shop_sign, 0, up: 88),
    prop(:snore, -60, up: 100),
    prop(:snore, 58, up: 100),
    person(:mr_gao, :asleep, :down, -100),
    person(:mrs_gao, :asleep, :folded, 100, flip: true),
  ]
  :happy      => [
    prop(:cord, -122, up: 145),
    prop(:cord, 122, up: 145),
    prop(:lantern, -122, up: 95, red: true),
    prop(:lantern, 122, up: 95, red: true),
    prop(:table, 0),
    prop(:bowl, 0, up: 40, size: 1.3),
    prop(:steam, 0, up: 68),
    prop(:heart, 0, up: 104, size: 1.3, red: true),
    person(:mr_gao, :glad, :offering, -68),
    person(:mrs_gao, :glad, :offering, 68, flip: true),
  ]
}

table xiaoman_scene(trouble: xiaoman.Trouble) -> List<List<Piece>> {
  :unpaid   => [
    prop(:scooter, 55, size: 1.3, flip: true),
    prop(:parcels, 88, up: 62, size: 1.2),
    prop(:cloud, 0, up: 115),
    person(:xiaoman, :sad, :down, -70, size: 1.1),
  ]
  :broke    => [
    prop(:scooter, -90),
    prop(:table, 95),
    prop(:bowl, 95, up: 40),
    prop(:steam, 95, up: 62, size: 0.7),
    prop(:cloud, 12, up: 116),
    person(:xiaoman, :sad, :folded, 10),
  ]
  :stranded => [
    prop(:bench, 65, size: 1.3),
    prop(:clock, 65, up: 92, size: 1.3),
    prop(:suitcase, -108),
    person(:xiaoman, :sad, :down, -48, size: 1.05),
  ]
  :paid     => [
    prop(:hills, 92, size: 0.85),
    prop(:question, 62, up: 92),
    prop(:suitcase, -115),
    prop(:coin, -14, up: 68, red: true),
    prop(:coin, 0, up: 86, red: true),
    person(:xiaoman, :calm, :offering, -55, size: 1.1),
  ]
  :booked   => [
    prop(:train, -45, size: 0.95),
    prop(:clock, -60, up: 100),
    prop(:suitcase, 126, size: 0.9),
    prop(:ticket, 34, up: 84, size: 1.2, red: true),
    person(:xiaoman, :glad, :pointing, 80, size: 1.1, flip: true),
  ]
  :happy    => [
    prop(:hills, -115, size: 0.6),
    prop(:cottage, 110, size: 0.66),
    prop(:heart, -5, up: 108, red: true),
    prop(:lantern, -1, up: 20, size: 0.8, red: true),
    person(:xiaoman, :glad, :offering, -52),
    person(:ma, :glad, :pointing, 40, flip: true),
  ]
}

test "every ending has a picture of its own" {
  pictures = Household.all.flat_map(plights_of).map(scene)
  for i, picture in pictures { expect not pictures[..i].has(picture) }
}
