import ./duoduo
import ./gaos
import ./opening { first_morning }
import ./shen
import ./xiaoman

const start = first_morning(:mynah)

test "the mynah changes hands when both sides are ready" {
  before = Courtyard { ..start, duoduo: :willing }
  expect shen.turn(before, :speak).next == :reunited
  expect duoduo.turn(before, :speak).next == :lonely
}

test "the Gaos' quarrel drowns out Duoduo's shout" {
  before = Courtyard { ..start, duoduo: :willing, gaos: :quarreling }
  expect shen.turn(before, :speak).next == :asking
  expect duoduo.turn(before, :speak).next == :willing
  expect duoduo.turn(before, :speak).neighbor == :gaos
}

test "the mynah only finds Teacher Shen at the old house if he was there before the cut" {
  setting_out = Courtyard { ..start, duoduo: :willing }
  expect shen.turn(setting_out, :home).next == :away
  expect duoduo.turn(setting_out, :home).next == :willing

  already_there = Courtyard { ..setting_out, shen: :away }
  expect shen.turn(already_there, :home).next == :reunited
  expect duoduo.turn(already_there, :home).next == :lonely
}

test "Xiaoman can't deliver orders that only arrive with the same cut" {
  expect gaos.turn(start, :give).next == :swamped
  expect xiaoman.turn(start, :give).next == :unpaid

  next_day = Courtyard { ..start, gaos: :swamped }
  expect gaos.turn(next_day, :give).next == :weary
  expect xiaoman.turn(next_day, :give).next == :paid
}

test "two people who are stuck at the station can rescue each other" {
  before = Courtyard { ..start, gaos: :apart, xiaoman: :stranded }
  expect gaos.turn(before, :give).next == :swamped
  expect xiaoman.turn(before, :give).next == :booked
}

test "Duoduo's window tells of the dumplings that ride her bus" {
  before = Courtyard { ..start, shen: :happy, duoduo: :riding, gaos: :swamped }
  expect gaos.turn(before, :wait).neighbor == :duoduo
  expect duoduo.turn(before, :wait).neighbor == :gaos
  expect duoduo.turn(before, :wait).outcome.contains("dumplings")
  expect duoduo.turn(before, :wait).next == :riding
}

test "Duoduo's window tells of the seat that she finds for Xiaoman" {
  before = Courtyard { ..start, shen: :happy, duoduo: :riding, xiaoman: :paid }
  expect xiaoman.turn(before, :speak).neighbor == :duoduo
  expect duoduo.turn(before, :speak).neighbor == :xiaoman
  expect duoduo.turn(before, :speak).outcome.contains("Xiaoman")
  expect duoduo.turn(before, :speak).next == :riding
}

test "the Gaos aren't blamed when Teacher Shen couldn't have answered Duoduo anyway" {
  busy = each(shen.Trouble.away, shen.Trouble.mobbed)
  before = Courtyard { ..start, shen: busy, duoduo: :willing, gaos: :quarreling }
  expect duoduo.turn(before, :speak).neighbor is none
  expect duoduo.turn(before, :speak).outcome == "Whoever lost him is in no position to answer."
}
