import random

const idle = Toll { gain: 0, headroom: 0 }

fn using(energy: Size) -> Toll { Toll { gain: -energy, headroom: energy } }

fn charging(energy: Size, headroom: Size = 0) -> Toll { Toll { gain: energy, headroom } }

test "an hour may take the battery down to the floor, and no lower" {
  var runway = Runway(Battery(100, 10, 100), 20, [idle, using(30), idle])
  expect not runway.try_toll(2, using(51))
  expect runway.try_toll(2, using(50))
  expect not runway.try_toll(0, using(1))
  expect runway.tolls == [idle, using(30), using(50)]
}

test "sun that a full battery spills is no help later" {
  var runway = Runway(Battery(100, 10, 100), 0, [charging(500), using(91)])
  expect runway.least_at(0) > 100
  expect runway.try_toll(1, using(90))
  expect runway.least_at(0) == 0 and runway.least_at(1) == 100
}

test "going short earlier doesn't count, but a burst in a sunny hour does" {
  var runway = Runway(Battery(100, 10, 20), 0, [using(50), charging(40), charging(40)])
  expect not runway.try_toll(1, charging(30, headroom: 1))
  expect runway.try_toll(2, charging(30, headroom: 40))
}

test "a top-up counts only as far as the battery has room" {
  var runway = Runway(Battery(100, 10, 100), 0, [idle, Toll { ..using(40), top_up: 30 }])
  expect (runway.least_at(1), runway.least_once_topped_up(1)) == (20, 50)
  expect not runway.try_toll(1, Toll { ..using(91), top_up: 30 })
  expect runway.try_toll(1, Toll { ..using(90), top_up: 30 })
}

test "it agrees with following a battery through, whatever order the hours are tried in" (
  seed: u8,
) {
  var rng = random.new(seed)
  top_ups = each([0; 6], [5, 0, 0, 40, 0, 200])
  (battery, floor) = (Battery(100, rng.below(30), rng.below(101)), rng.below(40))
  var tolls = List.filled_by(6, elapsed => Toll { ..draw_toll(edit rng), top_up: top_ups[elapsed] })
  var runway = Runway(battery, floor, tolls)
  for _ in 0..30 {
    elapsed = rng.below(6)
    var trial = copy tolls
    trial[elapsed] = Toll { ..draw_toll(edit rng), top_up: top_ups[elapsed] }
    fits = follows_through(battery, floor, trial, elapsed)
    expect runway.try_toll(elapsed, trial[elapsed]) == fits
    if fits { tolls = trial }
  }
}

fn draw_toll(edit rng: random.Rng) -> Toll {
  if rng.below(2) == 0 { using(rng.below(30)) } else { charging(rng.below(60), rng.below(9)) }
}

fn follows_through(start: Battery, floor: Int, tolls: [Toll], from: Int) -> Bool {
  var battery = copy start
  for elapsed, toll in tolls {
    _ = battery.charge(toll.top_up)
    has_headroom = battery.usable() >= toll.headroom
    _ = battery.charge(max(0, toll.gain))
    _ = battery.supply(max(0, -toll.gain))
    if elapsed >= from and not (has_headroom and battery.stored >= floor) { return false }
  }

  true
}
