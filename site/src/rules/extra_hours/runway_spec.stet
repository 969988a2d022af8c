// What a runway's answers mean, and why working back from the end gives them.
part of runway

pub spec fn topped_up(battery: Battery, top_up: Int, stored: Int) -> Int {
  min(battery.capacity, stored + top_up)
}

// The battery takes what's over until it's full, and makes up what's short down to its reserve.
pub spec fn left_after(battery: Battery, gain: Int, stored: Int) -> Int {
  if gain >= 0 { return min(battery.capacity, stored + gain) }
  stored - min(-gain, max(0, stored - battery.reserve))
}

pub spec fn left_after_all(battery: Battery, tolls: [Toll]) -> Int {
  claim 0 <= result <= battery.capacity

  last = tolls.last() else return battery.stored
  stored = left_after_all(battery, tolls[..tolls.size - 1])
  left_after(battery, last.gain, topped_up(battery, last.top_up, stored))
}

pub spec fn passes(battery: Battery, floor: Int, toll: Toll, stored: Int) -> Bool {
  filled = topped_up(battery, toll.top_up, stored)
  max(0, filled - battery.reserve) >= toll.headroom
    and left_after(battery, toll.gain, filled) >= floor
}

// From this hour to the last, each begins with its headroom and ends at or above the floor.
pub spec fn gets_through(battery: Battery, floor: Int, tolls: [Toll], from: Int) -> Bool {
  require from >= 0

  every elapsed in from..tolls.size {
    passes(battery, floor, tolls[elapsed], left_after_all(battery, tolls[..elapsed]))
  }
}

spec fn least_to_end_with(battery: Battery, toll: Toll, wanted: Int) -> Int {
  if wanted > battery.capacity { return wanted }
  max(if toll.headroom == 0 { 0 } else { battery.reserve + toll.headroom }, wanted - toll.gain)
}

// No top-up can make up for needing more than the battery holds.
spec fn before_top_up(battery: Battery, toll: Toll, least: Int) -> Int {
  if least > battery.capacity { least } else { max(0, least - toll.top_up) }
}

pub spec fn least_for(battery: Battery, floor: Int, tolls: [Toll]) -> Int {
  claim result >= 0

  first = tolls.first() else return 0
  wanted = max(floor, least_for(battery, floor, tolls[1..]))
  before_top_up(battery, first, least_to_end_with(battery, first, wanted))
}

pub spec fn least_after_first_top_up(battery: Battery, floor: Int, tolls: [Toll]) -> Int {
  first = tolls.first() else return 0
  least_to_end_with(battery, first, max(floor, least_for(battery, floor, tolls[1..])))
}

pub proof fn least_is_just_enough(battery: Battery, floor: Int, tolls: [Toll], from: Int) {
  require 0 <= from <= tolls.size
  decreases tolls.size - from

  spec stored = left_after_all(battery, tolls[..from])
  claim gets_through(battery, floor, tolls, from)
    == (stored >= least_for(battery, floor, tolls[from..]))

  if from < tolls.size { least_is_just_enough(battery, floor, tolls, from + 1) }
}
