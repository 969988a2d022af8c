// Whether the battery would get through the rest of the outage, if one of its hours took more. A
// week of 100 appliances asks that 16,800 times, which is too many to work out a forecast for each.
import ../battery { Battery }

part runway_spec

// What an hour does to the battery. Its `top_up` comes first, and `gain` is its sun less its
// demand. `headroom` is what it needs above the reserve once it's topped up, so as neither to go
// short nor to be a close call.
pub data Toll { top_up: Size = 0, gain: Int, headroom: Int }
  where headroom >= 0 and headroom >= -gain

// What the battery holds at the end of an hour that it began with `stored`.
fn stored_after(battery: Battery, toll: Toll, stored: Int) -> Int {
  proved require 0 <= stored <= battery.capacity
  claim result == left_after(battery, toll.gain, topped_up(battery, toll.top_up, stored))

  filled = min(stored + toll.top_up, battery.capacity)
  (filled + toll.gain).clamp(min(filled, battery.reserve), battery.capacity)
}

// The least that's enough to get through an hour and end it with `wanted`. If no charge is enough,
// that's more than the capacity.
fn least_before(battery: Battery, toll: Toll, wanted: Int) -> Int {
  claim result == before_top_up(battery, toll, least_to_end_with(battery, toll, wanted))

  least = least_after_top_up(battery, toll, wanted)
  if least > battery.capacity { least } else { max(0, least - toll.top_up) }
}

// The same, for just after the hour's top-up.
fn least_after_top_up(battery: Battery, toll: Toll, wanted: Int) -> Int {
  claim result == least_to_end_with(battery, toll, wanted)

  if wanted > battery.capacity { return wanted }
  to_get_through = if toll.headroom == 0 { 0 } else { battery.reserve + toll.headroom }
  max(to_get_through, wanted - toll.gain)
}

// Each hour has to end with at least `floor`. The last two lists are for the moments between hours,
// before any top-up. They're worked out only as far as they're needed, and a change to an hour cuts
// each back to the part that it leaves true.
pub type Runway {
  pub readonly battery: Battery,
  pub readonly floor: Int,
  pub readonly tolls: List<Toll>,
  // What the battery holds, by the number of hours that have passed.
  stored: List<Int>,
  // The least that gets it through, by the number of hours that are left.
  least: List<Int>,
}
  claim 1 <= @stored.size <= @tolls.size + 1 and 1 <= @least.size <= @tolls.size + 1
  claim every passed, stored in @stored { stored == left_after_all(@battery, @tolls[..passed]) }
  claim every left, least in @least {
    least == least_for(@battery, @floor, @tolls[@tolls.size - left..])
  }

pub fn Runway.new(battery: Battery, floor: Int, take tolls: List<Toll>) -> Runway {
  Runway { battery, floor, tolls, stored: [battery.stored], least: [0] }
}

// What the battery holds as this hour begins.
fn Runway.stored_at(edit self, elapsed: Size) -> Int {
  proved require elapsed <= @tolls.size
  claim result == left_after_all(@battery, @tolls[..elapsed]) and @stored.size > elapsed
  claim @battery == old @battery and @floor == old @floor and @tolls == old @tolls

  while @stored.size <= elapsed {
    passed = @stored.size - 1
    @stored.push(stored_after(@battery, @tolls[passed], @stored[passed]))
  }

  @stored[elapsed]
}

// The least that the battery could hold as this hour begins, and still get through to the end.
fn Runway.least_at(edit self, elapsed: Size) -> Int {
  proved require elapsed <= @tolls.size
  claim result == least_for(@battery, @floor, @tolls[elapsed..])
  claim @battery == old @battery and @floor == old @floor and @tolls == old @tolls

  while @least.size <= @tolls.size - elapsed {
    wanted = max(@floor, @least[@least.size - 1])
    @least.push(least_before(@battery, @tolls[@tolls.size - @least.size], wanted))
  }

  @least[@tolls.size - elapsed]
}

// The same, for just after this hour's top-up, if it has one.
pub fn Runway.least_once_topped_up(edit self, elapsed: Size) -> Int {
  proved require elapsed < @tolls.size
  claim result == least_after_first_top_up(@battery, @floor, @tolls[elapsed..])
  claim @battery == old @battery and @floor == old @floor and @tolls == old @tolls

  wanted = max(@floor, @least_at(elapsed + 1))
  least_after_top_up(@battery, @tolls[elapsed], wanted)
}

// Gives an hour a new toll if the battery then gets through from there, and returns whether it did.
pub fn Runway.try_toll(edit self, elapsed: Size, toll: Toll) -> Bool {
  proved require elapsed < @tolls.size
  spec trial = (old @tolls).with_item_at(elapsed, toll)
  claim result == gets_through(@battery, @floor, trial, elapsed)
  claim @tolls == if result { trial } else { old @tolls }
  claim @battery == old @battery and @floor == old @floor

  // It spoils nothing that an earlier answer promised.
  claim every from in 0..@tolls.size {
    if gets_through(@battery, @floor, old @tolls, from) {
      gets_through(@battery, @floor, @tolls, from)
    }
  }

  proof least_is_just_enough(@battery, @floor, trial, elapsed)
  wanted = max(@floor, @least_at(elapsed + 1))
  if @stored_at(elapsed) < least_before(@battery, toll, wanted) { return false }

  @tolls[elapsed] = toll
  @stored.truncate(elapsed + 1)
  @least.truncate(@tolls.size - elapsed)
  true
}
