// Whether the inverter can carry everything that's on at once. Nothing here is told how much
// energy is left, so a full battery can't hide an overload.
import ./appliance { Appliance }
import ./equipment { Inverter }
import ./schedule { Hour, Schedule }

// Her choice of how to check every hour for an overload, by "Start every motor together". A restart
// after a blackout has its own check in restart.stet, which always starts them together.
pub type MotorStarts = one_at_a_time | together

// The worst moments of an hour, in watts. Appliances that share an hour may all run at once.
pub data Draw { running: Int, starting: Int }

pub type Limit = running | surge

// Whether it's the draw of all these running, and then with every surge on top, or just the
// largest.
spec fn is_draw_of(draw: Draw, running: [Appliance], starts: MotorStarts) -> Bool {
  surge = draw.starting - draw.running
  draw.running == running.sum(it => it.watts) and match starts {
    :together => surge == running.sum(it => it.surge())
    :one_at_a_time => running.all(it => it.surge() <= surge)
      and (surge == 0 or running.any(it => it.surge() == surge))
  }
}

pub fn draw_at(appliances: [Appliance], hour: Hour, starts: MotorStarts) -> Draw {
  claim is_draw_of(result, appliances.filter(it => it.runs_at(hour)), starts)

  running = appliances.sum(it => it.watts_at(hour))
  surge = match starts {
    :one_at_a_time => appliances.map(it => it.surge_at(hour)).max() else 0
    :together => appliances.sum(it => it.surge_at(hour))
  }

  Draw { running, starting: running + surge }
}

// Whether the inverter can run all that's on in this hour, and start its motors meanwhile.
pub spec fn can_carry(
  appliances: [Appliance],
  hour: Hour,
  inverter: Inverter,
  starts: MotorStarts,
) -> Bool {
  running = appliances.sum(it => it.watts_at(hour))
  room = inverter.surge_limit - running
  can_start = match starts {
    :one_at_a_time => room >= 0 and appliances.all(it => it.surge_at(hour) <= room)
    :together => appliances.sum(it => it.surge_at(hour)) <= room
  }

  running <= inverter.running_limit and can_start
}

// Which of the inverter's limits is broken in this hour, if either is.
pub fn broken_limit(
  appliances: [Appliance],
  hour: Hour,
  inverter: Inverter,
  starts: MotorStarts,
) -> Limit? {
  spec running = appliances.sum(it => it.watts_at(hour))
  claim (result is none) == can_carry(appliances, hour, inverter, starts)
  claim (result is some(:running)) == (running > inverter.running_limit)

  draw = draw_at(appliances, hour, starts)
  if draw.running > inverter.running_limit { return :running }
  if draw.starting > inverter.surge_limit { return :surge }
  none
}

// The harm to rule out is a pump that trips the inverter, by starting while something else runs,
// in an hour that was called safe. This goes by the figures as they were entered.
pub proof fn no_pair_trips_unflagged(
  appliances: [Appliance],
  hour: Hour,
  inverter: Inverter,
  starts: MotorStarts,
  first: Size,
  second: Size,
) {
  require first < appliances.size and second < appliances.size and first != second
  require broken_limit(appliances, hour, inverter, starts) is none

  spec motor = appliances[first]
  spec other = appliances[second]

  require motor.status != :off and motor.schedule.is_on[hour]
  require other.status != :off and other.schedule.is_on[hour]

  claim motor.watts + other.watts <= inverter.running_limit
  claim (motor.starting_watts else 0) + other.watts <= inverter.surge_limit
}

pub fn overloaded_hours(
  appliances: [Appliance],
  inverter: Inverter,
  starts: MotorStarts,
) -> Schedule {
  claim every hour in 0..24 {
    result.has(hour) == (broken_limit(appliances, hour, inverter, starts) is not none)
  }

  Schedule.of(hour => broken_limit(appliances, hour, inverter, starts) is not none)
}

// A combination of appliances that's too much, and all the hours in which it's on.
pub data Overload { hours: Schedule, limit: Limit, draw: Draw, appliances: List<Appliance> }

spec fn names_what_is_on(overload: Overload, appliances: [Appliance]) -> Bool {
  every hour in 0..24 {
    if overload.hours.has(hour) {
      overload.appliances == appliances.filter(it => it.runs_at(hour))
    }
  }
}

spec fn is_too_much(overload: Overload, inverter: Inverter, starts: MotorStarts) -> Bool {
  draw = overload.draw
  is_draw_of(draw, overload.appliances, starts) and match overload.limit {
    :running => draw.running > inverter.running_limit
    :surge => draw.running <= inverter.running_limit and draw.starting > inverter.surge_limit
  }
}

pub fn overloads(
  appliances: [Appliance],
  inverter: Inverter,
  starts: MotorStarts,
) -> List<Overload> {
  claim every hour in 0..24 {
    result.any(it => it.hours.has(hour))
      == (broken_limit(appliances, hour, inverter, starts) is not none)
  }

  // No combination is listed twice, or with no hours.
  claim every later in 0..result.size {
    every earlier in 0..later { result[earlier].appliances != result[later].appliances }
  }

  claim every overload in result {
    any hour in 0..24 { overload.hours.has(hour) }
  }

  // Its appliances are just those that are on in each of its hours.
  claim every overload in result { names_what_is_on(overload, appliances) }

  // Its watts are theirs, and they pass the limit that it names.
  claim every overload in result { is_too_much(overload, inverter, starts) }

  var found = List<Overload>()
  for hour in 0..24 {
    invariant every overload in found { names_what_is_on(overload, appliances) }
    invariant every overload in found { is_too_much(overload, inverter, starts) }

    limit = broken_limit(appliances, hour, inverter, starts) else continue
    running = appliances.filter(it => it.runs_at(hour))
    position = found.find_where(it => it.appliances == running) else found.size
    if position == found.size {
      draw = draw_at(appliances, hour, starts)
      found.push(Overload { hours: Schedule {}, limit, draw, appliances: running })
    }

    found[position].hours.is_on[hour] = true
  }

  found
}

// The moment at which a limit is passed.
pub type Cause = all_running | all_starting | one_starting(Appliance)

// What's said of an overload: why it happens, the watts drawn, and how many of them are too many.
pub data Excess { cause: Cause, watts: Int, over: Int }

pub fn Overload.excess(self, inverter: Inverter, starts: MotorStarts) -> Excess {
  spec limit = if @limit == :running { inverter.running_limit } else { inverter.surge_limit }
  spec running = @appliances.sum(it => it.watts)
  claim result.over == result.watts - limit

  // For what `overloads` lists, she can check the watts by adding up the labels of those named.
  claim if is_too_much(self, inverter, starts) {
    result.over > 0 and match result.cause {
      :all_running => result.watts == running
      :all_starting => starts == :together
        and result.watts == @appliances.sum(it => max(it.watts, it.starting_watts else 0))
      :one_starting(motor) => @appliances.has(motor)
        and result.watts == running - motor.watts + (motor.starting_watts else 0)
    }
  }

  match @limit {
    :running => Excess {
      cause: :all_running,
      watts: @draw.running,
      over: @draw.running - inverter.running_limit,
    }
    :surge => Excess {
      cause: what_starts(@appliances, starts),
      watts: @draw.starting,
      over: @draw.starting - inverter.surge_limit,
    }
  }
}

fn what_starts(running: [Appliance], starts: MotorStarts) -> Cause {
  motors = running.filter(it => it.surge() > 0)
  largest = motors.max_by(it => it.surge()) else return :all_running
  if starts == :together and motors.size > 1 { :all_starting } else { :one_starting(largest) }
}
