// Follows the battery through the outage, an hour at a time.
import ./appliance { Appliance }
import ./battery { Battery }
import ./equipment { Inverter }
import ./plan { Supply }
import ./schedule { Hour }
import ./top_up { TopUp }

type Energy = Int where it >= 0

// Where one hour's watt-hours came from and went, and what the battery holds at the end of it.
// `spilled` is sun that a full battery had no room for, and `unmet` is demand that went without.
// `topped_up` is what the battery took of a top-up, and `charged` is what it took of the sun.
pub data Flow {
  topped_up: Energy,
  solar: Int,
  demand: Int,
  charged: Energy,
  supplied: Energy,
  spilled: Energy,
  unmet: Energy,
  stored: Int,
}

// How many whole minutes of the hour pass before the battery gives out.
pub fn Flow.powered_minutes(self) -> Int {
  if @unmet == 0 { 60 } else { @supplied * 60 / (@supplied + @unmet) }
}

pub data Forecast { start: Battery, hours: List<Flow> }

// What an hour has to ask for: the appliances' energy with its losses, rounded up, and the standby.
pub spec fn needed_at(appliances: [Appliance], hour: Hour, inverter: Inverter) -> Int {
  used = appliances.sum(it => it.energy_at(hour))
  (used * (100 + inverter.loss_percent) + 99) / 100 + inverter.standby
}

// What the appliances and the inverter need in this hour of the day.
fn demand_at(appliances: [Appliance], hour: Hour, inverter: Inverter) -> Int {
  claim result == needed_at(appliances, hour, inverter)

  load = appliances.sum(it => it.energy_at(hour))
  load + inverter.overhead(load)
}

// A top-up comes before all else. Then the sun serves the house first, and the battery takes what's
// over, or makes up what's short.
fn pass_hour(edit battery: Battery, top_up: Size, solar: Int, demand: Int) -> Flow {
  topped_up = battery.charge(top_up)
  (over, short) = (max(0, solar - demand), max(0, demand - solar))
  charged = battery.charge(over)
  supplied = battery.supply(short)
  Flow {
    topped_up,
    solar,
    demand,
    charged,
    supplied,
    spilled: over - charged,
    unmet: short - supplied,
    stored: battery.stored,
  }
}

pub fn Forecast.new(supply: Supply, appliances: [Appliance]) -> Forecast {
  spec capacity = supply.equipment.capacity
  spec reserve_percent = supply.equipment.reserve_percent
  claim result.start == supply.equipment.battery()
  claim result.hours.size == supply.outage.days * 24

  // Each hour is given its own sun, and is asked for at least what its appliances use.
  claim every elapsed, flow in result.hours {
    flow.solar == supply.outage.solar_at(elapsed, supply.equipment.panels)
      and flow.demand >= appliances.sum(it => it.energy_at(supply.outage.hour_at(elapsed)))
  }

  // Its demand is just that, with the inverter's standby and losses on top.
  claim every elapsed, flow in result.hours {
    flow.demand == needed_at(appliances, supply.outage.hour_at(elapsed), supply.equipment.inverter)
  }

  // Each time that its hour begins, the battery takes all of the top-up that it has room for.
  claim every elapsed, flow in result.hours {
    flow.topped_up == min(supply.top_up_at(elapsed), capacity - result.stored_before(elapsed))
  }

  // The battery never holds more than its capacity, or supplies energy from below its reserve.
  claim every elapsed in 0..result.hours.size {
    0 <= result.stored_once_topped_up(elapsed) <= capacity
  }

  claim every flow in result.hours { 0 <= flow.stored <= capacity }
  claim every flow in result.hours {
    flow.supplied == 0 or flow.stored * 100 >= capacity * reserve_percent
  }

  // The house never goes without while the battery has energy to spare.
  claim every flow in result.hours { flow.unmet == 0 or flow.stored <= result.start.reserve }

  // Sun is spilled only once the battery is full.
  claim every flow in result.hours { flow.spilled == 0 or flow.stored == capacity }

  // The sun serves the house first. So an hour that stores or spills any of it neither draws on the
  // battery nor goes short.
  claim every flow in result.hours {
    flow.charged + flow.spilled == 0 or flow.supplied + flow.unmet == 0
  }

  // No energy appears or vanishes, within an hour or between one and the next.
  claim every flow in result.hours {
    flow.solar + flow.supplied == (flow.demand - flow.unmet) + flow.charged + flow.spilled
  }

  claim every elapsed, flow in result.hours {
    flow.stored == result.stored_before(elapsed) + flow.topped_up + flow.charged - flow.supplied
  }

  (equipment, outage) = (supply.equipment, supply.outage)
  demands = List.filled_by(24, hour => demand_at(appliances, hour, equipment.inverter))
  start = equipment.battery()
  var battery = copy start, hours = List<Flow>()
  for elapsed in 0..outage.hour_count() {
    (top_up, solar) = (supply.top_up_at(elapsed), outage.solar_at(elapsed, equipment.panels))
    hours.push(pass_hour(edit battery, top_up, solar, demands[outage.hour_at(elapsed)]))
  }

  Forecast { start, hours }
}

// What the battery holds once this many hours have passed, before any top-up that's then due.
pub fn Forecast.stored_before(self, elapsed: Size) -> Int {
  if elapsed == 0 { @start.stored } else { @hours[elapsed - 1].stored }
}

// What that hour's sun and use begin from.
pub fn Forecast.stored_once_topped_up(self, elapsed: Size) -> Int {
  @stored_before(elapsed) + @hours[elapsed].topped_up
}

spec fn covers(flow: Flow, minutes: Int) -> Bool {
  (flow.supplied + flow.unmet) * minutes <= flow.supplied * 60
}

// How many whole minutes pass before the power first runs out, or none if it never does.
pub fn Forecast.runs_out_after(self) -> Int? {
  claim (result is none) == @hours.all(flow => flow.unmet == 0)
  claim if result is some(minutes) {
    0 <= minutes < @hours.size * 60
      and @hours[minutes / 60].unmet > 0
      and @hours[..minutes / 60].all(flow => flow.unmet == 0)
  }

  // With that hour's draw spread evenly, the battery covers these minutes, and not one more.
  claim if result is some(minutes) {
    covers(@hours[minutes / 60], minutes % 60)
      and not covers(@hours[minutes / 60], minutes % 60 + 1)
  }

  elapsed = try @hours.find_where(flow => flow.unmet > 0)
  elapsed * 60 + @hours[elapsed].powered_minutes()
}

pub fn Forecast.shortfall(self) -> Int { @hours.sum(flow => flow.unmet) }

// The number of hours that are without power for some or all of the time.
pub fn Forecast.dark_hours(self) -> Int { @hours.count(flow => flow.unmet > 0) }

pub fn Forecast.lowest(self) -> Int {
  var lowest = @start.stored
  for flow in @hours { lowest = min(lowest, flow.stored) }

  lowest
}

// This rounds down, so only a battery that's really full reads 100%.
pub fn Forecast.percent(self, stored: Int) -> Int { stored * 100 / @start.capacity }

// The minutes until the power first runs out, or until the grid is back.
pub spec fn Forecast.lasts_for(self) -> Int { @runs_out_after() else (@hours.size * 60) }

// Using more energy never makes the power last longer, or leaves the house less short. If it leaves
// the house no shorter, then the power runs out at the very same minute.
pub proof fn using_more_never_helps(supply: Supply, fewer: [Appliance], more: [Appliance]) {
  require every hour in 0..24 {
    fewer.sum(it => it.energy_at(hour)) <= more.sum(it => it.energy_at(hour))
  }

  spec light = Forecast(supply, fewer)
  spec heavy = Forecast(supply, more)
  claim heavy.shortfall() >= light.shortfall()
  claim heavy.lasts_for() <= light.lasts_for()
  claim if heavy.shortfall() == light.shortfall() {
    heavy.runs_out_after() == light.runs_out_after()
  }

  spec inverter = supply.equipment.inverter
  spec hour_count = light.hours.size
  prove every hour in 0..24 {
    needed_at(fewer, hour, inverter) <= needed_at(more, hour, inverter)
  }

  prove every elapsed in 0..hour_count {
    light.hours[elapsed].demand <= heavy.hours[elapsed].demand
  }

  // The busier house's battery is never the fuller, so it goes at least as short in every hour.
  prove every elapsed in 0..=hour_count {
    heavy.stored_before(elapsed) <= light.stored_before(elapsed)
  }

  prove every elapsed in 0..hour_count { light.hours[elapsed].unmet <= heavy.hours[elapsed].unmet }
  prove if heavy.shortfall() == light.shortfall() {
    every elapsed in 0..hour_count { light.hours[elapsed].unmet == heavy.hours[elapsed].unmet }
  }

  // In the hour when the quieter house runs out, the busier one has no more to draw on.
  if light.runs_out_after() is some(minutes) {
    gives_out_no_later(light.hours[minutes / 60], heavy.hours[minutes / 60], minutes % 60 + 1)
  }
}

// Adding a top-up, or raising its amount, never makes the power run out sooner, or leaves the house
// shorter.
pub proof fn topping_up_never_hurts(supply: Supply, more: TopUp, appliances: [Appliance]) {
  require top_up.adds_or_raises(supply.top_up, more)

  spec before = Forecast(supply, appliances)
  spec after = Forecast(Supply { ..supply, top_up: more }, appliances)
  claim after.lasts_for() >= before.lasts_for()
  claim after.shortfall() <= before.shortfall()

  // The battery is never the emptier for it, so no hour goes shorter.
  spec hour_count = before.hours.size
  prove every elapsed in 0..=hour_count {
    before.stored_before(elapsed) <= after.stored_before(elapsed)
  }

  prove every elapsed in 0..hour_count { after.hours[elapsed].unmet <= before.hours[elapsed].unmet }
  if after.runs_out_after() is some(minutes) {
    gives_out_no_later(after.hours[minutes / 60], before.hours[minutes / 60], minutes % 60 + 1)
  }
}

proof fn gives_out_no_later(light: Flow, heavy: Flow, minutes: Int) {
  require heavy.unmet >= light.unmet and heavy.supplied <= light.supplied
  require 0 <= minutes <= 60 and not covers(light, minutes)

  claim every later in minutes..=60 { not covers(heavy, later) }
}
