// A slow model of the rule under "Extra hours" in README.md, and houses with a little to spare.
import random
import ../appliance { Appliance, Status }
import ../outage { Outage, Season, Sky }
import ../plan { Plan, Supply }
import ../power { MotorStarts }
import ../samples { fridge, heater, kettle, lamp, one_day, pump }
import ../schedule { Schedule, between }
import ../top_up { TopUp }

// For each hour of the outage, the ranks of the appliances that have it as an extra hour.
pub fn slow_extra_hours(supply: Supply, appliances: [Appliance]) -> List<List<Int>> {
  count = supply.outage.days * 24
  var extras = List.filled(count, List<Int>())
  for rank, appliance in appliances {
    painted = List.filled_by(
      count,
      elapsed => appliance.schedule.is_on[(supply.outage.start + elapsed) % 24],
    )
    for wanted in reverse 0..count {
      if appliance.status != :off or not painted[wanted] { continue }
      var choices: List<Int> = [wanted]
      if is_overloaded(supply, on_in(supply, appliances, extras, wanted) + [appliance]) {
        choices = [wanted - 1, wanted + 1].filter(
          elapsed => 0 <= elapsed < count and not painted[elapsed] and not extras[elapsed].has(rank)
        )
      }

      for elapsed in choices {
        var trial = copy extras
        trial[elapsed].push(rank)
        if passes(supply, appliances, trial, elapsed) {
          extras = trial
          break
        }
      }
    }
  }

  extras
}

fn passes(supply: Supply, appliances: [Appliance], extras: [List<Int>], elapsed: Int) -> Bool {
  equipment = supply.equipment
  if is_overloaded(supply, on_in(supply, appliances, extras, elapsed)) { return false }
  least = equipment.capacity * (equipment.reserve_percent + supply.margin_percent)
  slow_outage(supply, appliances, extras)[elapsed..]
    .all(it => it.short == 0 and not it.is_close_call and it.stored * 100 >= least)
}

fn on_in(
  supply: Supply,
  appliances: [Appliance],
  extras: [List<Int>],
  elapsed: Int,
) -> List<Appliance> {
  hour = (supply.outage.start + elapsed) % 24
  appliances.filter(it => it.status != :off and it.schedule.is_on[hour])
    + extras[elapsed].map(rank => appliances[rank])
}

fn is_overloaded(supply: Supply, running: [Appliance]) -> Bool {
  watts = running.sum(it => it.watts)
  surges = running.map(it => max(it.watts, it.starting_watts else 0) - it.watts)
  surge = if supply.starts == :together { surges.sum() } else { surges.max() else 0 }
  inverter = supply.equipment.inverter
  watts > inverter.running_limit or watts + surge > inverter.surge_limit
}

pub data SlowHour { short: Int, is_close_call: Bool, is_overloaded: Bool, stored: Int }

fn after_any_top_up(supply: Supply, elapsed: Int, stored: Int) -> Int {
  top_up = supply.top_up else return stored
  if (supply.outage.start + elapsed) % 24 != top_up.hour { return stored }
  min(supply.equipment.capacity, stored + top_up.amount)
}

pub fn slow_outage(supply: Supply, appliances: [Appliance], extras: [List<Int>]) -> List<SlowHour> {
  start = supply.equipment.capacity * supply.equipment.charge_percent / 100
  slow_hours(supply, appliances, extras, 0, after_any_top_up(supply, 0, start))
}

// The rest of the outage, for a battery that holds `start` when `from` hours have passed, just
// after any top-up.
fn slow_hours(
  supply: Supply,
  appliances: [Appliance],
  extras: [List<Int>],
  from: Int,
  start: Int,
) -> List<SlowHour> {
  (equipment, inverter) = (supply.equipment, supply.equipment.inverter)
  reserve = (equipment.capacity * equipment.reserve_percent + 99) / 100
  var stored = start, hours = List<SlowHour>()
  for elapsed in from..extras.size {
    if elapsed > from { stored = after_any_top_up(supply, elapsed, stored) }
    running = on_in(supply, appliances, extras, elapsed)
    usable = max(0, stored - reserve)

    // At 10,000 W of panels, the sun's figure has nothing to round.
    exact_sun = equipment.panels * supply.outage.solar_at(elapsed, 10_000)
    is_close_call = (running.map(it => Int(it.minutes)) + [60]).any(minute => {
      used = running.sum(it => it.watts * min(minute, it.minutes))
      drawn = used * (100 + inverter.loss_percent) * 100 + inverter.standby * minute * 10_000
      drawn - exact_sun * minute > usable * 60 * 10_000
    })

    used = running.sum(it => (it.watts * it.minutes + 59) / 60)
    demand = (used * (100 + inverter.loss_percent) + 99) / 100 + inverter.standby
    wanted = demand - exact_sun / 10_000
    stored = min(equipment.capacity, stored - min(wanted, usable))
    hours.push(SlowHour {
      short: max(0, wanted - usable),
      is_close_call,
      is_overloaded: is_overloaded(supply, running),
      stored,
    })
  }

  hours
}

pub fn draw_house_with_spare(edit rng: random.Rng, has_top_up: Bool) -> Plan {
  var supply = one_day([999, 3000, 7777][rng.below(3)], panels: rng.below(4000))
  supply.equipment.charge_percent = [9 + rng.below(6), rng.below(101), 100][rng.below(3)]
  supply.equipment.reserve_percent = [0, 10, 10, rng.below(60)][rng.below(4)]
  supply.equipment.inverter.running_limit = [1600, 2000, 3500][rng.below(3)]
  supply.equipment.inverter.standby = rng.below(30)
  supply.equipment.inverter.loss_percent = rng.below(20)
  supply.starts = MotorStarts.all[rng.below(2)]
  supply.margin_percent = [0, 0, 10, rng.below(51)][rng.below(4)]
  supply.outage.start = rng.below(24)
  supply.outage.days = 1 + rng.below(2)
  supply.outage.season = Season.all[rng.below(3)]
  for edit sky in supply.outage.skies { sky = Sky.all[rng.below(4)] }

  var appliances: List<Appliance> = [fridge, pump, kettle, heater, lamp]
  rng.shuffle(edit appliances)
  for edit appliance in appliances {
    appliance.status = [Status.essential, :on, :off, :off][rng.below(4)]
    appliance.minutes = [1 + rng.below(10), 1 + rng.below(10), 1 + rng.below(60)][rng.below(3)]
    appliance.schedule = match rng.below(2) {
      0 => between(rng.below(24), rng.below(24))
      else => Schedule.of(_ => rng.below(3) == 0)
    }
  }

  if has_top_up { supply.top_up = draw_top_up(edit rng, supply.outage) }
  Plan { supply, appliances }
}

// It's from a little to more than the battery holds, and often in the outage's first hour.
fn draw_top_up(edit rng: random.Rng, outage: Outage) -> TopUp {
  amount = 100 + rng.below([100, 1000, 8000][rng.below(3)])
  elapsed = if rng.below(4) == 0 { 0 } else { rng.below(24) }
  TopUp { amount, hour: outage.hour_at(elapsed) }
}

// The lowest percent that's enough once `from` hours have passed, found by trying each in turn.
pub fn slow_gauge(supply: Supply, appliances: [Appliance], extras: [List<Int>], from: Int) -> Int? {
  for percent in supply.equipment.reserve_percent..=100 {
    start = supply.equipment.capacity * percent / 100
    hours = slow_hours(supply, appliances, extras, from, start)
    if hours.all(it => it.short == 0 and not it.is_close_call) { return percent }
  }

  none
}
