// A slow model of the rule under "Restarts" in README.md, and houses that are prone to one.
import random
import ./appliance { Appliance, Status }
import ./catalog { Kind }
import ./outage { Season, Sky }
import ./plan { Plan, Supply }
import ./power { MotorStarts }
import ./samples { one_day }
import ./schedule { all_day, between }
import ./top_up { TopUp }

// The hours that have passed and the watts. It keeps its own battery, and uses no forecast.
pub fn slow_restart(supply: Supply, appliances: [Appliance]) -> (Int, Int)? {
  (equipment, outage, inverter) = (supply.equipment, supply.outage, supply.equipment.inverter)
  reserve = equipment.battery().reserve
  var stored = equipment.battery().stored, was_short = false
  for elapsed in 0..outage.days * 24 {
    hour = (outage.start + elapsed) % 24
    on = appliances.filter(it => it.status != :off and it.schedule.is_on[hour])
    if supply.top_up is some(top_up) and top_up.hour == hour {
      stored = min(equipment.capacity, stored + top_up.amount)
    }

    used = on.sum(it => (it.watts * it.minutes).ceil_div(60))
    needed = (used * (100 + inverter.loss_percent)).ceil_div(100) + inverter.standby
    left = stored + outage.solar_at(elapsed, equipment.panels) - needed
    floor = min(stored, reserve)
    is_short = left < floor
    comes_back = was_short and (not is_short or stored > reserve)

    running = on.sum(it => it.watts)
    together = on.sum(it => max(it.watts, it.starting_watts else 0))
    is_flagged = running > inverter.running_limit
      or on.any(it => running - it.watts + (it.starting_watts else 0) > inverter.surge_limit)
      or (supply.starts == :together and together > inverter.surge_limit)
    if comes_back and not is_flagged and together > inverter.surge_limit {
      return (elapsed, together)
    }

    stored = left.clamp(floor, equipment.capacity)
    was_short = is_short
  }

  none
}

// A small battery, and motors whose surges add up to about the limit.
pub fn draw_house_with_motors(edit rng: random.Rng) -> Plan {
  var supply = one_day([500, 1001, 3000][rng.below(3)], panels: [0, 400, 2000][rng.below(3)])
  supply.equipment.charge_percent = [0, 10, 50, 100][rng.below(4)]
  supply.equipment.reserve_percent = [0, 10, 40][rng.below(3)]
  supply.equipment.inverter.running_limit = [800, 1800, 1800][rng.below(3)]
  supply.equipment.inverter.surge_limit = [2000, 2200, 2600, 3400][rng.below(4)]
  supply.equipment.inverter.standby = rng.below(30)
  supply.equipment.inverter.loss_percent = rng.below(20)
  supply.outage.start = rng.below(24)
  supply.outage.days = 1 + rng.below(3)
  supply.outage.season = Season.all[rng.below(3)]
  for edit sky in supply.outage.skies { sky = Sky.all[rng.below(Sky.all.size)] }

  supply.starts = if rng.below(8) == 0 { MotorStarts.together } else { :one_at_a_time }
  if rng.below(2) == 0 {
    supply.top_up = TopUp { amount: [100, 2000][rng.below(2)], hour: rng.below(24) }
  }

  var plan = Plan { supply, appliances: [] }
  for kind in [Kind.refrigerator, :freezer, :furnace, :fan, :television] {
    schedule = if rng.below(3) == 0 { between(rng.below(24), rng.below(24)) } else { all_day }
    status = [Status.essential, :essential, :essential, :on, :on, :off][rng.below(6)]
    plan.add(Appliance { ..kind.typical(), schedule, status }, 1)
  }

  plan
}
