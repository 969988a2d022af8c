// A slow model of the rule under "Close calls" in README.md, and houses that are prone to one.
import random
import ./appliance { Appliance, Status }
import ./forecast { Forecast }
import ./outage { Season, Sky }
import ./plan { Plan, Supply }
import ./samples { fridge, heater, kettle, lamp, one_day, pump }
import ./schedule { between }

const step_seconds = 20

// It runs each hour like a meter, in ten-thousandths of a watt-second so that nothing is rounded.
pub fn slow_close_call(supply: Supply, appliances: [Appliance]) -> Int? {
  (equipment, outage) = (supply.equipment, supply.outage)
  forecast = Forecast(supply, appliances)
  var stored = forecast.start.stored
  for elapsed, flow in forecast.hours {
    if flow.unmet > 0 { return none }
    hour = (outage.start + elapsed) % 24
    running = appliances.filter(it => it.status != :off and it.schedule.is_on[hour])
    if supply.top_up is some(top_up) and top_up.hour == hour {
      stored = min(equipment.capacity, stored + top_up.amount)
    }

    // At 10,000 W of panels, the sun's figure has nothing to round.
    sun = equipment.panels * outage.solar_at(elapsed, 10_000)
    var left = max(0, stored - forecast.start.reserve) * 3600 * 10_000
    for second in 0..3600 by step_seconds {
      watts = running.sum(it => if second < it.minutes * 60 { it.watts } else { 0 })
      losses = watts * equipment.inverter.loss_percent * 100
      left += (sun - (watts + equipment.inverter.standby) * 10_000 - losses) * step_seconds
      if left < 0 { return elapsed }
    }

    stored = flow.stored
  }

  none
}

// The outage begins by day, with the battery near its reserve.
pub fn draw_house_near_reserve(edit rng: random.Rng) -> Plan {
  var supply = one_day([2000, 7777, 20_000][rng.below(3)], panels: 1000 + rng.below(2000))
  supply.equipment.charge_percent = 9 + rng.below(4)
  supply.equipment.inverter.running_limit = [1200, 3500][rng.below(2)]
  supply.equipment.inverter.standby = rng.below(30)
  supply.equipment.inverter.loss_percent = rng.below(20)
  supply.outage.start = 8 + rng.below(4)
  supply.outage.days = 1 + rng.below(2)
  supply.outage.season = Season.all[rng.below(3)]
  for edit sky in supply.outage.skies { sky = Sky.all[rng.below(2)] }

  var appliances: List<Appliance> = [fridge, pump, kettle, heater, lamp]
  for edit appliance in appliances {
    appliance.status = Status.all[rng.below(3)]
    appliance.minutes = [1 + rng.below(10), 1 + rng.below(10), 1 + rng.below(60)][rng.below(3)]
    appliance.schedule = between(rng.below(24), rng.below(24))
  }

  Plan { supply, appliances }
}
