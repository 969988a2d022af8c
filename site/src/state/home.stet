// The plan as the page shows it, and what's worked out from it.
import ./saving
import ./sliding
import ../rules/advice { Advice }
import ../rules/close_call
import ../rules/example { is_example_list }
import ../rules/extra_hours
import ../rules/forecast { Forecast }
import ../rules/plan { Plan }
import ../rules/power
import ../rules/remedies
import ../rules/restart

pub live supply = sliding.with_preview(saving.plan.supply)
live plan = Plan { ..saving.plan, supply: @supply }

pub live is_example = is_example_list(@appliances)
pub live appliances = saving.plan.appliances
pub live equipment = @supply.equipment
pub live outage = @supply.outage
pub live starts = @supply.starts
pub live daily_top_up = @supply.top_up

pub live top_ups = List.filled_by(@outage.hour_count(), at => @supply.top_up_at(at))
pub live forecast = Forecast(@supply, @appliances)
pub live first_close_call = close_call.first(@supply, @appliances)
pub live risky_restart = restart.first_too_large(@supply, @appliances)
pub live draws = List.filled_by(24, hour => power.draw_at(@appliances, hour, @starts))
pub live overloads = power.overloads(@appliances, @equipment.inverter, @starts)
pub live overloaded_hours = power.overloaded_hours(@appliances, @equipment.inverter, @starts)

pub live advised = Advice(@plan)
pub live advised_forecast = Forecast(@supply, @advised.followed)
pub live advised_close_call = close_call.first(@supply, @advised.followed)
pub live advised_risky_restart = restart.first_too_large(@supply, @advised.followed)
pub live advised_remedies = remedies.for_shortfall(@plan)

pub live advised_overloaded_hours =
  power.overloaded_hours(@advised.followed, @equipment.inverter, @starts)

pub live is_anything_off = @advised.followed.any(it => it.status == :off)
pub live extra_runs = extra_hours.runs(@supply, @advised.followed)
