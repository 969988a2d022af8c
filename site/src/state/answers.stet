// All that the rules work out from the plan that's shown.
import ./home
import ../rules/advice { Advice }
import ../rules/close_call
import ../rules/extra_hours/extra_hours
import ../rules/forecast { Forecast }
import ../rules/power
import ../rules/remedies
import ../rules/restart

pub type Version = as_it_stands | once_followed

// How the outage would go, for the plan as it stands or once the list is followed. It finds the
// appliances itself, since being given them made an edit a tenth slower with 500.
pub helper prospects(version: Version) {
  live appliances = if version == :as_it_stands { home.appliances } else { @advice.followed }

  pub live forecast = Forecast(home.supply, @appliances)
  pub live first_close_call = close_call.first(home.supply, @appliances)
  pub live risky_restart = restart.first_too_large(home.supply, @appliances)

  pub live overloaded_hours =
    power.overloaded_hours(@appliances, home.equipment.inverter, home.starts)
}

pub live as_it_stands = prospects(:as_it_stands)
pub live draws = List.filled_by(24, hour => power.draw_at(home.appliances, hour, home.starts))
pub live overloads = power.overloads(home.appliances, home.equipment.inverter, home.starts)

pub live advice = Advice(home.plan)
pub live once_followed = prospects(:once_followed)
pub live shortfall_remedies = remedies.for_shortfall(home.plan)
pub live is_anything_off = @advice.followed.any(it => it.status == :off)
pub live extra_runs = extra_hours.runs(home.supply, @advice.followed)
