// The plan as the page shows it: what's saved, with any figure that a finger is previewing.
import ./saving
import ./sliding
import ../rules/example { is_example_list }
import ../rules/plan { Plan }

pub live supply = sliding.with_preview(saving.plan.supply)
pub live appliances = saving.plan.appliances
pub live plan = Plan { supply: @supply, appliances: @appliances }

pub live equipment = @supply.equipment
pub live outage = @supply.outage
pub live starts = @supply.starts
pub live daily_top_up = @supply.top_up
pub live top_ups = List.filled_by(@outage.hour_count(), elapsed => @supply.top_up_at(elapsed))
pub live is_example = is_example_list(@appliances)
