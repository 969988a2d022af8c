import ./forecast { Forecast }
import ./plan { Plan }

test "adding up by appliance and adding up by hour give the same total" (plan: Plan) {
  tally = Tally(plan.appliances, plan.supply.equipment.inverter)
  demand = Forecast(plan.supply, plan.appliances).hours.sum(flow => flow.demand)
  expect tally.total * plan.supply.outage.days == demand
}
