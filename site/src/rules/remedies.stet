// What the page may suggest besides its list. None of it takes anything from an essential.
import ./advice { Advice, essentials_only }
import ./appliance { Appliance }
import ./equipment { Equipment, max_capacity }
import ./forecast { Forecast }
import ./plan { Plan, Supply }
import ./schedule { Schedule }
import ./top_up { TopUp }

pub table Remedy | label: Str {
  more_charge    | "more charge at the start"
  lower_reserve  | "a lower reserve"
  larger_battery | "a larger battery"
  another_source | "another source of power"
}

// The ways to find more energy, when switching things off isn't enough.
pub fn for_shortfall(plan: Plan) -> List<Remedy> {
  spec hers = plan.supply.equipment
  spec doubled = min(2 * hers.capacity, max_capacity)
  claim result.has(:more_charge) == gains_time(plan, Equipment { ..hers, charge_percent: 100 })
  claim result.has(:lower_reserve) == gains_time(plan, Equipment { ..hers, reserve_percent: 0 })
  claim result.has(:larger_battery) == gains_time(plan, Equipment { ..hers, capacity: doubled })
  claim result.has(:another_source)

  bare = essentials_only(plan.appliances)
  outage_minutes = plan.supply.outage.hour_count() * 60
  as_it_is = Forecast(plan.supply, bare).runs_out_after() else outage_minutes
  var offered = List<Remedy>()
  for remedy in [Remedy.more_charge, :lower_reserve, :larger_battery] {
    trial = Forecast(remedy.tried_on(plan.supply), bare).runs_out_after()
    if (trial else outage_minutes) > as_it_is { offered.push(remedy) }
  }

  offered + [Remedy.another_source]
}

// Another source of power can't be tried, since it's no part of the equipment.
fn Remedy.tried_on(self, supply: Supply) -> Supply {
  var equipment = copy supply.equipment
  match self {
    :more_charge => equipment.charge_percent = 100
    :lower_reserve => equipment.reserve_percent = 0
    :larger_battery => equipment.capacity = min(2 * equipment.capacity, max_capacity)
    :another_source => {}
  }

  Supply { ..supply, equipment }
}

// Whether the essentials would last at least a minute longer on this equipment than on her own.
spec fn gains_time(plan: Plan, equipment: Equipment) -> Bool {
  bare = essentials_only(plan.appliances)
  Forecast(Supply { ..plan.supply, equipment }, bare).lasts_for()
    > Forecast(plan.supply, bare).lasts_for()
}

// What could be moved or switched off to ease an overload.
pub fn movable(appliances: [Appliance], overloaded: Schedule) -> List<Appliance> {
  claim every appliance in result { appliance.status != :essential and appliances.has(appliance) }
  claim every appliance in appliances {
    appliance.status == :essential
      or result.has(appliance)
        == any hour in 0..24 { overloaded.has(hour) and appliance.runs_at(hour) }
  }

  appliances.filter(it => it.status == :on and it.schedule.overlaps(overloaded))
}

// She never takes a remedy for nothing. With it, and the list that she's then given, the power
// lasts longer than the page now says that it does "at best".
pub proof fn what_is_offered_helps(plan: Plan, remedy: Remedy) {
  spec remedied = Plan { ..plan, supply: remedy.tried_on(plan.supply) }
  spec now = Forecast(plan.supply, Advice(plan).followed)
  spec then = Forecast(remedied.supply, Advice(remedied).followed)

  require remedy != :another_source and for_shortfall(plan).has(remedy)
  require now.shortfall() returns _ and then.shortfall() returns _

  claim then.lasts_for() > now.lasts_for()

  bare = essentials_only(plan.appliances)
  lasts_as_the_essentials_do(plan)
  lasts_as_the_essentials_do(remedied)
  prove gains_time(plan, remedied.supply.equipment) by { cases remedy }
  prove remedied.supply == Supply { ..plan.supply, equipment: remedied.supply.equipment }
  prove Forecast(remedied.supply, bare).lasts_for() > Forecast(plan.supply, bare).lasts_for()
}

// Adding a top-up, or raising its amount, never makes "At best" sooner, though the list may change.
pub proof fn topping_up_never_hurts_at_best(plan: Plan, more: TopUp) {
  spec topped_up = Plan { ..plan, supply: Supply { ..plan.supply, top_up: more } }
  spec now = Forecast(plan.supply, Advice(plan).followed)
  spec then = Forecast(topped_up.supply, Advice(topped_up).followed)

  require top_up.adds_or_raises(plan.supply.top_up, more)
  require now.shortfall() returns _ and then.shortfall() returns _

  claim then.lasts_for() >= now.lasts_for()

  lasts_as_the_essentials_do(plan)
  lasts_as_the_essentials_do(topped_up)
  forecast.topping_up_never_hurts(plan.supply, more, essentials_only(plan.appliances))
}

proof fn lasts_as_the_essentials_do(plan: Plan) {
  spec advised = Forecast(plan.supply, Advice(plan).followed)
  spec best = Forecast(plan.supply, essentials_only(plan.appliances))

  require advised.shortfall() returns _

  claim advised.lasts_for() == best.lasts_for()

  advice.no_choice_lasts_longer(plan, essentials_only(plan.appliances))
}
