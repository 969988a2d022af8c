// Works out what to switch off, so that the power lasts and the inverter isn't overloaded.
import ./appliance { Appliance }
import ./forecast { Forecast }
import ./plan { Plan, Supply }
import ./power
import ./schedule { Hour }

part advice_promises

// One thing to switch off. `runs_out_after` is the forecast, in minutes, once this and the steps
// before it are done.
pub data Step { appliance: Appliance, would_overload: Bool, runs_out_after: Int? }

// `followed` is the list of appliances once every step is done.
pub data Advice { steps: List<Step>, followed: List<Appliance> }

pub fn Advice.new(plan: Plan) -> Advice {
  // Nothing essential is ever suggested, and following the advice leaves it just as it was.
  claim every step in result.steps {
    step.appliance.status == :on and plan.appliances.has(step.appliance)
  }

  claim only_switches_off(plan.appliances, result.followed)
  claim every rank, appliance in plan.appliances {
    if appliance.status == :essential { result.followed[rank] == appliance }
  }

  // Each of the others stays on exactly if it fits beside the essentials and what's kept above it.
  claim follows_the_ranking(plan.supply, plan.appliances, result.followed, plan.appliances.size)

  // The steps are just what following the advice switches off, the least important first.
  claim lists_what_goes(plan, result.followed, result.steps, 0)

  // The house then goes no shorter of energy than it would with only the essentials on.
  claim shortfall(plan.supply, result.followed)
    <= shortfall(plan.supply, essentials_only(plan.appliances))

  // If an hour is still overloaded, then only essentials run in it.
  claim only_essentials_overload(plan.supply, result.followed)

  followed = keep_what_fits(plan.supply, plan.appliances)
  Advice { steps: steps_toward(plan, followed), followed }
}

spec fn only_switches_off(before: [Appliance], after: [Appliance]) -> Bool {
  after.size == before.size and every rank, appliance in before {
    after[rank] == appliance
      or (appliance.status == :on and after[rank] == Appliance { ..appliance, status: :off })
  }
}

// Whether a house does as well as the `bare` one, which has only its essentials on.
spec fn fits(supply: Supply, house: [Appliance], bare: [Appliance]) -> Bool {
  only_essentials_overload(supply, house) and shortfall(supply, house) <= shortfall(supply, bare)
}

spec fn follows_the_ranking(
  supply: Supply,
  appliances: [Appliance],
  kept: [Appliance],
  up_to: Int,
) -> Bool {
  require up_to <= appliances.size == kept.size

  // Each `returns _` only tells the lemmas that a forecast could be worked out.
  bare = essentials_only(appliances)
  shortfall(supply, bare) returns _ and every rank in 0..up_to {
    if appliances[rank].status == :on {
      trial = kept[..rank] + [appliances[rank]] + bare[rank + 1..]
      (shortfall(supply, trial) returns _ or not only_essentials_overload(supply, trial))
        and (kept[rank].status == :on) == fits(supply, trial, bare)
    }
  }
}

// The ranks, from the bottom of the list up to `from`, at which something has been switched off.
spec fn ranks_switched_off(before: [Appliance], after: [Appliance], from: Int) -> [Int] {
  require 0 <= from <= before.size == after.size
  decreases before.size - from
  claim result.all(rank => from <= rank < before.size)

  if from == before.size { return [] }
  lower = ranks_switched_off(before, after, from + 1)
  if after[from] == before[from] { lower } else { lower + [from] }
}

spec fn lists_what_goes(plan: Plan, followed: [Appliance], steps: [Step], from: Int) -> Bool {
  require 0 <= from <= plan.appliances.size == followed.size

  ranks = ranks_switched_off(plan.appliances, followed, from)
  steps.size == ranks.size
    and every number, rank in ranks { describes(steps[number], plan, followed, rank) }
}

// A step's time is for the house with it and all the earlier steps done. It "eases an overload" if
// putting it back would cause one that the essentials alone aren't to blame for.
spec fn describes(step: Step, plan: Plan, followed: [Appliance], rank: Int) -> Bool {
  require 0 <= rank < plan.appliances.size == followed.size

  so_far = plan.appliances[..rank] + followed[rank..]
  put_back = followed.with_item_at(rank, plan.appliances[rank])
  step.appliance == plan.appliances[rank]
    and step.runs_out_after == runs_out_after(plan.supply, so_far)
    and step.would_overload != only_essentials_overload(plan.supply, put_back)
}

spec fn carries_clock_hour(supply: Supply, appliances: [Appliance], hour: Hour) -> Bool {
  power.can_carry(appliances, hour, supply.equipment.inverter, supply.starts)
}

spec fn only_essentials_overload(supply: Supply, appliances: [Appliance]) -> Bool {
  every hour in 0..24 {
    carries_clock_hour(supply, appliances, hour)
      or appliances.all(it => it.status == :essential or not it.runs_at(hour))
  }
}

pub fn essentials_only(appliances: [Appliance]) -> List<Appliance> {
  claim only_switches_off(appliances, result) and result.all(it => it.status != :on)

  appliances.map(it => if it.status == :on { Appliance { ..it, status: :off } } else { it })
}

fn shortfall(supply: Supply, appliances: [Appliance]) -> Int {
  Forecast(supply, appliances).shortfall()
}

fn runs_out_after(supply: Supply, appliances: [Appliance]) -> Int? {
  Forecast(supply, appliances).runs_out_after()
}

fn is_within_limits(supply: Supply, appliances: [Appliance], hour: Int) -> Bool {
  power.broken_limit(appliances, hour, supply.equipment.inverter, supply.starts) is none
}

// Whether something that could be switched off runs in an overloaded hour.
fn overloads_needlessly(supply: Supply, appliances: [Appliance]) -> Bool {
  claim result != only_essentials_overload(supply, appliances)

  for hour in 0..24 {
    has_unstarred = appliances.any(it => it.status == :on and it.runs_at(hour))
    if has_unstarred and not is_within_limits(supply, appliances, hour) { return true }
  }

  false
}

// Starts from the essentials, and switches each of the others back on if it fits, from the most
// important down. So nothing is given up for something that's ranked lower, and a phone charger
// isn't switched off when the water heater is the problem.
fn keep_what_fits(supply: Supply, appliances: [Appliance]) -> List<Appliance> {
  claim only_essentials_overload(supply, result)
  claim only_switches_off(appliances, result)
  claim follows_the_ranking(supply, appliances, result, appliances.size)

  var kept = essentials_only(appliances)
  unavoidable = shortfall(supply, kept)
  for rank, appliance in appliances {
    invariant kept[rank..] == essentials_only(appliances)[rank..]
    invariant follows_the_ranking(supply, appliances, kept, rank)

    if appliance.status != :on { continue }
    var trial = copy kept
    trial[rank] = appliance
    if not overloads_needlessly(supply, trial) and shortfall(supply, trial) <= unavoidable {
      kept = trial
    }
  }

  kept
}

// The least important appliance goes first, so she can stop once the power lasts long enough.
fn steps_toward(plan: Plan, followed: [Appliance]) -> List<Step> {
  proved require only_switches_off(plan.appliances, followed)
  claim every step in result {
    step.appliance.status == :on and plan.appliances.has(step.appliance)
  }

  claim lists_what_goes(plan, followed, result, 0)

  var steps = List<Step>(), so_far = copy plan.appliances
  for rank, appliance in reverse plan.appliances {
    // The advice has been followed from the bottom of the list up to here.
    invariant so_far == plan.appliances[..rank] + followed[rank..]
    invariant lists_what_goes(plan, followed, steps, rank)

    if followed[rank].status == appliance.status { continue }
    so_far[rank].status = :off
    var put_back: List<Appliance> = followed
    put_back[rank] = appliance
    steps.push(Step {
      appliance,
      would_overload: overloads_needlessly(plan.supply, put_back),
      runs_out_after: runs_out_after(plan.supply, so_far),
    })
  }

  steps
}
