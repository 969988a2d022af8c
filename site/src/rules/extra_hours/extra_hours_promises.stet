// What the page promises of extra hours. In each, `charges` is what the battery holds as each hour
// begins, just after any top-up, with all the extra hours run.
part of extra_hours

spec fn house_at(chosen: Timetable, at: Size) -> [Appliance] {
  require at < chosen.is_extra.size

  house(chosen.appliances, chosen.is_extra[at])
}

spec fn topped_up(chosen: Timetable, at: Size, stored: Int) -> Int {
  runway.topped_up(chosen.supply.equipment.battery(), chosen.supply.top_up_at(at), stored)
}

// What this hour's sun and use leave in the battery.
spec fn left_after(chosen: Timetable, at: Size, stored: Int) -> Int {
  require at < chosen.is_extra.size

  gain = load.gain_in(chosen.supply, house_at(chosen, at), at)
  runway.left_after(chosen.supply.equipment.battery(), gain, stored)
}

// From this hour on, the charges are those that the planned weather, use and top-ups lead to.
spec fn goes_as_planned(chosen: Timetable, charges: [Int], from: Size) -> Bool {
  from < charges.size == chosen.is_extra.size
    and 0 <= charges[from] <= chosen.supply.equipment.capacity
    and every at in from + 1..charges.size {
      charges[at] == topped_up(chosen, at, left_after(chosen, at - 1, charges[at - 1]))
    }
}

spec fn all_goes_as_planned(chosen: Timetable, charges: [Int]) -> Bool {
  goes_as_planned(chosen, charges, 0)
    and charges[0] == topped_up(chosen, 0, chosen.supply.equipment.battery().stored)
}

spec fn usable(chosen: Timetable, stored: Int) -> Int {
  max(0, stored - chosen.supply.equipment.battery().reserve)
}

spec fn shortfall(chosen: Timetable, at: Size, stored: Int) -> Int {
  require at < chosen.is_extra.size

  max(0, -load.gain_in(chosen.supply, house_at(chosen, at), at) - usable(chosen, stored))
}

spec fn is_close(chosen: Timetable, at: Size, stored: Int) -> Bool {
  require at < chosen.is_extra.size

  load.is_close(chosen.supply, house_at(chosen, at), at, usable(chosen, stored))
}

spec fn is_safe(chosen: Timetable, at: Size, stored: Int) -> Bool {
  require at < chosen.is_extra.size

  shortfall(chosen, at, stored) == 0 and not is_close(chosen, at, stored)
}

// No extra hour is overloaded. From the first on, no hour goes short, is a close call, or ends
// inside the margin.
pub proof fn extra_hours_leave_the_margin(chosen: Timetable, charges: [Int], from: Size) {
  spec equipment = chosen.supply.equipment

  require all_goes_as_planned(chosen, charges)
  require from < chosen.is_extra.size and chosen.is_extra[from].has(true)

  claim load.is_carried(chosen.supply, house_at(chosen, from), from)
  claim every at in from..chosen.is_extra.size {
    is_safe(chosen, at, charges[at])
      and left_after(chosen, at, charges[at]) * 100
        >= equipment.capacity * (equipment.reserve_percent + chosen.supply.margin_percent)
  }

  prove every at in 0..chosen.is_extra.size {
    charges[at] == topped_up(
      chosen,
      at,
      runway.left_after_all(chosen.runway.battery, chosen.runway.tolls[..at]),
    )
  }

  prove every at in from..chosen.is_extra.size { is_safe(chosen, at, charges[at]) } by {
    headroom_is_just_enough(chosen, at, charges[at])
  }
}

// Beside the forecast without them, no hour is newly overloaded, shorter or a close call.
pub proof fn extra_hours_do_no_harm(chosen: Timetable, charges: [Int], at: Size) {
  spec supply = chosen.supply
  spec without = Forecast(supply, chosen.appliances)

  require all_goes_as_planned(chosen, charges)
  require at < chosen.is_extra.size
  require Forecast(supply, chosen.appliances) returns _ and supply.outage.sun_share(at) returns _

  claim load.is_carried(supply, house_at(chosen, at), at)
    or not load.is_carried(supply, chosen.appliances, at)
  claim shortfall(chosen, at, charges[at]) <= without.hours[at].unmet
  claim not is_close(chosen, at, charges[at])
    or load.is_close(
      supply,
      chosen.appliances,
      at,
      usable(chosen, without.stored_once_topped_up(at)),
    )

  if chosen.is_extra[..at + 1].find_where(row => row.has(true)) is some(first) {
    extra_hours_leave_the_margin(chosen, charges, first)
    prove chosen.is_extra[at].has(true) or house_at(chosen, at) == chosen.appliances
  } else {
    nothing_changes_before_the_first(chosen, charges, at)
    prove is_close(chosen, at, charges[at])
      == load.is_close(supply, chosen.appliances, at, usable(chosen, charges[at]))
  }
}

// With at least a run's figure as it begins, just after any top-up, the power lasts, whatever
// happened before. With any lower percent that isn't below the reserve, some hour goes short or is
// a close call.
pub proof fn the_figure_is_just_enough(
  supply: Supply,
  appliances: [Appliance],
  run: Run,
  charges: [Int],
) {
  spec chosen = Timetable(supply, appliances)
  spec equipment = supply.equipment

  require runs(supply, appliances).has(run) and goes_as_planned(chosen, charges, run.start)

  spec lasts = every at in run.start..chosen.is_extra.size { is_safe(chosen, at, charges[at]) }
  claim run.gauge >= equipment.reserve_percent
  claim if charges[run.start] >= equipment.capacity * run.gauge / 100 { lasts }
  claim every lower in equipment.reserve_percent..run.gauge {
    if charges[run.start] == equipment.capacity * lower / 100 { not lasts }
  }

  lasts_from_the_least(chosen, charges, run.start)
}

// "Switch these off" makes the followed list the plan's own. Its advice then leaves that list as it
// is, and the runs are worked out from nothing else but the supply.
pub proof fn following_the_list_keeps_the_runs(plan: Plan) {
  spec followed = Advice(plan).followed
  claim if Advice(Plan { ..plan, appliances: followed }) returns again {
    if runs(plan.supply, followed) returns before { runs(plan.supply, again.followed) == before }
  }

  advice.following_settles_it(plan)
}

proof fn nothing_changes_before_the_first(chosen: Timetable, charges: [Int], at: Size) {
  require all_goes_as_planned(chosen, charges)
  require at < chosen.is_extra.size and chosen.is_extra[..at + 1].all(row => not row.has(true))

  spec without = Forecast(chosen.supply, chosen.appliances)
  claim identical(house_at(chosen, at), chosen.appliances)
  claim charges[at] == without.stored_once_topped_up(at)

  prove every earlier in 0..=at { house_at(chosen, earlier) == chosen.appliances }
  prove every earlier in 0..=at { charges[earlier] == without.stored_once_topped_up(earlier) }
}

proof fn lasts_from_the_least(chosen: Timetable, charges: [Int], from: Size) {
  require goes_as_planned(chosen, charges, from)
  decreases chosen.is_extra.size - from

  spec lasts = every at in from..chosen.is_extra.size { is_safe(chosen, at, charges[at]) }
  claim lasts
    == (charges[from]
      >= runway.least_after_first_top_up(chosen.runway.battery, 0, chosen.runway.tolls[from..]))

  headroom_is_just_enough(chosen, from, charges[from])
  if from + 1 < chosen.is_extra.size { lasts_from_the_least(chosen, charges, from + 1) }
}

proof fn headroom_is_just_enough(chosen: Timetable, at: Size, stored: Int) {
  require at < chosen.is_extra.size

  claim is_safe(chosen, at, stored) == (usable(chosen, stored) >= chosen.runway.tolls[at].headroom)
}
