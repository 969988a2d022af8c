// What the page promises of extra hours. In each, `charges` is what the battery holds as each hour
// begins, just after any top-up, with all the extra hours run.
part of extra_hours

spec fn house_at(chosen: Timetable, elapsed: Size) -> [Appliance] {
  require elapsed < chosen.is_extra.size

  house(chosen.appliances, chosen.is_extra[elapsed])
}

spec fn topped_up(chosen: Timetable, elapsed: Size, stored: Int) -> Int {
  runway.topped_up(chosen.supply.equipment.battery(), chosen.supply.top_up_at(elapsed), stored)
}

// What this hour's sun and use leave in the battery.
spec fn left_after(chosen: Timetable, elapsed: Size, stored: Int) -> Int {
  require elapsed < chosen.is_extra.size

  gain = load.gain_in(chosen.supply, house_at(chosen, elapsed), elapsed)
  runway.left_after(chosen.supply.equipment.battery(), gain, stored)
}

// From this hour on, the charges are those that the planned weather, use and top-ups lead to.
spec fn goes_as_planned(chosen: Timetable, charges: [Int], from: Size) -> Bool {
  from < charges.size == chosen.is_extra.size
    and 0 <= charges[from] <= chosen.supply.equipment.capacity
    and every elapsed in from + 1..charges.size {
      charges[elapsed]
        == topped_up(chosen, elapsed, left_after(chosen, elapsed - 1, charges[elapsed - 1]))
    }
}

spec fn all_goes_as_planned(chosen: Timetable, charges: [Int]) -> Bool {
  goes_as_planned(chosen, charges, 0)
    and charges[0] == topped_up(chosen, 0, chosen.supply.equipment.battery().stored)
}

spec fn usable(chosen: Timetable, stored: Int) -> Int {
  max(0, stored - chosen.supply.equipment.battery().reserve)
}

spec fn shortfall(chosen: Timetable, elapsed: Size, stored: Int) -> Int {
  require elapsed < chosen.is_extra.size

  max(0, -load.gain_in(chosen.supply, house_at(chosen, elapsed), elapsed) - usable(chosen, stored))
}

spec fn is_close_in_timetable(chosen: Timetable, elapsed: Size, stored: Int) -> Bool {
  require elapsed < chosen.is_extra.size

  load.is_close_with_usable(
    chosen.supply,
    house_at(chosen, elapsed),
    elapsed,
    usable(chosen, stored),
  )
}

spec fn is_safe(chosen: Timetable, elapsed: Size, stored: Int) -> Bool {
  require elapsed < chosen.is_extra.size

  shortfall(chosen, elapsed, stored) == 0 and not is_close_in_timetable(chosen, elapsed, stored)
}

// No extra hour is overloaded. From the first on, no hour goes short, is a close call, or ends
// inside the margin.
pub proof fn extra_hours_leave_the_margin(chosen: Timetable, charges: [Int], from: Size) {
  spec equipment = chosen.supply.equipment

  require all_goes_as_planned(chosen, charges)
  require from < chosen.is_extra.size and chosen.is_extra[from].has(true)

  claim load.carries_outage_hour(chosen.supply, house_at(chosen, from), from)
  claim every elapsed in from..chosen.is_extra.size {
    is_safe(chosen, elapsed, charges[elapsed])
      and left_after(chosen, elapsed, charges[elapsed]) * 100
        >= equipment.capacity * (equipment.reserve_percent + chosen.supply.margin_percent)
  }

  prove every elapsed in 0..chosen.is_extra.size {
    charges[elapsed] == topped_up(
      chosen,
      elapsed,
      runway.left_after_all(chosen.runway.battery, chosen.runway.tolls[..elapsed]),
    )
  }

  prove every elapsed in from..chosen.is_extra.size {
    is_safe(chosen, elapsed, charges[elapsed])
  } by {
    headroom_is_just_enough(chosen, elapsed, charges[elapsed])
  }
}

// Beside the forecast without them, no hour is newly overloaded, shorter or a close call.
pub proof fn extra_hours_do_no_harm(chosen: Timetable, charges: [Int], elapsed: Size) {
  spec supply = chosen.supply
  spec without = Forecast(supply, chosen.appliances)

  require all_goes_as_planned(chosen, charges)
  require elapsed < chosen.is_extra.size
  require Forecast(supply, chosen.appliances) returns _
    and supply.outage.sun_share(elapsed) returns _

  claim load.carries_outage_hour(supply, house_at(chosen, elapsed), elapsed)
    or not load.carries_outage_hour(supply, chosen.appliances, elapsed)
  claim shortfall(chosen, elapsed, charges[elapsed]) <= without.hours[elapsed].unmet
  claim not is_close_in_timetable(chosen, elapsed, charges[elapsed])
    or load.is_close_with_usable(
      supply,
      chosen.appliances,
      elapsed,
      usable(chosen, without.stored_once_topped_up(elapsed)),
    )

  if chosen.is_extra[..elapsed + 1].find_where(row => row.has(true)) is some(first) {
    extra_hours_leave_the_margin(chosen, charges, first)
    prove chosen.is_extra[elapsed].has(true) or house_at(chosen, elapsed) == chosen.appliances
  } else {
    nothing_changes_before_the_first(chosen, charges, elapsed)
    prove is_close_in_timetable(chosen, elapsed, charges[elapsed]) == load.is_close_with_usable(
      supply,
      chosen.appliances,
      elapsed,
      usable(chosen, charges[elapsed]),
    )
  }
}

// With at least a run's figure as it begins, just after any top-up, the power lasts, whatever
// happened before. With any lower percent that isn't below the reserve, some hour goes short or is
// a close call.
pub proof fn the_figure_is_just_enough(
  supply: Supply,
  appliances: [Appliance],
  run: Run,
  charges: [Int],
) {
  spec chosen = Timetable(supply, appliances)
  spec equipment = supply.equipment

  require runs(supply, appliances).has(run) and goes_as_planned(chosen, charges, run.start)

  spec lasts = every elapsed in run.start..chosen.is_extra.size {
    is_safe(chosen, elapsed, charges[elapsed])
  }

  claim run.gauge >= equipment.reserve_percent
  claim if charges[run.start] >= equipment.capacity * run.gauge / 100 { lasts }
  claim every lower in equipment.reserve_percent..run.gauge {
    if charges[run.start] == equipment.capacity * lower / 100 { not lasts }
  }

  lasts_from_the_least(chosen, charges, run.start)
}

// "Switch these off" makes the followed list the plan's own. Its advice then leaves that list as it
// is, and the runs are worked out from nothing else but the supply.
pub proof fn following_the_list_keeps_the_runs(plan: Plan) {
  spec followed = Advice(plan).followed
  claim if Advice(Plan { ..plan, appliances: followed }) returns again {
    if runs(plan.supply, followed) returns before { runs(plan.supply, again.followed) == before }
  }

  advice.following_settles_it(plan)
}

proof fn nothing_changes_before_the_first(chosen: Timetable, charges: [Int], elapsed: Size) {
  require all_goes_as_planned(chosen, charges)
  require elapsed < chosen.is_extra.size
    and chosen.is_extra[..elapsed + 1].all(row => not row.has(true))

  spec without = Forecast(chosen.supply, chosen.appliances)
  claim identical(house_at(chosen, elapsed), chosen.appliances)
  claim charges[elapsed] == without.stored_once_topped_up(elapsed)

  prove every earlier in 0..=elapsed { house_at(chosen, earlier) == chosen.appliances }
  prove every earlier in 0..=elapsed { charges[earlier] == without.stored_once_topped_up(earlier) }
}

proof fn lasts_from_the_least(chosen: Timetable, charges: [Int], from: Size) {
  require goes_as_planned(chosen, charges, from)
  decreases chosen.is_extra.size - from

  spec lasts = every elapsed in from..chosen.is_extra.size {
    is_safe(chosen, elapsed, charges[elapsed])
  }

  claim lasts
    == (charges[from]
      >= runway.least_after_first_top_up(chosen.runway.battery, 0, chosen.runway.tolls[from..]))

  headroom_is_just_enough(chosen, from, charges[from])
  if from + 1 < chosen.is_extra.size { lasts_from_the_least(chosen, charges, from + 1) }
}

proof fn headroom_is_just_enough(chosen: Timetable, elapsed: Size, stored: Int) {
  require elapsed < chosen.is_extra.size

  claim is_safe(chosen, elapsed, stored)
    == (usable(chosen, stored) >= chosen.runway.tolls[elapsed].headroom)
}
