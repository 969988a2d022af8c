// What the page promises of its advice, proved against every other choice that she could make.
part of advice

// "At best" is true. Whatever else she might switch off, short of an essential, the power would run
// out no later, and the house would be no less short. It lasts just as with only the essentials on.
pub proof fn no_choice_lasts_longer(plan: Plan, choice: [Appliance]) {
  require only_switches_off(plan.appliances, choice)

  spec followed = Advice(plan).followed
  spec bare = essentials_only(plan.appliances)
  spec advised = Forecast(plan.supply, followed)
  spec best = Forecast(plan.supply, bare)
  spec chosen = Forecast(plan.supply, choice)
  claim advised.shortfall() == best.shortfall() <= chosen.shortfall()
    and advised.runs_out_after() == best.runs_out_after()
    and advised.lasts_for() >= chosen.lasts_for()

  forecast.using_more_never_helps(plan.supply, bare, choice)
  forecast.using_more_never_helps(plan.supply, bare, followed)
}

// She never gives something up for nothing, or for the sake of something that she ranked lower. If
// any choice that fits keeps it, with all that the advice keeps above it, the advice keeps it too.
pub proof fn nothing_goes_needlessly(plan: Plan, choice: [Appliance], rank: Size) {
  spec followed = Advice(plan).followed
  spec bare = essentials_only(plan.appliances)

  require only_switches_off(plan.appliances, choice)
  require shortfall(plan.supply, choice) returns _ and fits(plan.supply, choice, bare)
  require rank < choice.size and choice[rank].status == :on
  require every above in 0..rank { followed[above].status != :on or choice[above].status == :on }

  claim followed[rank] == plan.appliances[rank]

  trial = followed[..rank] + [plan.appliances[rank]] + bare[rank + 1..]
  switching_off_saves_power(plan.supply, choice, trial)
  forecast.using_more_never_helps(plan.supply, trial, choice)
  prove only_essentials_overload(plan.supply, trial)
}

// If the power lasts and nothing overloads, she's told to switch off nothing.
pub proof fn a_plan_that_works_is_left_alone(plan: Plan) {
  require shortfall(plan.supply, plan.appliances) returns _
  require shortfall(plan.supply, plan.appliances) == 0
  require every hour in 0..24 { carries_clock_hour(plan.supply, plan.appliances, hour) }

  spec advice = Advice(plan)
  claim advice.followed == plan.appliances and advice.steps.is_empty()

  prove every rank in 0..plan.appliances.size {
    advice.followed[rank] == plan.appliances[rank]
  } by {
    if plan.appliances[rank].status == :on { nothing_goes_needlessly(plan, plan.appliances, rank) }
  }
}

// Once the list is followed, there's nothing more to switch off.
pub proof fn following_settles_it(plan: Plan) {
  spec followed = Advice(plan).followed
  spec again = Advice(Plan { ..plan, appliances: followed }).followed
  claim again == followed

  prove essentials_only(followed) == essentials_only(plan.appliances)
  prove every rank in 0..followed.size { again[rank] == followed[rank] }
}

// "The essentials alone could overload the inverter" is said of just the hours in which they could.
pub proof fn what_still_overloads_is_essential(plan: Plan, hour: Hour) {
  spec followed = Advice(plan).followed
  spec bare = essentials_only(plan.appliances)
  claim carries_clock_hour(plan.supply, followed, hour)
    == carries_clock_hour(plan.supply, bare, hour)

  switching_off_saves_power(plan.supply, followed, bare)
}

proof fn switching_off_saves_power(supply: Supply, before: [Appliance], after: [Appliance]) {
  require only_switches_off(before, after)

  claim every hour in 0..24 {
    if carries_clock_hour(supply, before, hour) { carries_clock_hour(supply, after, hour) }
  }
}
