// Puts what she changed in a form or a row onto the newest plan. Another tab may have saved since
// that was drawn, so saving it whole would bring old figures back.
import ./appliance { Appliance }
import ./equipment { Equipment, Inverter }
import ./schedule { Schedule }
import ./top_up { TopUp }

fn merge<T: Equal + Copy>(newest: T, shown: T, entered: T) -> T {
  if entered == shown { newest } else { entered }
}

pub fn of_appliance(newest: Appliance, shown: Appliance, entered: Appliance) -> Appliance {
  Appliance {
    ..newest,
    name: merge(newest.name, shown.name, entered.name),
    watts: merge(newest.watts, shown.watts, entered.watts),
    starting_watts: merge(newest.starting_watts, shown.starting_watts, entered.starting_watts),
    minutes: merge(newest.minutes, shown.minutes, entered.minutes),
    schedule: Schedule.of(
      hour => merge(newest.schedule.has(hour), shown.schedule.has(hour), entered.schedule.has(hour))
    ),
  }
}

pub fn of_equipment(newest: Equipment, shown: Equipment, entered: Equipment) -> Equipment {
  Equipment {
    ..newest,
    panels: merge(newest.panels, shown.panels, entered.panels),
    capacity: merge(newest.capacity, shown.capacity, entered.capacity),
    inverter: of_inverter(newest.inverter, shown.inverter, entered.inverter),
  }
}

// If another tab has added or removed it meanwhile, what she changed is saved as she saw it, whole.
pub fn of_top_up(newest: TopUp?, shown: TopUp?, entered: TopUp) -> TopUp? {
  (some(saved), some(seen)) = (newest, shown) else return merge(newest, shown, some(entered))
  TopUp {
    amount: merge(saved.amount, seen.amount, entered.amount),
    hour: merge(saved.hour, seen.hour, entered.hour),
  }
}

fn of_inverter(newest: Inverter, shown: Inverter, entered: Inverter) -> Inverter {
  Inverter {
    running_limit: merge(newest.running_limit, shown.running_limit, entered.running_limit),
    surge_limit: merge(newest.surge_limit, shown.surge_limit, entered.surge_limit),
    standby: merge(newest.standby, shown.standby, entered.standby),
    loss_percent: merge(newest.loss_percent, shown.loss_percent, entered.loss_percent),
  }
}
