// An appliance, with the power that it draws and the energy that it uses.
import ./catalog { Kind }
import ./equipment { Watts }
import ./schedule { Hour, Schedule }

pub type Minutes = Int where 1 <= it <= 60, "Enter from 1 to 60 minutes."

// Being essential is a status and not a flag, so nothing can be both essential and switched off.
pub type Status = essential | on | off

pub data Appliance {
  key id: Int,
  name: Text,
  kind: Kind = :other,
  watts: Watts,
  // What its motor draws while it starts, if it has one.
  starting_watts: Watts? = none,
  // How much of each scheduled hour it really runs for. A refrigerator rests for most of it.
  minutes: Minutes = 60,
  schedule: Schedule,
  status: Status = :on,
}

pub fn Appliance.runs_at(self, hour: Hour) -> Bool { @status != :off and @schedule.has(hour) }

// Something that runs for only a minute of the hour still draws its full power for that minute.
pub fn Appliance.watts_at(self, hour: Hour) -> Int {
  if @runs_at(hour) { @watts } else { 0 }
}

// How much more it draws while starting than while running.
pub fn Appliance.surge(self) -> Int { max(0, (@starting_watts else 0) - @watts) }

pub fn Appliance.surge_at(self, hour: Hour) -> Int {
  if @runs_at(hour) { @surge() } else { 0 }
}

// The watt-hours that it uses in one scheduled hour, rounded up.
pub fn Appliance.hourly_energy(self) -> Int {
  claim 0 <= result * 60 - @watts * @minutes < 60

  (@watts * @minutes).ceil_div(60)
}

pub fn Appliance.energy_at(self, hour: Hour) -> Int {
  if @runs_at(hour) { @hourly_energy() } else { 0 }
}

// What a day of its schedule takes, whether or not it's switched on now.
pub fn Appliance.daily_energy(self) -> Int { @hourly_energy() * @schedule.hour_count() }

// The other files' claims are written with the methods above, so this ties those to the figures as
// they were entered. An essential counts like anything else that's on.
pub proof fn counts_as_entered(appliance: Appliance, hour: Hour) {
  spec is_on = appliance.status is :essential | :on and appliance.schedule.is_on[hour]
  spec peak = max(appliance.watts, appliance.starting_watts else 0)
  claim appliance.runs_at(hour) == is_on
  claim appliance.watts_at(hour) == if is_on { appliance.watts } else { 0 }
  claim appliance.watts_at(hour) + appliance.surge_at(hour) == if is_on { peak } else { 0 }
  claim appliance.energy_at(hour)
    == if is_on { (appliance.watts * appliance.minutes + 59) / 60 } else { 0 }
}
