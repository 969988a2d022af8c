// The panels, the battery, and the inverter that turns their energy into household power.
import ./battery { Battery }

pub const max_capacity = 1_000_000

// These limits are far above any home's, and keep a slip of the finger out of the sums.
pub type Watts = Int where 0 <= it <= 1_000_000
pub type Capacity = Int where 1 <= it <= max_capacity
pub type Percent = Int where 0 <= it <= 100, "Enter a whole number from 0 to 100."

pub data Inverter {
  // The most that it can supply steadily, and the most for the moment that a motor takes to start.
  running_limit: Watts,
  surge_limit: Watts,
  // What it draws just by being on, and what it wastes on top of what the appliances use.
  standby: Watts,
  loss_percent: Percent,
}

pub data Equipment {
  panels: Watts,
  capacity: Capacity,
  reserve_percent: Percent,
  charge_percent: Percent,
  inverter: Inverter,
}

// The battery as it is when the outage begins. Both roundings err toward having less to use.
pub fn Equipment.battery(self) -> Battery {
  claim result.capacity == @capacity
  claim 0 <= result.reserve * 100 - @capacity * @reserve_percent < 100
  claim 0 <= @capacity * @charge_percent - result.stored * 100 < 100

  reserve = (@capacity * @reserve_percent).ceil_div(100)
  Battery(@capacity, reserve, @capacity * @charge_percent / 100)
}

// The energy that the inverter itself takes, in an hour when the appliances use `load`.
pub fn Inverter.overhead(self, load: Int) -> Int { @standby + (load * @loss_percent).ceil_div(100) }
