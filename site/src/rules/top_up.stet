// The charge that she gives the battery each day, from a generator or a car.
import ./schedule { Hour }

// In watt-hours.
pub type Amount = Int where 100 <= it <= 100_000

pub data TopUp { amount: Amount, hour: Hour }

pub spec fn adds_or_raises(before: TopUp?, after: TopUp) -> Bool {
  was = before else return true
  after.hour == was.hour and after.amount >= was.amount
}
