// A battery, whose charge other files can change only by the two methods here. All energy is in
// whole watt-hours, so that every total adds up exactly.

pub type Battery { pub readonly capacity: Int, pub readonly reserve: Int, pub readonly stored: Int }
  claim 0 <= @stored <= @capacity
  claim 0 <= @reserve <= @capacity

// A battery may begin below its reserve. It then supplies nothing until it's charged past that.
pub fn Battery.new(capacity: Int, reserve: Int, stored: Int) -> Battery {
  proved require 0 <= reserve <= capacity and 0 <= stored <= capacity

  Battery { capacity, reserve, stored }
}

// What the battery could supply before it's down to its reserve.
pub fn Battery.usable(self) -> Int { max(0, @stored - @reserve) }

// Stores as much of `offered` as there's room for, and returns how much that was.
pub fn Battery.charge(edit self, offered: Int) -> Int {
  proved require offered >= 0
  claim 0 <= result <= offered
  claim result == offered or @stored == @capacity
  claim @stored == old @stored + result
  claim @capacity == old @capacity and @reserve == old @reserve

  accepted = min(offered, @capacity - @stored)
  @stored += accepted
  accepted
}

// Supplies as much of `wanted` as the reserve allows, and returns how much that was.
pub fn Battery.supply(edit self, wanted: Int) -> Int {
  proved require wanted >= 0
  claim 0 <= result <= wanted
  claim result == 0 or @stored >= @reserve
  claim result == wanted or @stored <= @reserve
  claim @stored == old @stored - result
  claim @capacity == old @capacity and @reserve == old @reserve

  supplied = min(wanted, @usable())
  @stored -= supplied
  supplied
}
