// Everything that the homeowner has entered, and the ways in which she changes her list.
import json { Json }
import ./appliance { Appliance, Status }
import ./equipment { Equipment }
import ./merging
import ./outage { Outage }
import ./power { MotorStarts }
import ./top_up { TopUp }

pub const max_margin = 50

// How much of the battery's size the extra hours have to leave above its reserve.
pub type Margin = Int where 0 <= it <= max_margin

// What the appliances have to get by on.
pub data Supply {
  equipment: Equipment,
  outage: Outage,
  starts: MotorStarts = :one_at_a_time,
  margin_percent: Margin = 10,
  top_up: TopUp? = none,
}

// The watt-hours that the battery is offered as soon as this many hours of the outage have passed.
pub fn Supply.top_up_at(self, elapsed: Size) -> Size {
  claim result == match @top_up {
    some(daily) if (@outage.start + elapsed) % 24 == daily.hour => daily.amount
    else => 0
  }

  daily = @top_up else return 0
  if @outage.hour_at(elapsed) == daily.hour { daily.amount } else { 0 }
}

// The most important appliance comes first.
pub data Plan { supply: Supply, appliances: List<Appliance> }

pub Plan is Json

// A row's controls find their appliance by its id, so they'd also change one that shared it.
spec fn have_own_ids(appliances: [Appliance]) -> Bool {
  every later in 0..appliances.size {
    every earlier in 0..later { appliances[earlier].id != appliances[later].id }
  }
}

pub fn Plan.from_saved(text: Str) -> Plan? {
  claim if result is some(plan) { have_own_ids(plan.appliances) }

  saved = try json.try_decode<Plan>(text)
  Plan { ..saved, appliances: with_own_ids(saved.appliances) }
}

// A plan that was edited by hand may repeat an id. That's no reason for her to lose any of it.
fn with_own_ids(saved: [Appliance]) -> List<Appliance> {
  claim have_own_ids(result) and result.size == saved.size
  claim every rank, appliance in saved {
    result[rank] == Appliance { ..appliance, id: result[rank].id }
  }

  claim if have_own_ids(saved) { result == saved }

  var appliances = List<Appliance>()
  for appliance in saved {
    appliances.push(Appliance { ..appliance, id: unused_id(appliances, appliance.id) })
  }

  appliances
}

// Any free id will do, so the search wraps around past the largest.
fn unused_id(appliances: [Appliance], from_id: Int) -> Int {
  var id = from_id
  while appliances.any(it => it.id == id) { id = id +% 1 }

  id
}

// Every essential is still at its rank, with its star, its hours and its figures.
pub spec fn leaves_essentials_alone(before: Plan, after: Plan) -> Bool {
  every rank, appliance in before.appliances {
    appliance.status != :essential or after.appliances.get(rank) == appliance
  }
}

// Whatever is off afterward had no star before. This allows removing an appliance, or its star.
pub spec fn switches_no_essential_off(before: Plan, after: Plan) -> Bool {
  every appliance in after.appliances {
    appliance.status != :off
      or before.appliances.any(it => it.id == appliance.id and it.status != :essential)
      or before.appliances.all(it => it.id != appliance.id)
  }
}

// Ranks it last, under the first free id from `from_id` up. A second "Fan" becomes "Fan 2", so a
// list can tell them apart.
pub fn Plan.add(edit self, appliance: Appliance, from_id: Int) {
  spec count = old @appliances.size
  claim @appliances.size == count + 1 and @appliances[..count] == old @appliances
  claim every other in old @appliances { other.id != @appliances[count].id }
  claim @appliances[count].status == appliance.status

  id = unused_id(@appliances, from_id)
  name = @unused_name(appliance.name, id)
  @appliances.push(Appliance { ..appliance, id, name })
}

// Saves what she changed in the appliance that was shown, unless another tab has removed it.
pub fn Plan.update(edit self, shown: Appliance, entered: Appliance) {
  // It changes no other appliance, and no star or switch.
  claim @supply == old @supply and @appliances.size == old @appliances.size
  claim every rank, was in old @appliances {
    @appliances[rank].status == was.status and (was.id == shown.id or @appliances[rank] == was)
  }

  rank = @appliances.find_where(it => it.id == shown.id) else return
  merged = merging.of_appliance(@appliances[rank], shown, entered)
  @appliances[rank] = Appliance { ..merged, name: @unused_name(merged.name, shown.id) }
}

// A row's switch does nothing to an essential.
pub fn Plan.switch(edit self, id: Int, is_on: Bool) {
  claim leaves_essentials_alone(old self, self)
  claim switches_no_essential_off(old self, self)

  // It does switch the one that's named, and changes nothing else.
  spec status = if is_on { Status.on } else { :off }
  claim @supply == old @supply and @appliances.size == old @appliances.size
  claim every rank, was in old @appliances {
    is_switched = was.id == id and was.status != :essential
    @appliances[rank] == if is_switched { Appliance { ..was, status } } else { was }
  }

  for edit appliance in @appliances {
    if appliance.id != id or appliance.status == :essential { continue }
    appliance.status = if is_on { :on } else { :off }
  }
}

pub fn Plan.switch_off(edit self, listed: [Int]) {
  // What's listed goes off, unless it's essential, and nothing else changes.
  claim @supply == old @supply and @appliances.size == old @appliances.size
  claim every rank, was in old @appliances {
    goes_off = listed.has(was.id) and was.status != :essential
    @appliances[rank] == if goes_off { Appliance { ..was, status: :off } } else { was }
  }

  for edit appliance in @appliances {
    if listed.has(appliance.id) and appliance.status == :on { appliance.status = :off }
  }
}

// Starring something switches it on, and removing its star leaves it on.
pub fn Plan.star(edit self, id: Int, is_essential: Bool) {
  claim @supply == old @supply and @appliances.size == old @appliances.size
  claim every rank, was in old @appliances {
    is_starred = if was.id == id { is_essential } else { was.status == :essential }
    unstarred = if was.status == :off { Status.off } else { :on }
    @appliances[rank]
      == Appliance { ..was, status: if is_starred { :essential } else { unstarred } }
  }

  for edit appliance in @appliances {
    if appliance.id != id or is_essential == (appliance.status == :essential) { continue }
    appliance.status = if is_essential { :essential } else { :on }
  }
}

pub fn Plan.remove(edit self, id: Int) { @appliances.retain(it => it.id != id) }

fn Plan.unused_name(self, wanted: Str, id: Int) -> Text {
  var name: Text = wanted, number = 1
  while @appliances.any(it => it.id != id and it.name == name) {
    number += 1
    name = "{wanted} {number}"
  }

  name
}
