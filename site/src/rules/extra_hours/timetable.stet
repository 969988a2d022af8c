// Chooses the hours of the outage in which what's switched off can still run.
import ./load { Load }
import ./runway { Runway, Toll }
import ../appliance { Appliance }
import ../plan { Supply }

part timetable_spec

pub type Timetable {
  pub readonly supply: Supply,
  pub readonly appliances: List<Appliance>,
  // Whether it's an extra hour, by the hour of the outage and then the appliance's rank.
  pub readonly is_extra: List<List<Bool>>,
  loads: List<Load>,
  pub readonly runway: Runway,
}
  claim @is_extra.size == @loads.size == @runway.tolls.size == @supply.outage.hour_count()
  claim every row in @is_extra { row.size == @appliances.size }

  // The sums that it keeps are those of the house with its extra hours.
  claim @runway.battery == @supply.equipment.battery() and @runway.floor == floor_of(@supply)
  claim every elapsed, row in @is_extra {
    load.is_load_of(
      @loads[elapsed],
      @supply,
      house(@appliances, row),
      @supply.outage.hour_at(elapsed),
    )
  }
  claim every elapsed, row in @is_extra {
    load.is_toll_of(@runway.tolls[elapsed], @supply, house(@appliances, row), elapsed)
  }

  // Every extra hour is for something that's off, and passes both tests with all the others
  // counted.
  claim every row in @is_extra {
    every rank, is_extra in row { not is_extra or @appliances[rank].status == :off }
  }
  claim every elapsed, row in @is_extra {
    not row.has(true) or load.carries_outage_hour(@supply, house(@appliances, row), elapsed)
  }
  claim every elapsed, row in @is_extra {
    not row.has(true) or runway.gets_through(@runway.battery, @runway.floor, @runway.tolls, elapsed)
  }

type Answer = given | overloaded | refused

// The most important appliance chooses first, and from the last hour back, so that spare energy is
// spent late.
pub fn Timetable.new(supply: Supply, appliances: [Appliance]) -> Timetable {
  claim result.supply == supply and result.appliances == appliances

  var timetable = without_extras(supply, appliances)
  for rank, appliance in appliances {
    if appliance.status != :off { continue }
    for elapsed in reverse 0..supply.outage.hour_count() {
      if not timetable.is_painted(rank, elapsed) { continue }
      if timetable.offer(rank, elapsed) != :overloaded { continue }
      if not timetable.move_to(rank, elapsed - 1) { _ = timetable.move_to(rank, elapsed + 1) }
    }
  }

  timetable
}

fn without_extras(supply: Supply, appliances: [Appliance]) -> Timetable {
  claim result.supply == supply and result.appliances == appliances
  claim every row in result.is_extra { not row.has(true) }

  (equipment, outage) = (supply.equipment, supply.outage)
  usual = List.filled_by(24, hour => Load(supply, appliances, hour))
  loads = List.filled_by(outage.hour_count(), elapsed => usual[outage.hour_at(elapsed)])
  tolls = List.filled_by(outage.hour_count(), elapsed => loads[elapsed].toll(supply, elapsed))
  no_extras = List.filled(appliances.size, false)
  prove house(appliances, no_extras) == appliances

  // A charge is in whole watt-hours, so it reaches the exact figure just when it reaches this one.
  floor = (equipment.capacity * (equipment.reserve_percent + supply.margin_percent)).ceil_div(100)
  Timetable {
    supply,
    appliances,
    is_extra: List.filled(outage.hour_count(), no_extras),
    loads,
    runway: Runway(equipment.battery(), floor, tolls),
  }
}

fn Timetable.is_painted(self, rank: Size, elapsed: Size) -> Bool {
  @appliances[rank].schedule.has(@supply.outage.hour_at(elapsed))
}

// Tries this hour in place of one that's overloaded, and returns whether it was given.
fn Timetable.move_to(edit self, rank: Size, elapsed: Int) -> Bool {
  proved require rank < @appliances.size and @appliances[rank].status == :off
  claim @supply == old @supply and @appliances == old @appliances

  0 <= elapsed < @is_extra.size
    and not @is_painted(rank, elapsed)
    and @offer(rank, elapsed) == :given
}

fn Timetable.offer(edit self, rank: Size, elapsed: Size) -> Answer {
  proved require rank < @appliances.size and @appliances[rank].status == :off
  proved require elapsed < @is_extra.size

  spec is_new = not old @is_extra[elapsed][rank]
  spec row = (old @is_extra[elapsed]).with_item_at(rank, true)
  spec trial = house(old @appliances, row)
  claim @supply == old @supply and @appliances == old @appliances
  claim @is_extra
    == if result == :given { (old @is_extra).with_item_at(elapsed, row) } else { old @is_extra }

  // An hour that it doesn't have yet is given exactly if it passes both tests.
  claim (result == :overloaded)
    == (is_new and not load.carries_outage_hour(@supply, trial, elapsed))
  claim every due: Toll {
    if is_new and result != :overloaded and load.is_toll_of(due, @supply, trial, elapsed) {
      tolls = (old @runway.tolls).with_item_at(elapsed, due)
      (result == :given) == runway.gets_through(@runway.battery, @runway.floor, tolls, elapsed)
    }
  }

  if @is_extra[elapsed][rank] { return :refused }
  spec so_far = house(@appliances, @is_extra[elapsed])
  prove so_far[rank] == @appliances[rank]
  prove trial == so_far.with_item_at(rank, load.running(so_far[rank]))
  if @loads[elapsed].overloads_with(@supply, @appliances[rank]) { return :overloaded }

  heavier = @loads[elapsed].plus(@supply, @appliances[rank])
  toll = heavier.toll(@supply, elapsed)
  proof load.plus_is_right(
    @loads[elapsed],
    heavier,
    @supply,
    so_far,
    @supply.outage.hour_at(elapsed),
    rank,
  )
  proof load.toll_is_right(toll, heavier, @supply, trial, elapsed)
  if not @runway.try_toll(elapsed, toll) { return :refused }

  @loads[elapsed] = heavier
  @is_extra[elapsed][rank] = true
  :given
}
