// Chooses the hours of the outage in which what's switched off can still run.
import ./appliance { Appliance }
import ./load { Load }
import ./plan { Supply }
import ./runway { Runway }

pub type Timetable {
  pub readonly supply: Supply,
  pub readonly appliances: List<Appliance>,
  // Whether it's an extra hour, by the hour of the outage and then the appliance's rank.
  pub readonly is_extra: List<List<Bool>>,
  loads: List<Load>,
  pub readonly runway: Runway,
}

type Answer = given | overloaded | too_little_energy

// The most important appliance chooses first, and from the last hour back, so that spare energy is
// spent late.
pub fn Timetable.new(supply: Supply, appliances: [Appliance]) -> Timetable {
  var timetable = without_extras(supply, appliances)
  for rank, appliance in appliances {
    if appliance.status != :off { continue }
    for at in reverse 0..supply.outage.hour_count() {
      if not timetable.is_painted(rank, at) { continue }
      if timetable.offer(rank, at) != :overloaded { continue }
      if not timetable.move_to(rank, at - 1) { _ = timetable.move_to(rank, at + 1) }
    }
  }

  timetable
}

fn without_extras(supply: Supply, appliances: [Appliance]) -> Timetable {
  (equipment, outage) = (supply.equipment, supply.outage)
  usual = List.filled_by(24, hour => Load(supply, appliances, hour))
  loads = List.filled_by(outage.hour_count(), at => usual[outage.hour_at(at)])
  tolls = List.filled_by(outage.hour_count(), at => loads[at].toll(supply, at))

  // A charge is in whole watt-hours, so it reaches the exact figure just when it reaches this one.
  floor = (equipment.capacity * (equipment.reserve_percent + supply.margin_percent)).ceil_div(100)
  Timetable {
    supply,
    appliances,
    is_extra: List.filled(outage.hour_count(), List.filled(appliances.size, false)),
    loads,
    runway: Runway(equipment.battery(), floor, tolls),
  }
}

fn Timetable.is_painted(self, rank: Size, at: Size) -> Bool {
  @appliances[rank].schedule.has(@supply.outage.hour_at(at))
}

// Tries this hour in place of one that's overloaded, and returns whether it was given.
fn Timetable.move_to(edit self, rank: Size, at: Int) -> Bool {
  if at < 0 or at >= @is_extra.size or @is_painted(rank, at) or @is_extra[at][rank] { return false }
  @offer(rank, at) == :given
}

fn Timetable.offer(edit self, rank: Size, at: Size) -> Answer {
  if @loads[at].overloads_with(@supply, @appliances[rank]) { return :overloaded }
  load = @loads[at].plus(@supply, @appliances[rank])
  if not @runway.try_toll(at, load.toll(@supply, at)) { return :too_little_energy }

  @loads[at] = load
  @is_extra[at][rank] = true
  :given
}
