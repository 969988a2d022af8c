// Joins the extra hours into runs, each with the figure that the battery's gauge must show first.
import ./appliance { Appliance }
import ./equipment { Equipment, Percent }
import ./plan { Supply }
import ./runway { Runway }
import ./timetable { Timetable }

// It begins once `start` hours of the outage have passed.
pub data Run { appliance: Appliance, rank: Size, start: Size, hours: Size, gauge: Percent }

// `appliances` is the list once the advice is followed. The runs go by start, and then by rank.
pub fn runs(supply: Supply, appliances: [Appliance]) -> List<Run> {
  timetable = Timetable(supply, appliances)
  var without_margin = Runway(timetable.runway.battery, 0, timetable.runway.tolls)
  var found = List<Run>()
  for start, row in timetable.is_extra {
    for rank, is_extra in row {
      if not is_extra or (start > 0 and timetable.is_extra[start - 1][rank]) { continue }
      found.push(Run {
        appliance: appliances[rank],
        rank,
        start,
        hours: hours_from(timetable.is_extra, rank, start),
        gauge: lowest_percent(supply.equipment, without_margin.least_at(start)),
      })
    }
  }

  found
}

fn hours_from(is_extra: [List<Bool>], rank: Size, start: Size) -> Size {
  var end = start
  while end < is_extra.size and is_extra[end][rank] { end += 1 }

  end - start
}

// The lowest whole percent, not below the reserve, at which the battery holds this much.
fn lowest_percent(equipment: Equipment, least: Int) -> Percent {
  max(equipment.reserve_percent, (least * 100).ceil_div(equipment.capacity))
}
