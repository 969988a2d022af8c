// Extra hours are when something that's off can still run. README.md gives the rule under that
// name. The page calls only `runs`, and each of these modules builds on those above it.
//
// - load adds up what's on in one hour. It says whether one more appliance would overload it, and
//   gives that hour's toll on the battery.
// - runway has a toll for each hour. It says whether the battery would still get through to the
//   end if one of them were heavier.
// - timetable offers each appliance its hours in turn, and keeps those that both of these allow.
// - This file joins those hours into runs, each with the figure that the gauge must show first.
//
// A `_spec` file has the plain definitions that its module's claims are written in, and the lemmas
// that prove them. extra_hours_promises.stet builds on those claims, to prove what README.md tells
// a user. extra_hours_model.tests is a slow model of the whole rule, for the tests to compare with.
import ./load
import ./runway { Runway }
import ./timetable { Timetable, house }
import ../advice { Advice }
import ../appliance { Appliance }
import ../equipment { Equipment, Percent }
import ../forecast { Forecast }
import ../plan { Plan, Supply }

part extra_hours_promises

// It begins once `start` hours of the outage have passed. If a top-up comes then, `gauge` is for
// just after it.
pub data Run {
  appliance: Appliance,
  rank: Size,
  start: Size,
  hours: Size,
  gauge: Percent,
  is_after_top_up: Bool,
}

// `appliances` is the list once the advice is followed. The runs go by start, and then by rank.
pub fn runs(supply: Supply, appliances: [Appliance]) -> List<Run> {
  spec chosen = Timetable(supply, appliances)
  claim every run in result { is_run_of(run, chosen) }
  claim every elapsed, row in chosen.is_extra {
    every rank, is_extra in row {
      not is_extra or result.any(run => covers(run, rank, elapsed))
    }
  }

  claim every later in 1..result.size {
    comes_before(result[later - 1], result[later].start, result[later].rank)
  }

  planned = Timetable(supply, appliances)
  var without_margin = Runway(planned.runway.battery, 0, copy planned.runway.tolls)
  var found = List<Run>()
  for start, row in planned.is_extra {
    invariant every run in found { is_run_of(run, planned) and run.start < start }
    invariant every elapsed in 0..start {
      every rank, is_extra in planned.is_extra[elapsed] {
        not is_extra or found.any(run => covers(run, rank, elapsed))
      }
    }

    for rank, is_extra in row {
      invariant every run in found { is_run_of(run, planned) and comes_before(run, start, rank) }
      invariant every elapsed in 0..start {
        every other, was_extra in planned.is_extra[elapsed] {
          not was_extra or found.any(run => covers(run, other, elapsed))
        }
      }

      invariant every above in 0..rank {
        not row[above] or found.any(run => covers(run, above, start))
      }

      if not is_extra or (start > 0 and planned.is_extra[start - 1][rank]) { continue }
      found.push(Run {
        appliance: appliances[rank],
        rank,
        start,
        hours: hours_from(planned.is_extra, rank, start),
        gauge: lowest_percent(supply.equipment, without_margin.least_once_topped_up(start)),
        is_after_top_up: supply.top_up_at(start) > 0,
      })
    }
  }

  found
}

fn hours_from(is_extra: [List<Bool>], rank: Size, start: Size) -> Size {
  claim every elapsed in start..start + result {
    elapsed < is_extra.size and is_extra[elapsed][rank]
  }

  claim start + result >= is_extra.size or not is_extra[start + result][rank]

  var end = start
  while end < is_extra.size and is_extra[end][rank] { end += 1 }

  end - start
}

// The lowest whole percent, not below the reserve, at which the battery holds this much.
fn lowest_percent(equipment: Equipment, least: Int) -> Percent {
  claim is_lowest_percent(result, equipment, least)

  max(equipment.reserve_percent, (least * 100).ceil_div(equipment.capacity))
}

spec fn covers(run: Run, rank: Int, elapsed: Int) -> Bool {
  run.rank == rank and run.start <= elapsed < run.start + run.hours
}

spec fn comes_before(run: Run, start: Int, rank: Int) -> Bool {
  run.start < start or (run.start == start and run.rank < rank)
}

// It's a whole stretch of one appliance's extra hours, and its figure is for its first.
spec fn is_run_of(run: Run, chosen: Timetable) -> Bool {
  (is_extra, end) = (chosen.is_extra, run.start + run.hours)
  chosen.appliances.get(run.rank) == run.appliance
    and run.start < end <= is_extra.size
    and every elapsed in run.start..end { is_extra[elapsed][run.rank] }
    and (run.start == 0 or not is_extra[run.start - 1][run.rank])
    and (end == is_extra.size or not is_extra[end][run.rank])
    and run.is_after_top_up == (chosen.supply.top_up_at(run.start) > 0)
    and is_lowest_percent(
      run.gauge,
      chosen.supply.equipment,
      runway.least_after_first_top_up(chosen.runway.battery, 0, chosen.runway.tolls[run.start..]),
    )
}

spec fn is_lowest_percent(percent: Int, equipment: Equipment, least: Int) -> Bool {
  percent >= equipment.reserve_percent
    and equipment.capacity * percent / 100 >= least
    and (percent == equipment.reserve_percent or equipment.capacity * (percent - 1) / 100 < least)
}
