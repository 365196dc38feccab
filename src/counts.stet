// Counts the least and the most months that one Life spent in an area, going by its dates.
part proofs/months, proofs/extremes

import ./accounts { Account, are_presences, has_no_lengths }
import ./dates { Range }
import ./lives { Life, is_within, respects, stage_end, stage_start }
import ./places { Presence }
import ./stages { Period, Stage }
import ./truth {
  Truth, birth_of, fits, interview_of, lived_in, said_address, true_months, true_months_before,
}

// The least and the most months of a stage that were spent in an area, and away from it.
pub data Split { there: Range, away: Range }

internal fn Split.of(period: Period, most_there: Int, most_away: Int) -> Split {
  months = period.until - period.from
  Split {
    there: Range { low: months - most_away, high: most_there },
    away: Range { low: months - most_there, high: most_away },
  }
}

// Goes by the dates alone, which is enough if the account has no lengths. `presences` says which
// homes were in the area.
internal inline fn split_by_dates(life: Life, presences: [Presence], stage: Stage) -> Split {
  require presences.size == life.dates.size - 1
  claim never panics
  claim result.there.low == least(life.dates, presences, true, stage)
  claim result.there.high == most(life.dates, presences, true, stage)
  claim result.away.low == least(life.dates, presences, false, stage)
  claim result.away.high == most(life.dates, presences, false, stage)

  period = life.period(stage)
  most_there = most_months(life, presences, :outside, period)
  most_away = most_months(life, presences, :inside, period)
  proof every_month_is_reached(life, presences, period.from, period.until)
  Split.of(period, most_there, most_away)
}

// Counts the months of a period that are in the reach of some home whose presence isn't `skipped`.
// Reaches overlap, so adding up their lengths would count some months twice.
fn most_months(life: Life, presences: [Presence], skipped: Presence, period: Period) -> Int {
  proved require presences.size == life.dates.size - 1
  claim result == reached(life.dates, presences, skipped, period.from, period.until)

  var total = 0, counted_until = period.from
  for home, presence in presences {
    invariant total == reached(life.dates, presences, skipped, period.from, counted_until)
    invariant every earlier in 0..home {
      presences[earlier] == skipped
        or min(life.dates[earlier + 1].high, period.until)
          <= max(life.dates[earlier].low, counted_until)
    }

    if presence == skipped { continue }

    reach = life.reach(home)
    from = max(reach.from, counted_until)
    until = min(reach.until, period.until)
    if from < until {
      proof reached_run(life.dates, presences, skipped, period.from, counted_until, from, false)
      proof reached_run(life.dates, presences, skipped, period.from, from, until, true)
      total += until - from
      counted_until = until
    }
  }

  // No home reaches the months that are left.
  proof reached_run(life.dates, presences, skipped, period.from, counted_until, period.until, false)
  total
}
