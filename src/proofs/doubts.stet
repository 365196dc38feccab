// Why extremes that differ always leave a date or a place to ask about.
part of timeline

// This month may or may not have been spent in the area, because of where this home was, or because
// of when the move to it crossed the area's border.
pub spec fn casts_doubt(dates: [Range], presences: [Presence], home: Int, month: Int) -> Bool {
  if not 0 <= home < min(presences.size, dates.size - 1) { return false }
  if presences[home] == :unsure { return dates[home].low <= month < dates[home + 1].high }

  home > 0
    and presences[home - 1] != :unsure
    and presences[home - 1] != presences[home]
    and dates[home].low <= month < dates[home].high
}

pub spec fn has_doubt(dates: [Range], presences: [Presence], from: Int, until: Int) -> Bool {
  any month in from..until {
    any home in 0..presences.size { casts_doubt(dates, presences, home, month) }
  }
}

pub proof fn differing_extremes_have_doubt(life: Life, presences: [Presence], stage: Stage) {
  require presences.size == life.dates.size - 1
  claim every is_in: Bool {
    if least(life.dates, presences, is_in, stage) < most(life.dates, presences, is_in, stage) {
      has_doubt(life.dates, presences, stage_start(life.dates, stage), stage_end(life.dates, stage))
    }
  }

  month_reached_twice(life, presences, stage_start(life.dates, stage), stage_end(life.dates, stage))
}

// If the most months there and the most away add up to too many, some month is counted in both.
proof fn month_reached_twice(life: Life, presences: [Presence], from: Int, until: Int) {
  require presences.size == life.dates.size - 1
  decreases until - from

  spec there = reached(life.dates, presences, :outside, from, until)
  spec away = reached(life.dates, presences, :inside, from, until)
  claim if there + away > max(until - from, 0) { has_doubt(life.dates, presences, from, until) }

  if from < until { month_reached_twice(life, presences, from, until - 1) }
}

// The earliest and the latest month that a life leaves open for an event could both have happened.
pub proof fn date_ends_can_happen(account: Account, life: Life, event: Int) {
  require respects(life.dates, account) and 0 <= event < life.dates.size
  claim could_be_in_month(account, event, life.dates[event].low)
  claim could_be_in_month(account, event, life.dates[event].high)

  homes = range_list(0, account.moves.size + 1).map(home => said_address(account, home))
  prove fits(Truth { dates: life.dates.map(date => date.low), homes }, account)
  prove fits(Truth { dates: life.dates.map(date => date.high), homes }, account)
}
