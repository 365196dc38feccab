// Why the true number of months is never outside the least and the most.
part of counts

// This month is in the reach of some home whose presence isn't `skipped`.
spec fn is_reached(dates: [Range], presences: [Presence], skipped: Presence, month: Int) -> Bool {
  any home in 0..min(presences.size, dates.size - 1) {
    presences[home] != skipped and dates[home].low <= month < dates[home + 1].high
  }
}

spec fn reached(
  dates: [Range],
  presences: [Presence],
  skipped: Presence,
  from: Int,
  until: Int,
) -> Int {
  decreases until - from
  claim 0 <= result <= max(until - from, 0)

  if until <= from { return 0 }

  reached(dates, presences, skipped, from, until - 1)
    + Int(is_reached(dates, presences, skipped, until - 1))
}

// Extends a count over a run of months that are all reached, or of which none is.
proof fn reached_run(
  dates: [Range],
  presences: [Presence],
  skipped: Presence,
  from: Int,
  start: Int,
  end: Int,
  are_reached: Bool,
) {
  require from <= start <= end
  require every month in start..end { is_reached(dates, presences, skipped, month) == are_reached }
  decreases end - start
  claim reached(dates, presences, skipped, from, end)
    == reached(dates, presences, skipped, from, start) + if are_reached { end - start } else { 0 }

  if start < end {
    reached_run(dates, presences, skipped, from, start, end - 1, are_reached)
  }
}

// The presence that rules a home out, when counting the months in an area or away from it.
pub spec fn ruled_out(is_in: Bool) -> Presence {
  if is_in { :outside } else { :inside }
}

pub spec fn most(dates: [Range], presences: [Presence], is_in: Bool, stage: Stage) -> Int {
  reached(dates, presences, ruled_out(is_in), stage_start(dates, stage), stage_end(dates, stage))
}

pub spec fn least(dates: [Range], presences: [Presence], is_in: Bool, stage: Stage) -> Int {
  stage_end(dates, stage) - stage_start(dates, stage) - most(dates, presences, not is_in, stage)
}

// Returns the home in which a month was spent.
pub spec fn home_at(dates: [Int], month: Int, last: Int) -> Int {
  require 0 <= last < dates.size - 1 and dates[0] <= month < dates[last + 1]
  decreases last
  claim 0 <= result <= last and dates[result] <= month < dates[result + 1]

  if dates[last] <= month { last } else { home_at(dates, month, last - 1) }
}

// Each month of a life may have been spent in the area or away, so no least is above its most.
proof fn every_month_is_reached(life: Life, presences: [Presence], from: Int, until: Int) {
  require presences.size == life.dates.size - 1
  require life.dates[0].low <= from and until <= life.dates[presences.size].low
  decreases until - from
  claim reached(life.dates, presences, :outside, from, until)
      + reached(life.dates, presences, :inside, from, until)
    >= until - from

  if from < until { every_month_is_reached(life, presences, from, until - 1) }
}

proof fn true_month_is_reached(
  truth: Truth,
  account: Account,
  life: Life,
  presences: [Presence],
  area: [Int],
  month: Int,
) {
  require fits(truth, account) and is_within(truth.dates, life.dates)
  require are_presences(presences, account, area)
  require birth_of(truth) <= month < interview_of(truth)
  claim is_reached(life.dates, presences, ruled_out(lived_in(truth, area, month)), month)

  home = home_at(truth.dates, month, truth.dates.size - 2)
  prove life.dates[home].low <= month < life.dates[home + 1].high
  prove lived_in(truth, area, month) == area.is_prefix_of(truth.homes[home])
  prove presences[home] != ruled_out(area.is_prefix_of(truth.homes[home]))
}

// Each month of a stage is counted either in the area or away from it, and only if it's reached.
pub proof fn months_are_reached(
  truth: Truth,
  account: Account,
  life: Life,
  presences: [Presence],
  area: [Int],
  stage: Stage,
  end: Int,
) {
  require fits(truth, account) and is_within(truth.dates, life.dates)
  require are_presences(presences, account, area) and end <= interview_of(truth)
  decreases end - birth_of(truth)

  spec from = stage_start(life.dates, stage)
  spec until = min(end, stage_end(life.dates, stage))
  spec there = true_months_before(truth, area, true, stage, end)
  spec away = true_months_before(truth, area, false, stage, end)
  claim there + away == max(until - from, 0)
  claim there <= reached(life.dates, presences, :outside, from, until)
  claim away <= reached(life.dates, presences, :inside, from, until)

  if end > birth_of(truth) {
    months_are_reached(truth, account, life, presences, area, stage, end - 1)
    true_month_is_reached(truth, account, life, presences, area, end - 1)
  }
}

pub proof fn truth_is_between(
  truth: Truth,
  account: Account,
  life: Life,
  presences: [Presence],
  area: [Int],
  stage: Stage,
) {
  require fits(truth, account) and is_within(truth.dates, life.dates)
  require are_presences(presences, account, area)
  claim every is_in: Bool {
    least(life.dates, presences, is_in, stage)
      <= true_months(truth, area, is_in, stage)
      <= most(life.dates, presences, is_in, stage)
  }

  months_are_reached(truth, account, life, presences, area, stage, interview_of(truth))
}
