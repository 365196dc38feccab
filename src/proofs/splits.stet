// Why the months that are counted for one Life, by its dates or by its lengths, are the true ones.
part of timeline

pub spec fn is_life_in(life: Life, known: Timeline) -> Bool {
  respects(life.dates, known.account) and is_tight(life.dates, known.lengths)
}

// The true life fits the account, and has this Life's month of birth.
pub spec fn is_life_of(truth: Truth, account: Account, life: Life) -> Bool {
  fits(truth, account) and is_within(truth.dates, life.dates)
}

spec fn is_between(split: Split, truth: Truth, area: [Int], stage: Stage) -> Bool {
  split.there.low <= true_months(truth, area, true, stage) <= split.there.high
    and split.away.low <= true_months(truth, area, false, stage) <= split.away.high
}

spec fn ends_can_happen(split: Split, account: Account, area: [Int], stage: Stage) -> Bool {
  can_happen(account, area, true, stage, split.there.low)
    and can_happen(account, area, true, stage, split.there.high)
    and can_happen(account, area, false, stage, split.away.low)
    and can_happen(account, area, false, stage, split.away.high)
}

pub spec fn is_split_of(
  split: Split,
  account: Account,
  life: Life,
  area: [Int],
  stage: Stage,
) -> Bool {
  (every truth: Truth {
    if is_life_of(truth, account, life) { is_between(split, truth, area, stage) }
  })
    and has_months(account, life, area, stage, split.there.high, split.away.low)
    and has_months(account, life, area, stage, split.there.low, split.away.high)
}

spec fn has_months(
  account: Account,
  life: Life,
  area: [Int],
  stage: Stage,
  there: Int,
  away: Int,
) -> Bool {
  any truth: Truth {
    is_life_of(truth, account, life)
      and true_months(truth, area, true, stage) == there
      and true_months(truth, area, false, stage) == away
  }
}

// The true months with this month of birth are never outside the range, and reach both of its ends.
pub spec fn is_range_of(
  months: Range,
  account: Account,
  life: Life,
  area: [Int],
  is_in: Bool,
  stage: Stage,
) -> Bool {
  (every truth: Truth {
    if is_life_of(truth, account, life) {
      months.low <= true_months(truth, area, is_in, stage) <= months.high
    }
  })
    and (any truth: Truth {
      is_life_of(truth, account, life) and true_months(truth, area, is_in, stage) == months.low
    })
    and any truth: Truth {
      is_life_of(truth, account, life) and true_months(truth, area, is_in, stage) == months.high
    }
}

spec fn is_split_by_dates(split: Split, life: Life, presences: [Presence], stage: Stage) -> Bool {
  split.there.low == least(life.dates, presences, true, stage)
    and split.there.high == most(life.dates, presences, true, stage)
    and split.away.low == least(life.dates, presences, false, stage)
    and split.away.high == most(life.dates, presences, false, stage)
}

// Lengths only rule lives out, so they can't change a count that the dates alone make exact.
proof fn dates_are_enough(
  split: Split,
  account: Account,
  life: Life,
  presences: [Presence],
  area: [Int],
  stage: Stage,
) {
  require respects(life.dates, account) and are_presences(presences, account, area)
  require is_split_by_dates(split, life, presences, stage)
  require has_no_lengths(account) or split.there.low == split.there.high
  claim is_split_of(split, account, life, area, stage)

  prove every truth: Truth {
    if is_life_of(truth, account, life) { is_between(split, truth, area, stage) }
  } by {
    truth_is_between(truth, account, life, presences, area, stage)
  }

  if has_no_lengths(account) {
    extreme_is_exact(account, life, presences, area, true, stage)
    extreme_is_exact(account, life, presences, area, false, stage)
  } else {
    prove is_life_of(as_said(account, life.dates.map(date => date.low)), account, life)
  }
}

// The life with these dates, whose homes are just where the account says.
pub spec fn as_said(account: Account, exact: [Int]) -> Truth {
  Truth {
    dates: exact,
    homes: range_list(0, account.moves.size + 1).map(home => said_address(account, home)),
  }
}

// The route counts the homes that may have been in the area, or if `is_in` is false, away from it.
pub spec fn is_route_of(
  route: Route,
  known: Timeline,
  life: Life,
  area: [Int],
  is_in: Bool,
) -> Bool {
  is_life_in(life, known)
    and route.dates == life.dates
    and route.lengths == known.lengths
    and are_presences(route.presences, known.account, area)
    and route.skipped == ruled_out(is_in)
}

pub spec fn is_period_of(period: Period, life: Life, stage: Stage) -> Bool {
  period.from == stage_start(life.dates, stage) and period.until == stage_end(life.dates, stage)
}

// Each home that the route counts, and that had any months, really was on that side of the border.
pub spec fn counts_truly(route: Route, truth: Truth, area: [Int], is_in: Bool) -> Bool {
  every home in 0..min(route.presences.size, truth.homes.size) {
    route.presences[home] == route.skipped
      or area.is_prefix_of(truth.homes[home]) == is_in
      or months_in(truth, home) == 0
  }
}

// One more month adds to the count just if the home that it was spent in is counted.
proof fn gains_grow(route: Route, exact: [Int], homes: Int, from: Int, month: Int, home: Int) {
  require is_in_order(exact) and 0 <= homes < exact.size and 0 <= home < exact.size - 1
  require from <= month and exact[home] <= month < exact[home + 1]
  decreases homes
  claim gains(route, exact, homes, from, month + 1)
    == gains(route, exact, homes, from, month)
      + Int(home < homes and route.presences.get(home) != route.skipped)

  if homes > 0 { gains_grow(route, exact, homes - 1, from, month, home) }
}

proof fn no_gains_in_no_time(route: Route, exact: [Int], homes: Int, from: Int, until: Int) {
  require until <= from
  decreases homes
  claim gains(route, exact, homes, from, until) == 0

  if homes > 0 { no_gains_in_no_time(route, exact, homes - 1, from, until) }
}

proof fn true_months_are_gained(
  route: Route,
  known: Timeline,
  life: Life,
  truth: Truth,
  area: [Int],
  is_in: Bool,
  stage: Stage,
  end: Int,
) {
  require is_route_of(route, known, life, area, is_in) and is_life_of(truth, known.account, life)
  require end <= interview_of(truth)
  decreases end - birth_of(truth)

  spec from = stage_start(life.dates, stage)
  spec until = min(end, stage_end(life.dates, stage))
  spec gained = gains(route, truth.dates, route.lengths.size, from, until)
  spec months = true_months_before(truth, area, is_in, stage, end)
  claim months <= gained and if counts_truly(route, truth, area, is_in) { months == gained }

  if end > birth_of(truth) {
    true_months_are_gained(route, known, life, truth, area, is_in, stage, end - 1)
    home = home_at(truth.dates, end - 1, truth.dates.size - 2)
    prove lived_in(truth, area, end - 1) == area.is_prefix_of(truth.homes[home])
    if from < end {
      gains_grow(route, truth.dates, route.lengths.size, from, end - 1, home)
    }

    if end <= from {
      no_gains_in_no_time(route, truth.dates, route.lengths.size, from, min(end - 1, until))
    }
  }
}

// A true life follows the route, which counts at least its months on that side of the border.
pub proof fn truth_is_counted(
  route: Route,
  known: Timeline,
  life: Life,
  truth: Truth,
  area: [Int],
  is_in: Bool,
  stage: Stage,
  period: Period,
) {
  require is_route_of(route, known, life, area, is_in) and is_life_of(truth, known.account, life)
  require is_period_of(period, life, stage)

  spec months = true_months(truth, area, is_in, stage)
  claim follows(truth.dates, route) and months <= counted(route, truth.dates, period)
  claim if counts_truly(route, truth, area, is_in) { months == counted(route, truth.dates, period) }
  claim months + true_months(truth, area, not is_in, stage) == period.until - period.from

  true_months_are_gained(route, known, life, truth, area, is_in, stage, interview_of(truth))
  months_are_reached(truth, known.account, life, route.presences, area, stage, interview_of(truth))
}

proof fn course_fits(known: Timeline, life: Life, exact: [Int]) {
  require is_life_in(life, known) and is_course(exact, life.dates, known.lengths)
  claim dates_fit(exact, known.account)
}

// Each course of the route is a life that could have happened, with all the months that it counts.
pub proof fn course_can_happen(
  route: Route,
  known: Timeline,
  life: Life,
  exact: [Int],
  area: [Int],
  is_in: Bool,
) {
  require is_route_of(route, known, life, area, is_in) and follows(exact, route)

  spec truth = favoring(known.account, exact, route.presences, area, is_in)
  claim is_life_of(truth, known.account, life) and counts_truly(route, truth, area, is_in)
}

// No true life has more than the most of any course, and one has just that many.
proof fn most_is_true(
  route: Route,
  known: Timeline,
  life: Life,
  area: [Int],
  is_in: Bool,
  stage: Stage,
  period: Period,
  months: Int,
) {
  require is_route_of(route, known, life, area, is_in) and is_period_of(period, life, stage)
  require is_most(months, route, period)

  spec rest = period.until - period.from - months
  spec there = if is_in { months } else { rest }
  spec away = if is_in { rest } else { months }
  claim has_months(known.account, life, area, stage, there, away)
  claim every truth: Truth {
    if is_life_of(truth, known.account, life) {
      true_months(truth, area, is_in, stage) <= months
        and true_months(truth, area, not is_in, stage) >= rest
    }
  } by {
    truth_is_counted(route, known, life, truth, area, is_in, stage, period)
  }

  prove every best: Truth {
    if follows(best.dates, route) and counted(route, best.dates, period) == months {
      has_months(known.account, life, area, stage, there, away)
    }
  } by {
    truth = favoring(known.account, best.dates, route.presences, area, is_in)
    course_can_happen(route, known, life, best.dates, area, is_in)
    truth_is_counted(route, known, life, truth, area, is_in, stage, period)
  }
}

// Each month of a period is spent in some home, so the two counts add up to at least all of them.
proof fn mosts_fill_period(
  there: Route,
  away: Route,
  period: Period,
  most_there: Int,
  most_away: Int,
) {
  require is_valid(there) and is_lived(period, there)
  require away.dates == there.dates and away.lengths == there.lengths
  require away.presences == there.presences and away.skipped != there.skipped
  require is_most(most_there, there, period) and is_most(most_away, away, period)
  claim most_there + most_away >= period.until - period.from
  claim 0 <= most_there <= period.until - period.from
    and 0 <= most_away <= period.until - period.from

  prove every truth: Truth {
    if follows(truth.dates, there) {
      counted(there, truth.dates, period) + counted(away, truth.dates, period)
          >= period.until - period.from
        and max(counted(there, truth.dates, period), counted(away, truth.dates, period))
          <= period.until - period.from
    }
  } by {
    gains_fill(there, away, truth.dates, there.lengths.size, period)
  }
}

proof fn gains_fill(there: Route, away: Route, exact: [Int], homes: Int, period: Period) {
  require follows(exact, there) and 0 <= homes < exact.size and exact[0] <= period.from
  require away.presences == there.presences and away.skipped != there.skipped
  decreases homes

  spec lived = max(min(exact[homes], period.until) - period.from, 0)
  spec one = gains(there, exact, homes, period.from, period.until)
  spec other = gains(away, exact, homes, period.from, period.until)
  claim max(one, other) <= lived <= one + other

  if homes > 0 { gains_fill(there, away, exact, homes - 1, period) }
}

// Any length that a Life's dates leave open for a stay could have happened.
proof fn length_can_happen(known: Timeline, life: Life, home: Int, months: Int) {
  require is_life_in(life, known) and 0 <= home < known.lengths.size
  require known.lengths[home].low <= months <= known.lengths[home].high
  require life.dates[home + 1].low - life.dates[home].high
    <= months
    <= life.dates[home + 1].high - life.dates[home].low
  claim could_have_lasted(known.account, home, months)

  arrives = max(life.dates[home].low, life.dates[home + 1].low - months)
  exact = routes.with_stay(life.dates, home, arrives, arrives + months)
  routes.stay_is_in_course(life.dates, known.lengths, home, arrives, arrives + months)
  course_fits(known, life, exact)
  prove fits(as_said(known.account, exact), known.account)
}

// A Life's earliest dates could all have happened together, and so could its latest.
pub proof fn ends_are_lives(known: Timeline, life: Life) {
  require is_life_in(life, known)
  claim is_life_of(as_said(known.account, life.dates.map(date => date.low)), known.account, life)
  claim fits(as_said(known.account, life.dates.map(date => date.high)), known.account)
}
