// Why the least and the most could really have happened, if the account has no lengths.
//
// For one month of birth, a single life spends every month that it can in the area: it moves there
// as early as it can, and leaves as late as it can. Another spends every month that it can away.
// Those two lives give the extremes of every stage at once.
part of counts

spec fn extreme_date(dates: [Range], presences: [Presence], is_in: Bool, at: Int) -> Int {
  require 0 <= at < dates.size
  decreases dates.size - at

  if at == dates.size - 1 or presences.get(at) != ruled_out(is_in) { return dates[at].low }

  min(dates[at].high, extreme_date(dates, presences, is_in, at + 1))
}

// The life with these dates whose doubtful homes were all in the area, or else all away from it.
pub spec fn favoring(
  account: Account,
  exact: [Int],
  presences: [Presence],
  area: [Int],
  is_in: Bool,
) -> Truth {
  Truth {
    dates: exact,
    homes: range_list(0, presences.size).map(home => {
      if is_in and presences[home] == :unsure { area } else { said_address(account, home) }
    }),
  }
}

// The life that has the most months in the area, or if `is_in` is false, away from it.
pub spec fn extreme(
  account: Account,
  dates: [Range],
  presences: [Presence],
  area: [Int],
  is_in: Bool,
) -> Truth {
  exact = range_list(0, dates.size).map(at => extreme_date(dates, presences, is_in, at))
  favoring(account, exact, presences, area, is_in)
}

proof fn extreme_dates_rise(life: Life, presences: [Presence], is_in: Bool, at: Int) {
  require 0 <= at < life.dates.size
  decreases life.dates.size - at

  spec date = extreme_date(life.dates, presences, is_in, at)
  claim life.dates[at].low <= date <= life.dates[at].high
  claim every later in at..life.dates.size {
    date <= extreme_date(life.dates, presences, is_in, later)
  }

  if at < life.dates.size - 1 { extreme_dates_rise(life, presences, is_in, at + 1) }
}

proof fn extreme_fits(
  account: Account,
  life: Life,
  presences: [Presence],
  area: [Int],
  is_in: Bool,
) {
  require respects(life.dates, account) and are_presences(presences, account, area)
  require has_no_lengths(account)

  spec truth = extreme(account, life.dates, presences, area, is_in)
  claim fits(truth, account) and is_within(truth.dates, life.dates)

  prove every at in 0..life.dates.size {
    life.dates[at].low <= truth.dates[at] <= life.dates[at].high
      and every later in at..life.dates.size { truth.dates[at] <= truth.dates[later] }
  } by {
    // No extreme date comes before an earlier one.
    extreme_dates_rise(life, presences, is_in, at)
  }
}

proof fn extreme_takes_month(
  account: Account,
  life: Life,
  presences: [Presence],
  area: [Int],
  is_in: Bool,
  month: Int,
) {
  require respects(life.dates, account) and are_presences(presences, account, area)
  require has_no_lengths(account)
  require is_reached(life.dates, presences, ruled_out(is_in), month)

  spec truth = extreme(account, life.dates, presences, area, is_in)
  claim lived_in(truth, area, month) == is_in

  extreme_fits(account, life, presences, area, is_in)
  home = home_at(truth.dates, month, truth.dates.size - 2)

  // Every home that counts is entered as early as it can be.
  prove every other in 0..presences.size {
    if presences[other] != ruled_out(is_in) { truth.dates[other] == life.dates[other].low }
  }

  // A home that's ruled out is entered as late as it can be, and left as soon as a better one can
  // begin, so it never holds a month that a better one reaches.
  prove presences[home] != ruled_out(is_in)
}

proof fn extreme_takes_months(
  account: Account,
  life: Life,
  presences: [Presence],
  area: [Int],
  is_in: Bool,
  stage: Stage,
  end: Int,
) {
  require respects(life.dates, account) and are_presences(presences, account, area)
  require has_no_lengths(account)
  require end <= account.interviewed
  decreases end - life.dates[0].low

  spec truth = extreme(account, life.dates, presences, area, is_in)
  spec until = min(end, stage_end(life.dates, stage))
  claim true_months_before(truth, area, is_in, stage, end)
    >= reached(life.dates, presences, ruled_out(is_in), stage_start(life.dates, stage), until)

  extreme_fits(account, life, presences, area, is_in)
  if end > life.dates[0].low {
    extreme_takes_months(account, life, presences, area, is_in, stage, end - 1)
    if is_reached(life.dates, presences, ruled_out(is_in), end - 1) {
      extreme_takes_month(account, life, presences, area, is_in, end - 1)
    }
  }
}

pub proof fn extreme_is_exact(
  account: Account,
  life: Life,
  presences: [Presence],
  area: [Int],
  is_in: Bool,
  stage: Stage,
) {
  require respects(life.dates, account) and are_presences(presences, account, area)
  require has_no_lengths(account)

  spec truth = extreme(account, life.dates, presences, area, is_in)
  claim fits(truth, account) and is_within(truth.dates, life.dates)
  claim true_months(truth, area, is_in, stage) == most(life.dates, presences, is_in, stage)
  claim true_months(truth, area, not is_in, stage) == least(life.dates, presences, not is_in, stage)

  extreme_fits(account, life, presences, area, is_in)
  extreme_takes_months(account, life, presences, area, is_in, stage, account.interviewed)
  months_are_reached(truth, account, life, presences, area, stage, account.interviewed)
}
