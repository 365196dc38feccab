// How the months of one course of exact dates are counted, and how to make one course from others.
part of routes

// The dates are those of a Life.
pub spec fn is_valid(route: Route) -> Bool {
  is_tight(route.dates, route.lengths)
    and route.presences.size == route.lengths.size
    and route.lengths.size > 0
    and every date in route.dates { 0 <= date.low and date.high <= last_month }
}

// The period lies between the birth and the interview.
pub spec fn is_lived(period: Period, route: Route) -> Bool {
  route.dates.size > 0
    and route.dates[0].high <= period.from
    and period.until <= route.dates[route.dates.size - 1].low
}

pub spec fn follows(exact: [Int], route: Route) -> Bool {
  is_course(exact, route.dates, route.lengths)
}

spec fn date_at(exact: [Int], event: Int) -> Int { exact.get(event) else 0 }

spec fn is_counted(route: Route, home: Int) -> Bool { route.presences.get(home) != route.skipped }

// The months of `from..until` that one home adds to the count.
pub spec fn gain(route: Route, exact: [Int], home: Int, from: Int, until: Int) -> Int {
  if not is_counted(route, home) { return 0 }

  max(min(date_at(exact, home + 1), until) - max(date_at(exact, home), from), 0)
}

// The same for the first few homes.
pub spec fn gains(route: Route, exact: [Int], homes: Int, from: Int, until: Int) -> Int {
  decreases homes
  claim result >= 0

  if homes <= 0 { return 0 }

  gains(route, exact, homes - 1, from, until) + gain(route, exact, homes - 1, from, until)
}

pub spec fn counted(route: Route, exact: [Int], period: Period) -> Int {
  gains(route, exact, route.lengths.size, period.from, period.until)
}

// No course has more months of the period than this, and some course has this many.
pub spec fn is_most(months: Int, route: Route, period: Period) -> Bool {
  (every truth: Truth {
    if follows(truth.dates, route) { counted(route, truth.dates, period) <= months }
  })
    and any truth: Truth {
      follows(truth.dates, route) and counted(route, truth.dates, period) == months
    }
}

proof fn no_gains_before(route: Route, exact: [Int], home: Int, from: Int, until: Int) {
  require follows(exact, route) and 0 <= home < exact.size and exact[home] <= from
  decreases home
  claim gains(route, exact, home, from, until) == 0

  if home > 0 { no_gains_before(route, exact, home - 1, from, until) }
}

proof fn no_gains_after(route: Route, exact: [Int], home: Int, period: Period) {
  require follows(exact, route) and 0 <= home < exact.size and exact[home] >= period.until
  decreases exact.size - home
  claim counted(route, exact, period) == gains(route, exact, home, period.from, period.until)

  if home < route.lengths.size { no_gains_after(route, exact, home + 1, period) }
}

// Two courses that gain alike in each of some homes gain alike in them all.
pub proof fn gains_alike(
  route: Route,
  one: [Int],
  other: [Int],
  first: Int,
  end: Int,
  period: Period,
) {
  require 0 <= first <= end and every home in first..end {
    gain(route, one, home, period.from, period.until)
      == gain(route, other, home, period.from, period.until)
  }

  decreases end
  claim gains(route, one, end, period.from, period.until)
      - gains(route, one, first, period.from, period.until)
    == gains(route, other, end, period.from, period.until)
      - gains(route, other, first, period.from, period.until)

  if first < end { gains_alike(route, one, other, first, end - 1, period) }
}

// Every event is this many months after its earliest, or else at its latest.
spec fn delayed(dates: [Range], months: Int) -> [Int] {
  dates.map(date => min(date.low + months, date.high))
}

proof fn delayed_is_course(dates: [Range], lengths: [Length], months: Int) {
  require is_tight(dates, lengths) and months >= 0
  claim is_course(delayed(dates, months), dates, lengths)
}

spec fn can_count(route: Route, period: Period, months: Int) -> Bool {
  any truth: Truth {
    follows(truth.dates, route) and counted(route, truth.dates, period) >= months
  }
}

proof fn some_course_counts(route: Route, period: Period) {
  require is_valid(route)
  claim can_count(route, period, 0)

  truth = Truth { dates: delayed(route.dates, 0), homes: [] }
  delayed_is_course(route.dates, route.lengths, 0)
  prove follows(truth.dates, route) and counted(route, truth.dates, period) >= 0
}

// One course until the arrival in a home, and another from the departure on.
spec fn spliced(before: [Int], home: Int, after: [Int]) -> [Int] {
  range_list(0, before.size).map(at => if at <= home { before[at] } else { date_at(after, at) })
}

proof fn spliced_is_course(
  dates: [Range],
  lengths: [Length],
  before: [Int],
  home: Int,
  after: [Int],
) {
  require is_course(before, dates, lengths) and is_course(after, dates, lengths)
  require 0 <= home < lengths.size
  require lengths[home].low <= after[home + 1] - before[home] <= lengths[home].high

  spec both = spliced(before, home, after)
  claim is_course(both, dates, lengths)
  claim every at in 0..dates.size {
    both[at] == if at <= home { before[at] } else { after[at] }
  }
}

// A course that arrives in a home and leaves it in these months.
pub spec fn with_stay(dates: [Range], home: Int, arrives: Int, leaves: Int) -> [Int] {
  before = delayed(dates, arrives - (dates.get(home)?.low else 0))
  spliced(before, home, delayed(dates, leaves - (dates.get(home + 1)?.low else 0)))
}

pub proof fn stay_is_in_course(
  dates: [Range],
  lengths: [Length],
  home: Int,
  arrives: Int,
  leaves: Int,
) {
  require is_tight(dates, lengths) and 0 <= home < lengths.size
  require dates[home].low <= arrives <= dates[home].high
  require dates[home + 1].low <= leaves <= dates[home + 1].high
  require lengths[home].low <= leaves - arrives <= lengths[home].high

  spec exact = with_stay(dates, home, arrives, leaves)
  claim is_course(exact, dates, lengths) and exact[home] == arrives and exact[home + 1] == leaves

  (early, late) = (arrives - dates[home].low, leaves - dates[home + 1].low)

  // It follows one course up to this stay, and another after it.
  spliced_is_course(dates, lengths, delayed(dates, early), home, delayed(dates, late))
}
