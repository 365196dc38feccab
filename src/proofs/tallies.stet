// Why a tally is never less than a course has had, and never more than some course can have.
part of routes

// What's counted from the start of the period until a home is left, even if that's past its end.
spec fn so_far(route: Route, exact: [Int], home: Int, period: Period) -> Int {
  gains(route, exact, home, period.from, period.until)
    + gain(route, exact, home, period.from, date_at(exact, home + 1))
}

spec fn worth(tally: Tally, leaves: Int) -> Int { min(leaves - tally.since, tally.most) }

// Each of the tally's months can end a stay that began by the given month.
spec fn begins_by(route: Route, home: Int, leaves: Range, month: Int) -> Bool {
  0 <= home < min(route.lengths.size, route.dates.size - 1)
    and route.dates[home].low <= month
    and route.dates[home + 1].low <= leaves.low
    and leaves.high <= min(route.dates[home + 1].high, month + route.lengths[home].high)
}

spec fn is_tally(tally: Tally, route: Route, period: Period) -> Bool {
  begins_by(route, tally.home, tally.leaves, period.until)
    and period.from <= tally.since <= tally.leaves.low
}

spec fn is_first(tally: Tally, route: Route, from: Int) -> Bool {
  begins_by(route, tally.home, tally.leaves, from)
    and from == tally.since <= tally.leaves.low
    and tally.most == if is_counted(route, tally.home) { tally.leaves.high - from } else { 0 }
}

// The course has come to the tally's home by this month, and leaves it in one of the tally's.
spec fn passes(route: Route, exact: [Int], tally: Tally, month: Int) -> Bool {
  follows(exact, route)
    and date_at(exact, tally.home) <= month
    and tally.leaves.low <= date_at(exact, tally.home + 1) <= tally.leaves.high
}

spec fn is_covered(route: Route, exact: [Int], tally: Tally, period: Period) -> Bool {
  passes(route, exact, tally, period.until)
    and so_far(route, exact, tally.home, period) <= worth(tally, date_at(exact, tally.home + 1))
}

proof fn first_covers(route: Route, exact: [Int], first: Tally, period: Period) {
  require is_valid(route) and is_first(first, route, period.from)
  require passes(route, exact, first, period.from)
  claim is_covered(route, exact, first, period)

  no_gains_before(route, exact, first.home, period.from, period.until)
}

// A course either ends the period in the tally's home, or is covered by the next tally.
proof fn cover_goes_on(route: Route, exact: [Int], tally: Tally, period: Period) {
  require is_valid(route) and is_lived(period, route) and is_tally(tally, route, period)
  require is_covered(route, exact, tally, period)
  claim if exact[tally.home + 1] >= period.until {
    counted(route, exact, period)
      <= worth_if_last(route, tally, exact[tally.home + 1], period.until)
  } else {
    route.next_tally(tally, period) is some(next) and is_covered(route, exact, next, period)
  }
}

spec fn worth_if_last(route: Route, tally: Tally, leaves: Int, until: Int) -> Int {
  worth(tally, leaves) - if is_counted(route, tally.home) { leaves - until } else { 0 }
}

// This course began the period with the first tally, leaves the other's home in the given month,
// and has all that the tally says it can.
spec fn attains(
  route: Route,
  exact: [Int],
  first: Tally,
  tally: Tally,
  period: Period,
  leaves: Int,
) -> Bool {
  passes(route, exact, first, period.from)
    and passes(route, exact, tally, period.until)
    and date_at(exact, tally.home + 1) == leaves
    and so_far(route, exact, tally.home, period) >= worth(tally, leaves)
}

spec fn can_attain(route: Route, first: Tally, tally: Tally, period: Period, leaves: Int) -> Bool {
  any truth: Truth { attains(route, truth.dates, first, tally, period, leaves) }
}

spec fn is_attained(route: Route, first: Tally, tally: Tally, period: Period) -> Bool {
  first.home <= tally.home
    and is_tally(tally, route, period)
    and every leaves in tally.leaves.low..tally.leaves.high + 1 {
      can_attain(route, first, tally, period, leaves)
    }
}

proof fn first_is_attained(route: Route, first: Tally, period: Period) {
  require is_valid(route) and is_first(first, route, period.from)
  claim is_attained(route, first, first, period)

  prove every leaves in first.leaves.low..first.leaves.high + 1 {
    can_attain(route, first, first, period, leaves)
  } by {
    arrives = max(route.dates[first.home].low, leaves - route.lengths[first.home].high)
    stay_is_in_course(route.dates, route.lengths, first.home, arrives, leaves)
    truth = Truth { dates: with_stay(route.dates, first.home, arrives, leaves), homes: [] }
    prove attains(route, truth.dates, first, first, period, leaves)
  }
}

proof fn next_is_attained(route: Route, first: Tally, tally: Tally, period: Period) {
  require is_valid(route) and is_lived(period, route) and is_attained(route, first, tally, period)
  claim if route.next_tally(tally, period) is some(next) { is_attained(route, first, next, period) }

  if route.next_tally(tally, period) is some(next) {
    prove every leaves in next.leaves.low..next.leaves.high + 1 {
      can_attain(route, first, next, period, leaves)
    } by {
      length = route.lengths[next.home]
      arrives = if is_counted(route, next.home) {
        max(tally.leaves.low, leaves - length.high)
      } else {
        min(min(tally.leaves.high, period.until - 1), leaves - length.low)
      }

      prove every truth: Truth {
        if attains(route, truth.dates, first, tally, period, arrives) {
          can_attain(route, first, next, period, leaves)
        }
      } by {
        course_goes_on(route, truth.dates, first, tally, next, period, arrives, leaves)
      }
    }
  }
}

// A course that attains one tally can be given any later dates that attain the next.
proof fn course_goes_on(
  route: Route,
  exact: [Int],
  first: Tally,
  tally: Tally,
  next: Tally,
  period: Period,
  arrives: Int,
  leaves: Int,
) {
  require is_valid(route) and is_tally(next, route, period) and first.home <= tally.home
  require attains(route, exact, first, tally, period, arrives) and next.home == tally.home + 1
  require period.from <= arrives <= period.until and next.leaves.low <= leaves <= next.leaves.high
  require route.lengths[next.home].low <= leaves - arrives <= route.lengths[next.home].high
  require worth(next, leaves)
    <= worth(tally, arrives) + if is_counted(route, next.home) { leaves - arrives } else { 0 }
  claim can_attain(route, first, next, period, leaves)

  after = delayed(route.dates, leaves - route.dates[next.home + 1].low)
  spliced_is_course(route.dates, route.lengths, exact, next.home, after)
  truth = Truth { dates: spliced(exact, next.home, after), homes: [] }
  gains_alike(route, exact, truth.dates, 0, next.home, period)
}

// Some course that begins the period with this tally has at least this many of its months.
spec fn can_have(route: Route, first: Tally, period: Period, months: Int) -> Bool {
  any truth: Truth {
    passes(route, truth.dates, first, period.from) and counted(route, truth.dates, period) >= months
  }
}

proof fn last_is_attained(route: Route, first: Tally, tally: Tally, period: Period) {
  require is_valid(route) and is_attained(route, first, tally, period)
  claim can_have(route, first, period, route.most_if_last(tally, period.until) else 0)

  leaves = if is_counted(route, tally.home) {
    min(max(tally.leaves.low, period.until), tally.leaves.high)
  } else {
    tally.leaves.high
  }

  prove can_attain(route, first, tally, period, leaves)
}

// Each course that the tally covers has at most its months if it ends the period there, and is
// otherwise covered by the next tally.
proof fn covers_go_on(route: Route, tally: Tally, period: Period) {
  require is_valid(route) and is_lived(period, route) and is_tally(tally, route, period)
  claim every truth: Truth {
    if is_covered(route, truth.dates, tally, period) {
      leaves = date_at(truth.dates, tally.home + 1)
      if leaves >= period.until {
        counted(route, truth.dates, period) <= worth_if_last(route, tally, leaves, period.until)
      } else {
        route.next_tally(tally, period) is some(next)
          and is_covered(route, truth.dates, next, period)
      }
    }
  } by {
    cover_goes_on(route, truth.dates, tally, period)
  }
}

proof fn first_covers_all(route: Route, first: Tally, period: Period) {
  require is_valid(route) and is_first(first, route, period.from)
  claim every truth: Truth {
    if passes(route, truth.dates, first, period.from) {
      is_covered(route, truth.dates, first, period)
    }
  } by {
    first_covers(route, truth.dates, first, period)
  }
}

pub spec fn meets_both(route: Route, exact: [Int], early: Quota, late: Quota) -> Bool {
  follows(exact, route)
    and counted(route, exact, early.period) >= early.months
    and counted(route, exact, late.period) >= late.months
}

pub spec fn can_meet_both(route: Route, early: Quota, late: Quota) -> Bool {
  any truth: Truth { meets_both(route, truth.dates, early, late) }
}

// Two courses that change periods in one home, and leave it in the same month, can be joined there.
proof fn courses_join(
  route: Route,
  one: [Int],
  other: [Int],
  home: Int,
  early: Quota,
  late: Quota,
) {
  require is_valid(route) and follows(one, route) and follows(other, route)
  require 0 <= home < route.lengths.size and early.period.until == late.period.from
  require max(one[home], other[home]) <= late.period.from <= one[home + 1] == other[home + 1]
  require counted(route, one, early.period) >= early.months
  require counted(route, other, late.period) >= late.months
  claim can_meet_both(route, early, late)

  truth = Truth { dates: spliced(one, home, other), homes: [] }

  // The joined course has the first one's months of the early period.
  no_gains_after(route, one, home + 1, early.period)
  no_gains_after(route, truth.dates, home + 1, early.period)
  gains_alike(route, one, truth.dates, 0, home + 1, early.period)  // They agree up to here.

  // It has the other's months of the late one.
  no_gains_before(route, other, home, late.period.from, late.period.until)
  no_gains_before(route, truth.dates, home, late.period.from, late.period.until)  // likewise
  gains_alike(route, other, truth.dates, home, route.lengths.size, late.period)
}

proof fn quotas_join(
  route: Route,
  first: Tally,
  tally: Tally,
  fresh: Tally,
  early: Quota,
  late: Quota,
) {
  require is_valid(route) and is_attained(route, first, tally, early.period)
  require early.period.until == late.period.from and fresh.home == tally.home
  require every leaves in fresh.leaves.low..fresh.leaves.high + 1 {
    meets_if_last(route, tally, leaves, early)
  }

  require can_have(route, fresh, late.period, late.months)
  claim can_meet_both(route, early, late)

  prove every other: Truth {
    if passes(route, other.dates, fresh, late.period.from)
        and counted(route, other.dates, late.period) >= late.months {
      can_meet_both(route, early, late)
    }
  } by {
    leaves = other.dates[tally.home + 1]
    prove meets_if_last(route, tally, leaves, early)
    prove every one: Truth {
      if attains(route, one.dates, first, tally, early.period, leaves) {
        can_meet_both(route, early, late)
      }
    } by {
      courses_join(route, one.dates, other.dates, tally.home, early, late)
    }
  }
}

spec fn meets_if_last(route: Route, tally: Tally, leaves: Int, quota: Quota) -> Bool {
  max(tally.leaves.low, quota.period.until) <= leaves <= tally.leaves.high
    and worth_if_last(route, tally, leaves, quota.period.until) >= quota.months
}
