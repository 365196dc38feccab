// The most months of a period that some of a life's homes can have had, when stays have lengths.
//
// A length ties a stay's two dates together, so no home can simply take every month in its reach.
// This follows the homes in order, from each one in which the period may have begun, and keeps a
// tally that covers all the months in which the latest of them may have been left.
part proofs/courses, proofs/tallies

import ./dates { Month, Range, Remembered, last_month }
import ./lengths { Length }
import ./lives { is_course, is_tight }
import ./places { Presence }
import ./stages { Period }
import ./truth { Truth }

// A Life's dates, with the length and the presence of each home. A home's months count unless its
// presence is `skipped`.
pub data Route { dates: [Range], lengths: [Length], presences: [Presence], skipped: Presence }

// The best that the lives which leave a home in one of these months have done since a period began.
// Leaving a month later gains a month, up to a point: one that leaves in month m can have
// `min(m - since, most)`.
data Tally { home: Size, leaves: Remembered, since: Month, most: Month }

pub fn Route.most_months(self, period: Period) -> Int {
  proved require is_valid(self) and is_lived(period, self)
  claim never panics
  claim is_most(result, self, period)

  proof some_course_counts(self, period)
  var most = 0
  for home in 0..@lengths.size {
    invariant can_count(self, period, most)
    invariant every truth: Truth {
      if follows(truth.dates, self) and home > 0 and truth.dates[home] >= period.from {
        counted(self, truth.dates, period) <= most
      }
    }

    if @first_tally(home, period.from) is some(first) {
      most = max(most, @most_from(first, period))
    }

    if @dates[home + 1].low >= period.from { break }
  }

  most
}

// At least this many months of a period.
pub data Quota { period: Period, months: Int } where months >= 0

// Whether one life can meet two quotas, the second of whose periods begins as the first one's ends.
pub fn Route.can_meet(self, early: Quota, late: Quota) -> Bool {
  proved require is_valid(self) and is_lived(early.period, self) and is_lived(late.period, self)
  proved require early.period.until == late.period.from
  claim never panics
  claim result == can_meet_both(self, early, late)

  for home in 0..@lengths.size {
    invariant every truth: Truth {
      if meets_both(self, truth.dates, early, late) and home > 0 {
        truth.dates[home] < early.period.from
      }
    }

    if @first_tally(home, early.period.from) is some(first) and @can_meet_from(first, early, late) {
      return true
    }

    if @dates[home + 1].low >= early.period.from { break }
  }

  false
}

// All that the first period leaves to the second is a home, and the months in which it may be left.
fn Route.can_meet_from(self, first: Tally, early: Quota, late: Quota) -> Bool {
  proved require is_valid(self) and is_lived(early.period, self) and is_lived(late.period, self)
  proved require early.period.until == late.period.from and is_first(first, self, early.period.from)
  claim never panics
  claim if result { can_meet_both(self, early, late) }
  claim every truth: Truth {
    if passes(self, truth.dates, first, early.period.from)
        and meets_both(self, truth.dates, early, late) {
      result
    }
  }

  proof first_is_attained(self, first, early.period)
  var tally = first
  loop {
    // The tally promises no more than some course has, and no less than any that could succeed.
    invariant is_attained(self, first, tally, early.period)
    invariant every truth: Truth {
      if passes(self, truth.dates, first, early.period.from)
          and meets_both(self, truth.dates, early, late) {
        is_covered(self, truth.dates, tally, early.period)
      }
    }

    proof covers_go_on(self, tally, early.period)
    proof next_is_attained(self, first, tally, early.period)
    if @leaves_with(tally, early) is some(leaves) {
      fresh = @empty_tally(tally.home, leaves, late.period.from)
      if @most_from(fresh, late.period) >= late.months {
        proof quotas_join(self, first, tally, fresh, early, late)
        return true
      }
    }

    tally = @next_tally(tally, early.period) else return false
  }
}

// The most months of the period among the lives that begin it with this tally.
fn Route.most_from(self, first: Tally, period: Period) -> Int {
  proved require is_valid(self) and is_lived(period, self) and is_first(first, self, period.from)
  claim never panics
  claim can_have(self, first, period, result)
  claim every truth: Truth {
    if passes(self, truth.dates, first, period.from) {
      counted(self, truth.dates, period) <= result
    }
  }

  proof first_covers_all(self, first, period)
  proof first_is_attained(self, first, period)
  var most = 0, tally = first
  loop {
    // The tally promises no more than some course has, and no less than any that's still going.
    invariant is_attained(self, first, tally, period)
    invariant every truth: Truth {
      if passes(self, truth.dates, first, period.from) {
        counted(self, truth.dates, period) <= most or is_covered(self, truth.dates, tally, period)
      }
    }

    proof covers_go_on(self, tally, period)
    proof last_is_attained(self, first, tally, period)
    proof next_is_attained(self, first, tally, period)
    if @most_if_last(tally, period.until) is some(months) { most = max(most, months) }
    tally = @next_tally(tally, period) else return most
  }
}

// Returns none if the home must have been left before the period began.
fn Route.first_tally(self, home: Size, from: Month) -> Tally? {
  proved require is_valid(self) and home < @lengths.size and @dates[home].low <= from
  claim never panics
  claim if result is some(first) { is_first(first, self, from) }
  claim every truth: Truth {
    if follows(truth.dates, self) and truth.dates[home] <= from <= truth.dates[home + 1] {
      result is some(first) and passes(self, truth.dates, first, from)
    }
  }

  leaves = @departures(home, Range { low: @dates[home].low, high: min(@dates[home].high, from) })
  if leaves.high < from { return none }

  @empty_tally(home, Range { low: max(leaves.low, from), high: leaves.high }, from)
}

// The tally for a period that begins during the stay in this home.
fn Route.empty_tally(self, home: Size, leaves: Remembered, from: Month) -> Tally {
  Tally { home, leaves, since: from, most: if @counts(home) { leaves.high - from } else { 0 } }
}

// Moves on to the next home. Returns none if that can't be done before the period ends.
fn Route.next_tally(self, tally: Tally, period: Period) -> Tally? {
  proved require is_valid(self) and is_lived(period, self) and is_tally(tally, self, period)
  claim never panics
  claim if result is some(next) { is_tally(next, self, period) }

  if tally.leaves.low >= period.until { return none }

  home = tally.home + 1
  arrives = Range { low: tally.leaves.low, high: min(tally.leaves.high, period.until - 1) }
  leaves = @departures(home, arrives)

  // It's best to arrive as early as the length allows if this home counts, and otherwise as late.
  if @counts(home) {
    since = max(tally.since, arrives.low - tally.most)
    Tally { home, leaves, since, most: min(tally.most + @lengths[home].high, leaves.high - since) }
  } else {
    since = tally.since + @lengths[home].low
    Tally { home, leaves, since, most: min(tally.most, arrives.high - tally.since) }
  }
}

// The most months of the period if it ends in the tally's home, or none if it can't. The months of
// that stay that come after the period are taken off.
fn Route.most_if_last(self, tally: Tally, until: Month) -> Int? {
  if tally.leaves.high < until { return none }
  if not @counts(tally.home) { return min(tally.leaves.high - tally.since, tally.most) }

  min(until - tally.since, tally.most - max(tally.leaves.low - until, 0))
}

// The months in which the tally's home may be left by a life that ends the quota's period there,
// and meets it.
fn Route.leaves_with(self, tally: Tally, quota: Quota) -> Remembered? {
  proved require is_valid(self) and is_tally(tally, self, quota.period)
  claim never panics
  claim every month: Int {
    meets_if_last(self, tally, month, quota)
      == (result is some(leaves) and leaves.low <= month <= leaves.high)
  }

  until = quota.period.until
  if (try @most_if_last(tally, until)) < quota.months { return none }

  low = max(tally.leaves.low, until)
  if @counts(tally.home) {
    Range { low, high: min(tally.leaves.high, until + tally.most - quota.months) }
  } else {
    Range { low: max(low, tally.since + quota.months), high: tally.leaves.high }
  }
}

// The months in which a home may have been left by someone who arrived in one of these.
fn Route.departures(self, home: Size, arrives: Remembered) -> Remembered {
  Range {
    low: max(@dates[home + 1].low, arrives.low + @lengths[home].low),
    high: min(@dates[home + 1].high, arrives.high + @lengths[home].high),
  }
}

fn Route.counts(self, home: Size) -> Bool { @presences[home] != @skipped }
