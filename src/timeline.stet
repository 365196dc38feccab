// The least and the most time that someone could have spent in a place.
//
// A month belongs to the last home that was moved into during or before it, and the month of the
// interview isn't counted. So every month of a life belongs to exactly one home.
part proofs/dates, proofs/months, proofs/extremes, proofs/splits

import ./accounts { Account, are_lengths, are_presences, has_no_lengths }
import ./dates { Month, Range, When, last_month }
import ./lengths { Length }
import ./places { Address, Place, Presence }
import ./routes { Route, counted, follows, gains, is_lived, is_most, is_valid }
import ./stages { Period, Stage }
import ./truth {
  Truth, agrees, allows, birth_of, can_happen, could_be_in_month, could_have_lasted, dates_fit,
  fits, interview_of, is_in_order, is_possible, lies_within, lived_in, months_in, said_address,
  true_months, true_months_before,
}

// An account's dates, supposing one month of birth. Ages and childhood both shift with that month,
// so each is worked out separately, and a life is never measured by two different birthdays.
pub type Life {
  // The birth, each move and the interview, narrowed to the months that keep them in order and
  // give each stay its length. Home n lasts from date n until date n + 1.
  pub readonly dates: List<Range>,
}
  claim @dates.size >= 2 and lows_rise(@dates) and highs_rise(@dates)
  claim @dates[0].is_exact() and @dates[@dates.size - 1].is_exact()
  claim every date in @dates { 0 <= date.low and date.high <= last_month }

// Returns none if someone born in this month can't have made the moves in order, with stays of
// these lengths.
fn Life.of(account: Account, lengths: [Length], birth: Month) -> Life? {
  proved require are_lengths(lengths, account)
  claim if result is some(life) { life.dates[0].low == birth and is_tight(life.dates, lengths) }
  claim if result is some(life) and account.born.low <= birth <= account.born.high {
    respects(life.dates, account)
  }

  claim every truth: Truth {
    if dates_fit(truth.dates, account) and truth.dates[0] == birth {
      result is some(life) and is_within(truth.dates, life.dates)
    }
  }

  if birth > account.interviewed { return none }

  remembered = List.filled_by(account.moves.size + 2, event => {
    if event == 0 { return Range.exactly(birth) }

    move = account.moves.get(event - 1) else return Range.exactly(account.interviewed)
    months_of(move.when, birth, account.interviewed)
  })

  narrowed = narrow_backward(try narrow_forward(remembered, lengths), lengths)
  proof tight_dates_rise(narrowed, lengths)
  Life { dates: narrowed }
}

fn months_of(when: When, birth: Month, interviewed: Month) -> Range {
  match when {
    :dated(range) => range
    :aged(ages) => Range { low: birth + ages.low, high: birth + ages.high }
    :unknown => Range { low: birth, high: interviewed }
  }
}

// Each stay ends its length after it began. Returns none if that leaves an event with no month.
fn narrow_forward(take dates: List<Range>, lengths: [Length]) -> List<Range>? {
  proved require dates.size == lengths.size + 1
  claim if result is some(narrowed) {
    is_narrower(narrowed, old dates) and every home in 0..lengths.size {
      end_has_start(narrowed[home], narrowed[home + 1], lengths[home])
    }
  }

  claim every truth: Truth {
    if is_course(truth.dates, old dates, lengths) {
      result is some(narrowed) and is_course(truth.dates, narrowed, lengths)
    }
  }

  for home, length in lengths {
    invariant is_narrower(dates, old dates)

    low = max(dates[home + 1].low, dates[home].low + length.low)
    high = min(dates[home + 1].high, dates[home].high + length.high)
    if low > high { return none }
    dates[home + 1] = Range { low, high }
  }

  dates
}

// Each stay begins its length before it ended.
fn narrow_backward(take dates: List<Range>, lengths: [Length]) -> List<Range> {
  proved require dates.size == lengths.size + 1
    and every home in 0..lengths.size { end_has_start(dates[home], dates[home + 1], lengths[home]) }
  proved require every date in dates { date.low >= 0 }

  claim never panics
  claim is_tight(result, lengths) and is_narrower(result, old dates)
  claim every truth: Truth {
    if is_course(truth.dates, old dates, lengths) { is_within(truth.dates, result) }
  }

  for home, length in reverse lengths {
    invariant is_narrower(dates, old dates)

    dates[home] = Range {
      low: max(dates[home].low, dates[home + 1].low - length.high),
      high: min(dates[home].high, dates[home + 1].high - length.low),
    }
  }

  dates
}

// The months of a stage that had been lived by the interview.
pub fn Life.period(self, stage: Stage) -> Period {
  claim result.from == stage_start(@dates, stage) and result.until == stage_end(@dates, stage)

  birth = @dates[0].low
  interviewed = @dates[@dates.size - 1].low
  until = if stage.until_age is some(age) { birth + 12 * Int(age) } else { interviewed }
  Period {
    from: min(birth + 12 * Int(stage.from_age), interviewed),
    until: min(until, interviewed),
  }
}

// The months that could have been spent in a home, from the earliest arrival to the latest
// departure.
pub fn Life.reach(self, home: Int) -> Period {
  Period { from: @dates[home].low, until: @dates[home + 1].high }
}

// Narrows what's said of the length of a stay by its dates.
fn Life.length_of(self, home: Size, said: Length) -> Range {
  (arrived, left) = (@dates[home], @dates[home + 1])
  Range {
    low: max(said.low, left.low - arrived.high),
    high: min(said.high, left.high - arrived.low),
  }
}

// The least and the most months of a stage that were spent in an area, and away from it.
pub data Split { there: Range, away: Range }

fn Split.of(period: Period, most_there: Int, most_away: Int) -> Split {
  months = period.until - period.from
  Split {
    there: Range { low: months - most_away, high: most_there },
    away: Range { low: months - most_there, high: most_away },
  }
}

// Goes by the dates alone, which is enough if the account has no lengths. `presences` says which
// homes were in the area.
inline fn Life.split(self, presences: [Presence], stage: Stage) -> Split {
  require presences.size == @dates.size - 1
  claim never panics
  claim result.there.low == least(@dates, presences, true, stage)
  claim result.there.high == most(@dates, presences, true, stage)
  claim result.away.low == least(@dates, presences, false, stage)
  claim result.away.high == most(@dates, presences, false, stage)

  period = @period(stage)
  most_there = @most_months(presences, :outside, period)
  most_away = @most_months(presences, :inside, period)
  proof every_month_is_reached(self, presences, period.from, period.until)
  Split.of(period, most_there, most_away)
}

// Counts the months of a period that are in the reach of some home whose presence isn't `skipped`.
// Reaches overlap, so adding up their lengths would count some months twice.
fn Life.most_months(self, presences: [Presence], skipped: Presence, period: Period) -> Int {
  proved require presences.size == @dates.size - 1
  claim result == reached(@dates, presences, skipped, period.from, period.until)

  var total = 0, counted_until = period.from
  for home, presence in presences {
    invariant total == reached(@dates, presences, skipped, period.from, counted_until)
    invariant every earlier in 0..home {
      presences[earlier] == skipped
        or min(@dates[earlier + 1].high, period.until) <= max(@dates[earlier].low, counted_until)
    }

    if presence == skipped { continue }

    reach = @reach(home)
    from = max(reach.from, counted_until)
    until = min(reach.until, period.until)
    if from < until {
      proof reached_run(@dates, presences, skipped, period.from, counted_until, from, false)
      proof reached_run(@dates, presences, skipped, period.from, from, until, true)
      total += until - from
      counted_until = until
    }
  }

  // No home reaches the months that are left.
  proof reached_run(@dates, presences, skipped, period.from, counted_until, period.until, false)
  total
}

// An account that doesn't contradict itself, with a Life for each month of birth that it allows.
pub type Timeline {
  internal readonly account: Account,
  internal readonly lives: List<Life>,
  internal readonly lengths: List<Length>,  // of each home
  internal readonly has_lengths: Bool,      // The account gives at least one.
}
  claim @lives.size > 0
  claim every at in 1..@lives.size { @lives[at - 1].dates[0].low < @lives[at].dates[0].low }
  claim are_lengths(@lengths, @account) and @has_lengths == not has_no_lengths(@account)
  claim every life in @lives {
    respects(life.dates, @account) and is_tight(life.dates, @lengths)
  }
  claim every truth: Truth {
    if dates_fit(truth.dates, @account) {
      any life in @lives { is_within(truth.dates, life.dates) }
    }
  }

// Returns none if the moves can't all have happened, in order, between birth and the interview,
// with each stay as long as it's said to be.
internal fn Timeline.of(take account: Account) -> Timeline? {
  claim never panics
  claim if result is some(timeline) { timeline.account == old account }
  claim (result is not none) == is_possible(old account)
  claim every truth: Truth {
    if dates_fit(truth.dates, old account) { result is not none }
  }

  lengths = account.lengths()
  var lives = List<Life>()
  for birth in account.born.low..account.born.high + 1 {
    invariant every life in lives { life.dates[0].low < birth }
    invariant every truth: Truth {
      if dates_fit(truth.dates, account) and truth.dates[0] < birth {
        any life in lives { is_within(truth.dates, life.dates) }
      }
    }

    if Life.of(account, lengths, birth) is some(life) { lives.push(life) }
  }

  proof if lives.size > 0 { date_ends_can_happen(account, lives[0], 0) }
  if lives.is_empty() { return none }

  has_lengths = account.moves.any(move => move.stayed is not none)
  Timeline { account, lives, lengths, has_lengths }
}

// The least and the most months of a stage that one of the lives spent in an area, and away from
// it. `presences` says which homes were in the area.
internal inline fn Timeline.split_of(
  self,
  life: Life,
  presences: [Presence],
  stage: Stage,
) -> Split {
  proved require is_life_in(life, self) and presences.size == life.dates.size - 1
  claim never panics
  claim every area: Address {
    if are_presences(presences, @account, area) { is_split_of(result, @account, life, area, stage) }
  }

  by_dates = life.split(presences, stage)
  if not @has_lengths or by_dates.there.is_exact() {
    prove every area: Address {
      if are_presences(presences, @account, area) {
        is_split_of(by_dates, @account, life, area, stage)
      }
    } by {
      dates_are_enough(by_dates, @account, life, presences, area, stage)
    }

    return by_dates
  }

  @split_by_lengths(life, presences, stage)
}

fn Timeline.split_by_lengths(self, life: Life, presences: [Presence], stage: Stage) -> Split {
  proved require is_life_in(life, self) and presences.size == life.dates.size - 1
  claim never panics
  claim every area: Address {
    if are_presences(presences, @account, area) { is_split_of(result, @account, life, area, stage) }
  }

  period = life.period(stage)
  (there, away) = (@route(life, presences, :outside), @route(life, presences, :inside))
  (most_there, most_away) = (there.most_months(period), away.most_months(period))
  proof mosts_fill_period(there, away, period, most_there, most_away)
  split = Split.of(period, most_there, most_away)
  prove every area: Address {
    if are_presences(presences, @account, area) { is_split_of(split, @account, life, area, stage) }
  } by {
    most_is_true(there, self, life, area, true, stage, period, most_there)
    most_is_true(away, self, life, area, false, stage, period, most_away)
  }

  split
}

// The least and the most months that a home was lived in.
internal fn Timeline.length_of(self, home: Size) -> Length {
  require home < @lengths.size
  claim never panics
  claim could_have_lasted(@account, home, result.low)
    and could_have_lasted(@account, home, result.high)
  claim every truth: Truth {
    if fits(truth, @account) { result.low <= months_in(truth, home) <= result.high }
  }

  var months = @lives[0].length_of(home, @lengths[home])
  proof length_can_happen(self, @lives[0], home, months.low)
  proof length_can_happen(self, @lives[0], home, months.high)
  for at, life in @lives {
    invariant every done in @lives[..at] {
      months.low <= max(@lengths[home].low, done.dates[home + 1].low - done.dates[home].high)
        and months.high
          >= min(@lengths[home].high, done.dates[home + 1].high - done.dates[home].low)
    }

    length = life.length_of(home, @lengths[home])

    // Either end of this length may become an end of the whole range.
    proof length_can_happen(self, life, home, length.low)
    proof length_can_happen(self, life, home, length.high)  // the other end
    months = months.cover(length)
  }

  prove every truth: Truth {
    if fits(truth, @account) { months.low <= months_in(truth, home) <= months.high }
  } by {
    if @lives.first_where(life => is_within(truth.dates, life.dates)) is some(life) {
      truth_is_course(truth.dates, @account, life.dates, @lengths)
    }
  }

  months
}

// Whether the stay in a home lies wholly within a stage, however the dates turn out.
internal fn Timeline.is_enclosed(self, home: Size, stage: Stage) -> Bool {
  require home < @lengths.size
  claim never panics
  claim result == lies_within(@account, home, stage)

  prove every life in @lives {
    fits(as_said(@account, life.dates.map(date => date.low)), @account)
      and fits(as_said(@account, life.dates.map(date => date.high)), @account)
  } by {
    ends_are_lives(self, life)
  }

  @lives.all(life => life.period(stage).includes(life.reach(home)))
}

internal fn Timeline.route(self, life: Life, presences: [Presence], skipped: Presence) -> Route {
  Route { dates: life.dates, lengths: @lengths, presences, skipped }
}

// This is `has_homes_in`, for a call that's given one of a study's places and not the whole study.
pub fn Timeline.is_comparable_to(self, area: Place) -> Bool {
  area.is_unknown() or @account.has_homes_in(area.edition)
}

// The least and the most months of a stage that were spent in an area, and away from it, whatever
// the month of birth.
pub fn Timeline.split(self, area: Place, stage: Stage) -> Split {
  require @is_comparable_to(area)
  claim never panics

  // However the rough dates and places turn out, the true months are in these ranges.
  claim every truth: Truth {
    if fits(truth, @account) {
      result.there.low <= true_months(truth, area.address, true, stage) <= result.there.high
        and result.away.low <= true_months(truth, area.address, false, stage) <= result.away.high
    }
  }

  // The ranges are no wider than they have to be.
  claim ends_can_happen(result, @account, area.address, stage)

  presences = @account.presences(area)

  // With the choice made out here, the loop for an account with no lengths runs in vectors.
  splits = if @has_lengths {
    @lives.map(life => @split_of(life, presences, stage))
  } else {
    @lives.map(life => life.split(presences, stage))
  }

  prove every at, life in @lives {
    is_split_of(splits[at], @account, life, area.address, stage)
  } by {
    if not @has_lengths {
      dates_are_enough(splits[at], @account, life, presences, area.address, stage)
    }
  }

  var whole = splits[0]
  for at, split in splits {
    invariant every done in @lives[..at] {
      every truth: Truth {
        if is_life_of(truth, @account, done) { is_between(whole, truth, area.address, stage) }
      }
    }

    whole = Split { there: whole.there.cover(split.there), away: whole.away.cover(split.away) }
  }

  whole
}
