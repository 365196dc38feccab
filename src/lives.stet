// Narrows an account's dates, for one month of birth, to the months that fit all the rest of it.
//
// A month belongs to the last home that was moved into during or before it, and the month of the
// interview isn't counted. So every month of a life belongs to exactly one home.
part proofs/dates

import ./accounts { Account, are_lengths }
import ./dates { Month, Range, When, last_month }
import ./lengths { Length }
import ./stages { Period, Stage }
import ./truth { Truth, agrees, allows, could_be_in_month, dates_fit, fits, said_address }

// An account's dates, supposing one month of birth. Ages and childhood both shift with that month,
// so each is worked out separately, and a life is never measured by two different birthdays.
pub type Life {
  // The birth, each move and the interview, narrowed to the months that keep them in order and
  // give each stay its length. Home n lasts from date n until date n + 1.
  pub readonly dates: List<Range>,
}
  claim @dates.size >= 2 and lows_rise(@dates) and highs_rise(@dates)
  claim @dates[0].is_exact() and @dates[@dates.size - 1].is_exact()
  claim every date in @dates { 0 <= date.low and date.high <= last_month }

// Returns none if someone born in this month can't have made the moves in order, with stays of
// these lengths.
internal fn Life.of(account: Account, lengths: [Length], birth: Month) -> Life? {
  proved require are_lengths(lengths, account)
  claim if result is some(life) { life.dates[0].low == birth and is_tight(life.dates, lengths) }
  claim if result is some(life) and account.born.low <= birth <= account.born.high {
    respects(life.dates, account)
  }

  claim every truth: Truth {
    if dates_fit(truth.dates, account) and truth.dates[0] == birth {
      result is some(life) and is_within(truth.dates, life.dates)
    }
  }

  if birth > account.interviewed { return none }

  remembered = List.filled_by(account.moves.size + 2, event => {
    if event == 0 { return Range.exactly(birth) }

    move = account.moves.get(event - 1) else return Range.exactly(account.interviewed)
    months_of(move.when, birth, account.interviewed)
  })

  narrowed = narrow_backward(try narrow_forward(remembered, lengths), lengths)
  proof tight_dates_rise(narrowed, lengths)
  Life { dates: narrowed }
}

fn months_of(when: When, birth: Month, interviewed: Month) -> Range {
  match when {
    :dated(range) => range
    :aged(ages) => Range { low: birth + ages.low, high: birth + ages.high }
    :unknown => Range { low: birth, high: interviewed }
  }
}

// Each stay ends its length after it began. Returns none if that leaves an event with no month.
fn narrow_forward(take dates: List<Range>, lengths: [Length]) -> List<Range>? {
  proved require dates.size == lengths.size + 1
  claim if result is some(narrowed) {
    is_narrower(narrowed, old dates) and every home in 0..lengths.size {
      end_has_start(narrowed[home], narrowed[home + 1], lengths[home])
    }
  }

  claim every truth: Truth {
    if is_course(truth.dates, old dates, lengths) {
      result is some(narrowed) and is_course(truth.dates, narrowed, lengths)
    }
  }

  for home, length in lengths {
    invariant is_narrower(dates, old dates)

    low = max(dates[home + 1].low, dates[home].low + length.low)
    high = min(dates[home + 1].high, dates[home].high + length.high)
    if low > high { return none }
    dates[home + 1] = Range { low, high }
  }

  dates
}

// Each stay begins its length before it ended.
fn narrow_backward(take dates: List<Range>, lengths: [Length]) -> List<Range> {
  proved require dates.size == lengths.size + 1
    and every home in 0..lengths.size { end_has_start(dates[home], dates[home + 1], lengths[home]) }
  proved require every date in dates { date.low >= 0 }

  claim never panics
  claim is_tight(result, lengths) and is_narrower(result, old dates)
  claim every truth: Truth {
    if is_course(truth.dates, old dates, lengths) { is_within(truth.dates, result) }
  }

  for home, length in reverse lengths {
    invariant is_narrower(dates, old dates)

    dates[home] = Range {
      low: max(dates[home].low, dates[home + 1].low - length.high),
      high: min(dates[home].high, dates[home + 1].high - length.low),
    }
  }

  dates
}

// The months of a stage that had been lived by the interview.
pub fn Life.period(self, stage: Stage) -> Period {
  claim result.from == stage_start(@dates, stage) and result.until == stage_end(@dates, stage)

  birth = @dates[0].low
  interviewed = @dates[@dates.size - 1].low
  until = if stage.until_age is some(age) { birth + 12 * Int(age) } else { interviewed }
  Period {
    from: min(birth + 12 * Int(stage.from_age), interviewed),
    until: min(until, interviewed),
  }
}

// The months that could have been spent in a home, from the earliest arrival to the latest
// departure.
pub fn Life.reach(self, home: Int) -> Period {
  Period { from: @dates[home].low, until: @dates[home + 1].high }
}

// Narrows what's said of the length of a stay by its dates.
internal fn Life.length_of(self, home: Size, said: Length) -> Range {
  (arrived, left) = (@dates[home], @dates[home + 1])
  Range {
    low: max(said.low, left.low - arrived.high),
    high: min(said.high, left.high - arrived.low),
  }
}
