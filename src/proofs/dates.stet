// Why narrowing an account's dates loses no life that fits it, and lets in none that doesn't.
part of lives

pub spec fn is_within(exact: [Int], dates: [Range]) -> Bool {
  exact.size == dates.size
    and every at in 0..dates.size { dates[at].low <= exact[at] <= dates[at].high }
}

spec fn lows_rise(dates: [Range]) -> Bool {
  every later in 0..dates.size {
    every at in 0..later { dates[at].low <= dates[later].low }
  }
}

spec fn highs_rise(dates: [Range]) -> Bool {
  every later in 0..dates.size {
    every at in 0..later { dates[at].high <= dates[later].high }
  }
}

spec fn is_narrower(narrow: [Range], wide: [Range]) -> Bool {
  narrow.size == wide.size and every at in 0..wide.size {
    wide[at].low <= narrow[at].low and narrow[at].high <= wide[at].high
  }
}

// Every month that these dates leave open agrees with the account, and the earliest of them give
// each stay its length, as do the latest.
pub spec fn respects(dates: [Range], account: Account) -> Bool {
  dates.size == account.moves.size + 2
    and account.born.low <= dates[0].low <= account.born.high
    and dates[dates.size - 1].low == account.interviewed
    and every at in 0..account.moves.size {
      agrees(account.moves[at].when, dates[at + 1].low, dates[0].low)
        and agrees(account.moves[at].when, dates[at + 1].high, dates[0].low)
        and allows(account.moves[at].stayed, dates[at + 2].low - dates[at + 1].low)
        and allows(account.moves[at].stayed, dates[at + 2].high - dates[at + 1].high)
    }
}

// These exact dates are among those that are left open, and give each stay its length.
pub spec fn is_course(exact: [Int], dates: [Range], lengths: [Length]) -> Bool {
  is_within(exact, dates) and exact.size == lengths.size + 1 and every home in 0..lengths.size {
    lengths[home].low <= exact[home + 1] - exact[home] <= lengths[home].high
  }
}

// Every month that's left open for the end of this stay goes with one for its start.
spec fn end_has_start(start: Range, end: Range, length: Length) -> Bool {
  start.low + length.low <= end.low and end.high <= start.high + length.high
}

spec fn start_has_end(start: Range, end: Range, length: Length) -> Bool {
  end.low <= start.low + length.high and start.high + length.low <= end.high
}

// The lengths can narrow these dates no further.
pub spec fn is_tight(dates: [Range], lengths: [Length]) -> Bool {
  dates.size == lengths.size + 1 and every home in 0..lengths.size {
    end_has_start(dates[home], dates[home + 1], lengths[home])
      and start_has_end(dates[home], dates[home + 1], lengths[home])
  }
}

spec fn birthday(dates: [Range], age: Int) -> Int {
  min((dates.first()?.low else 0) + 12 * age, dates.last()?.low else 0)
}

pub spec fn stage_start(dates: [Range], stage: Stage) -> Int { birthday(dates, stage.from_age) }

pub spec fn stage_end(dates: [Range], stage: Stage) -> Int {
  if stage.until_age is some(age) { birthday(dates, age) } else { dates.last()?.low else 0 }
}

proof fn tight_dates_rise(dates: [Range], lengths: [Length]) {
  require is_tight(dates, lengths)
  claim lows_rise(dates) and highs_rise(dates)
}

// A life that fits the account gives each stay its length, even if all that's said is `endless`.
pub proof fn truth_is_course(exact: [Int], account: Account, dates: [Range], lengths: [Length]) {
  require dates_fit(exact, account) and are_lengths(lengths, account) and is_within(exact, dates)
  claim is_course(exact, dates, lengths)
}

// The earliest and the latest month that a life leaves open for an event could both have happened.
pub proof fn date_ends_can_happen(account: Account, life: Life, event: Int) {
  require respects(life.dates, account) and 0 <= event < life.dates.size
  claim could_be_in_month(account, event, life.dates[event].low)
  claim could_be_in_month(account, event, life.dates[event].high)

  homes = range_list(0, account.moves.size + 1).map(home => said_address(account, home))
  prove fits(Truth { dates: life.dates.map(date => date.low), homes }, account)
  prove fits(Truth { dates: life.dates.map(date => date.high), homes }, account)
}
