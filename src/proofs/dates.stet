// Why narrowing an account's dates loses no life that fits it, and lets in none that doesn't.
part of timeline

pub spec fn is_within(exact: [Int], dates: [Range]) -> Bool {
  exact.size == dates.size
    and every at in 0..dates.size { dates[at].low <= exact[at] <= dates[at].high }
}

spec fn lows_rise(dates: [Range]) -> Bool {
  every later in 0..dates.size {
    every at in 0..later { dates[at].low <= dates[later].low }
  }
}

spec fn highs_rise(dates: [Range]) -> Bool {
  every later in 0..dates.size {
    every at in 0..later { dates[at].high <= dates[later].high }
  }
}

spec fn is_narrower(narrow: [Range], wide: [Range]) -> Bool {
  narrow.size == wide.size and every at in 0..wide.size {
    wide[at].low <= narrow[at].low and narrow[at].high <= wide[at].high
  }
}

// Every month that these dates leave open agrees with the account.
pub spec fn respects(dates: [Range], account: Account) -> Bool {
  dates.size == account.moves.size + 2
    and account.born.low <= dates[0].low <= account.born.high
    and dates[dates.size - 1].low == account.interviewed
    and every at in 0..account.moves.size {
      agrees(account.moves[at].when, dates[at + 1].low, dates[0].low)
        and agrees(account.moves[at].when, dates[at + 1].high, dates[0].low)
    }
}
