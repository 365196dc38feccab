// Why checking two extremes for each month of birth is the same as checking every possible life.
part of screening

pub spec fn life_outlook(
  asked: Criteria,
  childhood: Childhood,
  life: Life,
  presences: [Presence],
) -> Outlook {
  as_child = Stage { from_age: childhood.from_age, until_age: childhood.until_age }
  since = Stage { from_age: childhood.until_age }
  if accepts(
    asked,
    least(life.dates, presences, true, as_child),
    most(life.dates, presences, false, since),
  ) {
    return :met
  }

  if accepts(
    asked,
    most(life.dates, presences, true, as_child),
    least(life.dates, presences, false, since),
  ) {
    :open
  } else {
    :missed
  }
}

spec fn accepts(asked: Criteria, there: Int, away: Int) -> Bool {
  there >= asked.min_childhood_months and away <= (asked.max_months_away else away)
}

// The best life meets the criteria unless they're missed, and the worst only if they're met.
proof fn extreme_decides(
  asked: Criteria,
  childhood: Childhood,
  account: Account,
  life: Life,
  presences: [Presence],
  area: [Int],
  is_best: Bool,
) {
  require timeline.respects(life.dates, account)
    and timeline.are_presences(presences, account, area)

  spec found = life_outlook(asked, childhood, life, presences)
  spec truth = timeline.extreme(account, life.dates, presences, area, is_best)
  claim fits(truth, account)
  claim meets(truth, area, asked, childhood)
    == if is_best { found != :missed } else { found == :met }

  as_child = Stage { from_age: childhood.from_age, until_age: childhood.until_age }
  since = Stage { from_age: childhood.until_age }
  timeline.extreme_is_exact(account, life, presences, area, is_best, as_child)
  timeline.extreme_is_exact(account, life, presences, area, is_best, since)
  timeline.truth_is_between(truth, account, life, presences, area, as_child)
  timeline.truth_is_between(truth, account, life, presences, area, since)
}

pub proof fn outlooks_cover_every_life(
  asked: Criteria,
  childhood: Childhood,
  known: Timeline,
  presences: [Presence],
  area: [Int],
) {
  require timeline.are_presences(presences, known.account, area)
  claim (every life in known.lives { life_outlook(asked, childhood, life, presences) == :met })
    == every truth: Truth {
      if fits(truth, known.account) { meets(truth, area, asked, childhood) }
    }

  claim (any life in known.lives { life_outlook(asked, childhood, life, presences) != :missed })
    == any truth: Truth {
      fits(truth, known.account) and meets(truth, area, asked, childhood)
    }

  prove every truth: Truth {
    if fits(truth, known.account) {
      any life in known.lives {
        life_outlook(asked, childhood, life, presences)
          != if meets(truth, area, asked, childhood) { Outlook.missed } else { Outlook.met }
      }
    }
  } by {
    if known.lives.first_where(life => timeline.is_within(truth.dates, life.dates)) is some(life) {
      as_child = Stage { from_age: childhood.from_age, until_age: childhood.until_age }
      since = Stage { from_age: childhood.until_age }
      timeline.truth_is_between(truth, known.account, life, presences, area, as_child)
      timeline.truth_is_between(truth, known.account, life, presences, area, since)
    }
  }

  if known.lives.first_where(life => life_outlook(asked, childhood, life, presences) != :met)
      is some(life) {
    extreme_decides(asked, childhood, known.account, life, presences, area, false)
  }

  if known.lives.first_where(life => life_outlook(asked, childhood, life, presences) != :missed)
      is some(life) {
    extreme_decides(asked, childhood, known.account, life, presences, area, true)
  }
}
