// Why the outlook for each month of birth is the same as checking every possible life.
part of screening

pub spec fn life_outlook(
  asked: Criteria,
  childhood: Childhood,
  account: Account,
  life: Life,
  area: [Int],
) -> Outlook {
  if not has_life(asked, childhood, account, life, area, false) { return :met }

  if has_life(asked, childhood, account, life, area, true) { :open } else { :missed }
}

// Some true life with this month of birth meets the criteria, or if `is_met` is false, misses them.
pub spec fn has_life(
  asked: Criteria,
  childhood: Childhood,
  account: Account,
  life: Life,
  area: [Int],
  is_met: Bool,
) -> Bool {
  any truth: Truth {
    is_life_of(truth, account, life) and meets(truth, area, asked, childhood) == is_met
  }
}

spec fn accepts(asked: Criteria, there: Int, away: Int) -> Bool {
  there >= asked.min_childhood_months and away <= (asked.max_months_away else away)
}

// The worst extremes say whether the criteria are met. The best say whether they're missed, as long
// as one life has both.
spec fn is_told_by(
  residence: Residence,
  found: Outlook,
  asked: Criteria,
  account: Account,
) -> Bool {
  best_is_accepted = accepts(asked, residence.childhood.high, residence.away.low)
  (found == :met) == accepts(asked, residence.childhood.low, residence.away.high)
    and (best_is_accepted or found == :missed)
    and if has_no_lengths(account) or asked.max_months_away is none {
      best_is_accepted == (found != :missed)
    } else {
      true
    }
}

proof fn extremes_decide(
  asked: Criteria,
  childhood: Childhood,
  account: Account,
  life: Life,
  presences: [Presence],
  area: [Int],
  residence: Residence,
) {
  require lives.respects(life.dates, account) and are_presences(presences, account, area)
  require is_residence_of(residence, childhood, account, life, area)
  claim is_told_by(residence, life_outlook(asked, childhood, account, life, area), asked, account)

  if has_no_lengths(account) {
    as_child = as_a_child(childhood)
    since = since_childhood(childhood)
    best = counts.extreme(account, life.dates, presences, area, true)
    counts.extreme_is_exact(account, life, presences, area, true, as_child)
    counts.extreme_is_exact(account, life, presences, area, true, since)
    prove every truth: Truth {
      if is_life_of(truth, account, life) {
        true_months(truth, area, true, as_child) <= true_months(best, area, true, as_child)
          and true_months(truth, area, false, since) >= true_months(best, area, false, since)
      }
    } by {
      counts.truth_is_between(truth, account, life, presences, area, as_child)
      counts.truth_is_between(truth, account, life, presences, area, since)
    }
  }
}

// Some course meets both quotas exactly when some true life meets both limits.
proof fn quotas_decide(
  asked: Criteria,
  childhood: Childhood,
  known: Timeline,
  life: Life,
  area: [Int],
  route: Route,
  early: Quota,
  late: Quota,
) {
  spec as_child = as_a_child(childhood)
  spec since = since_childhood(childhood)

  require timeline.is_route_of(route, known, life, area, true)
  require timeline.is_period_of(early.period, life, as_child)
  require timeline.is_period_of(late.period, life, since)
  require early.months == asked.min_childhood_months
  require asked.max_months_away is some(limit)
    and late.months == max(late.period.until - late.period.from - limit, 0)

  claim routes.can_meet_both(route, early, late)
    == has_life(asked, childhood, known.account, life, area, true)

  prove every truth: Truth {
    if is_life_of(truth, known.account, life) and meets(truth, area, asked, childhood) {
      routes.meets_both(route, truth.dates, early, late)
    }
  } by {
    timeline.truth_is_counted(route, known, life, truth, area, true, as_child, early.period)
    timeline.truth_is_counted(route, known, life, truth, area, true, since, late.period)
  }

  prove every course: Truth {
    if routes.meets_both(route, course.dates, early, late) {
      has_life(asked, childhood, known.account, life, area, true)
    }
  } by {
    truth = counts.favoring(known.account, course.dates, route.presences, area, true)
    timeline.course_can_happen(route, known, life, course.dates, area, true)
    timeline.truth_is_counted(route, known, life, truth, area, true, as_child, early.period)
    timeline.truth_is_counted(route, known, life, truth, area, true, since, late.period)
  }
}

pub proof fn outlooks_cover_every_life(
  asked: Criteria,
  childhood: Childhood,
  known: Timeline,
  area: [Int],
) {
  spec account = known.account
  claim (every life in known.lives { life_outlook(asked, childhood, account, life, area) == :met })
    == every truth: Truth {
      if fits(truth, account) { meets(truth, area, asked, childhood) }
    }

  claim (any life in known.lives {
    life_outlook(asked, childhood, account, life, area) != :missed
  })
    == any truth: Truth {
      fits(truth, account) and meets(truth, area, asked, childhood)
    }

  prove every life in known.lives {
    any truth: Truth { is_life_of(truth, account, life) }
  } by {
    timeline.ends_are_lives(known, life)
  }
}
