// All the lives that fit an account, and the least and the most time that they spend in a place.
// lives.stet narrows the dates for each month of birth. The months are counted in counts.stet, or
// in routes.stet if the account has lengths.
part proofs/splits

import ./accounts { Account, are_lengths, are_presences, has_no_lengths }
import ./counts {
  Split, extreme_is_exact, favoring, home_at, least, months_are_reached, most, ruled_out,
  truth_is_between,
}
import ./dates { Range }
import ./lengths { Length }
import ./lives {
  Life, date_ends_can_happen, is_course, is_tight, is_within, respects, stage_end, stage_start,
  truth_is_course,
}
import ./places { Address, Place, Presence }
import ./routes { Route, counted, follows, gains, is_lived, is_most, is_valid }
import ./stages { Period, Stage }
import ./truth {
  Truth, birth_of, can_happen, could_have_lasted, dates_fit, fits, interview_of, is_in_order,
  is_possible, lies_within, lived_in, months_in, said_address, true_months, true_months_before,
}

// An account that doesn't contradict itself, with a Life for each month of birth that it allows.
pub type Timeline {
  internal readonly account: Account,
  internal readonly lives: List<Life>,
  internal readonly lengths: List<Length>,  // of each home
  internal readonly has_lengths: Bool,      // The account gives at least one.
}
  claim @lives.size > 0
  claim every at in 1..@lives.size { @lives[at - 1].dates[0].low < @lives[at].dates[0].low }
  claim are_lengths(@lengths, @account) and @has_lengths == not has_no_lengths(@account)
  claim every life in @lives {
    respects(life.dates, @account) and is_tight(life.dates, @lengths)
  }
  claim every truth: Truth {
    if dates_fit(truth.dates, @account) {
      any life in @lives { is_within(truth.dates, life.dates) }
    }
  }

// Returns none if the moves can't all have happened, in order, between birth and the interview,
// with each stay as long as it's said to be.
internal fn Timeline.of(take account: Account) -> Timeline? {
  claim never panics
  claim if result is some(timeline) { timeline.account == old account }
  claim (result is not none) == is_possible(old account)
  claim every truth: Truth {
    if dates_fit(truth.dates, old account) { result is not none }
  }

  lengths = account.lengths()
  var lives = List<Life>()
  for birth in account.born.low..account.born.high + 1 {
    invariant every life in lives { life.dates[0].low < birth }
    invariant every truth: Truth {
      if dates_fit(truth.dates, account) and truth.dates[0] < birth {
        any life in lives { is_within(truth.dates, life.dates) }
      }
    }

    if Life.of(account, lengths, birth) is some(life) { lives.push(life) }
  }

  proof if lives.size > 0 { date_ends_can_happen(account, lives[0], 0) }
  if lives.is_empty() { return none }

  has_lengths = account.moves.any(move => move.stayed is not none)
  Timeline { account, lives, lengths, has_lengths }
}

// The least and the most months of a stage that one of the lives spent in an area, and away from
// it. `presences` says which homes were in the area.
internal inline fn Timeline.split_of(
  self,
  life: Life,
  presences: [Presence],
  stage: Stage,
) -> Split {
  proved require is_life_in(life, self) and presences.size == life.dates.size - 1
  claim never panics
  claim every area: Address {
    if are_presences(presences, @account, area) { is_split_of(result, @account, life, area, stage) }
  }

  by_dates = counts.split_by_dates(life, presences, stage)
  if not @has_lengths or by_dates.there.is_exact() {
    prove every area: Address {
      if are_presences(presences, @account, area) {
        is_split_of(by_dates, @account, life, area, stage)
      }
    } by {
      dates_are_enough(by_dates, @account, life, presences, area, stage)
    }

    return by_dates
  }

  @split_by_lengths(life, presences, stage)
}

fn Timeline.split_by_lengths(self, life: Life, presences: [Presence], stage: Stage) -> Split {
  proved require is_life_in(life, self) and presences.size == life.dates.size - 1
  claim never panics
  claim every area: Address {
    if are_presences(presences, @account, area) { is_split_of(result, @account, life, area, stage) }
  }

  period = life.period(stage)
  (there, away) = (@route(life, presences, :outside), @route(life, presences, :inside))
  (most_there, most_away) = (there.most_months(period), away.most_months(period))
  proof mosts_fill_period(there, away, period, most_there, most_away)
  split = Split.of(period, most_there, most_away)
  prove every area: Address {
    if are_presences(presences, @account, area) { is_split_of(split, @account, life, area, stage) }
  } by {
    most_is_true(there, self, life, area, true, stage, period, most_there)
    most_is_true(away, self, life, area, false, stage, period, most_away)
  }

  split
}

// The least and the most months that a home was lived in.
internal fn Timeline.length_of(self, home: Size) -> Length {
  require home < @lengths.size
  claim never panics
  claim could_have_lasted(@account, home, result.low)
    and could_have_lasted(@account, home, result.high)
  claim every truth: Truth {
    if fits(truth, @account) { result.low <= months_in(truth, home) <= result.high }
  }

  var months = @lives[0].length_of(home, @lengths[home])
  proof length_can_happen(self, @lives[0], home, months.low)
  proof length_can_happen(self, @lives[0], home, months.high)
  for at, life in @lives {
    invariant every done in @lives[..at] {
      months.low <= max(@lengths[home].low, done.dates[home + 1].low - done.dates[home].high)
        and months.high
          >= min(@lengths[home].high, done.dates[home + 1].high - done.dates[home].low)
    }

    length = life.length_of(home, @lengths[home])

    // Either end of this length may become an end of the whole range.
    proof length_can_happen(self, life, home, length.low)
    proof length_can_happen(self, life, home, length.high)  // the other end
    months = months.cover(length)
  }

  prove every truth: Truth {
    if fits(truth, @account) { months.low <= months_in(truth, home) <= months.high }
  } by {
    if @lives.first_where(life => is_within(truth.dates, life.dates)) is some(life) {
      truth_is_course(truth.dates, @account, life.dates, @lengths)
    }
  }

  months
}

// Whether the stay in a home lies wholly within a stage, however the dates turn out.
internal fn Timeline.lies_within(self, home: Size, stage: Stage) -> Bool {
  require home < @lengths.size
  claim never panics
  claim result == lies_within(@account, home, stage)

  prove every life in @lives {
    fits(as_said(@account, life.dates.map(date => date.low)), @account)
      and fits(as_said(@account, life.dates.map(date => date.high)), @account)
  } by {
    ends_are_lives(self, life)
  }

  @lives.all(life => life.period(stage).includes(life.reach(home)))
}

internal fn Timeline.route(self, life: Life, presences: [Presence], skipped: Presence) -> Route {
  Route { dates: life.dates, lengths: @lengths, presences, skipped }
}

// This is `has_homes_in`, for a call that's given one of a study's places and not the whole study.
pub fn Timeline.is_comparable_to(self, area: Place) -> Bool {
  area.is_unknown() or @account.has_homes_in(area.edition)
}

// The least and the most months of a stage that were spent in an area, and away from it, whatever
// the month of birth.
pub fn Timeline.split(self, area: Place, stage: Stage) -> Split {
  require @is_comparable_to(area)
  claim never panics

  // However the rough dates and places turn out, the true months are in these ranges.
  claim every truth: Truth {
    if fits(truth, @account) {
      result.there.low <= true_months(truth, area.address, true, stage) <= result.there.high
        and result.away.low <= true_months(truth, area.address, false, stage) <= result.away.high
    }
  }

  // The ranges are no wider than they have to be.
  claim ends_can_happen(result, @account, area.address, stage)

  presences = @account.presences(area)

  // With the choice made out here, the loop for an account with no lengths runs in vectors.
  splits = if @has_lengths {
    @lives.map(life => @split_of(life, presences, stage))
  } else {
    @lives.map(life => counts.split_by_dates(life, presences, stage))
  }

  prove every at, life in @lives {
    is_split_of(splits[at], @account, life, area.address, stage)
  } by {
    if not @has_lengths {
      dates_are_enough(splits[at], @account, life, presences, area.address, stage)
    }
  }

  var whole = splits[0]
  for at, split in splits {
    invariant every done in @lives[..at] {
      every truth: Truth {
        if is_life_of(truth, @account, done) { is_between(whole, truth, area.address, stage) }
      }
    }

    whole = Split { there: whole.there.cover(split.there), away: whole.away.cover(split.away) }
  }

  whole
}
