// Chooses the follow-up question for criteria that may or may not hold.
part wording, proofs/questions

import ./criteria { Criteria }
import ./dates { Range }
import ./lengths { Length }
import ./places { Place, Presence }
import ./routes
import ./screening { life_outlook, outlook_of }
import ./study { Childhood, Rules }
import ./timeline { Account, Life, Period, Stage, Timeline, are_presences, is_life_in, is_life_of }
import ./truth {
  Truth, as_a_child, fits, has_open_length, is_unanswered, is_well_put, lies_within, may_qualify,
  meets, months_in, surely_qualifies, true_months,
}
import ./volunteers { Volunteer }

// Moves are numbered from 1, and home n is the one that move n led to. The first home is 0.
pub type Question =
  | languages
  | birth
  | date_of_move(Size)
  | length_of_stay(Size)
  | place_of_home(Size)

// Languages come first, since they're easy to answer. Then comes the birth, if most answers to that
// would settle the matter.
pub fn choose(asked: Criteria, rules: Rules, volunteer: Volunteer, locality: Place) -> Question {
  proved require volunteer.timeline.is_comparable_to(locality)
  proved require may_qualify(volunteer, locality.address, asked, rules)
  proved require not surely_qualifies(volunteer, locality.address, asked, rules)
  claim never panics
  claim is_unanswered(result, volunteer, locality.address)
  claim is_well_put(result, volunteer.timeline.account, locality.address, rules.childhood)

  if asked.language_outlook(rules.glossary, volunteer.languages) == :open { return :languages }

  childhood = rules.childhood
  known = volunteer.timeline
  lives = known.lives
  presences = known.account.presences(locality)
  unsettled = lives.filter(life => outlook_of(asked, childhood, known, life, presences) == :open)
  prove every life in unsettled {
    is_life_in(life, known)
      and life_outlook(asked, childhood, known.account, life, locality.address) == :open
  }

  if 2 * unsettled.size < lives.size {
    prove any life in lives {
      outlook_of(asked, childhood, known, life, presences) != :open
    }

    proof birth_is_open(asked, childhood, volunteer, locality.address)
    return :birth
  }

  life = unsettled[unsettled.size / 2]
  roles = List.filled_by(presences.size, home => role_of(known, childhood, home, presences[home]))
  prove are_roles(roles, known.account, childhood, presences)
  proof open_life_has_doubt(asked, childhood, known, life, presences, roles, locality.address)
  periods = periods_at_risk(asked, childhood, known, life, presences)
  question = widest_doubt(known, life, roles, periods)
  proof doubt_is_unanswered(
    question, childhood, volunteer, life, presences, roles, locality.address,
  )
  question
}

// Doubt in a period doesn't matter if its criterion holds even at the worst extreme.
fn periods_at_risk(
  asked: Criteria,
  childhood: Childhood,
  known: Timeline,
  life: Life,
  presences: [Presence],
) -> List<Period> {
  proved require is_life_in(life, known) and presences.size == life.dates.size - 1
  claim never panics
  claim result.size <= 2

  residence = childhood.residence(known, life, presences)
  var periods = List<Period>()
  if not asked.accepts_childhood(residence.childhood.low) {
    periods.push(life.period(childhood.stage()))
  }

  if not asked.accepts_away(residence.away.high) {
    periods.push(life.period(childhood.afterward()))
  }

  periods
}

// What there is to find out about a home.
type Role =
  | inside    // It's in the locality, so its months follow from those of the other homes.
  | unsure    // Its place.
  | dated     // It's outside, and the months in which the stay began and ended matter.
  | measured  // It's outside, and only the length of the stay matters.
  | settled   // Nothing. Its months are known, even if its dates aren't.

fn role_of(known: Timeline, childhood: Childhood, home: Size, presence: Presence) -> Role {
  proved require home < known.lengths.size
  claim never panics
  claim is_role(result, known.account, childhood, home, presence)

  length = known.length_of(home)
  prove if length.is_exact() { always_lasts(known.account, home, length.low) }
  if length.high == 0 { return :settled }
  if presence == :unsure { return :unsure }

  is_within_one =
    known.is_enclosed(home, childhood.stage()) or known.is_enclosed(home, childhood.afterward())
  if is_within_one and length.is_exact() { return :settled }
  if presence == :inside { return :inside }

  // The first home has no move to record a length on.
  if is_within_one and home > 0 { :measured } else { :dated }
}

// Whether the month of the move between two homes may be asked for.
table may_be_dated(left: Role, entered: Role) -> Bool {
  :measured | _         => false
  _         | :measured => false
  :dated    | _         => true
  _         | :dated    => true
  _         | _         => false
}

// `months` are those in doubt. A tie goes by `spread`, which for a date is all the months that it
// could fall in, so a short stay is still dated unless something is in more doubt.
data Doubt { question: Question, months: Int, spread: Int }

// Finds the place, the date or the length that leaves the most months of these periods in doubt.
fn widest_doubt(known: Timeline, life: Life, roles: [Role], periods: [Period]) -> Question {
  proved require is_life_in(life, known) and roles.size == life.dates.size - 1 and periods.size <= 2
  proved require any home in 0..roles.size { casts_doubt(life, roles, home) }
  claim never panics
  claim is_in_doubt(result, life, roles)

  var doubts = List<Doubt>()
  for home, role in roles {
    invariant every doubt in doubts { is_in_doubt(doubt.question, life, roles) }
    invariant doubts.size > 0 or every earlier in 0..home { not casts_doubt(life, roles, earlier) }

    if home > 0 and may_be_dated(roles[home - 1], role) and not life.dates[home].is_exact() {
      spread = doubt_at_border(life, roles, periods, home)
      months = limit_by_lengths(spread, known, roles, home)
      doubts.push(Doubt { question: :date_of_move(home), months, spread })
    }

    if role == :unsure {
      months = min(known.length_of(home).high, total_overlap(periods, life.reach(home)))
      doubts.push(Doubt { question: :place_of_home(home), months, spread: months })
    } else if role == :measured {
      length = known.length_of(home)
      months = min(length.high - length.low, doubt_around(life, roles, periods, home))
      doubts.push(Doubt { question: :length_of_stay(home), months, spread: months })
    }
  }

  widest = doubts.max_by(doubt => (doubt.months, doubt.spread))
    else panic("the extremes differ, so some place, date or length is in doubt")
  widest.question
}

// A home, with the length that the account gives it.
data Stay { role: Role, length: Length }

// A move's date leaves no more months in doubt than the absence, or the visit home, on either side
// of it can have lasted.
fn limit_by_lengths(spread: Int, known: Timeline, roles: [Role], move: Size) -> Int {
  proved require 0 <= spread and move <= roles.size == known.lengths.size
  claim never panics

  if not known.has_lengths { return spread }

  stays = List.filled_by(roles.size, at => Stay { role: roles[at], length: known.lengths[at] })
  min(limit_by_side(spread, stays[..move].reversed()), limit_by_side(spread, stays[move..]))
}

// `side` has the stays on one side of a move, nearest first.
fn limit_by_side(spread: Int, side: [Stay]) -> Int {
  proved require 0 <= spread
  claim never panics

  stays = side.filter(stay => stay.role != :settled)
  absence = leading(stays, role => role is :dated | :measured)
  if not absence.is_empty() { return Int(min(longest(absence), spread)) }

  // An absence beyond the visit shifts with it, as far as it can't stretch. By that much, the date
  // decides how long the absence on the move's other side lasted.
  visit = leading(stays, role => role == :inside)
  beyond = leading(stays[visit.size..], role => role != :inside)
  stretch = beyond.sum(stay => i128(stay.length.high - stay.length.low))
  Int(min(max(longest(visit), spread - stretch), spread))
}

fn leading(stays: [Stay], belongs: pure fn(Role) -> Bool) -> [Stay] {
  stays[..stays.find_where(stay => not belongs(stay.role)) else stays.size]
}

fn longest(stays: [Stay]) -> i128 { stays.sum(stay => i128(stay.length.high)) }

// The months that a move's date leaves in doubt. It only matters if it crossed the locality's
// border, leaving aside settled homes, which shift with it.
fn doubt_at_border(life: Life, roles: [Role], periods: [Period], move: Size) -> Int {
  proved require move <= roles.size == life.dates.size - 1 and periods.size <= 2
  claim never panics
  claim 0 <= result <= 2 * dates.last_month

  left = roles[..move].last_where(role => role != :settled) else return 0
  entered = roles[move..].first_where(role => role != :settled) else return 0
  if (left, entered) is not (:inside, :dated | :measured) | (:dated | :measured, :inside) {
    return 0
  }

  total_overlap(periods, Period { from: life.dates[move].low, until: life.dates[move].high })
}

// The months in doubt at the two ends of the run of measured stays that this home is in. A doubt
// about how the run is shared among its homes doesn't matter.
fn doubt_around(life: Life, roles: [Role], periods: [Period], home: Size) -> Int {
  proved require home < roles.size == life.dates.size - 1 and periods.size <= 2
  claim never panics

  var start = home, end = home + 1
  while start > 0 and continues_run(roles[start - 1], life.dates[start]) { start -= 1 }
  while end < roles.size and continues_run(roles[end], life.dates[end]) { end += 1 }

  doubt_at_border(life, roles, periods, start) + doubt_at_border(life, roles, periods, end)
}

// A move whose month is known starts a new run.
fn continues_run(neighbor: Role, date: Range) -> Bool {
  neighbor is :measured | :settled and not date.is_exact()
}

fn total_overlap(periods: [Period], months: Period) -> Int {
  proved require periods.size <= 2
  claim never panics
  claim 0 <= result <= 2 * dates.last_month
  claim (result > 0) == any period in periods { period.overlap(months) > 0 }

  periods.sum(period => period.overlap(months))
}
