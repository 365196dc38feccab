// Chooses and words the follow-up question for criteria that may or may not hold.
part proofs/questions

import ./criteria { Criteria }
import ./dates { Range }
import ./places { Place, Presence }
import ./screening { life_outlook, outlook_of }
import ./study { Childhood, Rules }
import ./timeline { Life, Period, Timeline, casts_doubt, differing_extremes_have_doubt, has_doubt }
import ./truth { Truth, fits, is_unanswered, may_qualify, meets, surely_qualifies }
import ./volunteers { Volunteer }

// Moves are numbered from 1, and home n is the one that move n led to. The first home is 0.
pub type Question =
  | languages
  | birth
  | date_of_move(Size)
  | length_of_stay(Size)
  | place_of_home(Size)

// Languages come first, since they're easy to answer. Then comes the birth, if most answers to that
// would settle the matter.
pub fn choose(asked: Criteria, rules: Rules, volunteer: Volunteer, locality: Place) -> Question {
  proved require may_qualify(volunteer, locality.address, asked, rules)
  proved require not surely_qualifies(volunteer, locality.address, asked, rules)
  claim never panics
  claim is_unanswered(result, volunteer, locality.address)

  if asked.language_outlook(rules.glossary, volunteer.languages) == :open { return :languages }

  childhood = rules.childhood
  known = volunteer.timeline
  lives = known.lives
  presences = volunteer.timeline.account.presences(locality)
  unsettled = lives.filter(life => is_unsettled(asked, childhood, known, life, presences))
  prove every life in unsettled { timeline.respects(life.dates, volunteer.timeline.account) }
  if 2 * unsettled.size < lives.size {
    prove any life in lives { not is_unsettled(asked, childhood, known, life, presences) }
    proof birth_is_open(asked, childhood, volunteer, presences, locality.address)
    return :birth
  }

  life = unsettled[unsettled.size / 2]
  roles = List.filled_by(presences.size, home => role_of(known, childhood, home, presences[home]))
  question =
    widest_doubt(known, life, roles, periods_at_risk(asked, childhood, known, life, presences))
  question
}

fn is_unsettled(
  asked: Criteria,
  childhood: Childhood,
  known: Timeline,
  life: Life,
  presences: [Presence],
) -> Bool {
  proved require presences.size == life.dates.size - 1
  claim never panics
  claim result == (life_outlook(asked, childhood, life, presences) == :open)

  outlook_of(asked, childhood, known, life, presences) == :open
}

// Doubt in a period doesn't matter if its criterion holds even at the worst extreme.
fn periods_at_risk(
  asked: Criteria,
  childhood: Childhood,
  known: Timeline,
  life: Life,
  presences: [Presence],
) -> List<Period> {
  proved require presences.size == life.dates.size - 1
  claim never panics
  claim result.size <= 2
  claim if life_outlook(asked, childhood, life, presences) == :open {
    any period in result { has_doubt(life.dates, presences, period.from, period.until) }
  }

  // Criteria are only open if the extremes differ in one of the two stages.
  proof differing_extremes_have_doubt(life, presences, childhood.stage())

  // The same goes for the time since.
  proof differing_extremes_have_doubt(life, presences, childhood.afterward())

  residence = childhood.residence(known, life, presences)
  var periods = List<Period>()
  if not asked.accepts_childhood(residence.childhood.low) {
    periods.push(life.period(childhood.stage()))
  }

  if not asked.accepts_away(residence.away.high) {
    periods.push(life.period(childhood.afterward()))
  }

  periods
}

// What there is to find out about a home.
type Role =
  | inside    // It's in the locality, so its months follow from those of the other homes.
  | unsure    // Its place.
  | dated     // It's outside, and the months in which the stay began and ended matter.
  | measured  // It's outside, and only the length of the stay matters.
  | settled   // Nothing. Its months are known, even if its dates aren't.

fn role_of(known: Timeline, childhood: Childhood, home: Size, presence: Presence) -> Role {
  length = known.length_of(home)
  if length.high == 0 { return :settled }
  if presence == :unsure { return :unsure }

  is_enclosed =
    known.is_enclosed(home, childhood.stage()) or known.is_enclosed(home, childhood.afterward())
  if is_enclosed and length.is_exact() { return :settled }
  if presence == :inside { return :inside }

  // The first home has no move to record a length on.
  if is_enclosed and home > 0 { :measured } else { :dated }
}

// Whether the month of the move between two homes may be asked for.
table may_be_dated(left: Role, entered: Role) -> Bool {
  :measured | _         => false
  _         | :measured => false
  :dated    | _         => true
  _         | :dated    => true
  _         | _         => false
}

// Finds the place, the date or the length that leaves the most months of these periods in doubt.
fn widest_doubt(known: Timeline, life: Life, roles: [Role], periods: [Period]) -> Question {
  var doubts = List<(Question, Int)>()
  for home, role in roles {
    if home > 0 and may_be_dated(roles[home - 1], role) and not life.dates[home].is_exact() {
      doubts.push((:date_of_move(home), doubt_at_border(life, roles, periods, home)))
    }

    if role == :unsure {
      months = min(known.length_of(home).high, total_overlap(periods, life.reach(home)))
      doubts.push((:place_of_home(home), months))
    } else if role == :measured {
      length = known.length_of(home)
      months = min(length.high - length.low, doubt_around(life, roles, periods, home))
      doubts.push((:length_of_stay(home), months))
    }
  }

  widest = doubts.max_by(((_, months)) => months)
    else panic("the extremes differ, so some place, date or length is in doubt")
  widest.0
}

// The months that a move's date leaves in doubt. It only matters if it crossed the locality's
// border, leaving aside settled homes, which shift with it.
fn doubt_at_border(life: Life, roles: [Role], periods: [Period], move: Size) -> Int {
  left = roles[..move].last_where(role => role != :settled) else return 0
  entered = roles[move..].first_where(role => role != :settled) else return 0
  if (left, entered) is not (:inside, :dated | :measured) | (:dated | :measured, :inside) {
    return 0
  }

  total_overlap(periods, Period { from: life.dates[move].low, until: life.dates[move].high })
}

// The months in doubt at the two ends of the run of measured stays that this home is in. A doubt
// about how the run is shared among its homes doesn't matter.
fn doubt_around(life: Life, roles: [Role], periods: [Period], home: Size) -> Int {
  var start = home, end = home + 1
  while start > 0 and continues_run(roles[start - 1], life.dates[start]) { start -= 1 }
  while end < roles.size and continues_run(roles[end], life.dates[end]) { end += 1 }

  doubt_at_border(life, roles, periods, start) + doubt_at_border(life, roles, periods, end)
}

// A move whose month is known starts a new run.
fn continues_run(neighbor: Role, date: Range) -> Bool {
  neighbor is :measured | :settled and not date.is_exact()
}

fn total_overlap(periods: [Period], months: Period) -> Int {
  proved require periods.size <= 2
  claim never panics
  claim (result > 0) == any period in periods { period.overlap(months) > 0 }

  periods.sum(period => period.overlap(months))
}

// The question as an interviewer would put it.
pub fn Question.wording(self, timeline: Timeline) -> Text {
  account = timeline.account
  match self {
    :languages => "Which languages are spoken in your household?"
    :birth => "In which month {date_of(timeline, 0)} were you born?"
    :date_of_move(move) => {
      route = "from {account.home(move - 1).name} to {account.home(move).name}"
      "In which month {date_of(timeline, move)} did you move {route}? (move {move})"
    }
    :length_of_stay(move) => {
      Range { low, high } = timeline.length_of(move)
      verb = if move == account.moves.size { "have you lived" } else { "did you stay" }
      place = account.home(move).name
      "How many months, between {low} and {high}, {verb} in {place}? (move {move})"
    }
    :place_of_home(0) => "{where_in(account.first_home)} was your first home?"
    :place_of_home(move) =>
      "{where_in(account.home(move))} did you move to {date_of(timeline, move)}? (move {move})"
  }
}

fn where_in(place: Place) -> Text {
  if place.is_unknown() { "Where" } else { "Where in {place.name}" }
}

// Words the months that are possible for an event. The birth is event 0, and move n is event n.
fn date_of(timeline: Timeline, event: Size) -> Text {
  var months = timeline.lives[0].dates[event]
  for life in timeline.lives { months = months.cover(life.dates[event]) }

  if months.is_exact() { return "in {dates.month_text(months.low)}" }
  "between {dates.month_text(months.low)} and {dates.month_text(months.high)}"
}
