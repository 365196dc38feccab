// Chooses and words the follow-up question for criteria that may or may not hold.
part proofs/questions

import ./criteria { Criteria }
import ./dates
import ./places { Place, Presence }
import ./screening { life_outlook, outlook_of }
import ./study { Childhood, Rules }
import ./timeline { Life, Period, Timeline, casts_doubt, differing_extremes_have_doubt, has_doubt }
import ./truth { Truth, fits, is_unanswered, may_qualify, meets, surely_qualifies }
import ./volunteers { Volunteer }

// Moves are numbered from 1, and home n is the one that move n led to. The first home is 0.
pub type Question = languages | birth | date_of_move(Size) | place_of_home(Size)

// Languages come first, since they're easy to answer. Then comes the birth, if most answers to that
// would settle the matter.
pub fn choose(asked: Criteria, rules: Rules, volunteer: Volunteer, locality: Place) -> Question {
  proved require may_qualify(volunteer, locality.address, asked, rules)
  proved require not surely_qualifies(volunteer, locality.address, asked, rules)
  claim never panics
  claim is_unanswered(result, volunteer, locality.address)

  if asked.language_outlook(rules.glossary, volunteer.languages) == :open { return :languages }

  childhood = rules.childhood
  known = volunteer.timeline
  lives = known.lives
  presences = volunteer.timeline.account.presences(locality)
  unsettled = lives.filter(life => is_unsettled(asked, childhood, known, life, presences))
  prove every life in unsettled { timeline.respects(life.dates, volunteer.timeline.account) }
  if 2 * unsettled.size < lives.size {
    prove any life in lives { not is_unsettled(asked, childhood, known, life, presences) }
    proof birth_is_open(asked, childhood, volunteer, presences, locality.address)
    return :birth
  }

  life = unsettled[unsettled.size / 2]
  question =
    widest_doubt(life, presences, periods_at_risk(asked, childhood, known, life, presences))
  proof doubt_is_unanswered(question, volunteer, life, presences, locality.address)
  question
}

fn is_unsettled(
  asked: Criteria,
  childhood: Childhood,
  known: Timeline,
  life: Life,
  presences: [Presence],
) -> Bool {
  proved require presences.size == life.dates.size - 1
  claim never panics
  claim result == (life_outlook(asked, childhood, life, presences) == :open)

  outlook_of(asked, childhood, known, life, presences) == :open
}

// Doubt in a period doesn't matter if its criterion holds even at the worst extreme.
fn periods_at_risk(
  asked: Criteria,
  childhood: Childhood,
  known: Timeline,
  life: Life,
  presences: [Presence],
) -> List<Period> {
  proved require presences.size == life.dates.size - 1
  claim never panics
  claim result.size <= 2
  claim if life_outlook(asked, childhood, life, presences) == :open {
    any period in result { has_doubt(life.dates, presences, period.from, period.until) }
  }

  // Criteria are only open if the extremes differ in one of the two stages.
  proof differing_extremes_have_doubt(life, presences, childhood.stage())

  // The same goes for the time since.
  proof differing_extremes_have_doubt(life, presences, childhood.afterward())

  residence = childhood.residence(known, life, presences)
  var periods = List<Period>()
  if not asked.accepts_childhood(residence.childhood.low) {
    periods.push(life.period(childhood.stage()))
  }

  if not asked.accepts_away(residence.away.high) {
    periods.push(life.period(childhood.afterward()))
  }

  periods
}

// Finds the place or the date that leaves the most months of these periods in doubt. A move only
// matters if it crossed the locality's border.
fn widest_doubt(life: Life, presences: [Presence], periods: [Period]) -> Question {
  proved require presences.size == life.dates.size - 1
  proved require any period in periods {
    has_doubt(life.dates, presences, period.from, period.until)
  }

  proved require periods.size <= 2
  claim never panics
  claim is_in_doubt(result, life, presences)

  var doubts = List<(Question, Period)>()
  for home, presence in presences {
    invariant every doubt in doubts {
      if doubt.1.from < doubt.1.until { is_in_doubt(doubt.0, life, presences) }
    }

    invariant every earlier in 0..home {
      every month: Int {
        if casts_doubt(life.dates, presences, earlier, month) {
          any doubt in doubts { doubt.1.from <= month < doubt.1.until }
        }
      }
    }

    if presence == :unsure { doubts.push((:place_of_home(home), life.reach(home))) }
    if home > 0 and (presences[home - 1], presence) is (:inside, :outside) | (:outside, :inside) {
      date = life.dates[home]
      doubts.push((:date_of_move(home), Period { from: date.low, until: date.high }))
    }
  }

  // Some doubt has a month that's at risk, so the widest does too.
  prove any doubt in doubts {
    any period in periods { period.overlap(doubt.1) > 0 }
  }

  widest = doubts.max_by(((_, months)) => total_overlap(periods, months))
    else panic("the extremes differ, so some place or date is in doubt")
  widest.0
}

fn total_overlap(periods: [Period], months: Period) -> Int {
  proved require periods.size <= 2
  claim never panics
  claim (result > 0) == any period in periods { period.overlap(months) > 0 }

  periods.sum(period => period.overlap(months))
}

// The question as an interviewer would put it.
pub fn Question.wording(self, timeline: Timeline) -> Text {
  account = timeline.account
  match self {
    :languages => "Which languages are spoken in your household?"
    :birth => "In which month {date_of(timeline, 0)} were you born?"
    :date_of_move(move) => {
      route = "from {account.home(move - 1).name} to {account.home(move).name}"
      "In which month {date_of(timeline, move)} did you move {route}? (move {move})"
    }
    :place_of_home(0) => "{where_in(account.first_home)} was your first home?"
    :place_of_home(move) =>
      "{where_in(account.home(move))} did you move to {date_of(timeline, move)}? (move {move})"
  }
}

fn where_in(place: Place) -> Text {
  if place.is_unknown() { "Where" } else { "Where in {place.name}" }
}

// Words the months that are possible for an event. The birth is event 0, and move n is event n.
fn date_of(timeline: Timeline, event: Size) -> Text {
  var months = timeline.lives[0].dates[event]
  for life in timeline.lives { months = months.cover(life.dates[event]) }

  if months.is_exact() { return "in {dates.month_text(months.low)}" }
  "between {dates.month_text(months.low)} and {dates.month_text(months.high)}"
}
