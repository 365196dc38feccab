// Chooses and words the follow-up question for criteria that may or may not hold.
import ./criteria { Criteria }
import ./dates
import ./places { Place, Presence }
import ./study { Childhood }
import ./timeline { Life, Period, Timeline }
import ./volunteers { Volunteer }

// Moves are numbered from 1, and home n is the one that move n led to. The first home is 0.
pub type Question = languages | birth | date_of_move(Size) | place_of_home(Size)

// Call this only if the outlook for `asked` is open. Languages come first, since they're easy to
// answer. Then comes the birth, if most answers to that would settle the matter.
pub fn choose(
  asked: Criteria,
  childhood: Childhood,
  volunteer: Volunteer,
  locality: Place,
) -> Question {
  if asked.language_outlook(volunteer.languages) == :open { return :languages }

  lives = volunteer.timeline.lives
  presences = volunteer.timeline.account.presences(locality)
  unsettled = lives.filter(life => {
    asked.residence_outlook(childhood.residence(life, presences)) == :open
  })

  if 2 * unsettled.size < lives.size { return :birth }

  life = unsettled[unsettled.size / 2]
  widest_doubt(life, presences, periods_at_risk(asked, childhood, life, presences))
}

// Doubt in a period doesn't matter if its criterion holds even at the worst extreme.
fn periods_at_risk(
  asked: Criteria,
  childhood: Childhood,
  life: Life,
  presences: [Presence],
) -> List<Period> {
  residence = childhood.residence(life, presences)
  var periods = List<Period>()
  if not asked.accepts_childhood(residence.childhood.low) {
    periods.push(life.period(childhood.stage()))
  }

  if not asked.accepts_away(residence.away.high) {
    periods.push(life.period(childhood.afterward()))
  }

  periods
}

// Finds the place or the date that leaves the most months of these periods in doubt. A move only
// matters if it crossed the locality's border.
fn widest_doubt(life: Life, presences: [Presence], periods: [Period]) -> Question {
  var doubts = List<(Question, Period)>()
  for home, presence in presences {
    if presence == :unsure { doubts.push((:place_of_home(home), life.reach(home))) }
    if home > 0 and (presences[home - 1], presence) is (:inside, :outside) | (:outside, :inside) {
      date = life.dates[home]
      doubts.push((:date_of_move(home), Period { from: date.low, until: date.high }))
    }
  }

  widest = doubts.max_by(((_, months)) => periods.sum(period => period.overlap(months)))
    else panic("the extremes differ, so some place or date is in doubt")
  widest.0
}

// The question as an interviewer would put it.
pub fn Question.wording(self, timeline: Timeline) -> Text {
  account = timeline.account
  match self {
    :languages => "Which languages are spoken in your household?"
    :birth => "In which month {date_of(timeline, 0)} were you born?"
    :date_of_move(move) => {
      route = "from {account.home(move - 1).name} to {account.home(move).name}"
      "In which month {date_of(timeline, move)} did you move {route}? (move {move})"
    }
    :place_of_home(0) => "{where_in(account.first_home)} was your first home?"
    :place_of_home(move) =>
      "{where_in(account.home(move))} did you move to {date_of(timeline, move)}? (move {move})"
  }
}

fn where_in(place: Place) -> Text {
  if place.is_unknown() { "Where" } else { "Where in {place.name}" }
}

// Words the months that are possible for an event. The birth is event 0, and move n is event n.
fn date_of(timeline: Timeline, event: Size) -> Text {
  var months = timeline.lives[0].dates[event]
  for life in timeline.lives { months = months.cover(life.dates[event]) }

  if months.is_exact() { return "in {dates.month_text(months.low)}" }
  "between {dates.month_text(months.low)} and {dates.month_text(months.high)}"
}
