// Puts a follow-up question into words.
part of questions

// The question as an interviewer would put it.
pub fn Question.wording(self, timeline: Timeline) -> Text {
  account = timeline.account
  match self {
    :languages => "Which languages are spoken in your household?"
    :birth => "In which month {date_of(timeline, 0)} were you born?"
    :date_of_move(move) => {
      route = "from {account.home(move - 1).name} to {account.home(move).name}"
      "In which month {date_of(timeline, move)} did you move {route}? (move {move})"
    }
    :length_of_stay(move) => {
      Range { low, high } = timeline.length_of(move)
      place = account.home(move).name

      // The last stay is counted until the interview, however much later this is asked.
      stay = if move == account.moves.size {
        "had you lived in {place} by {dates.month_text(account.interviewed)}"
      } else {
        "did you stay in {place}"
      }

      "How many months, between {low} and {high}, {stay}? (move {move})"
    }
    :place_of_home(0) => "{where_in(account.first_home)} was your first home?"
    :place_of_home(move) =>
      "{where_in(account.home(move))} did you move to {date_of(timeline, move)}? (move {move})"
  }
}

fn where_in(place: Place) -> Text {
  if place.is_unknown() { "Where" } else { "Where in {place.name}" }
}

// Words the months that are possible for an event. The birth is event 0, and move n is event n.
fn date_of(timeline: Timeline, event: Size) -> Text {
  var months = timeline.lives[0].dates[event]
  for life in timeline.lives { months = months.cover(life.dates[event]) }

  if months.is_exact() { return "in {dates.month_text(months.low)}" }
  "between {dates.month_text(months.low)} and {dates.month_text(months.high)}"
}
