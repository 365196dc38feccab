// Why the question that's chosen is one that the account doesn't answer yet.
part of questions

// This life leaves the date of the move open, or doesn't say whether the home was in the area.
spec fn is_in_doubt(question: Question, life: Life, presences: [Presence]) -> Bool {
  match question {
    :date_of_move(move) => 1 <= move < min(presences.size, life.dates.size)
      and life.dates[move].low < life.dates[move].high
    :place_of_home(home) => presences.get(home) == :unsure
    :languages | :birth | :length_of_stay(_) => false
  }
}

proof fn doubt_is_unanswered(
  question: Question,
  volunteer: Volunteer,
  life: Life,
  presences: [Presence],
  area: [Int],
) {
  require timeline.respects(life.dates, volunteer.timeline.account)
  require timeline.are_presences(presences, volunteer.timeline.account, area)
  require is_in_doubt(question, life, presences)
  claim is_unanswered(question, volunteer, area)

  if question is :date_of_move(move) {
    timeline.date_ends_can_happen(volunteer.timeline.account, life, move)
  }
}

// If criteria may or may not hold, but one month of birth settles them, there's another such month.
proof fn birth_is_open(
  asked: Criteria,
  childhood: Childhood,
  volunteer: Volunteer,
  presences: [Presence],
  area: [Int],
) {
  require timeline.are_presences(presences, volunteer.timeline.account, area)
  require any truth: Truth {
    fits(truth, volunteer.timeline.account) and meets(truth, area, asked, childhood)
  }

  require any truth: Truth {
    fits(truth, volunteer.timeline.account) and not meets(truth, area, asked, childhood)
  }

  require any life in volunteer.timeline.lives {
    life_outlook(asked, childhood, life, presences) != :open
  }

  claim is_unanswered(:birth, volunteer, area)

  known = volunteer.timeline
  screening.outlooks_cover_every_life(asked, childhood, known, presences, area)

  // With just one month of birth, the criteria would be settled.
  prove known.lives.size >= 2
  timeline.date_ends_can_happen(known.account, known.lives[0], 0)
  timeline.date_ends_can_happen(known.account, known.lives[1], 0)
}
