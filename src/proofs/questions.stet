// Why there's always a question to choose, and it's one that the account doesn't answer yet.
part of questions

spec fn always_lasts(account: Account, home: Int, months: Int) -> Bool {
  every truth: Truth {
    if fits(truth, account) { months_in(truth, home) == months }
  }
}

spec fn is_role(
  role: Role,
  account: Account,
  childhood: Childhood,
  home: Int,
  presence: Presence,
) -> Bool {
  by_length = presence == :outside and home > 0 and lies_within_one_stage(account, home, childhood)
  (role == :measured) == (by_length and has_open_length(account, home)) and match role {
    :inside => presence == :inside
    :unsure => presence == :unsure
    :dated => presence == :outside and not by_length
    :measured => true
    :settled => any months: Int {
      always_lasts(account, home, months)
        and (months == 0
          or (presence != :unsure and lies_within_one_stage(account, home, childhood)))
    }
  }
}

spec fn are_roles(
  roles: [Role],
  account: Account,
  childhood: Childhood,
  presences: [Presence],
) -> Bool {
  roles.size == presences.size and every home in 0..roles.size {
    is_role(roles[home], account, childhood, home, presences[home])
  }
}

spec fn can_ask_date(life: Life, roles: [Role], move: Int) -> Bool {
  1 <= move < min(roles.size, life.dates.size)
    and life.dates[move].low < life.dates[move].high
    and (roles[move - 1] == :dated or roles[move] == :dated)
    and roles[move - 1] != :measured
    and roles[move] != :measured
}

spec fn casts_doubt(life: Life, roles: [Role], home: Int) -> Bool {
  can_ask_date(life, roles, home) or roles.get(home) is some(:unsure | :measured)
}

spec fn is_in_doubt(question: Question, life: Life, roles: [Role]) -> Bool {
  match question {
    :date_of_move(move) => can_ask_date(life, roles, move)
    :length_of_stay(move) => roles.get(move) == :measured
    :place_of_home(home) => roles.get(home) == :unsure
    :languages | :birth => false
  }
}

// If no home casts doubt, two lives with this month of birth spend the same months on each side of
// the border, both as a child and since.
proof fn months_agree(
  childhood: Childhood,
  known: Timeline,
  life: Life,
  presences: [Presence],
  roles: [Role],
  area: [Int],
  stage: Stage,
  one: Truth,
  other: Truth,
) {
  require is_life_in(life, known) and are_presences(presences, known.account, area)
  require are_roles(roles, known.account, childhood, presences)
  require every home in 0..roles.size { not casts_doubt(life, roles, home) }
  require stage == as_a_child(childhood) or stage == since_childhood(childhood)
  require is_life_of(one, known.account, life) and is_life_of(other, known.account, life)
  claim true_months(one, area, false, stage) == true_months(other, area, false, stage)
  claim true_months(one, area, true, stage) == true_months(other, area, true, stage)

  route = known.route(life, presences, :inside)
  period = life.period(stage)
  prove every home in 0..roles.size {
    routes.gain(route, one.dates, home, period.from, period.until)
      == routes.gain(route, other.dates, home, period.from, period.until)
  } by {
    prove is_role(roles[home], known.account, childhood, home, presences[home])
    prove not casts_doubt(life, roles, home) and not casts_doubt(life, roles, home + 1)
    if roles[home] == :dated {
      prove one.dates[home] == other.dates[home] and one.dates[home + 1] == other.dates[home + 1]
    } else if roles[home] == :settled {
      prove months_in(one, home) == months_in(other, home)
    }
  }

  routes.gains_alike(route, one.dates, other.dates, 0, roles.size, period)
  prove timeline.counts_truly(route, one, area, false)
    and timeline.counts_truly(route, other, area, false)
  timeline.truth_is_counted(route, known, life, one, area, false, stage, period)
  timeline.truth_is_counted(route, known, life, other, area, false, stage, period)
}

proof fn open_life_has_doubt(
  asked: Criteria,
  childhood: Childhood,
  known: Timeline,
  life: Life,
  presences: [Presence],
  roles: [Role],
  area: [Int],
) {
  require is_life_in(life, known) and are_presences(presences, known.account, area)
  require are_roles(roles, known.account, childhood, presences)
  require life_outlook(asked, childhood, known.account, life, area) == :open
  claim any home in 0..roles.size { casts_doubt(life, roles, home) }

  if every home in 0..roles.size { not casts_doubt(life, roles, home) } {
    prove every one: Truth {
      every other: Truth {
        if is_life_of(one, known.account, life) and is_life_of(other, known.account, life) {
          meets(one, area, asked, childhood) == meets(other, area, asked, childhood)
        }
      }
    } by {
      (as_child, since) = (as_a_child(childhood), since_childhood(childhood))
      months_agree(childhood, known, life, presences, roles, area, as_child, one, other)
      months_agree(childhood, known, life, presences, roles, area, since, one, other)
    }
  }
}

proof fn doubt_is_unanswered(
  question: Question,
  childhood: Childhood,
  volunteer: Volunteer,
  life: Life,
  presences: [Presence],
  roles: [Role],
  area: [Int],
) {
  spec account = volunteer.timeline.account

  require lives.respects(life.dates, account) and are_presences(presences, account, area)
  require are_roles(roles, account, childhood, presences) and is_in_doubt(question, life, roles)

  claim is_unanswered(question, volunteer, area) and is_well_put(question, account, area, childhood)

  if question is :date_of_move(move) { lives.date_ends_can_happen(account, life, move) }
}

// If criteria may or may not hold, but one month of birth settles them, there's another such month.
proof fn birth_is_open(asked: Criteria, childhood: Childhood, volunteer: Volunteer, area: [Int]) {
  require any truth: Truth {
    fits(truth, volunteer.timeline.account) and meets(truth, area, asked, childhood)
  }

  require any truth: Truth {
    fits(truth, volunteer.timeline.account) and not meets(truth, area, asked, childhood)
  }

  require any life in volunteer.timeline.lives {
    life_outlook(asked, childhood, volunteer.timeline.account, life, area) != :open
  }

  claim is_unanswered(:birth, volunteer, area)

  known = volunteer.timeline

  // Every life that fits has one of these months of birth.
  screening.outlooks_cover_every_life(asked, childhood, known, area)

  // With just one month of birth, the criteria would be settled.
  prove known.lives.size >= 2
  lives.date_ends_can_happen(known.account, known.lives[0], 0)
  lives.date_ends_can_happen(known.account, known.lives[1], 0)
}
