// Decides which localities a volunteer can represent.
part proofs/verdicts

import ./accounts { Account, are_presences, has_no_lengths }
import ./counts
import ./criteria { Criteria, Outlook, Residence }
import ./dates { Range }
import ./lives { Life }
import ./places { Address, Place, Presence }
import ./questions { Question }
import ./routes { Quota, Route }
import ./stages { Stage }
import ./study { Childhood, Rules, Study, is_residence_of }
import ./timeline { Timeline, is_life_in, is_life_of }
import ./truth {
  Truth, as_a_child, asks_nothing_known, asks_well, fits, has_true_residence, is_right,
  is_true_time, may_qualify, meets, since_childhood, surely_qualifies, true_months, was_never_there,
}
import ./volunteers { Volunteer }

pub type Verdict = core | supplementary | follow_up(Stake, Question) | not_eligible

// What a follow-up has to settle.
pub type Stake =
  | core_or_supplementary  // They're at least a supplementary speaker.
  | core_or_less
  | supplementary_or_not

pub data Finding { locality: Place, verdict: Verdict, residence: Residence }

// Gives a finding for each of the study's localities in which the volunteer may have lived as a
// child, in the study's order. They aren't eligible for the others.
pub fn screen(study: Study, volunteer: Volunteer) -> List<Finding> {
  proved require volunteer.has_homes_in(study)
  claim never panics

  spec account = volunteer.timeline.account
  claim every found in result {
    study.localities.has(found.locality)
      and is_right(found.verdict, study.rules, volunteer, found.locality.address)
      and has_true_residence(found, account, study.rules.childhood)
      and asks_nothing_known(found.verdict, volunteer, found.locality.address)
      and asks_well(found.verdict, account, found.locality.address, study.rules.childhood)
  }

  claim every locality in study.localities {
    result.any(found => found.locality == locality)
      or (was_never_there(account, locality.address, as_a_child(study.rules.childhood))
        and is_right(:not_eligible, study.rules, volunteer, locality.address))
  }

  study.localities.filter_map(locality => finding(study.rules, volunteer, locality))
}

fn finding(rules: Rules, volunteer: Volunteer, locality: Place) -> Finding? {
  proved require volunteer.timeline.is_comparable_to(locality)
  claim is_right(result?.verdict else :not_eligible, rules, volunteer, locality.address)
  claim match result {
    some(found) => found.locality == locality
      and has_true_residence(found, volunteer.timeline.account, rules.childhood)
      and asks_nothing_known(found.verdict, volunteer, locality.address)
      and asks_well(found.verdict, volunteer.timeline.account, locality.address, rules.childhood)
    none =>
      was_never_there(volunteer.timeline.account, locality.address, as_a_child(rules.childhood))
  }

  if volunteer.timeline.account.was_never_in(locality) { return none }

  childhood = volunteer.timeline.split(locality, rules.childhood.stage()).there
  if childhood.high == 0 { return none }

  away = volunteer.timeline.split(locality, rules.childhood.afterward()).away
  verdict = judge(rules, volunteer, locality)
  Finding { locality, verdict, residence: Residence { childhood, away } }
}

pub fn judge(rules: Rules, volunteer: Volunteer, locality: Place) -> Verdict {
  proved require volunteer.timeline.is_comparable_to(locality)
  claim never panics
  claim is_right(result, rules, volunteer, locality.address)
  claim asks_nothing_known(result, volunteer, locality.address)
  claim asks_well(result, volunteer.timeline.account, locality.address, rules.childhood)

  core = outlook(rules.core, rules, volunteer, locality)
  supplementary = outlook(rules.supplementary, rules, volunteer, locality)
  match (core, supplementary) {
    (:met, _) => :core
    (:open, _) => :follow_up(
      if supplementary == :met { :core_or_supplementary } else { :core_or_less },
      questions.choose(rules.core, rules, volunteer, locality),
    )
    (:missed, :met) => :supplementary
    (:missed, :open) => :follow_up(
      :supplementary_or_not,
      questions.choose(rules.supplementary, rules, volunteer, locality),
    )
    (:missed, :missed) => :not_eligible
  }
}

fn outlook(asked: Criteria, rules: Rules, volunteer: Volunteer, locality: Place) -> Outlook {
  proved require volunteer.timeline.is_comparable_to(locality)
  claim never panics
  claim (result == :met) == surely_qualifies(volunteer, locality.address, asked, rules)
  claim (result != :missed) == may_qualify(volunteer, locality.address, asked, rules)

  childhood = rules.childhood
  presences = volunteer.timeline.account.presences(locality)
  proof outlooks_cover_every_life(asked, childhood, volunteer.timeline, locality.address)
  by_birth = volunteer.timeline.lives.map(life => {
    outlook_of(asked, childhood, volunteer.timeline, life, presences)
  })

  prove every at, life in volunteer.timeline.lives {
    by_birth[at]
      == life_outlook(asked, childhood, volunteer.timeline.account, life, locality.address)
  }

  criteria.both(unanimous(by_birth), asked.language_outlook(rules.glossary, volunteer.languages))
}

// The outlook for the criteria of residence, supposing one month of birth.
internal fn outlook_of(
  asked: Criteria,
  childhood: Childhood,
  known: Timeline,
  life: Life,
  presences: [Presence],
) -> Outlook {
  proved require is_life_in(life, known) and presences.size == life.dates.size - 1
  claim never panics
  claim every area: Address {
    if are_presences(presences, known.account, area) {
      result == life_outlook(asked, childhood, known.account, life, area)
    }
  }

  residence = childhood.residence(known, life, presences)
  prove every area: Address {
    if are_presences(presences, known.account, area) {
      is_told_by(
        residence,
        life_outlook(asked, childhood, known.account, life, area),
        asked,
        known.account,
      )
    }
  } by {
    extremes_decide(asked, childhood, known.account, life, presences, area, residence)
  }

  by_extremes = asked.residence_outlook(residence)
  if by_extremes != :open or not known.has_lengths { return by_extremes }

  // A stay of known length that's moved out of childhood adds to the time away, so the best
  // childhood and the least time away may belong to different lives.
  limit = asked.max_months_away else return :open
  since = life.period(childhood.afterward())
  as_child = Quota { period: life.period(childhood.stage()), months: asked.min_childhood_months }
  afterward = Quota { period: since, months: max(since.until - since.from - limit, 0) }
  route = known.route(life, presences, :outside)
  prove every area: Address {
    if are_presences(presences, known.account, area) {
      routes.can_meet_both(route, as_child, afterward)
        == has_life(asked, childhood, known.account, life, area, true)
    }
  } by {
    quotas_decide(asked, childhood, known, life, area, route, as_child, afterward)
  }

  if route.can_meet(as_child, afterward) { :open } else { :missed }
}

fn unanimous(outlooks: [Outlook]) -> Outlook {
  if outlooks.all(outlook => outlook == :met) { return :met }
  if outlooks.all(outlook => outlook == :missed) { :missed } else { :open }
}

// The least and the most months spent in a place, including those in the places inside it.
pub data TimeSpent { place: Place, childhood: Range, lifetime: Range }

// Covers each of the study's places in which the volunteer may have spent a month.
pub fn time_by_place(study: Study, volunteer: Volunteer) -> List<TimeSpent> {
  proved require volunteer.has_homes_in(study)
  claim never panics

  spec account = volunteer.timeline.account
  claim every time in result {
    study.gazetteer.places.has(time.place) and is_true_time(time, account, study.rules.childhood)
  }

  claim every place in study.gazetteer.places {
    result.any(time => time.place == place) or was_never_there(account, place.address, Stage {})
  }

  study.gazetteer.places.filter_map(
    place => time_in(place, study.rules.childhood, volunteer.timeline)
  )
}

fn time_in(place: Place, childhood: Childhood, known: Timeline) -> TimeSpent? {
  proved require known.is_comparable_to(place)
  claim match result {
    some(time) => time.place == place and is_true_time(time, known.account, childhood)
    none => was_never_there(known.account, place.address, Stage {})
  }

  if known.account.was_never_in(place) { return none }

  lifetime = known.split(place, Stage {}).there
  if lifetime.high == 0 { return none }

  TimeSpent { place, childhood: known.split(place, childhood.stage()).there, lifetime }
}
