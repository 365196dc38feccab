// Chooses the follow-up question for criteria that may or may not hold.
part doubts, wording, proofs/questions

import ./accounts { Account, are_presences }
import ./criteria { Criteria }
import ./dates { Range, Remembered }
import ./lengths { Length }
import ./lives { Life }
import ./places { Place, Presence }
import ./routes
import ./screening { life_outlook, outlook_of }
import ./stages { Period, Stage }
import ./study { Childhood, Rules }
import ./timeline { Timeline, is_life_in, is_life_of }
import ./truth {
  Truth, as_a_child, fits, has_open_length, is_unanswered, is_well_put, lies_within_one_stage,
  may_qualify, meets, months_in, since_childhood, surely_qualifies, true_months,
}
import ./volunteers { Volunteer }

// Moves are numbered from 1, and home n is the one that move n led to. The first home is 0.
pub type Question =
  | languages
  | birth
  | date_of_move(Size)
  | length_of_stay(Size)
  | place_of_home(Size)

// Languages come first, since they're easy to answer. Then comes the birth, if most answers to that
// would settle the matter.
pub fn choose(asked: Criteria, rules: Rules, volunteer: Volunteer, locality: Place) -> Question {
  proved require volunteer.timeline.is_comparable_to(locality)
  proved require may_qualify(volunteer, locality.address, asked, rules)
  proved require not surely_qualifies(volunteer, locality.address, asked, rules)
  claim never panics
  claim is_unanswered(result, volunteer, locality.address)
  claim is_well_put(result, volunteer.timeline.account, locality.address, rules.childhood)

  if asked.language_outlook(rules.glossary, volunteer.languages) == :open { return :languages }

  childhood = rules.childhood
  known = volunteer.timeline
  lives = known.lives
  presences = known.account.presences(locality)
  unsettled = lives.filter(life => outlook_of(asked, childhood, known, life, presences) == :open)
  prove every life in unsettled {
    is_life_in(life, known)
      and life_outlook(asked, childhood, known.account, life, locality.address) == :open
  }

  if 2 * unsettled.size < lives.size {
    prove any life in lives {
      outlook_of(asked, childhood, known, life, presences) != :open
    }

    proof birth_is_open(asked, childhood, volunteer, locality.address)
    return :birth
  }

  life = unsettled[unsettled.size / 2]
  roles = List.filled_by(presences.size, home => role_of(known, childhood, home, presences[home]))
  prove are_roles(roles, known.account, childhood, presences)
  proof open_life_has_doubt(asked, childhood, known, life, presences, roles, locality.address)
  periods = periods_at_risk(asked, childhood, known, life, presences)
  question = widest_doubt(known, life, roles, periods)
  proof doubt_is_unanswered(
    question, childhood, volunteer, life, presences, roles, locality.address,
  )
  question
}

// Doubt in a period doesn't matter if its criterion holds even at the worst extreme.
fn periods_at_risk(
  asked: Criteria,
  childhood: Childhood,
  known: Timeline,
  life: Life,
  presences: [Presence],
) -> List<Period> {
  proved require is_life_in(life, known) and presences.size == life.dates.size - 1
  claim never panics
  claim result.size <= 2

  residence = childhood.residence(known, life, presences)
  var periods = List<Period>()
  if not asked.accepts_childhood(residence.childhood.low) {
    periods.push(life.period(childhood.stage()))
  }

  if not asked.accepts_away(residence.away.high) {
    periods.push(life.period(childhood.afterward()))
  }

  periods
}

// What there is to find out about a home.
type Role =
  | inside    // It's in the locality, so its months follow from those of the other homes.
  | unsure    // Its place.
  | dated     // It's outside, and the months in which the stay began and ended matter.
  | measured  // It's outside, and only the length of the stay matters.
  | settled   // Nothing. Its months are known, even if its dates aren't.

fn role_of(known: Timeline, childhood: Childhood, home: Size, presence: Presence) -> Role {
  proved require home < known.lengths.size
  claim never panics
  claim is_role(result, known.account, childhood, home, presence)

  length = known.length_of(home)
  prove if length.is_exact() { always_lasts(known.account, home, length.low) }
  if length.high == 0 { return :settled }
  if presence == :unsure { return :unsure }

  is_within_one =
    known.lies_within(home, childhood.stage()) or known.lies_within(home, childhood.afterward())
  if is_within_one and length.is_exact() { return :settled }
  if presence == :inside { return :inside }

  // The first home has no move to record a length on.
  if is_within_one and home > 0 { :measured } else { :dated }
}

// Whether the month of the move between two homes may be asked for.
table may_be_dated(left: Role, entered: Role) -> Bool {
  :measured | _         => false
  _         | :measured => false
  :dated    | _         => true
  _         | :dated    => true
  _         | _         => false
}
