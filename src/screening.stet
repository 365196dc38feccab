// Decides which localities a volunteer can represent.
import ./criteria { Criteria, Outlook, Residence }
import ./dates { Range }
import ./places { Place }
import ./questions { Question }
import ./study { Childhood, Rules, Study }
import ./timeline { Stage }
import ./volunteers { Volunteer }

pub type Verdict = core | supplementary | follow_up(Stake, Question) | not_eligible

// What a follow-up has to settle.
pub type Stake =
  | core_or_supplementary  // They're at least a supplementary speaker.
  | core_or_less
  | supplementary_or_not

pub data Finding { locality: Place, verdict: Verdict, residence: Residence }

// Gives a finding for each of the study's localities in which the volunteer may have lived as a
// child, in the study's order. They aren't eligible for the others.
pub fn screen(study: Study, volunteer: Volunteer) -> List<Finding> {
  study.localities.filter_map(locality => finding(study.rules, volunteer, locality))
}

fn finding(rules: Rules, volunteer: Volunteer, locality: Place) -> Finding? {
  if volunteer.timeline.account.was_never_in(locality) { return none }

  childhood = volunteer.timeline.split(locality, rules.childhood.stage()).there
  if childhood.high == 0 { return none }

  away = volunteer.timeline.split(locality, rules.childhood.afterward()).away
  verdict = judge(rules, volunteer, locality)
  Finding { locality, verdict, residence: Residence { childhood, away } }
}

pub fn judge(rules: Rules, volunteer: Volunteer, locality: Place) -> Verdict {
  core = outlook(rules.core, rules.childhood, volunteer, locality)
  supplementary = outlook(rules.supplementary, rules.childhood, volunteer, locality)
  match (core, supplementary) {
    (:met, _) => :core
    (:open, _) => :follow_up(
      if supplementary == :met { :core_or_supplementary } else { :core_or_less },
      questions.choose(rules.core, rules.childhood, volunteer, locality),
    )
    (:missed, :met) => :supplementary
    (:missed, :open) => :follow_up(
      :supplementary_or_not,
      questions.choose(rules.supplementary, rules.childhood, volunteer, locality),
    )
    (:missed, :missed) => :not_eligible
  }
}

fn outlook(
  asked: Criteria,
  childhood: Childhood,
  volunteer: Volunteer,
  locality: Place,
) -> Outlook {
  presences = volunteer.timeline.account.presences(locality)
  by_birth = volunteer.timeline.lives.map(life => {
    asked.residence_outlook(childhood.residence(life, presences))
  })

  criteria.both(unanimous(by_birth), asked.language_outlook(volunteer.languages))
}

fn unanimous(outlooks: [Outlook]) -> Outlook {
  if outlooks.all(outlook => outlook == :met) { return :met }
  if outlooks.all(outlook => outlook == :missed) { :missed } else { :open }
}

// The least and the most months spent in a place, including those in the places inside it.
pub data TimeSpent { place: Place, childhood: Range, lifetime: Range }

// Covers each of the study's places in which the volunteer may have spent a month.
pub fn time_by_place(study: Study, volunteer: Volunteer) -> List<TimeSpent> {
  study.gazetteer.places.filter_map(place => {
    if volunteer.timeline.account.was_never_in(place) { return none }

    lifetime = volunteer.timeline.split(place, Stage {}).there
    if lifetime.high == 0 { return none }

    childhood = volunteer.timeline.split(place, study.rules.childhood.stage()).there
    TimeSpent { place, childhood, lifetime }
  })
}
