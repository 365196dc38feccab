// Gathers a study's volunteers under the headings that they're filed under.
import ./filing
import ./places { Place }
import ./questions { Question }
import ./study { Study }
import ./volunteers { Id, Volunteer }

// The questions are already worded, so that a roster needn't keep every volunteer's timeline.
pub data Member { id: Id, questions: List<Text> = [] }

pub data Section { locality: Place, core: List<Member> = [], supplementary: List<Member> = [] }

// Each list has its members in the order in which they were added.
pub type Roster {
  study: Study,
  pub readonly sections: List<Section>,  // one for each of the study's localities, in its order
  pub readonly to_follow_up: List<Member> = [],
  pub readonly not_eligible: List<Member> = [],
}

pub fn Roster.new(take study: Study) -> Roster {
  sections = study.localities.map(locality => Section { locality })
  Roster { study, sections }
}

// The `require` holds of any volunteer who was read for the roster's study.
pub fn Roster.add(edit self, volunteer: Volunteer) {
  require @study.rules.glossary.first_refused(volunteer.languages) is none

  match filing.file(@study, volunteer) {
    :core(locality) => @sections[@position_of(locality)].core.push(member(volunteer, []))
    :supplementary(locality, questions) =>
      @sections[@position_of(locality)].supplementary.push(member(volunteer, questions))
    :follow_up(questions) => @to_follow_up.push(member(volunteer, questions))
    :not_eligible => @not_eligible.push(member(volunteer, []))
  }
}

fn Roster.position_of(self, locality: Place) -> Size {
  @study.localities.find(locality) else panic("a speaker is filed under one of the localities")
}

fn member(volunteer: Volunteer, questions: [Question]) -> Member {
  Member {
    id: volunteer.id,
    questions: questions.map(question => question.wording(volunteer.timeline)),
  }
}
