// Gathers a study's volunteers under the headings that they're filed under.
import ./filing { Filing }
import ./places { Place }
import ./questions { Question }
import ./study { Study }
import ./volunteers { Id, Volunteer }

// The questions are already worded, so that a roster needn't keep every volunteer's timeline.
pub data Member { id: Id, questions: List<Text> = [] }

pub data Section { locality: Place, core: List<Member> = [], supplementary: List<Member> = [] }

// Each list has its members in the order in which they were added.
pub type Roster {
  study: Study,
  pub readonly sections: List<Section>,  // one for each of the study's localities, in its order
  pub readonly to_follow_up: List<Member> = [],
  pub readonly not_eligible: List<Member> = [],
}
  claim @sections.size == @study.localities.size
    and every at, section in @sections { section.locality == @study.localities[at] }

pub fn Roster.new(take study: Study) -> Roster {
  claim identical(result.study, old study)
  claim every id: Id { result.times_listed(id) == 0 }

  sections = study.localities.map(locality => Section { locality })
  Roster { study, sections }
}

// Each `require` holds of any volunteer who was read for the roster's study.
pub fn Roster.add(edit self, volunteer: Volunteer) {
  require volunteer.has_homes_in(@study)
  require @study.rules.glossary.first_refused(volunteer.languages) is none
  claim identical(@study, old @study)
  claim every id: Id {
    @times_listed(id) == (old self).times_listed(id) + Int(id == volunteer.id)
  }

  claim is_added_as(filing.file(@study, volunteer), volunteer.id, old self, self)

  match filing.file(@study, volunteer) {
    :core(locality) => @sections[@position_of(locality)].core.push(member(volunteer, []))
    :supplementary(locality, questions) =>
      @sections[@position_of(locality)].supplementary.push(member(volunteer, questions))
    :follow_up(questions) => @to_follow_up.push(member(volunteer, questions))
    :not_eligible => @not_eligible.push(member(volunteer, []))
  }
}

fn Roster.position_of(self, locality: Place) -> Size {
  @study.localities.find(locality) else panic("a speaker is filed under one of the localities")
}

fn member(volunteer: Volunteer, questions: [Question]) -> Member {
  Member {
    id: volunteer.id,
    questions: questions.map(question => question.wording(volunteer.timeline)),
  }
}

spec fn Roster.times_listed(self, id: Id) -> Int {
  @sections.sum(section => times_among(section.core, id) + times_among(section.supplementary, id))
    + times_among(@to_follow_up, id)
    + times_among(@not_eligible, id)
}

spec fn times_among(members: [Member], id: Id) -> Int { members.count(member => member.id == id) }

// No list has changed except one that the filing names.
spec fn is_added_as(filed: Filing, id: Id, before: Roster, after: Roster) -> Bool {
  (after.to_follow_up == before.to_follow_up
      or (filed is :follow_up(questions)
        and has_gained(before.to_follow_up, after.to_follow_up, id, questions)))
    and (after.not_eligible == before.not_eligible
      or (filed is :not_eligible and has_gained(before.not_eligible, after.not_eligible, id, [])))
    and after.sections.size == before.sections.size
    and every at, now in after.sections {
      was = before.sections[at]
      (now.core == was.core
          or (filed is :core(place)
            and place == now.locality
            and has_gained(was.core, now.core, id, [])))
        and (now.supplementary == was.supplementary
          or (filed is :supplementary(place, questions)
            and place == now.locality
            and has_gained(was.supplementary, now.supplementary, id, questions)))
    }
}

// The list has one more member, at its end, with a line for each of these questions.
spec fn has_gained(before: [Member], after: [Member], id: Id, questions: [Question]) -> Bool {
  after.size == before.size + 1
    and before.is_prefix_of(after)
    and after[before.size].id == id
    and after[before.size].questions.size == questions.size
}
