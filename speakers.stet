// Decides which localities a survey volunteer can represent. This is all that callers see, and
// none of it does any input or output. The claims here only pass on those of the modules in src/.
pub module

import json
import ./src/counts
import ./src/criteria
import ./src/dates
import ./src/filing
import ./src/languages
import ./src/lengths
import ./src/places
import ./src/questions
import ./src/report
import ./src/roster as rosters
import ./src/screening
import ./src/stages
import ./src/study as studies
import ./src/timeline
import ./src/volunteers

// A study, which `Study.from_json` reads.
pub type Study = studies.Study
pub type StudyError = studies.StudyError
pub type Rules = studies.Rules
pub type Childhood = studies.Childhood
pub type Criteria = criteria.Criteria
pub type ChildhoodMonths = criteria.ChildhoodMonths
pub type MonthsAway = criteria.MonthsAway
pub type StayMargin = lengths.StayMargin
pub type Language = languages.Language
pub type Glossary = languages.Glossary
pub type LanguageListing = languages.LanguageListing
pub type Gazetteer = places.Gazetteer
pub type Place = places.Place
pub type Address = places.Address
pub type Edition = places.Edition
pub type PlaceError = places.PlaceError

// A volunteer, which `Volunteer.from_form` or `read_each` reads.
pub type Volunteer = volunteers.Volunteer
pub type Id = volunteers.Id
pub type Form = volunteers.Form
pub type FormMove = volunteers.FormMove
pub type Entry = volunteers.Entry
pub type Refusal = volunteers.Refusal
pub type Problem = volunteers.Problem
pub type Timeline = timeline.Timeline

// What's found out about them.
pub type Finding = screening.Finding
pub type Verdict = screening.Verdict
pub type Stake = screening.Stake
pub type Question = questions.Question
pub type Filing = filing.Filing
pub type Residence = criteria.Residence
pub type TimeSpent = screening.TimeSpent
pub type Stage = stages.Stage
pub type Split = counts.Split
pub type Range = dates.Range

// Each locality's speakers, which `Roster.new` starts and `Roster.add` adds a volunteer to.
pub type Roster = rosters.Roster
pub type Section = rosters.Section
pub type Member = rosters.Member

// Reads a JSON list of forms, and passes on each in turn, accepted or refused. Fails before any
// visit if `source` isn't a list.
pub fn read_each<E>(study: Study, source: [u8], visit: fn(Entry) fails E) fails E | json.Error {
  volunteers.read_each(study, source, visit)
}

// Gives a finding for each of the study's localities in which the volunteer may have lived as a
// child. They aren't eligible for the others. Here and below, each `require` holds of any
// volunteer who was read for this study. They stop one who was read for other places, or whose
// languages were changed unchecked.
pub fn screen(study: Study, volunteer: Volunteer) -> List<Finding> {
  require volunteer.has_homes_in(study)
  require study.rules.glossary.first_refused(volunteer.languages) is none
  claim never panics
  claim result == screening.screen(study, volunteer)

  screening.screen(study, volunteer)
}

// Gives the verdict for one locality.
pub fn judge(rules: Rules, volunteer: Volunteer, locality: Place) -> Verdict {
  require volunteer.timeline.is_comparable_to(locality)
  require rules.glossary.first_refused(volunteer.languages) is none
  claim never panics
  claim result == screening.judge(rules, volunteer, locality)

  screening.judge(rules, volunteer, locality)
}

// Says where the roster puts a volunteer, which is under one locality at most.
pub fn file(study: Study, volunteer: Volunteer) -> Filing {
  require volunteer.has_homes_in(study)
  require study.rules.glossary.first_refused(volunteer.languages) is none
  claim never panics
  claim result == filing.file(study, volunteer)

  filing.file(study, volunteer)
}

// Gives the least and the most months in each place where the volunteer may have spent one.
pub fn time_by_place(study: Study, volunteer: Volunteer) -> List<TimeSpent> {
  require volunteer.has_homes_in(study)
  claim never panics
  claim result == screening.time_by_place(study, volunteer)

  screening.time_by_place(study, volunteer)
}

// Writes what `screen` found, for people to read.
pub fn findings_text(volunteer: Volunteer, findings: [Finding]) -> Text {
  report.findings_text(volunteer, findings)
}

// Writes what `time_by_place` found, for people to read.
pub fn times_text(volunteer: Volunteer, times: [TimeSpent]) -> Text {
  report.times_text(volunteer, times)
}

// Writes a roster, for people to read.
pub fn roster_text(roster: Roster) -> Text { report.roster_text(roster) }
