// Picks the one heading of the roster that a volunteer goes under.
import ./places { Place }
import ./questions { Question }
import ./screening { Finding, Verdict }
import ./study { Study }
import ./volunteers { Volunteer }

// A supplementary speaker's questions are those that could make them core in another locality.
pub type Filing =
  | core(Place)
  | supplementary(Place, List<Question>)
  | follow_up(List<Question>)
  | not_eligible

pub fn file(study: Study, volunteer: Volunteer) -> Filing {
  filing_of(screening.screen(study, volunteer))
}

fn filing_of(findings: [Finding]) -> Filing {
  if best_locality(findings, :core) is some(locality) { return :core(locality) }

  // Nobody who might be a core speaker is filed as supplementary without a question.
  if best_locality(findings, :supplementary) is some(locality) {
    return :supplementary(locality, questions_in(findings.filter(may_be_core)))
  }

  questions = questions_in(findings)
  if questions.is_empty() { :not_eligible } else { :follow_up(questions) }
}

// Of the innermost localities with this verdict, finds the first with the most childhood for sure.
fn best_locality(findings: [Finding], verdict: Verdict) -> Place? {
  kept = findings.filter(found => found.verdict == verdict)
  innermost = kept.filter(outer => not kept.any(inner => outer.locality.surrounds(inner.locality)))
  innermost.max_by(found => found.residence.childhood.low)?.locality
}

fn may_be_core(found: Finding) -> Bool {
  found.verdict is :follow_up(:core_or_supplementary | :core_or_less, _)
}

// Gives each question once, in the order in which they first come up.
fn questions_in(findings: [Finding]) -> List<Question> {
  var questions = List<Question>()
  for found in findings {
    if found.verdict is :follow_up(_, question) { questions.push_unique(question) }
  }

  questions
}
