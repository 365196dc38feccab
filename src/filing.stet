// Picks the one heading of the roster that a volunteer goes under.
import ./places { Place }
import ./questions { Question }
import ./screening { Finding, Verdict }
import ./study { Study }
import ./truth { is_best_locality, is_filed_rightly, is_innermost, is_question_of }
import ./volunteers { Volunteer }

// A supplementary speaker's questions are those that could make them core in another locality.
pub type Filing =
  | core(Place)
  | supplementary(Place, List<Question>)
  | follow_up(List<Question>)
  | not_eligible

pub fn file(study: Study, volunteer: Volunteer) -> Filing {
  proved require volunteer.has_homes_in(study)
  claim never panics
  claim is_filed_rightly(result, screening.screen(study, volunteer))

  filing_of(screening.screen(study, volunteer))
}

fn filing_of(findings: [Finding]) -> Filing {
  claim never panics
  claim is_filed_rightly(result, findings)

  if best_locality(findings, :core) is some(locality) { return :core(locality) }

  // Nobody who might be a core speaker is filed as supplementary without a question.
  if best_locality(findings, :supplementary) is some(locality) {
    return :supplementary(locality, questions_in(findings.filter(may_be_core)))
  }

  questions = questions_in(findings)
  if questions.is_empty() { :not_eligible } else { :follow_up(questions) }
}

// Of the innermost localities with this verdict, finds the first with the most childhood for sure.
fn best_locality(findings: [Finding], verdict: Verdict) -> Place? {
  claim never panics
  claim match result {
    some(locality) => is_best_locality(locality, verdict, findings)
    none => every found in findings { found.verdict != verdict }
  }

  kept = findings.filter(found => found.verdict == verdict)
  innermost = kept.filter(outer => not kept.any(inner => outer.locality.surrounds(inner.locality)))
  prove every found in innermost {
    findings.has(found) and found.verdict == verdict and is_innermost(found, findings)
  }

  prove every found in findings {
    if found.verdict == verdict and is_innermost(found, findings) { innermost.has(found) }
  }

  // The deepest locality surrounds no other, so dropping never leaves a speaker without one.
  spec deepest = kept.max_by(found => found.locality.address.size)
  prove if deepest is some(found) { innermost.has(found) }

  innermost.max_by(found => found.residence.childhood.low)?.locality
}

fn may_be_core(found: Finding) -> Bool {
  found.verdict is :follow_up(:core_or_supplementary | :core_or_less, _)
}

// Gives each question once, in the order in which they first come up.
fn questions_in(findings: [Finding]) -> List<Question> {
  claim never panics
  claim every question: Question {
    result.has(question) == any found in findings { is_question_of(question, found) }
  }

  var questions = List<Question>()
  for found in findings {
    if found.verdict is :follow_up(_, question) { questions.push_unique(question) }
  }

  questions
}
