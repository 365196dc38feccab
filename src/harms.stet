// Harms that must never happen, stated from the side of those who would suffer them.
part proofs/harms

import ./accounts { Account }
import ./criteria { Criteria }
import ./dates { Range }
import ./filing
import ./languages { Glossary, Language }
import ./lengths
import ./places { Place }
import ./screening { Verdict, judge }
import ./stages { Stage }
import ./study { Childhood, Rules, Study }
import ./timeline { Timeline }
import ./truth {
  Truth, are_one_language, as_a_child, birth_of, fits, includes, interview_of, is_listed,
  languages_suit, lived_in, may_qualify, meets, said_address, since_childhood, surely_qualifies,
  true_months, true_months_before,
}
import ./volunteers { Form, Volunteer }

// ---- Verdicts ----

// Nobody speaks for a locality without having lived there.
pub proof fn speakers_lived_there(
  rules: Rules,
  volunteer: Volunteer,
  locality: Place,
  truth: Truth,
) {
  require volunteer.timeline.is_comparable_to(locality)
  require fits(truth, volunteer.timeline.account)
  claim if judge(rules, volunteer, locality) is :core | :supplementary {
    any month in birth_of(truth)..interview_of(truth) { lived_in(truth, locality.address, month) }
  }

  counted_month_exists(truth, locality.address, as_a_child(rules.childhood), interview_of(truth))
}

// No study asks the impossible. Someone who has never left the locality, and whose childhood is
// over, meets the criteria for residence of both classes.
pub proof fn lifelong_residents_qualify(rules: Rules, area: [Int], truth: Truth) {
  require truth.homes == [area] and truth.dates.size == 2
  require interview_of(truth) - birth_of(truth) >= 12 * Int(rules.childhood.until_age)
  claim meets(truth, area, rules.core, rules.childhood)
  claim meets(truth, area, rules.supplementary, rules.childhood)

  lifelong_months(truth, area, rules.childhood, interview_of(truth))
}

// A study that repeats its core criteria has no supplementary speakers, and nobody is asked a
// question to become one.
pub proof fn repeated_criteria_leave_no_supplementary(
  rules: Rules,
  volunteer: Volunteer,
  locality: Place,
) {
  require volunteer.timeline.is_comparable_to(locality)
  require rules.supplementary == rules.core
  claim judge(rules, volunteer, locality) is :core | :follow_up(:core_or_less, _) | :not_eligible
}

// No verdict rests on a life that's longer than people live.
pub proof fn nobody_is_over_120(study: Study, form: Form, truth: Truth) {
  claim if Volunteer.from_form(study, form) returns volunteer
      and fits(truth, volunteer.timeline.account) {
    interview_of(truth) - birth_of(truth) <= 1440
  }
}

// ---- Places ----

// A province loses none of the months of two separate places inside it, and gains none by having
// them: it never has more months than the volunteer has lived.
pub proof fn villages_count_once(
  known: Timeline,
  province: Place,
  first: Place,
  second: Place,
  stage: Stage,
) {
  require known.is_comparable_to(province)
  require known.is_comparable_to(first) and known.is_comparable_to(second)
  require province.address.is_prefix_of(first.address)
  require province.address.is_prefix_of(second.address)
  require not first.address.is_prefix_of(second.address)
  require not second.address.is_prefix_of(first.address)
  claim if known.split(province, stage) returns whole
      and known.split(first, stage) returns one
      and known.split(second, stage) returns other {
    whole.there.low >= one.there.low + other.there.low
      and whole.there.high >= max(one.there.high, other.there.high)
      and whole.there.high <= known.account.interviewed - known.account.born.low
  }

  prove every truth: Truth {
    if fits(truth, known.account) {
      true_months(truth, first.address, true, stage)
          + true_months(truth, second.address, true, stage)
        <= true_months(truth, province.address, true, stage)
        <= interview_of(truth) - birth_of(truth)
    }
  }
}

// A volunteer who named any home gets past the calls' `require` exactly when the study has the
// edition of places that they were read for, whatever else has changed.
pub proof fn other_places_are_never_used(
  earlier: Study,
  later: Study,
  form: Form,
  home: Size,
  area: Place,
) {
  require home <= form.moves.size and later.gazetteer.places.has(area) and area.address.size > 0

  spec is_unchanged = later.gazetteer.edition == earlier.gazetteer.edition
  claim if Volunteer.from_form(earlier, form) returns volunteer
      and said_address(volunteer.timeline.account, home).size > 0 {
    volunteer.has_homes_in(later) == is_unchanged
      and volunteer.timeline.is_comparable_to(area) == is_unchanged
  }
}

// ---- Lengths of stay ----

// Every life that a verdict or a figure can rest on gives each stay a length that the form allows.
pub proof fn stays_keep_their_lengths(study: Study, form: Form, truth: Truth, move: Size) {
  require move < form.moves.size and form.moves[move].stayed != "unknown"
  claim if Volunteer.from_form(study, form) returns volunteer
      and fits(truth, volunteer.timeline.account) {
    lengths.read_length(form.moves[move].stayed, study.about_stay_months) is some(length)
      and length.low <= truth.dates[move + 2] - truth.dates[move + 1] <= length.high
  }
}

// Remembering how long a stay lasted never widens the months in a place, or those of any stay.
pub proof fn a_length_widens_nothing(
  before: Timeline,
  after: Timeline,
  area: Place,
  stage: Stage,
  home: Size,
) {
  require before.is_comparable_to(area)
  require adds_lengths(before.account, after.account) and home <= before.account.moves.size
  claim if before.split(area, stage) returns wide and after.split(area, stage) returns narrow {
    is_inside(narrow.there, wide.there) and is_inside(narrow.away, wide.away)
  }

  claim if before.length_of(home) returns wide and after.length_of(home) returns narrow {
    is_inside(narrow, wide)
  }

  lengths_only_rule_out(before.account, after.account)
}

// Nor does it change a verdict that needed no follow-up.
pub proof fn a_length_overturns_nothing(
  rules: Rules,
  before: Volunteer,
  after: Volunteer,
  locality: Place,
) {
  require before.timeline.is_comparable_to(locality)
  require adds_lengths(before.timeline.account, after.timeline.account)
  require after.languages == before.languages
  claim if judge(rules, before, locality) returns decided
      and decided is not :follow_up(_, _)
      and judge(rules, after, locality) returns verdict {
    verdict == decided
  }

  lengths_only_rule_out(before.timeline.account, after.timeline.account)
}

// ---- Languages ----

// A study whose criteria name no language gives the same verdict whatever the household speaks, and
// even if that isn't recorded.
pub proof fn without_language_criteria_any_household_will_do(
  rules: Rules,
  volunteer: Volunteer,
  locality: Place,
  languages: List<Language>,
) {
  require volunteer.timeline.is_comparable_to(locality)
  require names_no_language(rules.core) and names_no_language(rules.supplementary)

  spec before = judge(rules, volunteer, locality)
  spec after = judge(rules, Volunteer { ..volunteer, languages }, locality)
  claim (before is :core) == (after is :core)
  claim (before is :supplementary) == (after is :supplementary)
  claim (before is :not_eligible) == (after is :not_eligible)
}

// Whatever other languages the criteria name, adding one that they don't to a household's recorded
// ones changes its verdict neither way.
pub proof fn adding_an_unnamed_language_keeps_the_verdict(
  rules: Rules,
  volunteer: Volunteer,
  locality: Place,
  more: List<Language>,
  extra: Language,
) {
  require volunteer.timeline.is_comparable_to(locality)
  require volunteer.languages.size > 0 and more == volunteer.languages + [extra]
  require not names(rules.core, rules.glossary, extra)
    and not names(rules.supplementary, rules.glossary, extra)

  claim if judge(rules, volunteer, locality) returns before
      and judge(rules, Volunteer { ..volunteer, languages: more }, locality) returns after {
    is_same_verdict(before, after)
  }

  suits_alike(rules.core, rules.glossary, volunteer.languages, more, extra)
  suits_alike(rules.supplementary, rules.glossary, volunteer.languages, more, extra)
}

// Speaking one more language never turns criteria against a household, unless they exclude it. This
// covers a language that they require, too.
pub proof fn adding_a_language_only_hurts_if_it_is_excluded(
  asked: Criteria,
  glossary: Glossary,
  spoken: List<Language>,
  more: List<Language>,
  extra: Language,
) {
  require spoken.size > 0 and more == spoken + [extra]
  require not includes(glossary, asked.excluded_languages, extra)

  claim if asked.language_outlook(glossary, spoken) == :met {
    asked.language_outlook(glossary, more) == :met
  }
}

// A study that excludes a language gets no speaker who listed it, or who was never asked.
pub proof fn exclusions_are_kept(rules: Rules, volunteer: Volunteer, locality: Place) {
  require volunteer.timeline.is_comparable_to(locality)

  spec verdict = judge(rules, volunteer, locality)
  spec asked = if verdict is :core { rules.core } else { rules.supplementary }
  claim if verdict is :core | :supplementary {
    every excluded in asked.excluded_languages {
      volunteer.languages.size > 0
        and not volunteer.languages.has(excluded)
        and not includes(rules.glossary, volunteer.languages, excluded)
    }
  }
}

// It makes no difference which of a language's names the researchers or the interviewer wrote.
pub proof fn any_listed_name_will_do(
  rules: Rules,
  reworded: Rules,
  volunteer: Volunteer,
  languages: List<Language>,
  locality: Place,
) {
  require volunteer.timeline.is_comparable_to(locality)
  require reworded.childhood == rules.childhood and identical(reworded.glossary, rules.glossary)
  require ask_the_same(rules.core, reworded.core, rules.glossary)
  require ask_the_same(rules.supplementary, reworded.supplementary, rules.glossary)
  require mean_the_same(volunteer.languages, languages, rules.glossary)

  claim if judge(rules, volunteer, locality) returns before
      and judge(reworded, Volunteer { ..volunteer, languages }, locality) returns after {
    is_same_verdict(before, after)
  }

  rewording_suits_alike(rules.core, reworded.core, rules.glossary, volunteer.languages, languages)
  rewording_suits_alike(
    rules.supplementary, reworded.supplementary, rules.glossary, volunteer.languages, languages,
  )
}

// If languages can affect a verdict at all, every name on either side is one that the study lists.
pub proof fn only_listed_names_are_judged(study: Study, form: Form) {
  spec rules = study.rules
  claim names_only_listed(rules.core, rules.glossary)
    and names_only_listed(rules.supplementary, rules.glossary)
  claim if Volunteer.from_form(study, form) returns volunteer {
    (names_no_language(rules.core) and names_no_language(rules.supplementary))
      or every language in volunteer.languages { is_listed(rules.glossary, language) }
  }
}

// ---- Questions ----

// Nobody is asked again for an answer that's written in their account. An account has only so many
// dates, lengths and homes, so the questions come to an end.
pub proof fn answers_are_not_asked_for_again(rules: Rules, volunteer: Volunteer, locality: Place) {
  require volunteer.timeline.is_comparable_to(locality)

  spec account = volunteer.timeline.account
  claim if judge(rules, volunteer, locality) is :follow_up(_, question) {
    match question {
      :languages => volunteer.languages.size == 0
      :birth => account.born.low < account.born.high
      :date_of_move(move) => 1 <= move <= account.moves.size
        and not (account.moves[move - 1].when is :dated(months) and months.low == months.high)
      :length_of_stay(move) => 1 <= move <= account.moves.size
        and not (account.moves[move - 1].stayed is some(months) and months.low == months.high)
      :place_of_home(home) =>
        home <= account.moves.size and said_address(account, home).size < locality.address.size
    }
  }
}

// ---- The roster ----

// Nobody is recorded for a locality whose criteria they may turn out to miss.
pub proof fn filed_speakers_qualify(study: Study, volunteer: Volunteer) {
  require volunteer.has_homes_in(study)

  spec rules = study.rules
  claim match filing.file(study, volunteer) {
    :core(place) =>
      study.localities.has(place) and surely_qualifies(volunteer, place.address, rules.core, rules)
    :supplementary(place, _) => study.localities.has(place)
      and surely_qualifies(volunteer, place.address, rules.supplementary, rules)
    :follow_up(_) | :not_eligible => true
  }
}

// Nobody who might be a core speaker anywhere is filed as less without a question, and nobody who
// might be a speaker of either class is turned away.
pub proof fn filing_overlooks_nobody(study: Study, volunteer: Volunteer, locality: Place) {
  require volunteer.has_homes_in(study)
  require study.localities.has(locality)

  spec rules = study.rules
  spec may_be_core = may_qualify(volunteer, locality.address, rules.core, rules)
  claim match filing.file(study, volunteer) {
    :core(_) => true
    :supplementary(_, questions) => questions.size > 0 or not may_be_core
    :follow_up(questions) => questions.size > 0
    :not_eligible =>
      not may_be_core and not may_qualify(volunteer, locality.address, rules.supplementary, rules)
  }
}
