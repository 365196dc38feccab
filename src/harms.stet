// Harms that must never happen, stated from the side of those who would suffer them.
import ./criteria { Criteria, Language, language_key }
import ./places { Place }
import ./screening { judge }
import ./study { Rules }
import ./timeline { Stage, Timeline }
import ./truth {
  Truth, birth_of, fits, interview_of, is_in_order, lived_in, true_months, true_months_before,
}
import ./volunteers { Volunteer }

// Nobody speaks for a locality without having lived there.
pub proof fn speakers_lived_there(
  rules: Rules,
  volunteer: Volunteer,
  locality: Place,
  truth: Truth,
) {
  require fits(truth, volunteer.timeline.account)
  claim if judge(rules, volunteer, locality) is :core | :supplementary {
    any month in birth_of(truth)..interview_of(truth) { lived_in(truth, locality.address, month) }
  }

  as_child = Stage { from_age: rules.childhood.from_age, until_age: rules.childhood.until_age }
  counted_month_exists(truth, locality.address, as_child, interview_of(truth))
}

// A province loses none of the months of two separate places inside it, and gains none by having
// them: it never has more months than the volunteer has lived.
pub proof fn villages_count_once(
  known: Timeline,
  province: Place,
  first: Place,
  second: Place,
  stage: Stage,
) {
  require province.address.is_prefix_of(first.address)
  require province.address.is_prefix_of(second.address)
  require not first.address.is_prefix_of(second.address)
  require not second.address.is_prefix_of(first.address)
  claim if known.split(province, stage) returns whole
      and known.split(first, stage) returns one
      and known.split(second, stage) returns other {
    whole.there.low >= one.there.low + other.there.low
      and whole.there.high >= max(one.there.high, other.there.high)
      and whole.there.high <= known.account.interviewed - known.account.born.low
  }

  prove every truth: Truth {
    if fits(truth, known.account) {
      true_months(truth, first.address, true, stage)
          + true_months(truth, second.address, true, stage)
        <= true_months(truth, province.address, true, stage)
        <= interview_of(truth) - birth_of(truth)
    }
  }
}

// A study that names no language gives the same verdict whatever the household speaks.
pub proof fn unnamed_languages_are_ignored(
  rules: Rules,
  volunteer: Volunteer,
  locality: Place,
  languages: List<Language>,
) {
  require names_no_language(rules.core) and names_no_language(rules.supplementary)

  spec before = judge(rules, volunteer, locality)
  spec after = judge(rules, Volunteer { ..volunteer, languages }, locality)
  claim (before is :core) == (after is :core)
  claim (before is :supplementary) == (after is :supplementary)
  claim (before is :not_eligible) == (after is :not_eligible)
}

// Speaking one more language never turns criteria against a household, unless they exclude it.
pub proof fn another_language_is_harmless(
  asked: Criteria,
  spoken: List<Language>,
  more: List<Language>,
  extra: Language,
) {
  require spoken.size > 0 and more == spoken + [extra]
  require every language in more { language_key(language) returns _ }
  require every language in asked.required_languages { language_key(language) returns _ }
  require every excluded in asked.excluded_languages {
    language_key(excluded) returns _ and language_key(excluded) != language_key(extra)
  }

  claim if asked.language_outlook(spoken) == :met { asked.language_outlook(more) == :met }
}

spec fn names_no_language(asked: Criteria) -> Bool {
  asked.required_languages.size == 0 and asked.excluded_languages.size == 0
}

proof fn counted_month_exists(truth: Truth, area: [Int], stage: Stage, end: Int) {
  decreases end - birth_of(truth)
  claim if true_months_before(truth, area, true, stage, end) > 0 {
    any month in birth_of(truth)..end { lived_in(truth, area, month) }
  }

  if end > birth_of(truth) { counted_month_exists(truth, area, stage, end - 1) }
}
