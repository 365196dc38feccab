// What a study asks of one class of speaker.
import json { Json }
import unicode

// Languages are compared without regard to case.
pub type Language = Text where not it.is_blank(), "can't be blank"

// Without one month, a volunteer could represent a locality that they had never seen.
pub type ChildhoodMonths = Int where it >= 1
pub type MonthsAway = Int where it >= 0

pub data Criteria is Json {
  min_childhood_months: ChildhoodMonths,    // spent in the locality
  max_months_away: MonthsAway? = none,      // from the end of childhood until the interview
  required_languages: List<Language> = [],  // The household speaks all of these,
  excluded_languages: List<Language> = [],  // and none of these.
}

// Returns a language that's both required and excluded, which would rule out everyone.
pub fn Criteria.conflict(self) -> Language? {
  @required_languages.first_where(language => is_among(language, @excluded_languages))
}

fn is_among(language: Str, languages: [Language]) -> Bool {
  languages.any(other => unicode.name_key(other) == unicode.name_key(language))
}
