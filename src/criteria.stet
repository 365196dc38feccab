// What a study asks of one class of speaker.
import json { Json }
import ./dates { Range }
import ./languages { Glossary, Language }
import ./truth { includes }

// Without one month, a volunteer could represent a locality that they had never seen.
pub type ChildhoodMonths = Int where it >= 1
pub type MonthsAway = Int where it >= 0

pub data Criteria is Json {
  min_childhood_months: ChildhoodMonths,    // spent in the locality
  max_months_away: MonthsAway? = none,      // from the end of childhood until the interview
  required_languages: List<Language> = [],  // The household speaks all of these,
  excluded_languages: List<Language> = [],  // and none of these.
}

// Returns a language that's both required and excluded, which would rule out everyone.
internal fn Criteria.conflict(self, glossary: Glossary) -> Language? {
  claim (result is none) == every language in @required_languages {
    not includes(glossary, @excluded_languages, language)
  }

  @required_languages.first_where(language => glossary.is_among(language, @excluded_languages))
}

// Whether criteria hold. It's open if that depends on something that isn't known.
pub type Outlook = met | open | missed

// The outlook for meeting two independent sets of criteria.
pub table both(first: Outlook, second: Outlook) -> Outlook {
  :missed | _       => :missed
  _       | :missed => :missed
  :met    | :met    => :met
  _       | _       => :open
}

// The months of childhood that were spent in a locality, and the months away from it since.
pub data Residence { childhood: Range, away: Range }

internal fn Criteria.accepts_childhood(self, months: Int) -> Bool {
  months >= @min_childhood_months
}

internal fn Criteria.accepts_away(self, months: Int) -> Bool {
  months <= (@max_months_away else months)
}

// For one month of birth, the same choice of dates gives both the most childhood and the least time
// away. That isn't so across several months of birth, or if stays have lengths, and then criteria
// that are open here may still be missed.
internal fn Criteria.residence_outlook(self, residence: Residence) -> Outlook {
  Residence { childhood, away } = residence
  if @accepts_childhood(childhood.low) and @accepts_away(away.high) { return :met }
  if @accepts_childhood(childhood.high) and @accepts_away(away.low) { :open } else { :missed }
}

// `spoken` is empty if the household's languages haven't been recorded.
internal fn Criteria.language_outlook(self, glossary: Glossary, spoken: [Language]) -> Outlook {
  if @required_languages.is_empty() and @excluded_languages.is_empty() { return :met }
  if spoken.is_empty() { return :open }

  has_required = @required_languages.all(language => glossary.is_among(language, spoken))
  has_excluded = @excluded_languages.any(language => glossary.is_among(language, spoken))
  if has_required and not has_excluded { :met } else { :missed }
}
