// A study's places and criteria, and how they're read from JSON.
import json { Json }
import ./accounts { Account, are_presences }
import ./criteria { Criteria, Residence }
import ./languages { Glossary, LanguageListing }
import ./lengths { StayMargin }
import ./lives { Life }
import ./places { Address, Gazetteer, Listing, Place, PlaceError, Presence }
import ./stages { Stage }
import ./timeline { Timeline, is_life_in, is_range_of }
import ./truth { as_a_child, has_sound_languages, since_childhood }

pub data Childhood is Json { from_age: u8 = 0, until_age: u8 }
  where from_age < until_age, "has to end after it begins"

pub fn Childhood.stage(self) -> Stage { Stage { from_age: @from_age, until_age: @until_age } }

fn Childhood.months(self) -> Int { 12 * Int(@until_age - @from_age) }

// The rest of a life, in which time away is counted.
pub fn Childhood.afterward(self) -> Stage { Stage { from_age: @until_age } }

// `presences` says which of the life's homes were in the locality.
internal fn Childhood.residence(
  self,
  known: Timeline,
  life: Life,
  presences: [Presence],
) -> Residence {
  proved require is_life_in(life, known) and presences.size == life.dates.size - 1
  claim never panics
  claim every area: Address {
    if are_presences(presences, known.account, area) {
      is_residence_of(result, self, known.account, life, area)
    }
  }

  Residence {
    childhood: known.split_of(life, presences, @stage()).there,
    away: known.split_of(life, presences, @afterward()).away,
  }
}

pub spec fn is_residence_of(
  residence: Residence,
  childhood: Childhood,
  account: Account,
  life: Life,
  area: [Int],
) -> Bool {
  is_range_of(residence.childhood, account, life, area, true, as_a_child(childhood))
    and is_range_of(residence.away, account, life, area, false, since_childhood(childhood))
}

// What a study asks of its speakers, in every locality.
pub data Rules {
  childhood: Childhood,
  core: Criteria,
  supplementary: Criteria,
  glossary: Glossary = Glossary.empty(),
}
  where fault("core", core, childhood, glossary) is none,
    fault("supplementary", supplementary, childhood, glossary) is none

// Says why one class's criteria can't be right, if they can't.
fn fault(class: Str, asked: Criteria, childhood: Childhood, glossary: Glossary) -> StudyError? {
  claim (result is none)
    == (asked.min_childhood_months <= 12 * (childhood.until_age - childhood.from_age)
      and has_sound_languages(asked, glossary))

  if asked.min_childhood_months > childhood.months() {
    return :longer_than_childhood(class, asked.min_childhood_months, childhood.months())
  }

  // A name that isn't listed may be misspelled, and would then exclude nobody, or everybody.
  unlisted = glossary.first_unlisted(asked.required_languages)
    else glossary.first_unlisted(asked.excluded_languages)
  if unlisted is some(name) {
    return if glossary.listings.is_empty() { :no_languages(name) } else { :unlisted_language(name) }
  }

  :required_and_excluded(try asked.conflict(glossary))
}

const usual_stay_margin = 6

pub data Study {
  gazetteer: Gazetteer,
  localities: List<Place>,  // the places that need speakers
  rules: Rules,
  about_years: u8,  // how far "about" reaches on each side of a date
  about_stay_months: StayMargin = usual_stay_margin,  // and on each side of a length
} where localities.all(locality => locality.is_in_edition(gazetteer.edition))

data StudyFile is Json {
  places: List<Listing>,
  localities: List<Text>,
  languages: List<LanguageListing> = [],
  childhood: Childhood,
  core: Criteria,
  supplementary: Criteria,
  about_years: u8 = 2,
  about_stay_months: StayMargin = usual_stay_margin,
}

pub type StudyError =
  | no_localities
  | repeated_locality(Text)
  | longer_than_childhood(class: Text, asked: Int, childhood: Int)
  | no_languages(needed: Text)
  | repeated_language(Text)
  | unlisted_language(Text)
  | required_and_excluded(Text)

pub StudyError is Shown {
  fn text(self) -> Text {
    match self {
      :no_localities => "there are no localities to find speakers for"
      :repeated_locality(name) => "'{name}' is among the localities twice"
      :longer_than_childhood(class, asked, childhood) =>
        "{class} asks for {asked} months of a childhood that lasts {childhood}"
      :no_languages(name) =>
        "the criteria name '{name}', so the study needs a list of \"languages\""
      :repeated_language(name) => "'{name}' is among the languages twice"
      :unlisted_language(name) => "'{name}' isn't one of the study's languages"
      :required_and_excluded(language) => "'{language}' is both required and excluded"
    }
  }
}

// An unknown field is refused, or a misspelled criterion would be ignored.
pub fn Study.from_json(source: [u8]) -> Study fails json.Error | PlaceError | StudyError {
  claim if succeeds {
    json.decode_strict<StudyFile>(source) returns written
      and result.about_years == written.about_years
      and result.about_stay_months == written.about_stay_months
      and result.rules.childhood == written.childhood
      and result.rules.core == written.core
      and result.rules.supplementary == written.supplementary
      and result.rules.glossary.listings == written.languages
  }

  file = json.decode_strict<StudyFile>(source)
  glossary = Glossary.new(file.languages) catch twice {
    fail StudyError.repeated_language(twice.name)
  }

  first_fault = fault("core", file.core, file.childhood, glossary)
    else fault("supplementary", file.supplementary, file.childhood, glossary)
  if first_fault is some(error) { fail error }

  gazetteer = Gazetteer.new(file.places)
  localities = find_localities(gazetteer, file.localities)
  rules = Rules {
    childhood: file.childhood,
    core: file.core,
    supplementary: file.supplementary,
    glossary,
  }

  Study {
    gazetteer,
    localities,
    rules,
    about_years: file.about_years,
    about_stay_months: file.about_stay_months,
  }
}

fn find_localities(gazetteer: Gazetteer, names: [Text]) -> List<Place> {
  if names.is_empty() { fail StudyError.no_localities }

  localities = names.map(name => gazetteer.find(name))
  var seen = Set<Text>()
  for locality in localities {
    if not seen.add(locality.name) { fail StudyError.repeated_locality(locality.name) }
  }

  localities
}
