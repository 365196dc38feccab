// The terms that the claims use. They describe a life as it really was, with exact dates and
// places, and count its months one at a time. None of this is built. Only the terms about a form
// call the program's own code, to read one date or length, or to find one place by its name.
import unicode
import ./accounts { Account }
import ./criteria { Criteria }
import ./dates { Range, When, read_month, read_when }
import ./filing { Filing }
import ./languages { Glossary, Language, LanguageListing }
import ./lengths { Length, read_length }
import ./places { Place }
import ./questions { Question }
import ./screening { Finding, TimeSpent, Verdict }
import ./stages { Stage }
import ./study { Childhood, Rules, Study }
import ./volunteers { Form, Volunteer }

// `dates` has the birth, each move and the interview. `homes` has the address of each home.
pub spec data Truth { dates: List<Int>, homes: List<List<Int>> }

// The account could be a rough memory of this life.
pub spec fn fits(truth: Truth, account: Account) -> Bool {
  dates_fit(truth.dates, account)
    and truth.homes.size == account.moves.size + 1
    and every home in 0..truth.homes.size {
      said_address(account, home).is_prefix_of(truth.homes[home])
    }
}

pub spec fn is_possible(account: Account) -> Bool {
  any truth: Truth { fits(truth, account) }
}

pub spec fn dates_fit(dates: [Int], account: Account) -> Bool {
  dates.size == account.moves.size + 2
    and is_in_order(dates)
    and account.born.low <= dates[0] <= account.born.high
    and dates[dates.size - 1] == account.interviewed
    and every at in 0..account.moves.size {
      agrees(account.moves[at].when, dates[at + 1], dates[0])
        and allows(account.moves[at].stayed, dates[at + 2] - dates[at + 1])
    }
}

pub spec fn is_in_order(dates: [Int]) -> Bool {
  every later in 0..dates.size {
    every earlier in 0..later { dates[earlier] <= dates[later] }
  }
}

pub spec fn agrees(when: When, month: Int, birth: Int) -> Bool {
  match when {
    :dated(range) => range.low <= month <= range.high
    :aged(range) => range.low <= month - birth <= range.high
    :unknown => true
  }
}

pub spec fn allows(stayed: Length?, months: Int) -> Bool {
  if stayed is some(length) { length.low <= months <= length.high } else { true }
}

pub spec fn said_address(account: Account, home: Int) -> [Int] {
  if 1 <= home <= account.moves.size {
    account.moves[home - 1].to.address
  } else {
    account.first_home.address
  }
}

pub spec fn birth_of(truth: Truth) -> Int { truth.dates.first() else 0 }

pub spec fn interview_of(truth: Truth) -> Int { truth.dates.last() else 0 }

// In this month, the person's home was in the area or in a place inside it.
pub spec fn lived_in(truth: Truth, area: [Int], month: Int) -> Bool {
  any home in 0..min(truth.homes.size, truth.dates.size - 1) {
    truth.dates[home] <= month < truth.dates[home + 1] and area.is_prefix_of(truth.homes[home])
  }
}

pub spec fn is_in_stage(stage: Stage, age_in_months: Int) -> Bool {
  age = age_in_months / 12
  age >= stage.from_age and if stage.until_age is some(until) { age < until } else { true }
}

// The months of a stage that were spent in the area, or if `is_in` is false, away from it.
pub spec fn true_months(truth: Truth, area: [Int], is_in: Bool, stage: Stage) -> Int {
  true_months_before(truth, area, is_in, stage, interview_of(truth))
}

pub spec fn true_months_before(
  truth: Truth,
  area: [Int],
  is_in: Bool,
  stage: Stage,
  end: Int,
) -> Int {
  decreases end - birth_of(truth)

  if end <= birth_of(truth) { return 0 }

  month = end - 1
  counts = is_in_stage(stage, month - birth_of(truth)) and lived_in(truth, area, month) == is_in
  true_months_before(truth, area, is_in, stage, month) + Int(counts)
}

// Some life that fits the account has exactly this many such months.
pub spec fn can_happen(
  account: Account,
  area: [Int],
  is_in: Bool,
  stage: Stage,
  count: Int,
) -> Bool {
  any truth: Truth {
    fits(truth, account) and true_months(truth, area, is_in, stage) == count
  }
}

// The true months are never outside this range, and each of its ends could really have happened.
pub spec fn is_true_range(
  months: Range,
  account: Account,
  area: [Int],
  is_in: Bool,
  stage: Stage,
) -> Bool {
  can_happen(account, area, is_in, stage, months.low)
    and can_happen(account, area, is_in, stage, months.high)
    and every truth: Truth {
      if fits(truth, account) {
        months.low <= true_months(truth, area, is_in, stage) <= months.high
      }
    }
}

// No life that fits the account spent a month of this stage in the area.
pub spec fn was_never_there(account: Account, area: [Int], stage: Stage) -> Bool {
  every truth: Truth {
    if fits(truth, account) { true_months(truth, area, true, stage) == 0 }
  }
}

pub spec fn as_a_child(childhood: Childhood) -> Stage {
  Stage { from_age: childhood.from_age, until_age: childhood.until_age }
}

// From the end of childhood until the interview, which is when time away is counted.
pub spec fn since_childhood(childhood: Childhood) -> Stage {
  Stage { from_age: childhood.until_age }
}

// A finding's figures are the months of childhood in its locality, and the months away since.
pub spec fn has_true_residence(found: Finding, account: Account, childhood: Childhood) -> Bool {
  area = found.locality.address
  is_true_range(found.residence.childhood, account, area, true, as_a_child(childhood))
    and is_true_range(found.residence.away, account, area, false, since_childhood(childhood))
}

// A place's figures are the months of childhood there, and those of the whole life.
pub spec fn is_true_time(time: TimeSpent, account: Account, childhood: Childhood) -> Bool {
  is_true_range(time.childhood, account, time.place.address, true, as_a_child(childhood))
    and is_true_range(time.lifetime, account, time.place.address, true, Stage {})
}

// This life meets the criteria for childhood residence and time away.
pub spec fn meets(truth: Truth, area: [Int], asked: Criteria, childhood: Childhood) -> Bool {
  away = true_months(truth, area, false, since_childhood(childhood))
  true_months(truth, area, true, as_a_child(childhood)) >= asked.min_childhood_months
    and if asked.max_months_away is some(limit) { away <= limit } else { true }
}

// A proof's text has no limit on its size, but the `unicode` functions are ordinary code, and can
// only be given one that a running program could hold. No real name is this long.
spec fn is_too_long_for_code(text: Str) -> Bool { text.size > Size.max_items() }

// What is left of a name without its characters' variant forms, its invisible characters, its
// tatweels or its extra spaces.
pub spec fn plainly_typed(name: Str) -> Text {
  if is_too_long_for_code(name) { return name }

  chars = unicode.nfkd(name).char_list()
  kept = chars.filter(c => not unicode.is_default_ignorable(c) and c != '\u{640}')
  typed = kept.map(c => if c is '’' | '\u{2bc}' { '\'' } else if c == '\u{2010}' { '-' } else { c })
  unicode.words(unicode.nfc(Text.from_chars(typed))).join(" ")
}

// The same, without its case.
pub spec fn spelling(name: Str) -> Text {
  opaque

  plain = plainly_typed(name)
  if is_too_long_for_code(plain) { plain } else { unicode.name_key(plain) }
}

pub spec fn goes_by(listing: LanguageListing, name: Str) -> Bool {
  spelling(listing.name) == spelling(name)
    or any other in listing.also { spelling(other) == spelling(name) }
}

pub spec fn is_listed(glossary: Glossary, name: Str) -> Bool {
  any listing in glossary.listings { goes_by(listing, name) }
}

pub spec fn are_one_language(glossary: Glossary, name: Str, other: Str) -> Bool {
  any listing in glossary.listings { goes_by(listing, name) and goes_by(listing, other) }
}

pub spec fn includes(glossary: Glossary, languages: [Language], wanted: Str) -> Bool {
  any language in languages { are_one_language(glossary, language, wanted) }
}

// The criteria name only listed languages, and don't both require and exclude one.
pub spec fn has_sound_languages(asked: Criteria, glossary: Glossary) -> Bool {
  (every language in asked.excluded_languages { is_listed(glossary, language) })
    and every language in asked.required_languages {
      is_listed(glossary, language) and not includes(glossary, asked.excluded_languages, language)
    }
}

// The household speaks every required language, and no excluded one.
pub spec fn languages_suit(asked: Criteria, glossary: Glossary, spoken: [Language]) -> Bool {
  (every language in asked.required_languages { includes(glossary, spoken, language) })
    and every language in asked.excluded_languages { not includes(glossary, spoken, language) }
}

// The criteria hold, however everything that isn't known turns out.
pub spec fn surely_qualifies(
  volunteer: Volunteer,
  area: [Int],
  asked: Criteria,
  rules: Rules,
) -> Bool {
  names_no_language = asked.required_languages.size + asked.excluded_languages.size == 0
  (names_no_language
      or (volunteer.languages.size > 0
        and languages_suit(asked, rules.glossary, volunteer.languages)))
    and every truth: Truth {
      if fits(truth, volunteer.timeline.account) { meets(truth, area, asked, rules.childhood) }
    }
}

// The criteria may hold.
pub spec fn may_qualify(volunteer: Volunteer, area: [Int], asked: Criteria, rules: Rules) -> Bool {
  (volunteer.languages.size == 0 or languages_suit(asked, rules.glossary, volunteer.languages))
    and any truth: Truth {
      fits(truth, volunteer.timeline.account) and meets(truth, area, asked, rules.childhood)
    }
}

// The one verdict that's right for this volunteer and area.
pub spec fn is_right(verdict: Verdict, rules: Rules, volunteer: Volunteer, area: [Int]) -> Bool {
  surely_core = surely_qualifies(volunteer, area, rules.core, rules)
  maybe_core = may_qualify(volunteer, area, rules.core, rules)
  surely_supplementary = surely_qualifies(volunteer, area, rules.supplementary, rules)
  maybe_supplementary = may_qualify(volunteer, area, rules.supplementary, rules)
  match verdict {
    :core => surely_core
    :supplementary => not maybe_core and surely_supplementary
    :not_eligible => not maybe_core and not maybe_supplementary
    :follow_up(:core_or_supplementary, _) => maybe_core and not surely_core and surely_supplementary
    :follow_up(:core_or_less, _) => maybe_core and not surely_core and not surely_supplementary
    :follow_up(:supplementary_or_not, _) =>
      not maybe_core and maybe_supplementary and not surely_supplementary
  }
}

// Some life that fits the account has this event in this month. The birth is event 0, and move n is
// event n.
pub spec fn could_be_in_month(account: Account, event: Int, month: Int) -> Bool {
  any truth: Truth { fits(truth, account) and truth.dates.get(event) == month }
}

pub spec fn has_open_date(account: Account, event: Int) -> Bool {
  any early: Int {
    any late: Int {
      early < late
        and could_be_in_month(account, event, early)
        and could_be_in_month(account, event, late)
    }
  }
}

// Some life that fits the account has this many months in this home.
pub spec fn could_have_lasted(account: Account, home: Int, months: Int) -> Bool {
  any truth: Truth { fits(truth, account) and months_in(truth, home) == months }
}

pub spec fn months_in(truth: Truth, home: Int) -> Int {
  (truth.dates.get(home + 1) else 0) - (truth.dates.get(home) else 0)
}

pub spec fn has_open_length(account: Account, home: Int) -> Bool {
  any short: Int {
    any long: Int {
      short < long
        and could_have_lasted(account, home, short)
        and could_have_lasted(account, home, long)
    }
  }
}

// In every life that fits the account, the stay in this home begins and ends within the stage. A
// stage that hasn't begun by the interview is taken to begin then.
pub spec fn lies_within(account: Account, home: Int, stage: Stage) -> Bool {
  every truth: Truth {
    if fits(truth, account) { is_stay_within(truth, home, stage) }
  }
}

// The stay surely lies within childhood, or surely after it.
pub spec fn lies_within_one_stage(account: Account, home: Int, childhood: Childhood) -> Bool {
  lies_within(account, home, as_a_child(childhood))
    or lies_within(account, home, since_childhood(childhood))
}

pub spec fn is_stay_within(truth: Truth, home: Int, stage: Stage) -> Bool {
  (arrived, left) = (truth.dates.get(home) else 0, truth.dates.get(home + 1) else 0)
  arrived >= min(birth_of(truth) + 12 * stage.from_age, interview_of(truth))
    and if stage.until_age is some(age) { left <= birth_of(truth) + 12 * age } else { true }
}

// The question has more than one answer that fits all that the volunteer has said. If it's about a
// home, all that's known is a larger place around the area.
pub spec fn is_unanswered(question: Question, volunteer: Volunteer, area: [Int]) -> Bool {
  account = volunteer.timeline.account
  match question {
    :languages => volunteer.languages.size == 0
    :birth => has_open_date(account, 0)
    :date_of_move(move) => 1 <= move <= account.moves.size and has_open_date(account, move)
    :length_of_stay(move) => 1 <= move <= account.moves.size and has_open_length(account, move)
    :place_of_home(home) => {
      said = said_address(account, home)
      home <= account.moves.size and said.is_prefix_of(area) and said.size < area.size
    }
  }
}

pub spec fn asks_nothing_known(verdict: Verdict, volunteer: Volunteer, area: [Int]) -> Bool {
  if verdict is :follow_up(_, question) { is_unanswered(question, volunteer, area) } else { true }
}

pub spec fn is_outside(account: Account, home: Int, area: [Int]) -> Bool {
  said = said_address(account, home)
  not area.is_prefix_of(said) and not said.is_prefix_of(area)
}

// A move led to this stay outside the area, which surely lies within childhood or surely after it.
pub spec fn only_length_matters(
  account: Account,
  home: Int,
  area: [Int],
  childhood: Childhood,
) -> Bool {
  home > 0 and is_outside(account, home, area) and lies_within_one_stage(account, home, childhood)
}

// A length is only asked of such a stay. A move is only dated if it begins or ends some other stay
// outside the area, and never while the length of such a stay beside it is open.
pub spec fn is_well_put(
  question: Question,
  account: Account,
  area: [Int],
  childhood: Childhood,
) -> Bool {
  match question {
    :length_of_stay(move) => only_length_matters(account, move, area, childhood)
    :date_of_move(move) => {
      needs_date = any home in move - 1..move + 1 {
        is_outside(account, home, area) and not only_length_matters(account, home, area, childhood)
      }

      needs_date and every home in move - 1..move + 1 {
        not (only_length_matters(account, home, area, childhood) and has_open_length(account, home))
      }
    }
    :languages | :birth | :place_of_home(_) => true
  }
}

pub spec fn asks_well(
  verdict: Verdict,
  account: Account,
  area: [Int],
  childhood: Childhood,
) -> Bool {
  :follow_up(_, question) = verdict else return true
  is_well_put(question, account, area, childhood)
}

// The account has the form's dates, homes and lengths, in order, and "about" has the study's
// margins.
pub spec fn is_written_on(form: Form, account: Account, study: Study) -> Bool {
  read_when(form.born, study.about_years) is some(:dated(born))
    and account.born == born
    and read_month(form.interviewed) == account.interviewed
    and names_home(form.first_home, account.first_home, study)
    and account.moves.size == form.moves.size
    and every at, move in form.moves {
      read_when(move.when, study.about_years) == account.moves[at].when
        and names_home(move.to, account.moves[at].to, study)
        and gives_length(move.stayed, account.moves[at].stayed, study)
    }
}

// The id isn't blank, and no language is blank or "unknown".
pub spec fn has_names(form: Form) -> Bool {
  opaque

  plainly_typed(form.id).size > 0
    and every language in form.languages { spelling(language) is not "" | "unknown" }
}

// A study with no list takes any language.
pub spec fn has_allowed_languages(form: Form, glossary: Glossary) -> Bool {
  glossary.listings.size == 0 or every language in form.languages { is_listed(glossary, language) }
}

pub spec fn names_home(name: Str, home: Place, study: Study) -> Bool {
  if name == "unknown" {
    return home.address.size == 0 and home.name == name and home.edition is none
  }

  study.gazetteer.find(name) returns listed and home == listed
}

pub spec fn gives_length(text: Str, stayed: Length?, study: Study) -> Bool {
  if text == "unknown" { return stayed is none }

  stayed is not none and stayed == read_length(text, study.about_stay_months)
}

// No finding with the same verdict is for a place inside this one's.
pub spec fn is_innermost(found: Finding, findings: [Finding]) -> Bool {
  area = found.locality.address
  every other in findings {
    if other.verdict == found.verdict and area.is_prefix_of(other.locality.address) {
      other.locality.address.size == area.size
    }
  }
}

// The locality is an innermost one with this verdict, and no other has more childhood for sure.
pub spec fn is_best_locality(locality: Place, verdict: Verdict, findings: [Finding]) -> Bool {
  any best in findings {
    best.locality == locality
      and best.verdict == verdict
      and is_innermost(best, findings)
      and every other in findings {
        if other.verdict == verdict and is_innermost(other, findings) {
          other.residence.childhood.low <= best.residence.childhood.low
        }
      }
  }
}

pub spec fn is_question_of(question: Question, found: Finding) -> Bool {
  found.verdict is :follow_up(_, asked) and asked == question
}

// Where the roster has to put a volunteer with these findings, and with which questions.
pub spec fn is_filed_rightly(filing: Filing, findings: [Finding]) -> Bool {
  match filing {
    :core(locality) => is_best_locality(locality, :core, findings)
    :supplementary(locality, questions) => is_best_locality(locality, :supplementary, findings)
      and (every found in findings { found.verdict != :core })
      and every question: Question {
        questions.has(question) == any found in findings {
          is_question_of(question, found)
            and found.verdict is not :follow_up(:supplementary_or_not, _)
        }
      }
    :follow_up(questions) => questions.size > 0
      and (every found in findings { found.verdict is not :core | :supplementary })
      and every question: Question {
        questions.has(question) == any found in findings { is_question_of(question, found) }
      }
    :not_eligible => every found in findings { found.verdict == :not_eligible }
  }
}
