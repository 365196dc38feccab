// Volunteers' accounts, and how they're read from JSON.
import json { Json }
import ./accounts { Account, Move }
import ./dates { When }
import ./languages { Language }
import ./lengths { Length }
import ./names
import ./places { Place, PlaceError }
import ./study { Study }
import ./timeline { Timeline }
import ./truth {
  gives_length, has_allowed_languages, has_names, is_possible, is_written_on, names_home,
}

// A date of birth that allows a longer life is taken for a slip, such as 1061 for 1961.
const oldest_age = 120

pub type Id = Text where not names.plain(it).is_empty(), "can't be blank"

// `languages` is empty if the household's languages haven't been recorded.
pub data Volunteer { id: Id, timeline: Timeline, languages: List<Language> }

// The form was read for a study with the same places. If not, it has to be read again.
pub fn Volunteer.has_homes_in(self, study: Study) -> Bool {
  @timeline.account.has_homes_in(study.gazetteer.edition)
}

// An account as the interviewer wrote it down. Any text goes in any field, since a type with a
// `where` would stop a caller's program before the form could be refused.
pub data Form is Json {
  id: Text,
  born: Text,
  interviewed: Text,
  first_home: Text,
  moves: List<FormMove>,  // This has no default, or forgetting to ask would make a core speaker.
  languages: List<Text> = [],
}

// `stayed` is how long they lived in the home that the move led to.
pub data FormMove is Json { to: Text, when: Text, stayed: Text = "unknown" }

pub type Problem =
  | malformed(Text)
  | shared_id
  | bad_birth(Text)
  | bad_interview(Text)
  | bad_date(Text)
  | bad_length(Text)
  | bad_place(PlaceError)
  | unlisted_language(Text)
  | born_too_early(Text)
  | born_after_interview
  | out_of_order(FormMove)
  | impossible_stay(FormMove)

pub Problem is Shown {
  fn text(self) -> Text {
    match self {
      :malformed(reason) => reason
      :shared_id => "another volunteer has the same id"
      :bad_birth(text) => "'{text}' isn't a date of birth, such as 1961-03, about 1961 or 1960s"
      :bad_interview(text) => "'{text}' isn't the month of an interview, such as 2026-05"
      :bad_date(text) => "'{text}' isn't a date, such as 1987-03, about 1987, 1980s or age 7"
      :bad_length(text) =>
        "'{text}' isn't a length of stay, such as 18 months, 6..9 months, 2 years or about 2 years"
      :bad_place(error) => "{error}"
      :unlisted_language(name) => "'{name}' isn't one of the study's languages"
      :born_too_early(text) =>
        "'{text}' allows a birth more than {oldest_age} years before the interview"
      :born_after_interview => "the birth is after the interview"
      :out_of_order(move) =>
        "the move to {move.to} ({move.when}) can't fall after the birth and the earlier moves, "
          + "and by the interview"
      :impossible_stay(move) =>
        "the stay in {move.to} ({move.when}) can't have lasted {move.stayed}, "
          + "given the dates and any earlier lengths"
    }
  }
}

// Fails with a Problem if the form can't be understood, or can't be right.
pub fn Volunteer.from_form(study: Study, form: Form) -> Volunteer fails Problem {
  claim never panics
  claim if succeeds { result.id == form.id and result.languages == form.languages }
  claim if succeeds { has_allowed_languages(form, study.rules.glossary) }
  claim if succeeds { study.rules.glossary.first_refused(result.languages) is none }
  claim if succeeds { result.has_homes_in(study) }
  claim if succeeds { is_written_on(form, result.timeline.account, study) }

  // A form that can be understood is refused exactly when it lacks a name, contradicts itself, or
  // allows a life of more than 1,440 months.
  claim every account: Account {
    if is_written_on(form, account, study) and has_allowed_languages(form, study.rules.glossary) {
      succeeds
        == (has_names(form)
          and is_possible(account)
          and account.interviewed - account.born.low <= 1440)
    }
  }

  read_rest(study, form, read_names(form, path_prefix: ""))
}

// A form's id and languages. They're read first and on their own, because a file checks for a
// shared id between them and the rest of the form.
data Names { id: Id, languages: List<Language> }

// What the JSON reader says when one of these types won't take a text.
const not_an_id: json.Error = json.find_read_error<Id>(`""`) else panic("a blank is refused")

const not_a_language: json.Error =
  json.find_read_error<Language>(`""`) else panic("a blank is refused")

// A refusal gives the field's path. In a file, that has a prefix such as "[3].".
fn read_names(form: Form, path_prefix: LogLine) -> Names {
  claim never panics
  claim succeeds == has_names(form)
  claim if succeeds { result.id == form.id and result.languages == form.languages }

  id = Id.of(form.id) else fail malformed(not_an_id.with_logged_path("{path_prefix}id"))
  var languages = List<Language>()
  for at, name in form.languages {
    language = Language.of(name)
      else fail malformed(not_a_language.with_logged_path("{path_prefix}languages[{at}]"))
    languages.push(language)
  }

  Names { id, languages }
}

fn malformed(error: json.Error) -> Problem { :malformed("{error}") }

// Reads the dates, the homes and the lengths, and holds the languages to the study's list.
fn read_rest(study: Study, form: Form, take named: Names) -> Volunteer {
  proved require named.id == form.id and named.languages == form.languages
  claim never panics
  claim if succeeds { result.id == form.id and result.languages == form.languages }
  claim if succeeds { study.rules.glossary.first_refused(result.languages) is none }
  claim if succeeds { result.has_homes_in(study) }
  claim if succeeds { is_written_on(form, result.timeline.account, study) }
  claim every account: Account {
    if is_written_on(form, account, study) and has_allowed_languages(form, study.rules.glossary) {
      succeeds == (is_possible(account) and account.interviewed - account.born.low <= 1440)
    }
  }

  Names { id, languages } = take named
  some(:dated(born)) =
    dates.read_when(form.born, study.about_years) else fail Problem.bad_birth(form.born)
  interviewed = dates.read_month(form.interviewed) else fail Problem.bad_interview(form.interviewed)
  first_home = find_home(study, form.first_home)
  moves = form.moves.map(move => read_move(study, move))
  if study.rules.glossary.first_refused(languages) is some(name) {
    fail Problem.unlisted_language(name)
  }

  if interviewed - born.low > 12 * oldest_age { fail Problem.born_too_early(form.born) }

  account = Account { born, first_home, moves, interviewed }

  // The form describes no account but this one.
  prove every other: Account {
    if is_written_on(form, other, study) { other == account }
  }

  timeline = Timeline.of(account) else fail contradiction(account, form)
  Volunteer { id, timeline, languages }
}

fn read_move(study: Study, move: FormMove) -> Move {
  claim if succeeds { dates.read_when(move.when, study.about_years) == result.when }
  claim if succeeds { names_home(move.to, result.to, study) }
  claim if succeeds { gives_length(move.stayed, result.stayed, study) }
  claim every meant: Move {
    if dates.read_when(move.when, study.about_years) == meant.when
        and names_home(move.to, meant.to, study)
        and gives_length(move.stayed, meant.stayed, study) {
      succeeds and result == meant
    }
  }

  when = dates.read_when(move.when, study.about_years) else fail Problem.bad_date(move.when)
  Move { to: find_home(study, move.to), when, stayed: read_stay(study, move.stayed) }
}

fn read_stay(study: Study, text: Str) -> Length? {
  if text == "unknown" { return none }

  lengths.read_length(text, study.about_stay_months) else fail Problem.bad_length(text)
}

// A place that isn't listed is refused. Taking it for "away" would hide a misspelled village.
fn find_home(study: Study, name: Str) -> Place {
  if name == "unknown" { return Place.unknown() }

  study.gazetteer.find(name) catch error { fail Problem.bad_place(error) }
}

// Names the first event that makes an account impossible, or if its dates fit, the first length.
fn contradiction(account: Account, form: Form) -> Problem {
  proved require not is_possible(account) and account.moves.size == form.moves.size
  claim never panics

  dates_alone = with_first_lengths(account, 0)
  if Timeline.of(dates_alone) is not none {
    return :impossible_stay(form.moves[first_impossible_stay(account) - 1])
  }

  event = first_event_out_of_order(dates_alone)
  if event == 0 { :born_after_interview } else { :out_of_order(form.moves[event - 1]) }
}

// Returns the number of the first move whose length can't fit with the dates and the lengths before
// it. If the others all fit, it's the last.
fn first_impossible_stay(account: Account) -> Size {
  proved require account.moves.size > 0
  claim never panics
  claim 1 <= result <= account.moves.size

  moves = List.filled_by(account.moves.size - 1, at => at + 1)
  1 + moves.partition_point(move => Timeline.of(with_first_lengths(copy account, move)) is not none)
}

// Returns the first event that can't fall after those before it, and by the interview. The birth is
// event 0, and move n is event n. If the others all fit, it's the last.
fn first_event_out_of_order(account: Account) -> Size {
  claim never panics
  claim result <= account.moves.size

  events = List.filled_by(account.moves.size, event => event)
  events.partition_point(event => {
    Timeline.of(Account { ..account, moves: account.moves.first_items(event) }) is not none
  })
}

// Forgets the lengths of all but the first `count` moves.
fn with_first_lengths(take account: Account, count: Size) -> Account {
  proved require count <= account.moves.size
  claim never panics
  claim result.moves.size == (old account).moves.size
  claim if result.moves.size == 0 { result == old account }

  for edit move in account.moves[count..] { move.stayed = none }
  account
}

// `number` is the account's position in the list, from 1.
pub data Refusal { number: Int, id: Text?, problem: Problem }

pub type Entry = accepted(Volunteer) | refused(Refusal)

// Reads a JSON list of forms, and passes on each in turn, so that one bad account doesn't hold up
// the others. Fails with a json.Error, before any visit, if `source` isn't a list.
pub fn read_each<E>(study: Study, source: [u8], visit: fn(Entry) fails E) {
  // A repeated field or deep nesting is the fault of one account, and `read_one` refuses it.
  document = json.parse_with(source, json.Options { allow_duplicates: true, keep_deeper_raw: true })
  items = document.root().items().list()
  var uses_of_id = Map<Text, Int>()
  for item in items {
    if item.at("id").as_text() is some(id) { uses_of_id.increment(names.plain(id)) }
  }

  for index, item in items {
    id = item.at("id").as_text()

    // Every account with a shared id is refused, since nothing says which of them is right.
    is_shared = id is some(text) and uses_of_id.get(names.plain(text)) != 1
    visit(Entry.accepted(read_one(study, item, index, is_shared)) catch problem {
      :refused(Refusal { number: index + 1, id, problem })
    })
  }
}

// This is `Volunteer.from_form`, with a check of the id between its two steps. Blank ids are all
// alike, and are refused for being blank.
fn read_one(study: Study, item: json.Node, index: Int, has_shared_id: Bool) -> Volunteer {
  claim if succeeds {
    item.decode_strict<Form>() returns form
      and Volunteer.from_form(study, form) returns alone
      and result == alone
  }

  form = item.decode_strict<Form>() catch error { fail malformed(error) }
  named = read_names(form, path_prefix: "[{index}].")
  if has_shared_id { fail Problem.shared_id }

  read_rest(study, form, named)
}
