// Whole interviews. A volunteer with a known life remembers it roughly, and an interviewer who sees
// only the printed report asks what it says to, until nothing is left to ask.
import json
import random
import ./dates
import ./languages { Language }
import ./report
import ./screening
import ./study { Study }
import ./volunteers { Form, FormMove, Volunteer }

// Each path begins with what's written for a home that's been forgotten. The study doesn't list
// Kissane until somebody names it.
table Home | path: List<Text> {
  galaz    | ["unknown", "Morocco", "Taounate", "Galaz"]
  ourtzagh | ["unknown", "Morocco", "Taounate", "Ourtzagh"]
  kissane  | ["unknown", "Morocco", "Taounate", "Kissane"]
  fes      | ["unknown", "Morocco", "Fès"]
  france   | ["unknown", "France"]
}

const localities: List<Text> = ["Galaz", "Ourtzagh", "Taounate", "Fès"]

type Tongue = darija | tamazight | french
type Recall = month | year | about_year | decade | age | about_age | forgotten
type LengthRecall = months | range | years | about_months | about_years | forgotten

// `detail` is how far along the home's path their memory goes, and `slip` is how far out an
// "about" is, in years for a date if the study allows that many, and in months for a length.
data Stay {
  home: Home,
  detail: Int,
  months: Int,
  recall: Recall,
  length_recall: LengthRecall,
  slip: Int,
}

data Person { birth: Int, stays: List<Stay>, languages: List<Tongue>, gave_languages: Bool }
data Bar { childhood: Int, away: Int?, required: List<Tongue>, excluded: List<Tongue> }
data Survey { from_age: Int, until_age: Int, core: Bar, supplementary: Bar, about_years: Int }

fn draw_person(edit rng: random.Rng) -> Person {
  gives_lengths = rng.below(2) == 0
  var stays = List<Stay>()
  for _ in 0..=rng.below(5) {
    stays.push(Stay {
      home: Home.all[rng.below(5)],
      detail: min(rng.below(6), 3),
      months: if rng.below(8) == 0 { 0 } else { rng.below(48) },
      recall: Recall.all[rng.below(7)],
      length_recall: if gives_lengths { LengthRecall.all[rng.below(6)] } else { :forgotten },
      slip: rng.below(5) - 2,
    })
  }

  first = Tongue.all[rng.below(3)]
  languages: List<Tongue> = if rng.below(2) == 0 {
    [first]
  } else {
    [first, Tongue.all[rng.below(3)]]
  }

  Person { birth: 12 * 1978 + rng.below(48), stays, languages, gave_languages: rng.below(2) == 0 }
}

fn draw_bar(edit rng: random.Rng, childhood_months: Int) -> Bar {
  Bar {
    childhood: 1 + rng.below(childhood_months),
    away: if rng.below(3) == 0 { none } else { rng.below(48) },
    required: if rng.below(4) == 0 { [:darija] } else { [] },
    excluded: if rng.below(4) == 0 { [:french] } else { [] },
  }
}

fn draw_survey(edit rng: random.Rng) -> Survey {
  (from_age, years) = (rng.below(3), 1 + rng.below(4))
  core = draw_bar(edit rng, 12 * years)
  supplementary = draw_bar(edit rng, 6 * years)
  Survey { from_age, until_age: from_age + years, core, supplementary, about_years: rng.below(4) }
}

fn Survey.study(self, lists_kissane: Bool) -> Study {
  kissane = if lists_kissane { `, {"name": "Kissane"}` } else { "" }
  Study.from_json("""
    \{"places": [
      \{"name": "Morocco", "contains": [
        \{"name": "Taounate", "contains": [\{"name": "Galaz"}, \{"name": "Ourtzagh"}{kissane}]},
        \{"name": "Fès"}]},
      \{"name": "France"}],
     "localities": {json.encode(localities)},
     "languages": [\{"name": "darija"}, \{"name": "tamazight"}, \{"name": "french"}],
     "childhood": \{"from_age": {@from_age}, "until_age": {@until_age}},
     "core": {@core.json_text()},
     "supplementary": {@supplementary.json_text()},
     "about_years": {@about_years}}
    """)
}

fn Bar.json_text(self) -> Text {
  away = if @away is some(limit) { ", \"max_months_away\": {limit}" } else { "" }
  "\{\"min_childhood_months\": {@childhood}{away}, "
    + "\"required_languages\": {json.encode(names_of(@required))}, "
    + "\"excluded_languages\": {json.encode(names_of(@excluded))}}"
}

fn names_of(tongues: [Tongue]) -> List<Language> { tongues.map(tongue => "{tongue}") }

// The month in which a stay began. The one after the last is the interview.
fn Person.start(self, stay: Int) -> Int { @birth + @stays[..stay].sum(earlier => earlier.months) }

fn Person.start_text(self, stay: Int) -> Text {
  "{@start(stay) / 12}-{(@start(stay) % 12 + 1).zero_pad(2)}"
}

fn Person.remembered_start(self, number: Int, about_years: Int) -> Text {
  stay = @stays[number]
  (year, age) = (@start(number) / 12, (@start(number) - @birth) / 12)
  slip = stay.slip.clamp(-about_years, about_years)
  match stay.recall {
    :month => @start_text(number)
    :age if number > 0 => "age {age}"
    :about_age if number > 0 => "about age {max(age + slip, 0)}"
    :forgotten if number > 0 => "unknown"
    :year | :age => "{year}"
    :about_year | :about_age => "about {year + slip}"
    :decade | :forgotten => "{year / 10}0s"
  }
}

fn Stay.remembered_length(self) -> Text {
  roughly = max(@months + @slip, 0)
  match @length_recall {
    :months => "{@months} months"
    :range => "{min(@months, roughly)}..{@months + 3} months"
    :years => "{(@months + 6) / 12} years"
    :about_months => "about {roughly} months"
    :about_years => "about {(roughly + 6) / 12} years"
    :forgotten => "unknown"
  }
}

fn Person.form(self, about_years: Int) -> Form {
  homes = @stays.map(stay => stay.home.path[min(stay.detail, stay.home.path.size - 1)])
  Form {
    id: "v",
    born: @remembered_start(0, about_years),
    interviewed: @start_text(@stays.size),
    first_home: homes[0],
    moves: List.filled_by(@stays.size - 1, at => {
      when = @remembered_start(at + 1, about_years)
      FormMove { to: homes[at + 1], when, stayed: @stays[at + 1].remembered_length() }
    }),
    languages: if @gave_languages { names_of(@languages) } else { [] },
  }
}

// The true months of childhood in a place, and those away from it since.
fn Person.residence(self, place: Str, survey: Survey) -> (Int, Int) {
  var childhood = 0, away = 0
  for number, stay in @stays {
    is_there = stay.home.path.any(name => name == place)
    for month in @start(number)..@start(number + 1) {
      age = (month - @birth) / 12
      if is_there and survey.from_age <= age < survey.until_age { childhood += 1 }
      if not is_there and age >= survey.until_age { away += 1 }
    }
  }

  (childhood, away)
}

fn Person.clears(self, bar: Bar, childhood: Int, away: Int) -> Bool {
  childhood >= bar.childhood
    and away <= (bar.away else away)
    and bar.required.all(tongue => @languages.has(tongue))
    and not bar.excluded.any(tongue => @languages.has(tongue))
}

// All that the report may say of someone who truly is in each class.
fn Person.fair_verdicts(self, survey: Survey, childhood: Int, away: Int) -> List<Text> {
  if @clears(survey.core, childhood, away) {
    return ["core speaker", "follow up, core or supplementary", "follow up, may be core"]
  }

  either: List<Text> = ["follow up, may be core", "follow up, supplementary at best"]
  if not @clears(survey.supplementary, childhood, away) { return either + ["not eligible"] }

  either + ["supplementary speaker", "follow up, core or supplementary"]
}

fn between(text: Str, opening: Str, closing: Str) -> Text {
  rest = text.cut_text(opening).1 else panic("'{text}' lacks '{opening}'")
  (inside, some(_)) = rest.cut_text(closing) else panic("'{text}' lacks '{closing}'")
  inside
}

// The figures are one number, or two with " to " between them.
fn expect_among(months: Int, figures: Str) {
  (least, most) = figures.cut_text(" to ")
  expect least.to_int() is some(low)
    and (most else least).to_int() is some(high)
    and low <= months <= high
}

fn expect_true_report(lines: [Str], person: Person, survey: Survey) {
  for locality in localities {
    (childhood, away) = person.residence(locality, survey)
    line = lines.first_where(line => line.starts_with("  {locality}: ")) else {
      expect childhood == 0
      continue
    }

    expect person.fair_verdicts(survey, childhood, away).has(between(line, ": ", " ("))
    expect_among(childhood, between(line, "childhood months: ", ";"))
    expect_among(away, between(line, "months away since: ", ")"))
  }
}

fn written_home(form: Form, stay: Int) -> Text {
  if stay == 0 { form.first_home } else { form.moves[stay - 1].to }
}

// Returns the months that a question offers, once it's sure that they include the true one.
fn offered_months(question: Str, truth: Str) -> Text {
  range = question.cut_text(" between ").1 else return "in {truth}"
  (first, last) = (range[..7], range[12..19])
  expect first < last and first <= truth <= last
  "between {first} and {last}"
}

// A follow-up may come this long after the interview, and they're still in their last home then.
const months_until_asked = 8

// They count to the month that the question gives, or else until they left, or else to this day.
fn Person.months_counted(self, question: Str, stay: Int) -> Int {
  if question.contains(" by ") {
    until = dates.read_month(between(question, " by ", "?")) else panic("that's a month")
    return until - @start(stay)
  }

  @stays[stay].months + if stay == @stays.size - 1 { months_until_asked } else { 0 }
}

fn answer_length(question: Str, stay: Int, person: Person, edit form: Form) {
  months = person.months_counted(question, stay)
  expect months == person.stays[stay].months

  (least, most) = (between(question, "between ", " "), between(question, " and ", ","))
  expect least != most
  expect_among(months, "{least} to {most}")

  home = written_home(form, stay)
  asked = if stay == form.moves.size {
    "had you lived in {home} by {form.interviewed}"
  } else {
    "did you stay in {home}"
  }

  expect question == "How many months, between {least} and {most}, {asked}? (move {stay})"
  form.moves[stay - 1].stayed = "{months} months"
}

// Writes the true answer on the form. A volunteer gives no more of a place than they're asked for,
// so one home can take several questions.
fn answer(question: Str, person: Person, edit form: Form) {
  if question == "Which languages are spoken in your household?" {
    form.languages = names_of(person.languages)
    return
  }

  stay = if question.ends_with(")") {
    between(question, "(move ", ")").to_int() else panic("a move has a number")
  } else {
    0
  }

  if question.starts_with("How many") { return answer_length(question, stay, person, edit form) }

  month = person.start_text(stay)
  offered = offered_months(question, month)
  home = written_home(form, stay)
  if question.starts_with("Where") {
    opening = if home == "unknown" { "Where" } else { "Where in {home}" }
    path = person.stays[stay].home.path
    place = path[1 + (path.find(home) else panic("what they've said is true"))]
    if stay == 0 {
      expect question == "{opening} was your first home?"
      form.first_home = place
    } else {
      expect question == "{opening} did you move to {offered}? (move {stay})"
      form.moves[stay - 1].to = place
    }

    return
  }

  expect offered.starts_with("between")
  if stay == 0 {
    expect question == "In which month {offered} were you born?"
    form.born = month
  } else {
    route = "from {written_home(form, stay - 1)} to {home}"
    expect question == "In which month {offered} did you move {route}? (move {stay})"
    form.moves[stay - 1].when = month
  }
}

// The choices are drawn evenly, since generated values lean to small ones, which leave little
// doubt.
test "every report is true, and answering its questions in any order decides every locality" (
  seed: Int,
) {
  var rng = random.new(seed)
  survey = draw_survey(edit rng)
  person = draw_person(edit rng)
  var form = person.form(survey.about_years)
  loop {
    names_kissane = form.first_home == "Kissane" or form.moves.any(move => move.to == "Kissane")
    study = survey.study(names_kissane)
    volunteer = Volunteer.from_form(study, form)
    text = report.findings_text(volunteer, screening.screen(study, volunteer))
    expect_true_report(text.lines(), person, survey)

    questions = text.lines().filter_map(line => line.strip_prefix("  Ask: "))
    expect questions.is_empty() == not text.contains("follow up")
    question = rng.choice(questions) else return

    // Each answer makes the form more exact, which can't go on forever.
    before = copy form
    answer(question, person, edit form)
    expect form != before
  }
}
