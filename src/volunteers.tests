import random
import ./dates { Range }
import ./example { example_study, example_volunteers, form_of, stay, study_with, two_languages }

fn entries(source: Str) -> List<Entry> {
  var all = List<Entry>()
  read_each(Study.from_json(example_study), source, entry => all.push(entry))
  all
}

// Lists the refusals once one part of the example is replaced.
fn refusals(part: Str, replacement: Str) -> Text {
  var lines = List<Text>()
  for entry in entries(example_volunteers.replace(part, replacement)) {
    if entry is :refused(refusal) { lines.push("{refusal.number}: {refusal.problem}") }
  }

  lines.join("\n")
}

test "a form becomes an account" {
  [_, :accepted(youssef), _, _] =
    entries(example_volunteers) else panic("the example has four volunteers")
  account = youssef.timeline.account
  expect youssef.id == "youssef" and youssef.languages == ["Darija"]
  expect account.born == Range.exactly(12 * 1975 + 3) and account.interviewed == 12 * 2026 + 4
  expect [0, 1, 2].map(number => account.home(number).name) == ["Fès", "France", "Fès"]
  expect account.moves[0].when == :dated(Range { low: 12 * 1996, high: 12 * 2000 + 11 })
}

test "an account in a file is read just as its form would be" (count: u8) {
  languages = List.filled_by(Int(count), number => "Language {number}")
  moves = List.filled_by(Int(count), at => stay("Galaz", "about {1990 + at / 12}"))
  form = form_of(moves: moves, born: "about 1970", languages: languages)
  expect entries(json.encode([form]))
    == [:accepted(Volunteer.from_form(Study.from_json(example_study), form))]
}

const odd_texts: List<Text> = [
  "",
  " ",
  "unknown",
  " UNKNOWN",
  "\u{200f}",
  "\u{640}",
  "\u{0}",
  "a\nb",
  "/",
  "..",
  "about ",
  "age ",
  "0000",
  "9999-12",
  "about 0000..9999",
  "age 255",
  "0 months",
  "9223372036854775807 years",
]

test "whatever text is typed on a form, it's read or refused just as it is in a file" (
  drawn: Text,
  seed: Int,
) {
  var rng = random.new(seed)
  var typed: List<Text> = [
    "v", "1961", "2026-05", "Fès", "France", "1990s", "unknown", "Darija", "French",
  ]
  typed[rng.below(typed.size)] = odd_texts[rng.below(odd_texts.size)]
  typed[each(0..typed.size)] = each(drawn, odd_texts[rng.below(odd_texts.size)])
  form = Form {
    id: typed[0],
    born: typed[1],
    interviewed: typed[2],
    first_home: typed[3],
    moves: [FormMove { to: typed[4], when: typed[5], stayed: typed[6] }],
    languages: [typed[7], typed[8]],
  }

  [in_file] = entries(json.encode([copy form])) else panic("there's one form")
  volunteer = Volunteer.from_form(Study.from_json(example_study), form) catch problem {
    // A file's refusal may also say which of its accounts is meant.
    expect in_file is :refused(refusal)
      and "{refusal.problem}".replace(`"[0].`, `"`) == "{problem}".replace(`"[0].`, `"`)
    return
  }

  expect in_file == :accepted(volunteer)
}

test "'about' has the study's margin, for a birth, a move's date and an age" {
  years = each(0, 1, 2, 5)
  study = Study.from_json(study_with("\"about_years\": {years}"))
  moves = [stay("France", "about age 7"), stay("Fès", "about 1990")]
  form = form_of(moves: moves, born: "about 1970")

  account = Volunteer.from_form(study, form).timeline.account
  expect account.born == whole_years(1970 - years, 1970 + years)
  expect account.moves[0].when == :aged(whole_years(7 - years, 7 + years))
  expect account.moves[1].when == :dated(whole_years(1990 - years, 1990 + years))
}

fn whole_years(first: Int, last: Int) -> Range { Range { low: 12 * first, high: 12 * last + 11 } }

test "a move's date or place may be unknown" {
  expect refusals(each("France", "about 1998"), "unknown") == ""
}

test "languages that aren't known are left out, and not listed as unknown" {
  expect refusals(
    "Tamazight",
    each("Unknown", " ", "unknown\u{a0}", "unknown\u{200f}", "\u{200f}", "\u{200b}"),
  ) == `1: "[0].languages[1]": must name a language`
}

test "several languages in one item are refused, and not taken for one" {
  study = Study.from_json(study_with(two_languages))
  form = form_of(languages: ["Darija, Tamazight"])
  expect Volunteer.from_form(study, form) fails :unlisted_language("Darija, Tamazight")
}

test "an account that can't be understood is refused, and the others are kept" {
  expect refusals("France", "Farnce") == "2: 'Farnce' isn't one of the study's places"
  expect refusals("about 1998", "98").starts_with("2: '98' isn't a date,")
  expect refusals("1950s", each("unknown", "age 70")).contains("isn't a date of birth")
  expect refusals("2026-06", "2026").starts_with("3: '2026' isn't the month of an interview")
  expect refusals(`"born": "1961", `, "") == `1: "[0].born": is needed`
  expect refusals("driss", each(" ", "\u{200f}")) == `4: "[3].id": can't be blank`
  expect entries("[7]") is [:refused(Refusal { number: 1, id: none, .. })]
  expect entries(each("", `{}`)) fails json.Error { .. }
}

test "a field that's misspelled or left out is refused, and not taken to mean nothing" {
  expect refusals(`"languages": ["Darija", `, `"language": ["Darija", `)
    .starts_with(`1: "[0].*": isn't allowed`)
  expect refusals(`"age 10"`, `"age 10", "until": "2005"`)
    == `4: "[3].moves[0].*": isn't allowed here`

  never_asked = `[{"id": "v", "born": "1980", "interviewed": "2026-05", "first_home": "Fès"}]`
  expect entries(never_asked) is [:refused(refusal)]
    and "{refusal.problem}" == `"[0].moves": is needed`
}

test "an account with a field that's written twice is refused, and the others are kept" {
  twice = entries(example_volunteers.replace(`"born": "1950s"`, `"born": "1950s", "born": "1960s"`))
  expect twice is [:accepted(_), :accepted(_), :refused(refusal), :accepted(_)]
    and refusal.id == "fatima"
    and "{refusal.problem}" == `"[2].born": appears twice`
}

// Any value at all, in which the fields have a form's names and may be repeated.
type Value = null | number(Int) | text(Text) | list(List<Value>) | object(List<(Field, Value)>)
type Field = id | born | interviewed | first_home | moves | languages | to | when | stayed

fn Value.json_text(self) -> Text {
  match self {
    :null => "null"
    :number(number) => "{number}"
    :text(text) => json.quote(text)
    :list(items) => "[{items.map(item => item.json_text()).join(", ")}]"
    :object(fields) =>
      "\{{fields.map(((name, value)) => "\"{name}\": {value.json_text()}").join(", ")}}"
  }
}

test "no JSON in one account changes what's read from the others" (value: Value) {
  deep = "[".repeat(200) + "]".repeat(200)
  odd = each(value.json_text(), deep, `"\ud800"`, "1e999")
  account = each(odd, "\{\"id\": \"odd\", \"{each(Field.all)}\": {odd}}")
  all = entries("[{account}, {example_volunteers.trim_start()[1..]}")
  expect all[0] is :refused(Refusal { number: 1, .. })
  expect all[1..] == entries(example_volunteers)
}

test "a contradiction is refused, and the first event that doesn't fit is named" {
  expect refusals("1961", "2030") == "1: the birth is after the interview"
  expect refusals("1983", "1950").starts_with("1: the move to Casablanca (1950) can't fall")
  expect refusals("1983", "1990").starts_with("1: the move to Galaz (1984) can't fall")
  expect refusals("age 10", "age 40").starts_with("4: the move to Fès (age 40) can't fall")
}

// Why someone born in Fès in 1961 is refused after these moves.
fn refusal_of(moves: [FormMove]) -> Text {
  form = form_of(moves: moves, born: "1961")
  _ = Volunteer.from_form(Study.from_json(example_study), form) catch problem { return "{problem}" }
  "accepted"
}

test "a length that's unknown is the same as none" {
  expect entries(example_volunteers.replace(`"when"`, `"stayed": "unknown", "when"`))
    == entries(example_volunteers)
}

test "a length doesn't stand in for a date" {
  expect refusals(`"when": "age 10"`, `"stayed": "2 years"`) == `4: "[3].moves[0].when": is needed`
}

test "a stay at fault is named, and not one that fits" {
  moves = [
    stay("France", "1990-01", "1..2 years"),
    stay("Casablanca", "unknown", each("2 months", "99999 years")),
    stay("Galaz", "1995"),
    stay("Fès", "2020", "6 years"),
  ]
  expect refusal_of(moves)
    .starts_with("the stay in Casablanca (unknown) can't have lasted {moves[1].stayed},")
  expect refusal_of([stay("France", "1990", "2 years"), stay("Fès", "1992", "2 years")])
    .starts_with("the stay in Fès (1992) can't")
}

test "dates that are out of order are named as such, whatever the lengths" {
  stayed = each("1 year", "50 years")
  moves = [stay("France", "1990", stayed), stay("Fès", "1991"), stay("Galaz", "1980")]
  expect refusal_of(moves).starts_with("the move to Galaz (1980) can't fall")
}

test "accounts that share an id are all refused" {
  expect refusals("driss", "amina")
    == "1: another volunteer has the same id\n4: another volunteer has the same id"

  three = entries(example_volunteers.replace("driss", "amina").replace("fatima", "amina"))
  expect three.map(entry => entry is :refused(Refusal { problem: :shared_id, .. }))
    == [true, false, true, true]
}

test "blank ids are refused as blank, and not as shared" {
  expect entries(example_volunteers.replace("driss", " ").replace("amina", " "))[3]
      is :refused(refusal)
    and "{refusal.problem}" == `"[3].id": can't be blank`
}

test "a space after an id doesn't make another volunteer" {
  expect refusals("driss", "amina ")
    == "1: another volunteer has the same id\n4: another volunteer has the same id"
}
