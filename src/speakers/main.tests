// These tests run the real main on a simulated machine.
import speakers { Form, FormMove }
import server/scenarios { CommandResult, run_command, write_file }
import ../example {
  example_study, example_volunteers, form_of, stay, study_with, study_with_localities, trip,
}

const example_report: Str = embed "../../examples/report.txt"
const example_roster: Str = embed "../../examples/roster.txt"

// The machine starts with the example's two files, named "study" and "volunteers".
fn with_examples(scene: fn()) {
  files = [("study", example_study), ("volunteers", example_volunteers)]
  scenarios.run(main, autostart: false, files: files.map(x => (x.0, x.1.bytes)), scene)
}

fn run_on(command: Str, forms: [Form], study: Str = example_study) -> CommandResult {
  write_file("study", study)
  write_file("volunteers", json.encode(copy forms))
  run_command("{command} study volunteers")
}

// The lines that a command prints, when it has nothing to complain of.
fn lines_from(command: Str, forms: [Form], study: Str = example_study) -> List<Text> {
  ran = run_on(command, forms, study)
  expect ran.exit_code == 0 and ran.stderr == ""
  ran.stdout.lines().map(line => Text(line))
}

// The lines under the heading of one account's report, without their indent.
fn report_on(form: Form, command: Str = "screen", study: Str = example_study) -> List<Text> {
  lines_from(command, [form], study)[1..].map(line => Text(line.trim()))
}

fn in_fes(verdict: Str, childhood: Str, away: Str) -> Text {
  "Fès: {verdict} (childhood months: {childhood}; months away since: {away})"
}

fn refused_study(reason: Str) -> CommandResult {
  CommandResult { exit_code: 2, stderr: "speakers: study: {reason}\n" }
}

const nadias_months = "(childhood months: 144; months away since: 0)"

test "the example is screened" with scenarios {
  with_examples(() => {
    expect run_command("screen study volunteers") == CommandResult { stdout: example_report }
  })
}

test "a refused account is reported, and the others are still screened" with scenarios {
  with_examples(() => {
    expect run_on("screen", [form_of("a", "Rabat"), form_of("b", "France")]) == CommandResult {
      exit_code: 1,
      stdout: "b\n  not eligible: no childhood in any of the localities\n",
      stderr: "speakers: volunteer 1 (a): 'Rabat' isn't one of the study's places\n",
    }
  })
}

test "an account with no id is refused by its number" with scenarios {
  with_examples(() => {
    write_file("odd", "[7]")
    expect run_command("months study odd") == CommandResult {
      exit_code: 1,
      stderr: "speakers: volunteer 1: \"[0]\": must be an object\n",
    }
  })
}

test "a question that several localities share is asked once" with scenarios {
  with_examples(() => {
    form = form_of("a", "Morocco", born: "1980-01", interviewed: "2020-01")
    figures = "(childhood months: 0 to 144; months away since: 0 to 336)"
    expect lines_from("screen", [form]) == [
      "a",
      "  Galaz: follow up, may be core {figures}",
      "  Taounate: follow up, may be core {figures}",
      "  Fès: follow up, may be core {figures}",
      "  Ask: Where in Morocco was your first home?",
    ]
  })
}

test "each locality says what's at stake, and has its own question asked" with scenarios {
  with_examples(() => {
    moves = [stay("Fès", "1985-01"), stay("France", "1989..1990")]
    form = form_of("a", "Taounate", moves, born: "1980-01", interviewed: "2020-01")
    away = "months away since: 336"
    expect lines_from("screen", [form]) == [
      "a",
      "  Galaz: follow up, supplementary at best (childhood months: 0 to 60; {away})",
      "  Taounate: supplementary speaker (childhood months: 60; {away})",
      "  Fès: follow up, supplementary at best (childhood months: 48 to 71; {away})",
      "  Ask: Where in Taounate was your first home?",
      "  Ask: In which month between 1989-01 and 1990-12 did you move from Fès to France? (move 2)",
    ]
  })
}

test "a rough birth doesn't make a core speaker of someone who may not be" with scenarios {
  with_examples(() => {
    // All 30 months in France fall in childhood if the birth was late in 1982.
    moves = [stay("France", "1992-01"), stay("Fès", "1994-07")]
    form = form_of("a", "Fès", moves, born: "about 1980", interviewed: "2020-01")
    figures = "(childhood months: 114 to 144; months away since: 0 to 30)"
    expect lines_from("screen", [form]) == [
      "a",
      "  Fès: follow up, core or supplementary {figures}",
      "  Ask: In which month between 1978-01 and 1982-12 were you born?",
    ]

    expect lines_from("screen", [form], study_with(`"about_years": 1`))
      == ["a", "  Fès: core speaker (childhood months: 121 to 144; months away since: 7 to 30)"]
  })
}

test "an id can't forge a line of the report" with scenarios {
  with_examples(() => {
    form = form_of("a\n  Fès: core speaker", "France")
    expect lines_from("screen", [form])[0] == "a\u{fffd}  Fès: core speaker"
  })
}

test "an indented id can't pass for a finding of the volunteer above" with scenarios {
  with_examples(() => {
    indent = each("  ", "\u{a0}\u{a0}", "\u{200b}  ")
    form = form_of("{indent}Fès: core speaker", "France")
    expect lines_from("screen", [form])[0] == "Fès: core speaker"
  })
}

test "a file that can't be used stops the run" with scenarios {
  with_examples(() => {
    expect run_command("screen study x")
      == CommandResult { exit_code: 2, stderr: "speakers: \"x\": no such file or folder\n" }
    expect run_command("screen study study")
      == CommandResult { exit_code: 2, stderr: "speakers: study: must be a list\n" }
    expect run_command("screen volunteers volunteers")
      == CommandResult { exit_code: 2, stderr: "speakers: volunteers: must be an object\n" }
    expect run_command("screen study").exit_code == 2
  })
}

test "the months in two villages count once toward each place around them" with scenarios {
  with_examples(() => {
    form =
      form_of("a", "Galaz", [stay("Ourtzagh", "1985")], born: "1980-01", interviewed: "2020-01")
    expect lines_from("months", [form]) == [
      "a",
      "  Morocco (childhood months: 144; months in all: 480)",
      "  Taounate (childhood months: 144; months in all: 480)",
      "  Galaz (childhood months: 60 to 71; months in all: 60 to 71)",
      "  Ourtzagh (childhood months: 73 to 84; months in all: 409 to 420)",
    ]
  })
}

// The example, with a core that requires Darija and excludes Tamazight. `list` is written as JSON.
fn darija_study(list: Str? = language_list) -> Text {
  criteria = `"required_languages": ["Darija"], "excluded_languages": ["Tamazight"]`
  study = if list is some(items) { study_with("\"languages\": {items}") } else { example_study }
  study.replace(": 36", ": 36, {criteria}")
}

const language_list = `
  [{"name": "Darija", "also": ["الدارجة", "Arabic (Moroccan)"]},
   {"name": "Tamazight", "also": ["Berber"]},
   {"name": "Spanish"}]
  `

test "criteria that name a language need a list of languages" with scenarios {
  with_examples(() => {
    study = darija_study(each(none, some("[]")))
    expect run_on(each("screen", "months"), [form_of(languages: ["Darija", "Berber"])], study)
      == refused_study("the criteria name 'Darija', so the study needs a list of \"languages\"")
  })
}

test "a language is excluded by any of its names, and printed as it was written" with scenarios {
  with_examples(() => {
    expect run_on("screen", [form_of(languages: ["Darija", "berber"])], darija_study())
      == CommandResult {
        stdout: "nadia (Darija, berber)\n  Fès: supplementary speaker {nadias_months}\n",
      }

    no_berber = darija_study().replace(`["Tamazight"]`, `["Berber"]`)
    expect run_on("screen", [form_of(languages: ["Darija", "Tamazight"])], no_berber)
      == CommandResult {
        stdout: "nadia (Darija, Tamazight)\n  Fès: supplementary speaker {nadias_months}\n",
      }
  })
}

test "a required language is spoken under any of its names, or is asked about" with scenarios {
  with_examples(() => {
    expect lines_from("screen", [form_of(languages: ["الدارجة", "Spanish"])], darija_study())
      == ["nadia (الدارجة, Spanish)", "  Fès: core speaker {nadias_months}"]
    expect lines_from("screen", [form_of()], darija_study()) == [
      "nadia",
      "  Fès: follow up, core or supplementary {nadias_months}",
      "  Ask: Which languages are spoken in your household?",
    ]
  })
}

test "an account with a language that isn't listed is refused" with scenarios {
  with_examples(() => {
    forms = [
      form_of("a", languages: ["Darija", "Tamazigt"]),
      form_of("b", languages: ["Darija and Tamazight"]),
      form_of("c", languages: ["Darija, Tamazight"]),
      form_of("d", languages: ["?"]),
      form_of("e", languages: ["Darija"]),
    ]
    stderr = "speakers: volunteer 1 (a): 'Tamazigt' isn't one of the study's languages\n"
      + "speakers: volunteer 2 (b): 'Darija and Tamazight' isn't one of the study's languages\n"
      + "speakers: volunteer 3 (c): 'Darija, Tamazight' isn't one of the study's languages\n"
      + "speakers: volunteer 4 (d): '?' isn't one of the study's languages\n"
    stdout = "e (Darija)\n  Fès: core speaker {nadias_months}\n"
    expect run_on("screen", forms, darija_study()) == CommandResult { exit_code: 1, stdout, stderr }

    months = run_on("months", forms, darija_study())
    expect months.exit_code == 1 and months.stderr == stderr
    expect months.stdout.starts_with("e (Darija)\n")
  })
}

test "a study whose languages don't add up is refused" with scenarios {
  with_examples(() => {
    (part, replacement, reason) = each(
      (`["Tamazight"]`, `["Tamazigt"]`, "'Tamazigt' isn't one of the study's languages"),
      (`"Spanish"`, `"Spanish", "also": ["BERBER"]`, "'BERBER' is among the languages twice"),
      (`["Darija"]`, `["Berber"]`, "'Berber' is both required and excluded"),
      (`"Spanish"`, `"unknown"`, `"languages[2].name": must name a language`),
    )
    study = darija_study().replace(part, replacement)
    expect run_on(each("screen", "months"), [form_of(languages: ["Darija"])], study)
      == refused_study(reason)
  })
}

test "a study with no list takes a language with punctuation" with scenarios {
  with_examples(() => {
    study = each(Text(example_study), study_with(`"languages": []`))
    heading = "nadia (Arabic (Moroccan), Spanish (a little))"
    expect run_on(
      "screen",
      [form_of(languages: ["Arabic (Moroccan)", "Spanish (a little)"])],
      study,
    ) == CommandResult { stdout: "{heading}\n  Fès: core speaker {nadias_months}\n" }
  })
}

test "a listed name can have punctuation" with scenarios {
  with_examples(() => {
    expect lines_from("screen", [form_of(languages: ["Arabic (Moroccan)"])], darija_study())
      == ["nadia (Arabic (Moroccan))", "  Fès: core speaker {nadias_months}"]
  })
}

test "a language can't forge a line of the report, or of the refusals" with scenarios {
  with_examples(() => {
    line_break = each("\n", "\r", "\u{85}", "\u{2028}", "\u{2029}")
    forms = [form_of(languages: ["a{line_break}  Galaz: core speaker"])]
    expect lines_from("screen", forms)[0] == "nadia (a\u{fffd}  Galaz: core speaker)"
    expect run_on("screen", forms, darija_study()).stderr
      .starts_with("speakers: volunteer 1 (nadia): 'a\\")
  })
}

test "a class that asks for more months than childhood has is refused" with scenarios {
  with_examples(() => {
    command = each("screen", "months")
    short = example_study.replace(`"until_age"`, `"from_age": 6, "until_age"`)
    expect run_on(command, [form_of()], short)
      == refused_study("core asks for 120 months of a childhood that lasts 72")

    lowered = short.replace(": 120", ": 72")
    expect run_on("screen", [form_of()], lowered) == CommandResult {
      stdout: "nadia\n  Fès: core speaker (childhood months: 72; months away since: 0)\n",
    }

    expect run_on(command, [form_of()], lowered.replace(": 60", ": 73"))
      == refused_study("supplementary asks for 73 months of a childhood that lasts 72")
  })
}

test "a birth up to 120 years before the interview is accepted" with scenarios {
  with_examples(() => {
    expect run_on("screen", [form_of(born: each("1906-05", "about 1909"))])
      == CommandResult { stdout: "nadia\n  Fès: core speaker {nadias_months}\n" }
  })
}

test "a birth that may be earlier than that is refused" with scenarios {
  with_examples(() => {
    born = each("1906-04", "1906", "about 1908", "1061", "0000..9999")
    forms = [form_of(born: born), form_of("other")]
    reason = "'{born}' allows a birth more than 120 years before the interview"
    stderr = "speakers: volunteer 1 (nadia): {reason}\n"
    stdout = "other\n  Fès: core speaker {nadias_months}\n"
    expect run_on("screen", forms) == CommandResult { exit_code: 1, stdout, stderr }

    months = run_on("months", forms)
    expect months.exit_code == 1 and months.stderr == stderr
    expect months.stdout.starts_with("other\n")
  })
}

test "a short enough stay makes a core speaker, however rough its date" with scenarios {
  with_examples(() => {
    (stayed, away) = each(
      ("2 years", "18 to 30"),
      ("1..2 years", "6 to 30"),
      ("about 2 years", "12 to 36"),
      ("0 years", "0 to 6"),
      ("36 months", "36"),
    )
    expect report_on(form_of(moves: trip("France", "1990s", stayed)))
      == [in_fes("core speaker", "144", away)]
  })
}

test "a stay a month too long makes a supplementary speaker" with scenarios {
  with_examples(() => {
    expect report_on(form_of(moves: trip("France", "1990s", "37 months")))
      == [in_fes("supplementary speaker", "144", "37")]
  })
}

test "'about' has the study's own margin for a length" with scenarios {
  with_examples(() => {
    study = study_with(each(`"about_stay_months": 1`, `"about_stay_months": 1, "about_years": 9`))
    expect report_on(form_of(moves: trip("France", "1990s", "about 18 months")), study: study)
      == [in_fes("core speaker", "144", "17 to 19")]
    expect run_on(each("screen", "months"), [form_of()], study_with(`"about_stay_months": -1`))
      == refused_study(`"about_stay_months": must be at least 0`)
  })
}

test "the months in each place go by the lengths" with scenarios {
  with_examples(() => {
    expect report_on(form_of(moves: trip("France", "1990s", "2 years")), "months") == [
      "Morocco (childhood months: 144; months in all: 752 to 764)",
      "Fès (childhood months: 144; months in all: 752 to 764)",
      "France (childhood months: 0; months in all: 18 to 30)",
    ]
  })
}

test "a stay across the end of childhood counts against one limit or the other" with scenarios {
  with_examples(() => {
    expect report_on(form_of(moves: trip("France", "1969..1974", "61 months")))
      == [in_fes("supplementary speaker", "94 to 144", "11 to 61")]
    expect report_on(form_of(moves: trip("France", "1969..1974", "60 months"))) == [
      in_fes("follow up, core or supplementary", "94 to 144", "10 to 60"),
      "Ask: In which month between 1969-01 and 1974-12 did you move from Fès to France? (move 1)",
    ]
  })
}

test "the last stay lasts until the interview" with scenarios {
  with_examples(() => {
    expect report_on(form_of(moves: [stay("France", "unknown", "30 months")]))
      == [in_fes("core speaker", "144", "30")]
  })
}

test "a length narrows the birth" with scenarios {
  with_examples(() => {
    form =
      form_of(moves: [stay("France", "age 20", "12 months"), stay("Fès", "1985-06")], born: "1960s")
    expect report_on(form) == [in_fes("core speaker", "144", "12")]
    expect report_on(form, "months").has("Fès (childhood months: 144; months in all: 731 to 742)")
  })
}

test "a stay in another village still counts toward the province" with scenarios {
  with_examples(() => {
    moves = [stay("Ourtzagh", "age 3..6", "30 months"), stay("Galaz", "unknown")]
    expect report_on(form_of("a", "Galaz", moves)) == [
      "Galaz: supplementary speaker (childhood months: 114; months away since: 0)",
      "Taounate: core speaker (childhood months: 144; months away since: 0)",
    ]
  })
}

test "ten short trips at unknown dates are added up" with scenarios {
  with_examples(() => {
    trips = List.filled(10, trip("France", "unknown", "1..3 months")).join([])
    form = form_of(moves: trips, born: "1950s")
    expect report_on(form)[0] == in_fes("follow up, core or supplementary", "114 to 144", "0 to 30")
  })
}

test "a stay within childhood, or after it, is asked about by its length" with scenarios {
  with_examples(() => {
    undecided = "follow up, core or supplementary"
    expect report_on(form_of(moves: trip("France", "1990s", "3 years"))) == [
      in_fes(undecided, "144", "30 to 42"),
      "Ask: How many months, between 30 and 42, did you stay in France? (move 1)",
    ]
    expect report_on(form_of(moves: trip("France", "age 3..6", "2 years"))) == [
      in_fes(undecided, "114 to 126", "0"),
      "Ask: How many months, between 18 and 30, did you stay in France? (move 1)",
    ]

    two_trips = trip("France", "1980s", "24 months") + trip("France", "2000s", "1 year")
    expect report_on(form_of(moves: two_trips)) == [
      in_fes(undecided, "144", "30 to 42"),
      "Ask: How many months, between 6 and 18, did you stay in France? (move 3)",
    ]
  })
}

test "the question about the last home gives the month of the interview" with scenarios {
  with_examples(() => {
    form = form_of(moves: [stay("France", "2023")])
    question =
      "Ask: How many months, between 29 and 40, had you lived in France by 2026-05? (move 1)"
    expect report_on(form)
      == [in_fes("follow up, core or supplementary", "144", "29 to 40"), question]
    expect report_on(form, "roster").has(question)
    expect report_on(form_of(moves: [stay("France", "2023", "32 months")]))
      == [in_fes("core speaker", "144", "32")]
  })
}

fn trip_then_move(stayed: Str, to: Str) -> Form {
  form_of(moves: trip("France", "unknown", stayed) + [stay(to, "2010-01")])
}

test "a short trip isn't dated while a home leaves more months in doubt" with scenarios {
  with_examples(() => {
    question = "Ask: Where in Morocco did you move to in 2010-01? (move 3)"
    form = trip_then_move("3 months", "Morocco")
    expect report_on(form)
      == [in_fes("follow up, core or supplementary", "141 to 144", "0 to 199"), question]
    expect report_on(form, "roster").has(question)
    expect report_on(trip_then_move("1 year", "Morocco"))[1..] == [question]

    expect report_on(trip_then_move("3 months", "Fès"))
      == [in_fes("core speaker", "141 to 144", "0 to 3")]
    expect report_on(trip_then_move("3 months", "Casablanca"))
      == [in_fes("supplementary speaker", "141 to 144", "196 to 199")]
  })
}

fn after_two_trips(stayed: Str) -> List<Text> {
  report_on(
    form_of(moves: trip("France", "1970s", "1 month") + trip("Casablanca", "1990s", stayed))
  )
}

test "a short trip is dated only once a longer one has its length" with scenarios {
  with_examples(() => {
    expect after_two_trips("2..5 years")[1..]
      == ["Ask: How many months, between 18 and 66, did you stay in Casablanca? (move 3)"]
    expect after_two_trips("30 months") == [in_fes("core speaker", "143 to 144", "30 to 31")]
    expect after_two_trips("40 months")
      == [in_fes("supplementary speaker", "143 to 144", "40 to 41")]
    expect after_two_trips("36 months") == [
      in_fes("follow up, core or supplementary", "143 to 144", "36 to 37"),
      "Ask: In which month between 1970-02 and 1980-01 did you move from France to Fès? (move 2)",
    ]
  })
}

// Both commands refuse an account with these moves, and go on to the next.
fn expect_refused(moves: [FormMove], reason: Str) {
  ran = run_on(each("screen", "months"), [form_of(moves: moves), form_of("other")])
  expect ran.exit_code == 1 and ran.stderr == "speakers: volunteer 1 (nadia): {reason}\n"
  expect ran.stdout.starts_with("other\n")
}

test "a length that no life fits is refused, with its place" with scenarios {
  with_examples(() => {
    given = "given the dates and any earlier lengths"
    expect_refused(
      [stay("France", "1990", "5 years"), stay("Fès", "1992")],
      "the stay in France (1990) can't have lasted 5 years, {given}",
    )
    expect_refused(
      [stay("France", "1990s", "2 years")],
      "the stay in France (1990s) can't have lasted 2 years, {given}",
    )
  })
}

test "a length that can't be read is refused, with some that can" with scenarios {
  with_examples(() => {
    stayed = each("2", "two years", "1.5 years", "3..2 years", "-1 months", "")
    expect_refused(
      trip("France", "1990s", stayed),
      "'{stayed}' isn't a length of stay, such as 18 months, 6..9 months, 2 years or about 2 years",
    )
  })
}

const nobody_in_galaz = "Galaz (0 core, 0 supplementary)"
const nobody_in_taounate = "Taounate (0 core, 0 supplementary)"
const nobody_in_fes = "Fès (0 core, 0 supplementary)"
const nobody_else: List<Text> = ["To follow up (0)", "Not eligible (0)"]

test "the example has its roster" with scenarios {
  with_examples(() => {
    expect run_command("roster study volunteers") == CommandResult { stdout: example_roster }
  })
}

test "core speakers come first, and otherwise the file's order is kept" with scenarios {
  with_examples(() => {
    forms = [
      form_of("zahra", "Galaz", [stay("Casablanca", "1969-03")]),
      form_of("omar", "Ourtzagh"),
      form_of("said", "Galaz"),
      form_of("aicha", "Galaz"),
    ]
    expect lines_from("roster", forms)
      == [
        "Galaz (2 core, 1 supplementary)",
        "  said: core speaker",
        "  aicha: core speaker",
        "  zahra: supplementary speaker",
        "Taounate (1 core, 0 supplementary)",
        "  omar: core speaker",
        nobody_in_fes,
      ] + nobody_else
  })
}

test "a speaker for two localities is listed under one, in the study's order" with scenarios {
  with_examples(() => {
    listed = "  a: supplementary speaker"
    (galaz, fes) = ("Galaz (0 core, 1 supplementary)", "Fès (0 core, 1 supplementary)")
    early = form_of("a", "Galaz", [stay("Fès", "1966-03")])
    by_ourtzagh = form_of("a", "Galaz", [stay("Ourtzagh", "1966-03"), stay("Fès", "1967-09")])
    expect lines_from("roster", [each(early, by_ourtzagh)])
      == [nobody_in_galaz, nobody_in_taounate, fes, listed] + nobody_else

    tied = form_of("a", "Galaz", [stay("Fès", "1967-03")])
    expect lines_from("roster", [tied])
      == [galaz, listed, nobody_in_taounate, nobody_in_fes] + nobody_else

    reversed = study_with_localities(["Fès", "Taounate", "Galaz"])
    expect lines_from("roster", [tied], reversed)
      == [fes, listed, nobody_in_taounate, nobody_in_galaz] + nobody_else
  })
}

test "a speaker who is supplementary at best elsewhere isn't followed up" with scenarios {
  with_examples(() => {
    form = form_of("a", "Galaz", [stay("Fès", "1968")])
    expect report_on(form)[2].starts_with("Fès: follow up, supplementary at best")
    expect lines_from("roster", [form])
      == [
        "Galaz (0 core, 1 supplementary)",
        "  a: supplementary speaker",
        nobody_in_taounate,
        nobody_in_fes,
      ] + nobody_else
  })
}

test "a supplementary speaker who might be core is listed with the question" with scenarios {
  with_examples(() => {
    form = form_of("a", "Galaz", [stay("Ourtzagh", "1967-03"), stay("France", "2023")])
    expect lines_from("roster", [form])
      == [
        "Galaz (0 core, 1 supplementary)",
        "  a: supplementary speaker",
        "    Ask: How many months, between 29 and 40, had you lived in France by 2026-05? (move 2)",
        nobody_in_taounate,
        nobody_in_fes,
      ] + nobody_else
  })
}

test "those who speak for nowhere are followed up, or aren't eligible" with scenarios {
  with_examples(() => {
    expect lines_from("roster", [form_of("hind", "unknown"), form_of("marc", "France")]) == [
      nobody_in_galaz,
      nobody_in_taounate,
      nobody_in_fes,
      "To follow up (1)",
      "  hind",
      "    Ask: Where was your first home?",
      "Not eligible (1)",
      "  marc",
    ]
  })
}

test "a roster of nobody has all its headings" with scenarios {
  with_examples(() => {
    expect lines_from("roster", [])
      == [nobody_in_galaz, nobody_in_taounate, nobody_in_fes] + nobody_else
  })
}

test "a refused account isn't listed or counted" with scenarios {
  with_examples(() => {
    twins: List<Form> = [form_of("twin", "Galaz"), form_of("twin", "Fès")]
    forms = [form_of("omar", "Ourtzagh")] + each([form_of("a", "Atlantis")], twins)
    ran = run_on("roster", forms)
    expect ran.exit_code == 1 and ran.stderr == run_on("screen", forms).stderr
    expect ran.stdout.lines().map(line => Text(line))
      == [
        nobody_in_galaz,
        "Taounate (1 core, 0 supplementary)",
        "  omar: core speaker",
        nobody_in_fes,
      ] + nobody_else
  })
}

test "a file that can't be used gets no roster, and screen's complaint" with scenarios {
  with_examples(() => {
    files = each("study x", "x volunteers", "study study", "volunteers volunteers")
    expect run_command("roster {files}")
      == CommandResult { exit_code: 2, stderr: run_command("screen {files}").stderr }
    expect run_command("roster study").exit_code == 2
  })
}

test "an id can't forge a heading or a question on the roster" with scenarios {
  with_examples(() => {
    forms = [form_of("a\nFès (9 core)", "France"), form_of("\u{200b}  Ask: Why?", "France")]
    expect lines_from("roster", forms).last_items(3)
      == ["Not eligible (2)", "  a\u{fffd}Fès (9 core)", "  Ask: Why?"]
  })
}

test "a direction mark in a name isn't printed" with scenarios {
  with_examples(() => {
    study = example_study
      .replace(`{"name": "Fès"}`, `{"name": "Fès"}, {"name": "فاس\u200f"}`)
      .replace(`"Fès"]`, `"Fès", "فاس\u200f"]`)
    form =
      form_of("Amina\u{200e} 2", "France", [stay("فاس", "1963")], languages: ["Darija\u{200e}"])
    question =
      "Ask: In which month between 1963-01 and 1963-12 did you move from France to فاس? (move 1)"
    expect lines_from("screen", [form], study) == [
      "Amina 2 (Darija)",
      "  فاس: follow up, core or supplementary (childhood months: 111 to 122; months away since: 0)",
      "  {question}",
    ]
    expect lines_from("months", [form], study) == [
      "Amina 2 (Darija)",
      "  Morocco (childhood months: 111 to 122; months in all: 749 to 760)",
      "  فاس (childhood months: 111 to 122; months in all: 749 to 760)",
      "  France (childhood months: 22 to 33; months in all: 22 to 33)",
    ]
    expect lines_from("roster", [form, form_of("A\nB", "France")], study)[3..] == [
      "فاس (0 core, 0 supplementary)",
      "To follow up (1)",
      "  Amina 2",
      "    {question}",
      "Not eligible (1)",
      "  A\u{fffd}B",
    ]
  })
}
