// These tests run the real main on a simulated machine.
import server/scenarios { CommandResult, run_command, write_file }

const example_study: Str = embed "../../examples/study.json"
const example_volunteers: Str = embed "../../examples/volunteers.json"
const example_report: Str = embed "../../examples/report.txt"
const example_roster: Str = embed "../../examples/roster.txt"

fn with_examples(scene: fn()) {
  files = [("study", example_study), ("volunteers", example_volunteers)]
  scenarios.run(main, autostart: false, files: files.map(x => (x.0, x.1.bytes)), scene)
}

// The form of someone who has never moved. The id is written as JSON.
fn form(id: Str, home: Str) -> Text {
  "\{\"id\": {id}, \"first_home\": \"{home}\", "
    + `"born": "1980-01", "interviewed": "2020-01", "moves": []}`
}

test "the example is screened" with scenarios {
  with_examples(() => {
    expect run_command("screen study volunteers") == CommandResult { stdout: example_report }
  })
}

test "a refused account is reported, and the others are still screened" with scenarios {
  with_examples(() => {
    write_file("some", "[{form(`"a"`, "Rabat")}, {form(`"b"`, "France")}]")
    expect run_command("screen study some") == CommandResult {
      exit_code: 1,
      stdout: "b\n  not eligible: no childhood in any of the localities\n",
      stderr: "speakers: volunteer 1 (a): 'Rabat' isn't one of the study's places\n",
    }
  })
}

test "an account with no id is refused by its number" with scenarios {
  with_examples(() => {
    write_file("odd", "[7]")
    expect run_command("months study odd") == CommandResult {
      exit_code: 1,
      stderr: "speakers: volunteer 1: \"[0]\": must be an object\n",
    }
  })
}

test "a question that several localities share is asked once" with scenarios {
  with_examples(() => {
    write_file("vague", "[{form(`"a"`, "Morocco")}]")
    figures = "(childhood months: 0 to 144; months away since: 0 to 336)"
    expect run_command("screen study vague").stdout.lines() == [
      "a",
      "  Galaz: follow up, may be core {figures}",
      "  Taounate: follow up, may be core {figures}",
      "  Fès: follow up, may be core {figures}",
      "  Ask: Where in Morocco was your first home?",
    ]
  })
}

test "each locality says what's at stake, and has its own question asked" with scenarios {
  with_examples(() => {
    moves = `[{"to": "Fès", "when": "1985-01"}, {"to": "France", "when": "1989..1990"}]`
    write_file("mover", "[{form(`"a"`, "Taounate").replace("[]", moves)}]")
    away = "months away since: 336"
    expect run_command("screen study mover").stdout.lines() == [
      "a",
      "  Galaz: follow up, supplementary at best (childhood months: 0 to 60; {away})",
      "  Taounate: supplementary speaker (childhood months: 60; {away})",
      "  Fès: follow up, supplementary at best (childhood months: 48 to 71; {away})",
      "  Ask: Where in Taounate was your first home?",
      "  Ask: In which month between 1989-01 and 1990-12 did you move from Fès to France? (move 2)",
    ]
  })
}

test "a rough birth doesn't make a core speaker of someone who may not be" with scenarios {
  with_examples(() => {
    // All 30 months in France fall in childhood if the birth was late in 1982.
    moves = `[{"to": "France", "when": "1992-01"}, {"to": "Fès", "when": "1994-07"}]`
    rough = form(`"a"`, "Fès").replace("1980-01", "about 1980").replace("[]", moves)
    write_file("rough", "[{rough}]")
    figures = "(childhood months: 114 to 144; months away since: 0 to 30)"
    expect run_command("screen study rough").stdout.lines() == [
      "a",
      "  Fès: follow up, core or supplementary {figures}",
      "  Ask: In which month between 1978-01 and 1982-12 were you born?",
    ]

    write_file("study", example_study.replace(`"core"`, `"about_years": 1, "core"`))
    expect run_command("screen study rough").stdout.lines()
      == ["a", "  Fès: core speaker (childhood months: 121 to 144; months away since: 7 to 30)"]
  })
}

test "an id can't forge a line of the report" with scenarios {
  with_examples(() => {
    write_file("odd", "[{form(`"a\n  Fès: core speaker"`, "France")}]")
    expect run_command("screen study odd").stdout.lines()[0] == "a\u{fffd}  Fès: core speaker"
  })
}

test "an indented id can't pass for a finding of the volunteer above" with scenarios {
  with_examples(() => {
    indent = each("  ", "\u{a0}\u{a0}", "\u{200b}  ")
    write_file("odd", "[{form("\"{indent}Fès: core speaker\"", "France")}]")
    expect run_command("screen study odd").stdout.lines()[0] == "Fès: core speaker"
  })
}

test "a file that can't be used stops the run" with scenarios {
  with_examples(() => {
    expect run_command("screen study x")
      == CommandResult { exit_code: 2, stderr: "speakers: \"x\": no such file or folder\n" }
    expect run_command("screen study study")
      == CommandResult { exit_code: 2, stderr: "speakers: study: must be a list\n" }
    expect run_command("screen volunteers volunteers")
      == CommandResult { exit_code: 2, stderr: "speakers: volunteers: must be an object\n" }
    expect run_command("screen study").exit_code == 2
  })
}

test "the months in two villages count once toward each place around them" with scenarios {
  with_examples(() => {
    move = `[{"to": "Ourtzagh", "when": "1985"}]`
    write_file("mover", "[{form(`"a"`, "Galaz").replace("[]", move)}]")
    expect run_command("months study mover").stdout.lines() == [
      "a",
      "  Morocco (childhood months: 144; months in all: 480)",
      "  Taounate (childhood months: 144; months in all: 480)",
      "  Galaz (childhood months: 60 to 71; months in all: 60 to 71)",
      "  Ourtzagh (childhood months: 73 to 84; months in all: 409 to 420)",
    ]
  })
}

// Nadia has always lived in Fès. Her languages are written as JSON.
fn nadia(languages: Str, id: Str = "nadia", born: Str = "1961") -> Text {
  "\{\"id\": \"{id}\", \"born\": \"{born}\", \"languages\": {languages}, "
    + `"interviewed": "2026-05", "first_home": "Fès", "moves": []}`
}

const nadias_months = "(childhood months: 144; months away since: 0)"

fn run_on(command: Str, study: Str, forms: [Text]) -> CommandResult {
  write_file("study", study)
  write_file("volunteers", "[{forms.join(", ")}]")
  run_command("{command} study volunteers")
}

fn refused_study(reason: Str) -> CommandResult {
  CommandResult { exit_code: 2, stderr: "speakers: study: {reason}\n" }
}

// The example, with a core that requires Darija and excludes Tamazight.
fn study_without_list() -> Text {
  criteria = `"required_languages": ["Darija"], "excluded_languages": ["Tamazight"]`
  example_study.replace(": 36", ": 36, {criteria}")
}

fn study_with_list() -> Text {
  list = """
    "languages": [
      \{"name": "Darija", "also": ["الدارجة", "Arabic (Moroccan)"]},
      \{"name": "Tamazight", "also": ["Berber"]},
      \{"name": "Spanish"}],
    """
  study_without_list().replace(`"core"`, "{list} \"core\"")
}

test "criteria that name a language need a list of languages" with scenarios {
  with_examples(() => {
    study = study_without_list().replace(`"core"`, each(`"core"`, `"languages": [], "core"`))
    expect run_on(each("screen", "months"), study, [nadia(`["Darija", "Berber"]`)])
      == refused_study("the criteria name 'Darija', so the study needs a list of \"languages\"")
  })
}

test "a language is excluded by any of its names, and printed as it was written" with scenarios {
  with_examples(() => {
    expect run_on("screen", study_with_list(), [nadia(`["Darija", "berber"]`)]) == CommandResult {
      stdout: "nadia (Darija, berber)\n  Fès: supplementary speaker {nadias_months}\n",
    }

    no_berber = study_with_list().replace(`["Tamazight"]`, `["Berber"]`)
    expect run_on("screen", no_berber, [nadia(`["Darija", "Tamazight"]`)]) == CommandResult {
      stdout: "nadia (Darija, Tamazight)\n  Fès: supplementary speaker {nadias_months}\n",
    }
  })
}

test "a required language is spoken under any of its names, or is asked about" with scenarios {
  with_examples(() => {
    expect run_on("screen", study_with_list(), [nadia(`["الدارجة", "Spanish"]`)]).stdout.lines()
      == ["nadia (الدارجة, Spanish)", "  Fès: core speaker {nadias_months}"]
    expect run_on("screen", study_with_list(), [nadia("[]")]).stdout.lines() == [
      "nadia",
      "  Fès: follow up, core or supplementary {nadias_months}",
      "  Ask: Which languages are spoken in your household?",
    ]
  })
}

test "an account with a language that isn't listed is refused" with scenarios {
  with_examples(() => {
    forms = [
      nadia(`["Darija", "Tamazigt"]`, "a"),
      nadia(`["Darija and Tamazight"]`, "b"),
      nadia(`["Darija, Tamazight"]`, "c"),
      nadia(`["?"]`, "d"),
      nadia(`["Darija"]`, "e"),
    ]
    stderr = "speakers: volunteer 1 (a): 'Tamazigt' isn't one of the study's languages\n"
      + "speakers: volunteer 2 (b): 'Darija and Tamazight' isn't one of the study's languages\n"
      + "speakers: volunteer 3 (c): 'Darija, Tamazight' isn't one of the study's languages\n"
      + "speakers: volunteer 4 (d): '?' isn't one of the study's languages\n"
    stdout = "e (Darija)\n  Fès: core speaker {nadias_months}\n"
    expect run_on("screen", study_with_list(), forms)
      == CommandResult { exit_code: 1, stdout, stderr }

    months = run_on("months", study_with_list(), forms)
    expect months.exit_code == 1 and months.stderr == stderr
    expect months.stdout.starts_with("e (Darija)\n")
  })
}

test "a study whose languages don't add up is refused" with scenarios {
  with_examples(() => {
    (part, replacement, reason) = each(
      (`["Tamazight"]`, `["Tamazigt"]`, "'Tamazigt' isn't one of the study's languages"),
      (`"Spanish"`, `"Spanish", "also": ["BERBER"]`, "'BERBER' is among the languages twice"),
      (`["Darija"]`, `["Berber"]`, "'Berber' is both required and excluded"),
      (`"Spanish"`, `"unknown"`, `"languages[2].name": must name a language`),
    )
    study = study_with_list().replace(part, replacement)
    expect run_on(each("screen", "months"), study, [nadia(`["Darija"]`)]) == refused_study(reason)
  })
}

test "a study with no list takes a language with punctuation" with scenarios {
  with_examples(() => {
    study = example_study.replace(`"core"`, each(`"core"`, `"languages": [], "core"`))
    heading = "nadia (Arabic (Moroccan), Spanish (a little))"
    expect run_on("screen", study, [nadia(`["Arabic (Moroccan)", "Spanish (a little)"]`)])
      == CommandResult { stdout: "{heading}\n  Fès: core speaker {nadias_months}\n" }
  })
}

test "a listed name can have punctuation" with scenarios {
  with_examples(() => {
    expect run_on("screen", study_with_list(), [nadia(`["Arabic (Moroccan)"]`)]).stdout.lines()
      == ["nadia (Arabic (Moroccan))", "  Fès: core speaker {nadias_months}"]
  })
}

test "a language can't forge a line of the report, or of the refusals" with scenarios {
  with_examples(() => {
    line_break = each(`\n`, `\r`, `\u0085`, `\u2028`, `\u2029`)
    forms = [nadia("[\"a{line_break}  Galaz: core speaker\"]")]
    expect run_on("screen", example_study, forms).stdout.lines()[0]
      == "nadia (a\u{fffd}  Galaz: core speaker)"
    expect run_on("screen", study_with_list(), forms).stderr
      .starts_with("speakers: volunteer 1 (nadia): 'a\\")
  })
}

test "a class that asks for more months than childhood has is refused" with scenarios {
  with_examples(() => {
    command = each("screen", "months")
    short = example_study.replace(`"until_age"`, `"from_age": 6, "until_age"`)
    expect run_on(command, short, [nadia("[]")])
      == refused_study("core asks for 120 months of a childhood that lasts 72")

    lowered = short.replace(": 120", ": 72")
    expect run_on("screen", lowered, [nadia("[]")]) == CommandResult {
      stdout: "nadia\n  Fès: core speaker (childhood months: 72; months away since: 0)\n",
    }

    expect run_on(command, lowered.replace(": 60", ": 73"), [nadia("[]")])
      == refused_study("supplementary asks for 73 months of a childhood that lasts 72")
  })
}

test "a birth up to 120 years before the interview is accepted" with scenarios {
  with_examples(() => {
    expect run_on("screen", example_study, [nadia("[]", born: each("1906-05", "about 1909"))])
      == CommandResult { stdout: "nadia\n  Fès: core speaker {nadias_months}\n" }
  })
}

test "a birth that may be earlier than that is refused" with scenarios {
  with_examples(() => {
    born = each("1906-04", "1906", "about 1908", "1061", "0000..9999")
    forms = [nadia("[]", born: born), nadia("[]", "other")]
    reason = "'{born}' allows a birth more than 120 years before the interview"
    stderr = "speakers: volunteer 1 (nadia): {reason}\n"
    stdout = "other\n  Fès: core speaker {nadias_months}\n"
    expect run_on("screen", example_study, forms) == CommandResult { exit_code: 1, stdout, stderr }

    months = run_on("months", example_study, forms)
    expect months.exit_code == 1 and months.stderr == stderr
    expect months.stdout.starts_with("other\n")
  })
}

// Nadia's form, when she was born in Fès and made these moves.
fn mover(moves: [Text], born: Str = "1961-03") -> Text {
  nadia("[]", born: born).replace(`"moves": []`, "\"moves\": [{moves.join(", ")}]")
}

fn stay(to: Str, when: Str, stayed: Str = "unknown") -> Text {
  "\{\"to\": \"{to}\", \"when\": \"{when}\", \"stayed\": \"{stayed}\"}"
}

fn trip(when: Str, stayed: Str) -> Text {
  "{stay("France", when, stayed)}, " + `{"to": "Fès", "when": "unknown"}`
}

// The lines under the heading of one account's report.
fn report_on(form: Text, command: Str = "screen", study: Str = example_study) -> List<Text> {
  ran = run_on(command, study, [form])
  expect ran.exit_code == 0 and ran.stderr == ""
  ran.stdout.lines()[1..].map(line => Text(line.trim()))
}

fn in_fes(verdict: Str, childhood: Str, away: Str) -> Text {
  "Fès: {verdict} (childhood months: {childhood}; months away since: {away})"
}

fn with_stay_margin(months: Int) -> Text {
  example_study.replace(`"core"`, "\"about_stay_months\": {months}, \"core\"")
}

test "a short enough stay makes a core speaker, however rough its date" with scenarios {
  with_examples(() => {
    (stayed, away) = each(
      ("2 years", "18 to 30"),
      ("1..2 years", "6 to 30"),
      ("about 2 years", "12 to 36"),
      ("0 years", "0 to 6"),
      ("36 months", "36"),
    )
    expect report_on(mover([trip("1990s", stayed)])) == [in_fes("core speaker", "144", away)]
  })
}

test "a stay a month too long makes a supplementary speaker" with scenarios {
  with_examples(() => {
    expect report_on(mover([trip("1990s", "37 months")]))
      == [in_fes("supplementary speaker", "144", "37")]
  })
}

test "'about' has the study's own margin for a length" with scenarios {
  with_examples(() => {
    study = with_stay_margin(1).replace(`"core"`, each(`"core"`, `"about_years": 9, "core"`))
    expect report_on(mover([trip("1990s", "about 18 months")]), study: study)
      == [in_fes("core speaker", "144", "17 to 19")]
    expect run_on(each("screen", "months"), with_stay_margin(-1), [mover([])])
      == refused_study(`"about_stay_months": must be at least 0`)
  })
}

test "the months in each place go by the lengths" with scenarios {
  with_examples(() => {
    expect report_on(mover([trip("1990s", "2 years")]), "months") == [
      "Morocco (childhood months: 144; months in all: 752 to 764)",
      "Fès (childhood months: 144; months in all: 752 to 764)",
      "France (childhood months: 0; months in all: 18 to 30)",
    ]
  })
}

test "a stay across the end of childhood counts against one limit or the other" with scenarios {
  with_examples(() => {
    expect report_on(mover([trip("1969..1974", "61 months")]))
      == [in_fes("supplementary speaker", "94 to 144", "11 to 61")]
    expect report_on(mover([trip("1969..1974", "60 months")])) == [
      in_fes("follow up, core or supplementary", "94 to 144", "10 to 60"),
      "Ask: In which month between 1969-01 and 1974-12 did you move from Fès to France? (move 1)",
    ]
  })
}

test "the last stay lasts until the interview" with scenarios {
  with_examples(() => {
    expect report_on(mover([stay("France", "unknown", "30 months")]))
      == [in_fes("core speaker", "144", "30")]
  })
}

test "a length narrows the birth" with scenarios {
  with_examples(() => {
    form = mover([stay("France", "age 20", "12 months"), stay("Fès", "1985-06")], "1960s")
    expect report_on(form) == [in_fes("core speaker", "144", "12")]
    expect report_on(form, "months").has("Fès (childhood months: 144; months in all: 731 to 742)")
  })
}

test "a stay in another village still counts toward the province" with scenarios {
  with_examples(() => {
    form = mover([stay("Ourtzagh", "age 3..6", "30 months"), stay("Galaz", "unknown")])
    expect report_on(form.replace("Fès", "Galaz")) == [
      "Galaz: supplementary speaker (childhood months: 114; months away since: 0)",
      "Taounate: core speaker (childhood months: 144; months away since: 0)",
    ]
  })
}

test "ten short trips at unknown dates are added up" with scenarios {
  with_examples(() => {
    form = mover(List.filled(10, trip("unknown", "1..3 months")), "1950s")
    expect report_on(form)[0] == in_fes("follow up, core or supplementary", "114 to 144", "0 to 30")
  })
}

test "a stay within childhood, or after it, is asked about by its length" with scenarios {
  with_examples(() => {
    undecided = "follow up, core or supplementary"
    expect report_on(mover([trip("1990s", "3 years")])) == [
      in_fes(undecided, "144", "30 to 42"),
      "Ask: How many months, between 30 and 42, did you stay in France? (move 1)",
    ]
    expect report_on(mover([trip("age 3..6", "2 years")])) == [
      in_fes(undecided, "114 to 126", "0"),
      "Ask: How many months, between 18 and 30, did you stay in France? (move 1)",
    ]
    expect report_on(mover([trip("1980s", "24 months"), trip("2000s", "1 year")])) == [
      in_fes(undecided, "144", "30 to 42"),
      "Ask: How many months, between 6 and 18, did you stay in France? (move 3)",
    ]
  })
}

test "the question about the last home gives the month of the interview" with scenarios {
  with_examples(() => {
    form = mover([`{"to": "France", "when": "2023"}`])
    question =
      "Ask: How many months, between 29 and 40, had you lived in France by 2026-05? (move 1)"
    expect report_on(form)
      == [in_fes("follow up, core or supplementary", "144", "29 to 40"), question]
    expect report_on(form, "roster").has(question)
    expect report_on(mover([stay("France", "2023", "32 months")]))
      == [in_fes("core speaker", "144", "32")]
  })
}

test "a short trip isn't dated while a home leaves more months in doubt" with scenarios {
  with_examples(() => {
    question = "Ask: Where in Morocco did you move to in 2010-01? (move 3)"
    form = mover([trip("unknown", "3 months"), stay("Morocco", "2010-01")])
    expect report_on(form)
      == [in_fes("follow up, core or supplementary", "141 to 144", "0 to 199"), question]
    expect report_on(form, "roster").has(question)
    expect report_on(form.replace("3 months", "1 year"))[1..] == [question]

    expect report_on(form.replace("Morocco", "Fès"))
      == [in_fes("core speaker", "141 to 144", "0 to 3")]
    expect report_on(form.replace("Morocco", "Casablanca"))
      == [in_fes("supplementary speaker", "141 to 144", "196 to 199")]
  })
}

fn after_two_trips(stayed: Str) -> List<Text> {
  report_on(mover([
    trip("1970s", "1 month"),
    trip("1990s", stayed).replace("France", "Casablanca"),
  ]))
}

test "a short trip is dated only once a longer one has its length" with scenarios {
  with_examples(() => {
    expect after_two_trips("2..5 years")[1..]
      == ["Ask: How many months, between 18 and 66, did you stay in Casablanca? (move 3)"]
    expect after_two_trips("30 months") == [in_fes("core speaker", "143 to 144", "30 to 31")]
    expect after_two_trips("40 months")
      == [in_fes("supplementary speaker", "143 to 144", "40 to 41")]
    expect after_two_trips("36 months") == [
      in_fes("follow up, core or supplementary", "143 to 144", "36 to 37"),
      "Ask: In which month between 1970-02 and 1980-01 did you move from France to Fès? (move 2)",
    ]
  })
}

// Both commands refuse an account with these moves, and go on to the next.
fn expect_refused(moves: [Text], reason: Str) {
  ran = run_on(each("screen", "months"), example_study, [mover(moves), nadia("[]", "other")])
  expect ran.exit_code == 1 and ran.stderr == "speakers: volunteer 1 (nadia): {reason}\n"
  expect ran.stdout.starts_with("other\n")
}

test "a length that no life fits is refused, with its place" with scenarios {
  with_examples(() => {
    given = "given the dates and any earlier lengths"
    expect_refused(
      [stay("France", "1990", "5 years"), stay("Fès", "1992")],
      "the stay in France (1990) can't have lasted 5 years, {given}",
    )
    expect_refused(
      [stay("France", "1990s", "2 years")],
      "the stay in France (1990s) can't have lasted 2 years, {given}",
    )
  })
}

test "a length that can't be read is refused, with some that can" with scenarios {
  with_examples(() => {
    stayed = each("2", "two years", "1.5 years", "3..2 years", "-1 months", "")
    expect_refused(
      [trip("1990s", stayed)],
      "'{stayed}' isn't a length of stay, such as 18 months, 6..9 months, 2 years or about 2 years",
    )
  })
}

// The form of someone who was born in 1961-03 and interviewed in 2026-05.
fn native(id: Str, first_home: Str, moves: [Text] = []) -> Text {
  "\{\"id\": \"{id}\", \"first_home\": \"{first_home}\", \"moves\": [{moves.join(", ")}], "
    + `"born": "1961-03", "interviewed": "2026-05"}`
}

fn roster_of(forms: [Text], study: Str = example_study) -> List<Text> {
  ran = run_on("roster", study, forms)
  expect ran.exit_code == 0 and ran.stderr == ""
  ran.stdout.lines().map(line => Text(line))
}

const nobody_in_galaz = "Galaz (0 core, 0 supplementary)"
const nobody_in_taounate = "Taounate (0 core, 0 supplementary)"
const nobody_in_fes = "Fès (0 core, 0 supplementary)"
const nobody_else: List<Text> = ["To follow up (0)", "Not eligible (0)"]

test "the example has its roster" with scenarios {
  with_examples(() => {
    expect run_command("roster study volunteers") == CommandResult { stdout: example_roster }
  })
}

test "core speakers come first, and otherwise the file's order is kept" with scenarios {
  with_examples(() => {
    forms = [
      native("zahra", "Galaz", [stay("Casablanca", "1969-03")]),
      native("omar", "Ourtzagh"),
      native("said", "Galaz"),
      native("aicha", "Galaz"),
    ]
    expect roster_of(forms)
      == [
        "Galaz (2 core, 1 supplementary)",
        "  said: core speaker",
        "  aicha: core speaker",
        "  zahra: supplementary speaker",
        "Taounate (1 core, 0 supplementary)",
        "  omar: core speaker",
        nobody_in_fes,
      ] + nobody_else
  })
}

test "a speaker for two localities is listed under one, in the study's order" with scenarios {
  with_examples(() => {
    listed = "  a: supplementary speaker"
    (galaz, fes) = ("Galaz (0 core, 1 supplementary)", "Fès (0 core, 1 supplementary)")
    early = native("a", "Galaz", [stay("Fès", "1966-03")])
    by_ourtzagh = native("a", "Galaz", [stay("Ourtzagh", "1966-03"), stay("Fès", "1967-09")])
    expect roster_of([each(early, by_ourtzagh)])
      == [nobody_in_galaz, nobody_in_taounate, fes, listed] + nobody_else

    tied = native("a", "Galaz", [stay("Fès", "1967-03")])
    expect roster_of([tied]) == [galaz, listed, nobody_in_taounate, nobody_in_fes] + nobody_else

    reversed = example_study.replace(`"Galaz", "Taounate", "Fès"`, `"Fès", "Taounate", "Galaz"`)
    expect roster_of([tied], reversed)
      == [fes, listed, nobody_in_taounate, nobody_in_galaz] + nobody_else
  })
}

test "a speaker who is supplementary at best elsewhere isn't followed up" with scenarios {
  with_examples(() => {
    form = native("a", "Galaz", [stay("Fès", "1968")])
    expect report_on(form)[2].starts_with("Fès: follow up, supplementary at best")
    expect roster_of([form])
      == [
        "Galaz (0 core, 1 supplementary)",
        "  a: supplementary speaker",
        nobody_in_taounate,
        nobody_in_fes,
      ] + nobody_else
  })
}

test "a supplementary speaker who might be core is listed with the question" with scenarios {
  with_examples(() => {
    form = native("a", "Galaz", [stay("Ourtzagh", "1967-03"), stay("France", "2023")])
    expect roster_of([form])
      == [
        "Galaz (0 core, 1 supplementary)",
        "  a: supplementary speaker",
        "    Ask: How many months, between 29 and 40, had you lived in France by 2026-05? (move 2)",
        nobody_in_taounate,
        nobody_in_fes,
      ] + nobody_else
  })
}

test "those who speak for nowhere are followed up, or aren't eligible" with scenarios {
  with_examples(() => {
    expect roster_of([native("hind", "unknown"), native("marc", "France")]) == [
      nobody_in_galaz,
      nobody_in_taounate,
      nobody_in_fes,
      "To follow up (1)",
      "  hind",
      "    Ask: Where was your first home?",
      "Not eligible (1)",
      "  marc",
    ]
  })
}

test "a roster of nobody has all its headings" with scenarios {
  with_examples(() => {
    expect roster_of([]) == [nobody_in_galaz, nobody_in_taounate, nobody_in_fes] + nobody_else
  })
}

test "a refused account isn't listed or counted" with scenarios {
  with_examples(() => {
    twins = "{native("twin", "Galaz")}, {native("twin", "Fès")}"
    forms = [native("omar", "Ourtzagh"), each(native("a", "Atlantis"), twins)]
    ran = run_on("roster", example_study, forms)
    expect ran.exit_code == 1 and ran.stderr == run_on("screen", example_study, forms).stderr
    expect ran.stdout.lines().map(line => Text(line))
      == [
        nobody_in_galaz,
        "Taounate (1 core, 0 supplementary)",
        "  omar: core speaker",
        nobody_in_fes,
      ] + nobody_else
  })
}

test "a file that can't be used gets no roster, and screen's complaint" with scenarios {
  with_examples(() => {
    files = each("study x", "x volunteers", "study study", "volunteers volunteers")
    expect run_command("roster {files}")
      == CommandResult { exit_code: 2, stderr: run_command("screen {files}").stderr }
    expect run_command("roster study").exit_code == 2
  })
}

test "an id can't forge a heading or a question on the roster" with scenarios {
  with_examples(() => {
    forms = [native(`a\nFès (9 core)`, "France"), native(`\u200b  Ask: Why?`, "France")]
    expect roster_of(forms).last_items(3)
      == ["Not eligible (2)", "  a\u{fffd}Fès (9 core)", "  Ask: Why?"]
  })
}

test "a direction mark in a name isn't printed" with scenarios {
  with_examples(() => {
    study = example_study
      .replace(`{"name": "Fès"}`, `{"name": "Fès"}, {"name": "فاس\u200f"}`)
      .replace(`"Fès"]`, `"Fès", "فاس\u200f"]`)
    form = native(`Amina\u200e 2`, "France", [stay("فاس", "1963")])
      .replace(`"born"`, `"languages": ["Darija\u200e"], "born"`)
    question =
      "Ask: In which month between 1963-01 and 1963-12 did you move from France to فاس? (move 1)"
    expect run_on("screen", study, [form]).stdout.lines() == [
      "Amina 2 (Darija)",
      "  فاس: follow up, core or supplementary (childhood months: 111 to 122; months away since: 0)",
      "  {question}",
    ]
    expect run_on("months", study, [form]).stdout.lines() == [
      "Amina 2 (Darija)",
      "  Morocco (childhood months: 111 to 122; months in all: 749 to 760)",
      "  فاس (childhood months: 111 to 122; months in all: 749 to 760)",
      "  France (childhood months: 22 to 33; months in all: 22 to 33)",
    ]
    expect roster_of([form, native(`A\nB`, "France")], study)[3..] == [
      "فاس (0 core, 0 supplementary)",
      "To follow up (1)",
      "  Amina 2",
      "    {question}",
      "Not eligible (1)",
      "  A\u{fffd}B",
    ]
  })
}
