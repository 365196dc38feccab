// The tests in this folder run the real main on a simulated machine. This file has their helpers
// and the example, and each of the others has one subject.
import speakers { Form }
import server/scenarios { CommandResult, run_command, write_file }
import ../example { example_study, example_volunteers, study_with }

const example_report: Str = embed "../../examples/report.txt"
const example_roster: Str = embed "../../examples/roster.txt"

// The machine starts with the example's two files, named "study" and "volunteers".
pub fn with_examples(scene: fn()) {
  files = [("study", example_study), ("volunteers", example_volunteers)]
  scenarios.run(main, autostart: false, files: files.map(x => (x.0, x.1.bytes)), scene)
}

pub fn run_on(command: Str, forms: [Form], study: Str = example_study) -> CommandResult {
  write_file("study", study)
  write_file("volunteers", json.encode(copy forms))
  run_command("{command} study volunteers")
}

// The lines that a command prints, when it has nothing to complain of.
pub fn lines_from(command: Str, forms: [Form], study: Str = example_study) -> List<Text> {
  ran = run_on(command, forms, study)
  expect ran.exit_code == 0 and ran.stderr == ""
  ran.stdout.lines().map(line => Text(line))
}

// The lines under the heading of one account's report, without their indent.
pub fn report_on(form: Form, command: Str = "screen", study: Str = example_study) -> List<Text> {
  lines_from(command, [form], study)[1..].map(line => Text(line.trim()))
}

pub fn in_fes(verdict: Str, childhood: Str, away: Str) -> Text {
  "Fès: {verdict} (childhood months: {childhood}; months away since: {away})"
}

pub const nadias_months = "(childhood months: 144; months away since: 0)"

// The example, with a core that requires Darija and excludes Tamazight. `list` is written as JSON.
pub fn darija_study(list: Str? = language_list) -> Text {
  criteria = `"required_languages": ["Darija"], "excluded_languages": ["Tamazight"]`
  study = if list is some(items) { study_with("\"languages\": {items}") } else { example_study }
  study.replace(": 36", ": 36, {criteria}")
}

const language_list = `
  [{"name": "Darija", "also": ["الدارجة", "Arabic (Moroccan)"]},
   {"name": "Tamazight", "also": ["Berber"]},
   {"name": "Spanish"}]
  `

test "the example is screened" with scenarios {
  with_examples(() => {
    expect run_command("screen study volunteers") == CommandResult { stdout: example_report }
  })
}

test "the example has its roster" with scenarios {
  with_examples(() => {
    expect run_command("roster study volunteers") == CommandResult { stdout: example_roster }
  })
}
