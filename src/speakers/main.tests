// These tests run the real main on a simulated machine.
import server/scenarios { CommandResult, run_command, write_file }

const example_study: Str = embed "../../examples/study.json"
const example_volunteers: Str = embed "../../examples/volunteers.json"
const example_report: Str = embed "../../examples/report.txt"

fn with_examples(scene: fn()) {
  files = [("study", example_study), ("volunteers", example_volunteers)]
  scenarios.run(main, autostart: false, files: files.map(x => (x.0, x.1.bytes)), scene)
}

// The form of someone who has never moved. The id is written as JSON.
fn form(id: Str, home: Str) -> Text {
  "\{\"id\": {id}, \"first_home\": \"{home}\", "
    + `"born": "1980-01", "interviewed": "2020-01", "moves": []}`
}

test "the example is screened" with scenarios {
  with_examples(() => {
    expect run_command("screen study volunteers") == CommandResult { stdout: example_report }
  })
}

test "a refused account is reported, and the others are still screened" with scenarios {
  with_examples(() => {
    write_file("some", "[{form(`"a"`, "Rabat")}, {form(`"b"`, "France")}]")
    expect run_command("screen study some") == CommandResult {
      exit_code: 1,
      stdout: "b\n  not eligible: no childhood in any of the localities\n",
      stderr: "speakers: volunteer 1 (a): 'Rabat' isn't one of the study's places\n",
    }
  })
}

test "an account with no id is refused by its number" with scenarios {
  with_examples(() => {
    write_file("odd", "[7]")
    expect run_command("months study odd") == CommandResult {
      exit_code: 1,
      stderr: "speakers: volunteer 1: \"[0]\": must be an object\n",
    }
  })
}

test "a question that several localities share is asked once" with scenarios {
  with_examples(() => {
    write_file("vague", "[{form(`"a"`, "Morocco")}]")
    figures = "(childhood months: 0 to 144; months away since: 0 to 336)"
    expect run_command("screen study vague").stdout.lines() == [
      "a",
      "  Galaz: follow up, may be core {figures}",
      "  Taounate: follow up, may be core {figures}",
      "  Fès: follow up, may be core {figures}",
      "  Ask: Where in Morocco was your first home?",
    ]
  })
}

test "each locality says what's at stake, and has its own question asked" with scenarios {
  with_examples(() => {
    moves = `[{"to": "Fès", "when": "1985-01"}, {"to": "France", "when": "1989..1990"}]`
    write_file("mover", "[{form(`"a"`, "Taounate").replace("[]", moves)}]")
    away = "months away since: 336"
    expect run_command("screen study mover").stdout.lines() == [
      "a",
      "  Galaz: follow up, supplementary at best (childhood months: 0 to 60; {away})",
      "  Taounate: supplementary speaker (childhood months: 60; {away})",
      "  Fès: follow up, supplementary at best (childhood months: 48 to 71; {away})",
      "  Ask: Where in Taounate was your first home?",
      "  Ask: In which month between 1989-01 and 1990-12 did you move from Fès to France? (move 2)",
    ]
  })
}

test "a rough birth doesn't make a core speaker of someone who may not be" with scenarios {
  with_examples(() => {
    // All 30 months in France fall in childhood if the birth was late in 1982.
    moves = `[{"to": "France", "when": "1992-01"}, {"to": "Fès", "when": "1994-07"}]`
    rough = form(`"a"`, "Fès").replace("1980-01", "about 1980").replace("[]", moves)
    write_file("rough", "[{rough}]")
    figures = "(childhood months: 114 to 144; months away since: 0 to 30)"
    expect run_command("screen study rough").stdout.lines() == [
      "a",
      "  Fès: follow up, core or supplementary {figures}",
      "  Ask: In which month between 1978-01 and 1982-12 were you born?",
    ]

    write_file("study", example_study.replace(`"core"`, `"about_years": 1, "core"`))
    expect run_command("screen study rough").stdout.lines()
      == ["a", "  Fès: core speaker (childhood months: 121 to 144; months away since: 7 to 30)"]
  })
}

test "an id can't forge a line of the report" with scenarios {
  with_examples(() => {
    write_file("odd", "[{form(`"a\n  Fès: core speaker"`, "France")}]")
    expect run_command("screen study odd").stdout.lines()[0] == "a\u{fffd}  Fès: core speaker"
  })
}

test "an indented id can't pass for a finding of the volunteer above" with scenarios {
  with_examples(() => {
    indent = each("  ", "\u{a0}\u{a0}", "\u{200b}  ")
    write_file("odd", "[{form("\"{indent}Fès: core speaker\"", "France")}]")
    expect run_command("screen study odd").stdout.lines()[0] == "Fès: core speaker"
  })
}

test "a file that can't be used stops the run" with scenarios {
  with_examples(() => {
    expect run_command("screen study x")
      == CommandResult { exit_code: 2, stderr: "speakers: \"x\": no such file or folder\n" }
    expect run_command("screen study study")
      == CommandResult { exit_code: 2, stderr: "speakers: study: must be a list\n" }
    expect run_command("screen volunteers volunteers")
      == CommandResult { exit_code: 2, stderr: "speakers: volunteers: must be an object\n" }
    expect run_command("screen study").exit_code == 2
  })
}

test "the months in two villages count once toward each place around them" with scenarios {
  with_examples(() => {
    move = `[{"to": "Ourtzagh", "when": "1985"}]`
    write_file("mover", "[{form(`"a"`, "Galaz").replace("[]", move)}]")
    expect run_command("months study mover").stdout.lines() == [
      "a",
      "  Morocco (childhood months: 144; months in all: 480)",
      "  Taounate (childhood months: 144; months in all: 480)",
      "  Galaz (childhood months: 60 to 71; months in all: 60 to 71)",
      "  Ourtzagh (childhood months: 73 to 84; months in all: 409 to 420)",
    ]
  })
}
