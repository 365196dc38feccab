// Files, studies and accounts that the command refuses, in that order.
import speakers { FormMove }
import server/scenarios { CommandResult, run_command, write_file }
import ../example { example_study, form_of, stay, study_with, trip }
import ./main { darija_study, nadias_months, report_on, run_on, with_examples }

test "a file that can't be used stops the run" with scenarios {
  with_examples(() => {
    expect run_command("screen study x")
      == CommandResult { exit_code: 2, stderr: "speakers: \"x\": no such file or folder\n" }
    expect run_command("screen study study")
      == CommandResult { exit_code: 2, stderr: "speakers: study: must be a list\n" }
    expect run_command("screen volunteers volunteers")
      == CommandResult { exit_code: 2, stderr: "speakers: volunteers: must be an object\n" }
    expect run_command("screen study").exit_code == 2
  })
}

test "a file that can't be used gets no roster, and screen's complaint" with scenarios {
  with_examples(() => {
    files = each("study x", "x volunteers", "study study", "volunteers volunteers")
    expect run_command("roster {files}")
      == CommandResult { exit_code: 2, stderr: run_command("screen {files}").stderr }
    expect run_command("roster study").exit_code == 2
  })
}

fn refused_study(reason: Str) -> CommandResult {
  CommandResult { exit_code: 2, stderr: "speakers: study: {reason}\n" }
}

test "criteria that name a language need a list of languages" with scenarios {
  with_examples(() => {
    study = darija_study(each(none, some("[]")))
    expect run_on(each("screen", "months"), [form_of(languages: ["Darija", "Berber"])], study)
      == refused_study("the criteria name 'Darija', so the study needs a list of \"languages\"")
  })
}

test "a study whose languages don't add up is refused" with scenarios {
  with_examples(() => {
    (part, replacement, reason) = each(
      (`["Tamazight"]`, `["Tamazigt"]`, "'Tamazigt' isn't one of the study's languages"),
      (`"Spanish"`, `"Spanish", "also": ["BERBER"]`, "'BERBER' is among the languages twice"),
      (`["Darija"]`, `["Berber"]`, "'Berber' is both required and excluded"),
      (`"Spanish"`, `"unknown"`, `"languages[2].name": must name a language`),
    )
    study = darija_study().replace(part, replacement)
    expect run_on(each("screen", "months"), [form_of(languages: ["Darija"])], study)
      == refused_study(reason)
  })
}

test "a class that asks for more months than childhood has is refused" with scenarios {
  with_examples(() => {
    command = each("screen", "months")
    short = example_study.replace(`"until_age"`, `"from_age": 6, "until_age"`)
    expect run_on(command, [form_of()], short)
      == refused_study("core asks for 120 months of a childhood that lasts 72")

    lowered = short.replace(": 120", ": 72")
    expect run_on("screen", [form_of()], lowered) == CommandResult {
      stdout: "nadia\n  Fès: core speaker (childhood months: 72; months away since: 0)\n",
    }

    expect run_on(command, [form_of()], lowered.replace(": 60", ": 73"))
      == refused_study("supplementary asks for 73 months of a childhood that lasts 72")
  })
}

test "a margin for lengths below zero is refused" with scenarios {
  with_examples(() => {
    expect run_on(each("screen", "months"), [form_of()], study_with(`"about_stay_months": -1`))
      == refused_study(`"about_stay_months": must be at least 0`)
  })
}

test "a refused account is reported, and the others are still screened" with scenarios {
  with_examples(() => {
    expect run_on("screen", [form_of("a", "Rabat"), form_of("b", "France")]) == CommandResult {
      exit_code: 1,
      stdout: "b\n  not eligible: no childhood in any of the localities\n",
      stderr: "speakers: volunteer 1 (a): 'Rabat' isn't one of the study's places\n",
    }
  })
}

test "an account with no id is refused by its number" with scenarios {
  with_examples(() => {
    write_file("odd", "[7]")
    expect run_command("months study odd") == CommandResult {
      exit_code: 1,
      stderr: "speakers: volunteer 1: \"[0]\": must be an object\n",
    }
  })
}

test "an account with a language that isn't listed is refused" with scenarios {
  with_examples(() => {
    forms = [
      form_of("a", languages: ["Darija", "Tamazigt"]),
      form_of("b", languages: ["Darija and Tamazight"]),
      form_of("c", languages: ["Darija, Tamazight"]),
      form_of("d", languages: ["?"]),
      form_of("e", languages: ["Darija"]),
    ]
    stderr = "speakers: volunteer 1 (a): 'Tamazigt' isn't one of the study's languages\n"
      + "speakers: volunteer 2 (b): 'Darija and Tamazight' isn't one of the study's languages\n"
      + "speakers: volunteer 3 (c): 'Darija, Tamazight' isn't one of the study's languages\n"
      + "speakers: volunteer 4 (d): '?' isn't one of the study's languages\n"
    stdout = "e (Darija)\n  Fès: core speaker {nadias_months}\n"
    expect run_on("screen", forms, darija_study()) == CommandResult { exit_code: 1, stdout, stderr }

    months = run_on("months", forms, darija_study())
    expect months.exit_code == 1 and months.stderr == stderr
    expect months.stdout.starts_with("e (Darija)\n")
  })
}

test "a birth up to 120 years before the interview is accepted" with scenarios {
  with_examples(() => {
    expect run_on("screen", [form_of(born: each("1906-05", "about 1909"))])
      == CommandResult { stdout: "nadia\n  Fès: core speaker {nadias_months}\n" }
  })
}

test "a birth that may be earlier than that is refused" with scenarios {
  with_examples(() => {
    born = each("1906-04", "1906", "about 1908", "1061", "0000..9999")
    forms = [form_of(born: born), form_of("other")]
    reason = "'{born}' allows a birth more than 120 years before the interview"
    stderr = "speakers: volunteer 1 (nadia): {reason}\n"
    stdout = "other\n  Fès: core speaker {nadias_months}\n"
    expect run_on("screen", forms) == CommandResult { exit_code: 1, stdout, stderr }

    months = run_on("months", forms)
    expect months.exit_code == 1 and months.stderr == stderr
    expect months.stdout.starts_with("other\n")
  })
}

// Both commands refuse an account with these moves, and go on to the next.
fn expect_refused(moves: [FormMove], reason: Str) {
  ran = run_on(each("screen", "months"), [form_of(moves: moves), form_of("other")])
  expect ran.exit_code == 1 and ran.stderr == "speakers: volunteer 1 (nadia): {reason}\n"
  expect ran.stdout.starts_with("other\n")
}

test "a length that no life fits is refused, with its place" with scenarios {
  with_examples(() => {
    given = "given the dates and any earlier lengths"
    expect_refused(
      [stay("France", "1990", "5 years"), stay("Fès", "1992")],
      "the stay in France (1990) can't have lasted 5 years, {given}",
    )
    expect_refused(
      [stay("France", "1990s", "2 years")],
      "the stay in France (1990s) can't have lasted 2 years, {given}",
    )
  })
}

test "a length that can't be read is refused, with some that can" with scenarios {
  with_examples(() => {
    stayed = each("2", "two years", "1.5 years", "3..2 years", "-1 months", "")
    expect_refused(
      trip("France", "1990s", stayed),
      "'{stayed}' isn't a length of stay, such as 18 months, 6..9 months, 2 years or about 2 years",
    )
  })
}

test "a place's path can't skip a level" with scenarios {
  with_examples(() => {
    expect report_on(form_of(first_home: "Morocco/Taounate/Galaz"))
      == ["Galaz: core speaker {nadias_months}", "Taounate: core speaker {nadias_months}"]
    expect run_on("screen", [form_of(first_home: "Morocco/Galaz")]) == CommandResult {
      exit_code: 1,
      stderr: "speakers: volunteer 1 (nadia): 'Morocco/Galaz' isn't one of the study's places\n",
    }
  })
}

test "an account with several faults is refused for the first to be looked for" with scenarios {
  with_examples(() => {
    ran = run_on("screen", [
      form_of("a", born: "61", languages: ["unknown"]),
      form_of("a", born: "61"),
      form_of("b", "Rabat", born: "61"),
      form_of("c", "Rabat", born: "1061"),
    ])
    expect ran.exit_code == 1 and ran.stdout == ""
    expect ran.stderr.lines() == [
      `speakers: volunteer 1 (a): "[0].languages[0]": must name a language`,
      "speakers: volunteer 2 (a): another volunteer has the same id",
      "speakers: volunteer 3 (b): '61' isn't a date of birth, such as 1961-03, about 1961 or 1960s",
      "speakers: volunteer 4 (c): 'Rabat' isn't one of the study's places",
    ]
  })
}
