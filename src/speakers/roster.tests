// What `roster` prints.
import speakers { Form }
import server/scenarios
import ../example { form_of, stay, study_with_localities }
import ./main { lines_from, report_on, run_on, with_examples }

const nobody_in_galaz = "Galaz (0 core, 0 supplementary)"
const nobody_in_taounate = "Taounate (0 core, 0 supplementary)"
const nobody_in_fes = "Fès (0 core, 0 supplementary)"
const nobody_else: List<Text> = ["To follow up (0)", "Not eligible (0)"]

test "core speakers come first, and otherwise the file's order is kept" with scenarios {
  with_examples(() => {
    forms = [
      form_of("zahra", "Galaz", [stay("Casablanca", "1969-03")]),
      form_of("omar", "Ourtzagh"),
      form_of("said", "Galaz"),
      form_of("aicha", "Galaz"),
    ]
    expect lines_from("roster", forms)
      == [
        "Galaz (2 core, 1 supplementary)",
        "  said: core speaker",
        "  aicha: core speaker",
        "  zahra: supplementary speaker",
        "Taounate (1 core, 0 supplementary)",
        "  omar: core speaker",
        nobody_in_fes,
      ] + nobody_else
  })
}

test "a speaker for two localities is listed under one, in the study's order" with scenarios {
  with_examples(() => {
    listed = "  a: supplementary speaker"
    (galaz, fes) = ("Galaz (0 core, 1 supplementary)", "Fès (0 core, 1 supplementary)")
    early = form_of("a", "Galaz", [stay("Fès", "1966-03")])
    by_ourtzagh = form_of("a", "Galaz", [stay("Ourtzagh", "1966-03"), stay("Fès", "1967-09")])
    expect lines_from("roster", [each(early, by_ourtzagh)])
      == [nobody_in_galaz, nobody_in_taounate, fes, listed] + nobody_else

    tied = form_of("a", "Galaz", [stay("Fès", "1967-03")])
    expect lines_from("roster", [tied])
      == [galaz, listed, nobody_in_taounate, nobody_in_fes] + nobody_else

    reversed = study_with_localities(["Fès", "Taounate", "Galaz"])
    expect lines_from("roster", [tied], reversed)
      == [fes, listed, nobody_in_taounate, nobody_in_galaz] + nobody_else
  })
}

test "a speaker who is supplementary at best elsewhere isn't followed up" with scenarios {
  with_examples(() => {
    form = form_of("a", "Galaz", [stay("Fès", "1968")])
    expect report_on(form)[2].starts_with("Fès: follow up, supplementary at best")
    expect lines_from("roster", [form])
      == [
        "Galaz (0 core, 1 supplementary)",
        "  a: supplementary speaker",
        nobody_in_taounate,
        nobody_in_fes,
      ] + nobody_else
  })
}

test "a supplementary speaker who might be core is listed with the question" with scenarios {
  with_examples(() => {
    form = form_of("a", "Galaz", [stay("Ourtzagh", "1967-03"), stay("France", "2023")])
    expect lines_from("roster", [form])
      == [
        "Galaz (0 core, 1 supplementary)",
        "  a: supplementary speaker",
        "    Ask: How many months, between 29 and 40, had you lived in France by 2026-05? (move 2)",
        nobody_in_taounate,
        nobody_in_fes,
      ] + nobody_else
  })
}

test "those who speak for nowhere are followed up, or aren't eligible" with scenarios {
  with_examples(() => {
    expect lines_from("roster", [form_of("hind", "unknown"), form_of("marc", "France")]) == [
      nobody_in_galaz,
      nobody_in_taounate,
      nobody_in_fes,
      "To follow up (1)",
      "  hind",
      "    Ask: Where was your first home?",
      "Not eligible (1)",
      "  marc",
    ]
  })
}

test "a roster of nobody has all its headings" with scenarios {
  with_examples(() => {
    expect lines_from("roster", [])
      == [nobody_in_galaz, nobody_in_taounate, nobody_in_fes] + nobody_else
  })
}

test "a refused account isn't listed or counted" with scenarios {
  with_examples(() => {
    twins: List<Form> = [form_of("twin", "Galaz"), form_of("twin", "Fès")]
    forms = [form_of("omar", "Ourtzagh")] + each([form_of("a", "Atlantis")], twins)
    ran = run_on("roster", forms)
    expect ran.exit_code == 1 and ran.stderr == run_on("screen", forms).stderr
    expect ran.stdout.lines().map(line => Text(line))
      == [
        nobody_in_galaz,
        "Taounate (1 core, 0 supplementary)",
        "  omar: core speaker",
        nobody_in_fes,
      ] + nobody_else
  })
}
