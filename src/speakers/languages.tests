// How a household's languages are judged and printed.
import server/scenarios { CommandResult }
import ../example { example_study, form_of, study_with }
import ./main { darija_study, lines_from, nadias_months, run_on, with_examples }

test "a language is excluded by any of its names, and printed as it was written" with scenarios {
  with_examples(() => {
    expect run_on("screen", [form_of(languages: ["Darija", "berber"])], darija_study())
      == CommandResult {
        stdout: "nadia (Darija, berber)\n  Fès: supplementary speaker {nadias_months}\n",
      }

    no_berber = darija_study().replace(`["Tamazight"]`, `["Berber"]`)
    expect run_on("screen", [form_of(languages: ["Darija", "Tamazight"])], no_berber)
      == CommandResult {
        stdout: "nadia (Darija, Tamazight)\n  Fès: supplementary speaker {nadias_months}\n",
      }
  })
}

test "a required language is spoken under any of its names, or is asked about" with scenarios {
  with_examples(() => {
    expect lines_from("screen", [form_of(languages: ["الدارجة", "Spanish"])], darija_study())
      == ["nadia (الدارجة, Spanish)", "  Fès: core speaker {nadias_months}"]
    expect lines_from("screen", [form_of()], darija_study()) == [
      "nadia",
      "  Fès: follow up, core or supplementary {nadias_months}",
      "  Ask: Which languages are spoken in your household?",
    ]
  })
}

test "a study with no list takes a language with punctuation" with scenarios {
  with_examples(() => {
    study = each(Text(example_study), study_with(`"languages": []`))
    heading = "nadia (Arabic (Moroccan), Spanish (a little))"
    form = form_of(languages: ["Arabic (Moroccan)", "Spanish (a little)"])
    expect run_on("screen", [form], study)
      == CommandResult { stdout: "{heading}\n  Fès: core speaker {nadias_months}\n" }
  })
}

test "a listed name can have punctuation" with scenarios {
  with_examples(() => {
    expect lines_from("screen", [form_of(languages: ["Arabic (Moroccan)"])], darija_study())
      == ["nadia (Arabic (Moroccan))", "  Fès: core speaker {nadias_months}"]
  })
}
