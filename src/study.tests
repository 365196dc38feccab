import ./example { example_study, study_with, study_with_localities, two_languages }

fn refusal(source: Str) -> Text {
  _ = Study.from_json(source) catch e { return "{e}" }
  "accepted"
}

// Says why the example is refused once one part of it is replaced.
fn refusal_after(part: Str, replacement: Str) -> Text {
  refusal(example_study.replace(part, replacement))
}

test "the example is read, with its defaults" {
  study = Study.from_json(example_study)
  expect study.localities.map(place => place.name) == ["Galaz", "Taounate", "Fès"]
  expect study.about_years == 2 and study.about_stay_months == 6
  expect study.rules == Rules {
    childhood: Childhood { from_age: 0, until_age: 12 },
    core: Criteria { min_childhood_months: 120, max_months_away: 36 },
    supplementary: Criteria { min_childhood_months: 60 },
  }
}

test "a misspelled or impossible criterion is refused" {
  expect refusal_after("max_months_away", "max_month_away").contains("max_month_away isn't allowed")
  expect refusal_after(": 36", ": -1") == `"core.max_months_away": must be at least 0`
  expect refusal_after(": 60", ": 0") == `"supplementary.min_childhood_months": must be at least 1`
  expect refusal_after(`"until_age"`, `"from_age": 12, "until_age"`)
    == `"childhood": has to end after it begins`
}

test "the margin for a length is a whole number, 0 or more" {
  expect refusal(study_with("\"about_stay_months\": {each(0, 256, Int.max_value())}")) == "accepted"
  expect refusal(study_with(`"about_stay_months": -1`)) == `"about_stay_months": must be at least 0`
  expect refusal(study_with("\"about_stay_months\": {each("1.5", `"6"`, "null")}"))
    .starts_with(`"about_stay_months": `)
}

// Says why a study that lists two languages is refused, with these criteria added to either class.
fn refusal_of_criteria(added: Str) -> Text {
  end_of_class = each(": 36", ": 60")
  refusal_after("{end_of_class}}", "{end_of_class}, {added}}, {two_languages}")
}

test "neither class can require and exclude one language, by any of its names" {
  expect refusal_of_criteria(`"required_languages": ["Darija"], "excluded_languages": ["darija"]`)
    == "'Darija' is both required and excluded"
  expect refusal_of_criteria(
    `"required_languages": ["Tamazight"], "excluded_languages": ["Berber"]`
  ) == "'Tamazight' is both required and excluded"
}

test "neither class can name a language that isn't listed" {
  field = each("required_languages", "excluded_languages")
  expect refusal_of_criteria("\"{field}\": [\"Berber\", \"Darja\"]")
    == "'Darja' isn't one of the study's languages"
}

test "a criterion can't have several languages in one item" {
  expect refusal_of_criteria(`"excluded_languages": ["Darija, Berber"]`)
    == "'Darija, Berber' isn't one of the study's languages"
}

test "a blank name or 'unknown' is refused in the list and in the criteria" {
  name = each(`""`, `" "`, `"\u200f"`, `"Unknown"`)
  expect refusal(study_with("\"languages\": [\{\"name\": {name}}]"))
    == `"languages[0].name": must name a language`
  expect refusal(study_with("\"languages\": [\{\"name\": \"Darija\", \"also\": [{name}]}]"))
    == `"languages[0].also[0]": must name a language`
  expect refusal_after(": 36", ": 36, \"excluded_languages\": [{name}]")
    == `"core.excluded_languages[0]": must name a language`
}

test "each locality is one of the places, and is named once" {
  expect refusal(study_with_localities([])) == "there are no localities to find speakers for"
  expect refusal(study_with_localities(["Rabat"])) == "'Rabat' isn't one of the study's places"
  expect refusal(study_with_localities(["Galaz", "Taounate/Galaz"]))
    == "'Galaz' is among the localities twice"
}
