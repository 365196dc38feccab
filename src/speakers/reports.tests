// The verdicts and the months that `screen` and `months` print.
import server/scenarios
import ../example { form_of, stay, study_with, trip }
import ./main { in_fes, lines_from, report_on, with_examples }

test "a rough birth doesn't make a core speaker of someone who may not be" with scenarios {
  with_examples(() => {
    // All 30 months in France fall in childhood if the birth was late in 1982.
    moves = [stay("France", "1992-01"), stay("Fès", "1994-07")]
    form = form_of("a", "Fès", moves, born: "about 1980", interviewed: "2020-01")
    figures = "(childhood months: 114 to 144; months away since: 0 to 30)"
    expect lines_from("screen", [form]) == [
      "a",
      "  Fès: follow up, core or supplementary {figures}",
      "  Ask: In which month between 1978-01 and 1982-12 were you born?",
    ]

    expect lines_from("screen", [form], study_with(`"about_years": 1`))
      == ["a", "  Fès: core speaker (childhood months: 121 to 144; months away since: 7 to 30)"]
  })
}

test "the months in two villages count once toward each place around them" with scenarios {
  with_examples(() => {
    form =
      form_of("a", "Galaz", [stay("Ourtzagh", "1985")], born: "1980-01", interviewed: "2020-01")
    expect lines_from("months", [form]) == [
      "a",
      "  Morocco (childhood months: 144; months in all: 480)",
      "  Taounate (childhood months: 144; months in all: 480)",
      "  Galaz (childhood months: 60 to 71; months in all: 60 to 71)",
      "  Ourtzagh (childhood months: 73 to 84; months in all: 409 to 420)",
    ]
  })
}

test "a short enough stay makes a core speaker, however rough its date" with scenarios {
  with_examples(() => {
    (stayed, away) = each(
      ("2 years", "18 to 30"),
      ("1..2 years", "6 to 30"),
      ("about 2 years", "12 to 36"),
      ("0 years", "0 to 6"),
      ("36 months", "36"),
    )
    expect report_on(form_of(moves: trip("France", "1990s", stayed)))
      == [in_fes("core speaker", "144", away)]
  })
}

test "a stay a month too long makes a supplementary speaker" with scenarios {
  with_examples(() => {
    expect report_on(form_of(moves: trip("France", "1990s", "37 months")))
      == [in_fes("supplementary speaker", "144", "37")]
  })
}

test "'about' has the study's own margin for a length" with scenarios {
  with_examples(() => {
    study = study_with(each(`"about_stay_months": 1`, `"about_stay_months": 1, "about_years": 9`))
    expect report_on(form_of(moves: trip("France", "1990s", "about 18 months")), study: study)
      == [in_fes("core speaker", "144", "17 to 19")]
  })
}

test "the months in each place go by the lengths" with scenarios {
  with_examples(() => {
    expect report_on(form_of(moves: trip("France", "1990s", "2 years")), "months") == [
      "Morocco (childhood months: 144; months in all: 752 to 764)",
      "Fès (childhood months: 144; months in all: 752 to 764)",
      "France (childhood months: 0; months in all: 18 to 30)",
    ]
  })
}

test "a stay across the end of childhood counts against one limit or the other" with scenarios {
  with_examples(() => {
    expect report_on(form_of(moves: trip("France", "1969..1974", "61 months")))
      == [in_fes("supplementary speaker", "94 to 144", "11 to 61")]
    expect report_on(form_of(moves: trip("France", "1969..1974", "60 months"))) == [
      in_fes("follow up, core or supplementary", "94 to 144", "10 to 60"),
      "Ask: In which month between 1969-01 and 1974-12 did you move from Fès to France? (move 1)",
    ]
  })
}

test "the last stay lasts until the interview" with scenarios {
  with_examples(() => {
    expect report_on(form_of(moves: [stay("France", "unknown", "30 months")]))
      == [in_fes("core speaker", "144", "30")]
  })
}

test "a length narrows the birth" with scenarios {
  with_examples(() => {
    form =
      form_of(moves: [stay("France", "age 20", "12 months"), stay("Fès", "1985-06")], born: "1960s")
    expect report_on(form) == [in_fes("core speaker", "144", "12")]
    expect report_on(form, "months").has("Fès (childhood months: 144; months in all: 731 to 742)")
  })
}

test "a stay in another village still counts toward the province" with scenarios {
  with_examples(() => {
    moves = [stay("Ourtzagh", "age 3..6", "30 months"), stay("Galaz", "unknown")]
    expect report_on(form_of("a", "Galaz", moves)) == [
      "Galaz: supplementary speaker (childhood months: 114; months away since: 0)",
      "Taounate: core speaker (childhood months: 144; months away since: 0)",
    ]
  })
}

test "ten short trips at unknown dates are added up" with scenarios {
  with_examples(() => {
    trips = List.filled(10, trip("France", "unknown", "1..3 months")).join([])
    form = form_of(moves: trips, born: "1950s")
    expect report_on(form)[0] == in_fes("follow up, core or supplementary", "114 to 144", "0 to 30")
  })
}

test "'2008-09' is one month, and not two years" with scenarios {
  with_examples(() => {
    expect report_on(form_of(moves: [stay("France", "2008-09"), stay("Fès", "2011-12")]))
      == [in_fes("supplementary speaker", "144", "39")]
    expect report_on(form_of(moves: [stay("France", "2008..2009"), stay("Fès", "2011..2012")])) == [
      in_fes("follow up, core or supplementary", "144", "13 to 59"),
      "Ask: How many months, between 13 and 59, did you stay in France? (move 1)",
    ]
  })
}
