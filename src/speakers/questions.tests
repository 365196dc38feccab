// The follow-up questions that are printed.
import speakers { Form }
import server/scenarios
import ../example { form_of, stay, trip }
import ./main { in_fes, lines_from, report_on, with_examples }

const undecided = "follow up, core or supplementary"

test "a question that several localities share is asked once" with scenarios {
  with_examples(() => {
    form = form_of("a", "Morocco", born: "1980-01", interviewed: "2020-01")
    figures = "(childhood months: 0 to 144; months away since: 0 to 336)"
    expect lines_from("screen", [form]) == [
      "a",
      "  Galaz: follow up, may be core {figures}",
      "  Taounate: follow up, may be core {figures}",
      "  Fès: follow up, may be core {figures}",
      "  Ask: Where in Morocco was your first home?",
    ]
  })
}

test "each locality says what's at stake, and has its own question asked" with scenarios {
  with_examples(() => {
    moves = [stay("Fès", "1985-01"), stay("France", "1989..1990")]
    form = form_of("a", "Taounate", moves, born: "1980-01", interviewed: "2020-01")
    away = "months away since: 336"
    expect lines_from("screen", [form]) == [
      "a",
      "  Galaz: follow up, supplementary at best (childhood months: 0 to 60; {away})",
      "  Taounate: supplementary speaker (childhood months: 60; {away})",
      "  Fès: follow up, supplementary at best (childhood months: 48 to 71; {away})",
      "  Ask: Where in Taounate was your first home?",
      "  Ask: In which month between 1989-01 and 1990-12 did you move from Fès to France? (move 2)",
    ]
  })
}

test "a stay within childhood, or after it, is asked about by its length" with scenarios {
  with_examples(() => {
    expect report_on(form_of(moves: trip("France", "1990s", "3 years"))) == [
      in_fes(undecided, "144", "30 to 42"),
      "Ask: How many months, between 30 and 42, did you stay in France? (move 1)",
    ]
    expect report_on(form_of(moves: trip("France", "age 3..6", "2 years"))) == [
      in_fes(undecided, "114 to 126", "0"),
      "Ask: How many months, between 18 and 30, did you stay in France? (move 1)",
    ]

    two_trips = trip("France", "1980s", "24 months") + trip("France", "2000s", "1 year")
    expect report_on(form_of(moves: two_trips)) == [
      in_fes(undecided, "144", "30 to 42"),
      "Ask: How many months, between 6 and 18, did you stay in France? (move 3)",
    ]
  })
}

test "the question about the last home gives the month of the interview" with scenarios {
  with_examples(() => {
    form = form_of(moves: [stay("France", "2023")])
    question =
      "Ask: How many months, between 29 and 40, had you lived in France by 2026-05? (move 1)"
    expect report_on(form) == [in_fes(undecided, "144", "29 to 40"), question]
    expect report_on(form, "roster").has(question)
    expect report_on(form_of(moves: [stay("France", "2023", "32 months")]))
      == [in_fes("core speaker", "144", "32")]
  })
}

fn trip_then_move(stayed: Str, to: Str) -> Form {
  form_of(moves: trip("France", "unknown", stayed) + [stay(to, "2010-01")])
}

test "a short trip isn't dated while a home leaves more months in doubt" with scenarios {
  with_examples(() => {
    question = "Ask: Where in Morocco did you move to in 2010-01? (move 3)"
    form = trip_then_move("3 months", "Morocco")
    expect report_on(form) == [in_fes(undecided, "141 to 144", "0 to 199"), question]
    expect report_on(form, "roster").has(question)
    expect report_on(trip_then_move("1 year", "Morocco"))[1..] == [question]

    expect report_on(trip_then_move("3 months", "Fès"))
      == [in_fes("core speaker", "141 to 144", "0 to 3")]
    expect report_on(trip_then_move("3 months", "Casablanca"))
      == [in_fes("supplementary speaker", "141 to 144", "196 to 199")]
  })
}

fn after_two_trips(stayed: Str) -> List<Text> {
  report_on(
    form_of(moves: trip("France", "1970s", "1 month") + trip("Casablanca", "1990s", stayed))
  )
}

test "a short trip is dated only once a longer one has its length" with scenarios {
  with_examples(() => {
    expect after_two_trips("2..5 years")[1..]
      == ["Ask: How many months, between 18 and 66, did you stay in Casablanca? (move 3)"]
    expect after_two_trips("30 months") == [in_fes("core speaker", "143 to 144", "30 to 31")]
    expect after_two_trips("40 months")
      == [in_fes("supplementary speaker", "143 to 144", "40 to 41")]
    expect after_two_trips("36 months") == [
      in_fes(undecided, "143 to 144", "36 to 37"),
      "Ask: In which month between 1970-02 and 1980-01 did you move from France to Fès? (move 2)",
    ]
  })
}

test "of two stays in equal doubt, the earlier is asked about" with scenarios {
  with_examples(() => {
    first = trip("France", "1980s", "2 years")
    expect report_on(form_of(moves: first + trip("Casablanca", "2000s", "2 years"))) == [
      in_fes(undecided, "144", "36 to 60"),
      "Ask: How many months, between 18 and 30, did you stay in France? (move 1)",
    ]
    expect report_on(form_of(moves: first + trip("Casablanca", "2000s", "17..30 months")))[1..]
      == ["Ask: How many months, between 17 and 30, did you stay in Casablanca? (move 3)"]
  })
}

test "a short trip's date wins a tie with a length" with scenarios {
  with_examples(() => {
    first = trip("France", "unknown", "3 months")
    expect report_on(form_of(moves: first + trip("Casablanca", "2000-01", "34..37 months"))) == [
      in_fes(undecided, "141 to 144", "34 to 40"),
      "Ask: In which month between 1961-06 and 2000-01 did you move from France to Fès? (move 2)",
    ]
    expect report_on(form_of(moves: first + trip("Casablanca", "2000-01", "34..38 months")))[1..]
      == ["Ask: How many months, between 34 and 38, did you stay in Casablanca? (move 3)"]
  })
}

test "a short visit home isn't dated while a home leaves more months in doubt" with scenarios {
  with_examples(() => {
    moves = [
      stay("France", "1971-03"),
      stay("Fès", "unknown", "3 months"),
      stay("Casablanca", "unknown"),
      stay("Fès", "1976-03"),
      stay("Morocco", "2025-05"),
    ]
    expect report_on(form_of(moves: moves)) == [
      in_fes(undecided, "120 to 123", "33 to 48"),
      "Ask: Where in Morocco did you move to in 2025-05? (move 5)",
    ]
  })
}
