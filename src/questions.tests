import ./dates { Range }
import ./model { Reading, Sketch, SketchRules }
import ./samples { Spot, glossary_of, sample_rules, timeline_of }
import ./screening
import ./study { Rules }
import ./timeline { Account }

fn question_under(rules: Rules, timeline: Timeline) -> Text {
  volunteer = Volunteer { id: "v", timeline, languages: [] }
  :follow_up(_, question) =
    screening.judge(rules, volunteer, Spot.galaz.place()) else return "no question"

  question.wording(timeline)
}

fn question(born: Str, first_home: Spot, moves: [(Str, Spot)]) -> Text {
  question_under(sample_rules, timeline_of(born, first_home, moves))
}

test "the roughest date that matters is asked for" {
  expect question("1980", :galaz, [("2000", :casablanca), ("about 2003", :galaz)])
    == "In which month between 2001-01 and 2005-12 did you move from casablanca to galaz? (move 2)"
}

test "a rougher date is passed over if it can't change the verdict" {
  // The second move doesn't cross the border, and the third is too late to matter.
  moves: List<(Str, Spot)> = [("1984..1985", :casablanca), ("1990s", :ourtzagh), ("2000s", :galaz)]
  expect question("1980-01", :galaz, moves)
    == "In which month between 1984-01 and 1985-12 did you move from galaz to casablanca? (move 1)"
}

test "the birth is asked for only if it matters" {
  expect question("1970s", :galaz, [("1980", :casablanca)])
    == "In which month between 1970-01 and 1979-12 were you born?"
  expect question("1970s", :galaz, [("age 4..5", :casablanca)]).ends_with("(move 1)")
}

test "the birth comes before a move only if more than half of its answers settle the matter" {
  // Five years in Galaz are in doubt for the 11 births from 1975-02 to 1975-12.
  expect question("1975..1976-10", :galaz, [("1980", :casablanca)]).ends_with("(move 1)")
  expect question("1975..1976-11", :galaz, [("1980", :casablanca)]).ends_with("were you born?")
}

test "doubt in a childhood that's long enough anyway isn't asked about" {
  moves: List<(Str, Spot)> = [
    ("1990..1991", :casablanca),
    ("1992-01", :galaz),
    ("2000", :casablanca),
    ("2003-06", :galaz),
  ]
  expect question("1980-01", :galaz, moves).ends_with("(move 3)")
}

test "a question about core comes before one about supplementary" {
  supplementary = Criteria { ..sample_rules.supplementary, required_languages: ["Darija"] }
  timeline = timeline_of("1980-01", :galaz, [("unknown", :casablanca)])
  rules = Rules { ..sample_rules, supplementary, glossary: glossary_of(["Darija"]) }
  expect question_under(rules, timeline).ends_with("(move 1)")
}

test "a home that may have been in the locality is asked about" {
  expect question("1980", :taounate, []) == "Where in taounate was your first home?"
  expect question("1980", :unknown, []) == "Where was your first home?"
  expect question("1980", :galaz, [("1995-06", :taounate)])
    == "Where in taounate did you move to in 1995-06? (move 1)"
}

test "languages are asked for only if the criteria name some, and the homes don't rule them out" {
  core = Criteria { ..sample_rules.core, required_languages: ["Darija"] }
  rules = Rules { ..sample_rules, core, glossary: glossary_of(["Darija"]) }
  expect question_under(rules, timeline_of("1980", :galaz, []))
    == "Which languages are spoken in your household?"
  expect question_under(rules, timeline_of("1980", :galaz, [("1995", :casablanca)]))
    == "no question"
}

// Writes the true answer into the account, which mustn't have it already.
fn answer(edit account: Account, asked: Question, truth: Reading) {
  match asked {
    :languages => panic("these criteria name no language")
    :birth => {
      expect not account.born.is_exact()
      account.born = Range.exactly(truth.homes[0].0)
    }
    :date_of_move(move) => {
      when = dates.When.dated(Range.exactly(truth.homes[move].0))
      expect account.moves[move - 1].when != when
      account.moves[move - 1].when = when
    }
    :place_of_home(home) => {
      expect account.home(home).name is "taounate" | "unknown"
      place = (if truth.homes[home].1 { Spot.galaz } else { Spot.ourtzagh }).place()
      if home == 0 { account.first_home = place } else { account.moves[home - 1].to = place }
    }
  }
}

test "true answers lead to the true verdict, and nothing is asked twice" (
  sketch: Sketch,
  sketch_rules: SketchRules,
  pick: u16,
) {
  rules = sketch_rules.rules()
  var account = sketch.account()
  readings = model.readings(account, :galaz)
  if readings.is_empty() { return }

  truth = readings[Int(pick) % readings.size]
  loop {
    timeline = Timeline.of(account) else panic("true answers don't contradict each other")
    volunteer = Volunteer { id: "v", timeline, languages: [] }
    verdict = screening.judge(rules, volunteer, Spot.galaz.place())
    :follow_up(_, asked) = verdict else {
      expect "{verdict}".replace("_", " ") == truth.class(rules)
      return
    }

    answer(edit account, asked, truth)
  }
}
