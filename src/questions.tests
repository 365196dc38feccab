import random
import ./accounts { Account, Move }
import ./dates { Range }
import ./model { Reading, Sketch, SketchRules }
import ./samples { Spot, glossary_of, move_to, sample_rules, timeline_of }
import ./screening
import ./study { Rules }

fn question_under(rules: Rules, timeline: Timeline) -> Text {
  volunteer = Volunteer { id: "v", timeline, languages: [] }
  :follow_up(_, question) =
    screening.judge(rules, volunteer, Spot.galaz.place()) else return "no question"

  question.wording(timeline)
}

fn question(born: Str, first_home: Spot, moves: [Move]) -> Text {
  question_under(sample_rules, timeline_of(born, first_home, moves))
}

test "the roughest date that matters is asked for" {
  expect question("1980", :galaz, [move_to(:casablanca, "1991"), move_to(:galaz, "about 1995")])
    == "In which month between 1993-01 and 1997-12 did you move from casablanca to galaz? (move 2)"
}

test "a stay after childhood is asked about by its length, even if the account gives none" {
  expect question("1980", :galaz, [move_to(:casablanca, "2000"), move_to(:galaz, "about 2003")])
    == "How many months, between 1 and 71, did you stay in casablanca? (move 1)"
}

test "a rougher date is passed over if it can't change the verdict" {
  // The second move doesn't cross the border, and the third is too late to matter.
  moves = [
    move_to(:casablanca, "1984..1985"),
    move_to(:ourtzagh, "1990s"),
    move_to(:galaz, "2000s"),
  ]
  expect question("1980-01", :galaz, moves)
    == "In which month between 1984-01 and 1985-12 did you move from galaz to casablanca? (move 1)"
}

test "the birth is asked for only if it matters" {
  expect question("1970s", :galaz, [move_to(:casablanca, "1980")])
    == "In which month between 1970-01 and 1979-12 were you born?"
  expect question("1970s", :galaz, [move_to(:casablanca, "age 4..5")]).ends_with("(move 1)")
}

test "the birth comes before a move only if more than half of its answers settle the matter" {
  // Five years in Galaz are in doubt for the 11 births from 1975-02 to 1975-12.
  expect question("1975..1976-10", :galaz, [move_to(:casablanca, "1980")]).ends_with("(move 1)")
  expect question("1975..1976-11", :galaz, [move_to(:casablanca, "1980")])
    .ends_with("were you born?")
}

test "doubt in a childhood that's long enough anyway isn't asked about" {
  moves = [
    move_to(:casablanca, "1990..1991"),
    move_to(:galaz, "1992-01"),
    move_to(:casablanca, "2000"),
    move_to(:galaz, "2003-06"),
  ]
  expect question("1980-01", :galaz, moves).ends_with("(move 3)")
}

test "a stay that may cross the start of childhood is dated" {
  moves = [move_to(:casablanca, "1981..1982"), move_to(:galaz, "1984-06")]
  timeline = timeline_of("1980-01", :galaz, moves)
  expect question_under(sample_rules, timeline).starts_with("How many months, between 18 and 41,")

  rules = Rules { ..sample_rules, childhood: Childhood { from_age: 2, until_age: 14 } }
  expect question_under(rules, timeline)
    == "In which month between 1981-01 and 1982-12 did you move from galaz to casablanca? (move 1)"
}

test "the end of a first home outside the locality is dated" {
  expect question("1980-01", :casablanca, [move_to(:galaz, "1981..1982")])
    == "In which month between 1981-01 and 1982-12 did you move from casablanca to galaz? (move 1)"
}

test "a length isn't asked for if it only shares a known absence among its homes" {
  expect question("1980-01", :galaz, [
    move_to(:casablanca, "2000-01"),
    move_to(:ourtzagh, "unknown"),
    move_to(:casablanca, "2002-01"),
    move_to(:galaz, "2002-12..2003-02"),
  ]) == "How many months, between 11 and 13, did you stay in casablanca? (move 3)"
}

test "a stay that follows one across the end of childhood is measured, and then that one is dated" {
  expect question("1980-01", :galaz, [
    move_to(:casablanca, "1991-01"),
    move_to(:ourtzagh, "1993..1994", "1 year"),
    move_to(:galaz, "unknown"),
  ]) == "How many months, between 6 and 18, did you stay in ourtzagh? (move 2)"
  expect question("1980-01", :galaz, [
    move_to(:casablanca, "1991-01"),
    move_to(:ourtzagh, "1993..1994", "12 months"),
    move_to(:galaz, "unknown"),
  ]).ends_with("did you move from casablanca to ourtzagh? (move 2)")
}

test "a stay of no months isn't asked about" {
  expect question("1980-01", :galaz, [
    move_to(each(Spot.unknown, Spot.casablanca), "unknown", "0 months"),
    move_to(:galaz, "unknown"),
    move_to(:casablanca, "2000s", "36..37 months"),
    move_to(:galaz, "unknown"),
  ]) == "How many months, between 36 and 37, did you stay in casablanca? (move 3)"
}

// A home or a length that leaves this many months in doubt, from the start of a year.
fn vague_stay(year: Int, doubt: Int, is_vague_home: Bool) -> List<Move> {
  if is_vague_home {
    return [move_to(:taounate, "{year}-01", "{doubt} months"), move_to(:galaz, "unknown")]
  }

  [move_to(:casablanca, "{year}-01", "1..{1 + doubt} months"), move_to(:galaz, "unknown")]
}

// From 1985 to 2000 they lived in one place, but for some undated stays in a row in another.
fn with_detour(base: Spot, detour: Spot, lengths: [Range]) -> List<Move> {
  var moves: List<Move> = [move_to(base, "1985-01")]
  for length in lengths {
    moves.push(move_to(detour, "unknown", "{length.low}..{length.high} months"))
  }

  moves + [move_to(base, "unknown"), move_to(:galaz, "2000-01")]
}

test "a trip or a visit home is dated exactly when nothing is in more doubt than it can have lasted" (
  seed: Int,
) {
  var rng = random.new(seed)
  lengths = List.filled_by(1 + rng.below(3), _ => {
    low = 1 + rng.below(4)
    Range { low, high: low + rng.below(3) }
  })

  longest = lengths.sum(length => length.high)
  (base, elsewhere) = each((Spot.galaz, Spot.casablanca), (Spot.casablanca, Spot.galaz))
  detour = with_detour(base, elsewhere, lengths)
  (doubt, is_vague_home) = (1 + rng.below(2 * longest), rng.below(2) == 0)
  (moves, rival) = if rng.below(2) == 0 {
    (vague_stay(1981, doubt, is_vague_home) + detour, 1)
  } else {
    (detour + vague_stay(2005, doubt, is_vague_home), detour.size + 1)
  }

  // The worst life misses each limit by a month, so doubt matters in childhood and after it.
  timeline = timeline_of("1980-01", :galaz, moves)
  (galaz, childhood) = (Spot.galaz.place(), sample_rules.childhood)
  core = Criteria {
    min_childhood_months: timeline.split(galaz, childhood.stage()).there.low + 1,
    max_months_away: timeline.split(galaz, childhood.afterward()).away.high - 1,
  }

  asked = question_under(Rules { ..sample_rules, core }, timeline)
  expect if doubt > longest {
    asked.ends_with("(move {rival})")
  } else {
    asked.starts_with("In which")
  }
}

test "a short stay is still dated if a long absence begins or ends with it" {
  vague = move_to(:taounate, "2019-01")
  expect question("1980-01", :galaz, [
    move_to(:ourtzagh, "unknown", "3 months"),
    move_to(:casablanca, "unknown"),
    move_to(:galaz, "1997-01"),
    vague,
  ]).ends_with("did you move from galaz to ourtzagh? (move 1)")
  expect question("1980-01", :galaz, [
    move_to(:casablanca, "1991-01"),
    move_to(:galaz, "unknown", "3 months"),
    move_to(:ourtzagh, "unknown", "2 months"),
    move_to(:galaz, "unknown"),
    vague,
  ]).ends_with("did you move from casablanca to galaz? (move 2)")
}

test "a short stay isn't dated for the sake of a vague home that follows it" {
  (base, detour) = each((Spot.galaz, Spot.casablanca), (Spot.casablanca, Spot.galaz))
  expect question("1980-01", :galaz, [
    move_to(base, "1990-01"),
    move_to(detour, "unknown", "3 months"),
    move_to(:taounate, "unknown"),
    move_to(:galaz, "1999-01"),
  ]).starts_with("Where in taounate")
}

test "a question about core comes before one about supplementary" {
  supplementary = Criteria { ..sample_rules.supplementary, required_languages: ["Darija"] }
  timeline = timeline_of("1980-01", :galaz, [move_to(:casablanca, "unknown")])
  rules = Rules { ..sample_rules, supplementary, glossary: glossary_of(["Darija"]) }
  expect question_under(rules, timeline).ends_with("(move 1)")
}

test "a home that may have been in the locality is asked about" {
  expect question("1980", :taounate, []) == "Where in taounate was your first home?"
  expect question("1980", :unknown, []) == "Where was your first home?"
  expect question("1980", :galaz, [move_to(:taounate, "1995-06")])
    == "Where in taounate did you move to in 1995-06? (move 1)"
}

test "languages are asked for only if the criteria name some, and the homes don't rule them out" {
  core = Criteria { ..sample_rules.core, required_languages: ["Darija"] }
  rules = Rules { ..sample_rules, core, glossary: glossary_of(["Darija"]) }
  expect question_under(rules, timeline_of("1980", :galaz, []))
    == "Which languages are spoken in your household?"
  expect question_under(rules, timeline_of("1980", :galaz, [move_to(:casablanca, "1995")]))
    == "no question"
}

// Writes the true answer into the account, which mustn't have it already.
fn answer(edit account: Account, asked: Question, truth: Reading) {
  match asked {
    :languages => panic("these criteria name no language")
    :birth => {
      expect not account.born.is_exact()
      account.born = Range.exactly(truth.homes[0].0)
    }
    :date_of_move(move) => {
      when = dates.When.dated(Range.exactly(truth.homes[move].0))
      expect account.moves[move - 1].when != when
      account.moves[move - 1].when = when
    }
    :length_of_stay(move) => {
      stayed = Range.exactly(truth.date(move + 1) - truth.date(move))
      expect account.moves[move - 1].stayed != stayed
      account.moves[move - 1].stayed = stayed
    }
    :place_of_home(home) => {
      expect account.home(home).name is "taounate" | "unknown"
      place = (if truth.homes[home].1 { Spot.galaz } else { Spot.ourtzagh }).place()
      if home == 0 { account.first_home = place } else { account.moves[home - 1].to = place }
    }
  }
}

// Whether a stay is surely outside Galaz, and surely within childhood or surely after it.
fn only_length_matters(home: Int, all: [Reading], childhood: Childhood) -> Bool {
  (from, until) = (12 * Int(childhood.from_age), 12 * Int(childhood.until_age))
  home > 0
    and all.all(reading => not reading.homes[home].1)
    and (all.all(reading => reading.is_between_ages(home, from, until))
      or all.all(reading => reading.is_between_ages(home, until, 999)))
}

fn lengths_of(home: Int, all: [Reading]) -> Range {
  model.range_of(all.map(reading => reading.date(home + 1) - reading.date(home)))
}

// A length is asked for where only that matters, and a month only for the sake of some other stay.
fn expect_right_kind(asked: Question, timeline: Timeline, childhood: Childhood) {
  all = model.readings(timeline.account, :galaz)
  if asked is :length_of_stay(move) {
    Range { low, high } = lengths_of(move, all)
    expect only_length_matters(move, all, childhood) and low < high
    expect asked.wording(timeline).starts_with("How many months, between {low} and {high}, ")
  } else if asked is :date_of_move(move) {
    expect [move - 1, move].any(home => {
      all.all(reading => not reading.homes[home].1)
        and not only_length_matters(home, all, childhood)
    })

    expect [move - 1, move].all(home => {
      not only_length_matters(home, all, childhood) or lengths_of(home, all).is_exact()
    })
  }
}

fn expect_true_verdict(take account: Account, rules: Rules, truth: Reading) {
  loop {
    timeline = Timeline.of(account) else panic("true answers don't contradict each other")
    volunteer = Volunteer { id: "v", timeline, languages: [] }
    verdict = screening.judge(rules, volunteer, Spot.galaz.place())
    :follow_up(_, asked) = verdict else {
      expect "{verdict}".replace("_", " ") == truth.class(rules)
      return
    }

    expect_right_kind(asked, timeline, rules.childhood)
    answer(edit account, asked, truth)
  }
}

test "true answers lead to the true verdict, and nothing is asked twice" (
  sketch: Sketch,
  sketch_rules: SketchRules,
  pick: u16,
) {
  readings = model.readings(sketch.account(), :galaz)
  if readings.is_empty() { return }

  expect_true_verdict(sketch.account(), sketch_rules.rules(), readings[Int(pick) % readings.size])
}

test "true answers lead to the true verdict from an account that has lengths" (seed: Int) {
  var rng = random.new(seed)
  account = model.draw_account(edit rng)
  readings = model.readings(account, :galaz)
  truth = rng.choice(readings) else return
  expect_true_verdict(account, model.draw_rules(readings, edit rng), truth)
}
