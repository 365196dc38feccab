import random
import ./accounts { Move }
import ./languages { Language }
import ./model { Sketch, SketchRules }
import ./samples { Spot, glossary_of, move_to, sample_gazetteer, sample_rules, timeline_of }
import ./timeline { Timeline }

fn born_in_galaz(born: Str, moves: [Move]) -> Volunteer {
  Volunteer { id: "v", timeline: timeline_of(born, :galaz, moves), languages: [] }
}

fn for_galaz(moves: [Move]) -> Verdict {
  judge(sample_rules, born_in_galaz("1980-01", moves), Spot.galaz.place())
}

test "a limit that's just reached is met, and a month more or less misses it" {
  expect for_galaz([move_to(:casablanca, "1990-01"), move_to(:galaz, "1992-01")]) == :core
  expect for_galaz([move_to(:casablanca, "1989-12"), move_to(:galaz, "1992-01")]) == :supplementary
  expect for_galaz([move_to(:casablanca, "2000-01"), move_to(:galaz, "2003-01")]) == :core
  expect for_galaz([move_to(:casablanca, "2000-01"), move_to(:galaz, "2003-02")]) == :supplementary
  expect for_galaz([move_to(:casablanca, "1985-01")]) == :supplementary
  expect for_galaz([move_to(:casablanca, "1984-12")]) == :not_eligible
}

test "rough dates only need a follow-up if their extremes disagree" {
  expect for_galaz([move_to(:casablanca, "2000"), move_to(:galaz, "2002")]) == :core
  expect for_galaz([move_to(:casablanca, "2000"), move_to(:galaz, "2003")])
    is :follow_up(:core_or_supplementary, _)
  expect for_galaz([move_to(:casablanca, "2000"), move_to(:galaz, "2004")]) == :supplementary
  expect for_galaz([move_to(:casablanca, "1980s")]) is :follow_up(:supplementary_or_not, _)
  expect for_galaz([move_to(:casablanca, "unknown")]) is :follow_up(:core_or_less, _)
}

test "criteria that need different years of birth aren't met together" {
  // Ten years of childhood needs a birth by 1972, and three years away needs one from 1975.
  volunteer = born_in_galaz("1970s", [move_to(:casablanca, "1982-01"), move_to(:galaz, "1990-01")])
  rules = Rules { ..sample_rules, supplementary: Criteria { min_childhood_months: 12 } }
  expect judge(rules, volunteer, Spot.galaz.place()) == :supplementary
}

fn for_household(core: Criteria, languages: List<Language>) -> Verdict {
  volunteer = Volunteer { ..born_in_galaz("1980", []), languages }
  glossary =
    glossary_of(["Darija", "Tamazight", "French", "Spanish", "English", "Hassaniya Arabic"])
  judge(Rules { ..sample_rules, core, glossary }, volunteer, Spot.galaz.place())
}

test "another language excludes nobody unless the criteria name it" {
  plain = sample_rules.core
  expect for_household(plain, []) == :core
  expect for_household(plain, ["Tamazight", "French"]) == :core

  needs_darija = Criteria { ..plain, required_languages: ["Darija"] }
  expect for_household(needs_darija, ["Tamazight", "darija"]) == :core
  expect for_household(needs_darija, ["Tamazight"]) == :supplementary
  expect for_household(needs_darija, []) is :follow_up(:core_or_supplementary, _)

  no_french = Criteria { ..plain, excluded_languages: ["French"] }
  expect for_household(no_french, ["Darija", "Tamazight"]) == :core
  expect for_household(no_french, ["Darija", "FRENCH"]) == :supplementary
  expect for_household(no_french, []) is :follow_up(:core_or_supplementary, _)
}

test "every language that the criteria name counts" {
  core = Criteria {
    ..sample_rules.core,
    required_languages: ["Darija", "Tamazight"],
    excluded_languages: ["French", "Spanish"],
  }

  expect for_household(core, ["English", "Tamazight", "Darija"]) == :core
  expect for_household(core, [each("Darija", "Tamazight")]) == :supplementary
  expect for_household(core, ["Darija", "Tamazight", each("French", "Spanish")]) == :supplementary
}

test "a character that can't be seen doesn't make another language" {
  plain = sample_rules.core
  written = each("French\u{200f}", "\u{200e} french", "Fre\u{ad}nch", "French\u{a0}")
  for (named, spoken) in [("French", written), (written, "French")] {
    expect for_household(Criteria { ..plain, excluded_languages: [named] }, [spoken])
      == :supplementary
    expect for_household(Criteria { ..plain, required_languages: [named] }, [spoken]) == :core
  }
}

test "a no-break space inside a name doesn't make another language" {
  core = Criteria { ..sample_rules.core, excluded_languages: ["Hassaniya Arabic"] }
  expect for_household(core, ["Hassaniya\u{a0}Arabic"]) == :supplementary
}

fn sample_study(rules: Rules, localities: [Spot]) -> Study {
  places = localities.map(spot => spot.place())
  Study { gazetteer: sample_gazetteer, localities: places, rules, about_years: 2 }
}

test "a child of two villages is a core speaker for their province alone" {
  study = sample_study(sample_rules, [:casablanca, :galaz, :ourtzagh, :taounate])
  findings = screen(study, born_in_galaz("1980", [move_to(:ourtzagh, "age 8")]))
  expect findings.map(found => (found.locality.name, found.verdict))
    == [("galaz", :supplementary), ("ourtzagh", :not_eligible), ("taounate", :core)]
}

fn expect_right_verdict(account: Account, rules: Rules, area: Spot) {
  timeline = Timeline.of(account) else return
  classes = Set.of(model.readings(account, area).map(reading => reading.class(rules)))

  findings = screen(sample_study(rules, [area]), Volunteer { id: "v", timeline, languages: [] })
  match findings.first()?.verdict else :not_eligible {
    :core => expect classes == Set.of(["core"])
    :supplementary => expect classes == Set.of(["supplementary"])
    :not_eligible => expect classes == Set.of(["not eligible"])
    :follow_up(:core_or_supplementary, _) => expect classes == Set.of(["core", "supplementary"])
    :follow_up(:core_or_less, _) => expect classes.has("core") and classes.size > 1
    :follow_up(:supplementary_or_not, _) =>
      expect classes == Set.of(["supplementary", "not eligible"])
  }
}

test "there's a decision exactly when all the lives that fit agree on it" (
  sketch: Sketch,
  sketch_rules: SketchRules,
) {
  expect_right_verdict(sketch.account(), sketch_rules.rules(), each(Spot.galaz, Spot.taounate))
}

test "with lengths, there's a decision exactly when all the lives that fit agree" (seed: Int) {
  var rng = random.new(seed)
  account = model.draw_account(edit rng)
  area = each(Spot.galaz, Spot.taounate)
  readings = model.readings(account, area)
  if readings.is_empty() { return }

  expect_right_verdict(account, model.draw_rules(readings, edit rng), area)
}

fn after_trip(when: Str, stayed: Str, rules: Rules = sample_rules) -> Verdict {
  trip = [move_to(:casablanca, when, stayed), move_to(:galaz, "unknown")]
  timeline = timeline_of("1961-03", :galaz, trip)
  judge(rules, Volunteer { id: "v", timeline, languages: [] }, Spot.galaz.place())
}

test "criteria that need a stay to fall at different times aren't met together" {
  // Core allows 24 months away as a child, and 36 since.
  from_age = each(0, 1)
  rules = Rules {
    ..sample_rules,
    childhood: Childhood { from_age: u8(from_age), until_age: 12 },
    core: Criteria { min_childhood_months: 120 - 12 * from_age, max_months_away: 36 },
  }

  expect after_trip("1969..1974", "60 months", rules) is :follow_up(:core_or_supplementary, _)
  expect after_trip("1969..1974", "61 months", rules) == :supplementary
}

test "the months before childhood begins aren't reported as childhood" {
  rules = Rules { ..sample_rules, childhood: Childhood { from_age: 3, until_age: 15 } }
  study = sample_study(rules, [:galaz, :ourtzagh, :casablanca])
  volunteer =
    born_in_galaz("1980-01", [move_to(:ourtzagh, "1982-01"), move_to(:casablanca, "1990")])

  // They left Galaz before their childhood began, so it has no finding.
  expect screen(study, volunteer).map(found => (found.locality.name, found.residence)) == [
    ("ourtzagh", Residence { childhood: Range { low: 84, high: 95 }, away: Range.exactly(300) }),
    ("casablanca", Residence { childhood: Range { low: 49, high: 60 }, away: Range.exactly(0) }),
  ]
  expect time_by_place(study, volunteer).map(time => (time.place.name, time.childhood)) == [
    ("taounate", Range { low: 84, high: 95 }),
    ("galaz", Range.exactly(0)),
    ("ourtzagh", Range { low: 84, high: 95 }),
    ("casablanca", Range { low: 49, high: 60 }),
  ]
}

test "a place that was left in the month of arrival has no time" {
  volunteer =
    born_in_galaz("1980-01", [move_to(:casablanca, "1985-01"), move_to(:galaz, "1985-01")])
  expect time_by_place(sample_study(sample_rules, []), volunteer).map(time => time.place.name)
    == ["taounate", "galaz"]
}

test "the months that are reported are the extremes of all the lives that fit" (
  sketch: Sketch,
  sketch_rules: SketchRules,
) {
  area = each(Spot.galaz, Spot.taounate)
  study = sample_study(sketch_rules.rules(), [area])
  timeline = Timeline.of(sketch.account()) else return
  volunteer = Volunteer { id: "v", timeline, languages: [] }

  readings = model.readings(sketch.account(), area)
  from_age = Int(sketch_rules.from_age)
  childhood = model.extremes(readings, true, from_age, from_age + 1)
  away = model.extremes(readings, false, from_age + 1, 99)
  lifetime = model.extremes(readings, true, 0, 99)
  expect screen(study, volunteer).map(found => found.residence)
    == if childhood.high == 0 { [] } else { [Residence { childhood, away }] }
  expect time_by_place(study, volunteer).filter(time => time.place.name == area.name)
    == if lifetime.high == 0 {
      []
    } else {
      [TimeSpent { place: area.place(), childhood, lifetime }]
    }
}
