// The refusals as a caller meets them, even one who changes what was read.
import sim
import tasks { StopReport }
import ./src/example {
  example_study, example_volunteers, form_of, study_with, study_with_localities, trip,
  two_languages,
}

fn listing_study() -> Study { Study.from_json(study_with(two_languages)) }

fn excluding(rules: Rules, language: Language) -> Rules {
  Rules { ..rules, core: Criteria { ..rules.core, excluded_languages: [language] } }
}

fn roster_of(study: Study, volunteer: Volunteer) -> Roster {
  var roster = Roster.new(study)
  roster.add(volunteer)
  roster
}

test "a form is refused for an unlisted language, or for too early a birth" {
  misspelled = form_of(languages: ["Tamazigt"])
  expect Volunteer.from_form(listing_study(), misspelled) fails :unlisted_language("Tamazigt")
  mistyped = form_of(born: "1061")
  expect Volunteer.from_form(listing_study(), mistyped) fails :born_too_early("1061")
}

test "a form's names are looked at before its dates" {
  form = form_of("a", born: "61", languages: ["unknown"])
  expect Volunteer.from_form(Study.from_json(example_study), form) fails :malformed(
    `"languages[0]": must name a language`
  )
}

test "a caller's own criteria are held to a study's rules" {
  study = listing_study()
  volunteer = Volunteer.from_form(study, form_of(languages: ["Tamazight"]))
  expect judge(excluding(study.rules, "Berber"), volunteer, study.localities[2]) == :supplementary

  sim.allow_panics(2)
  expect tasks.isolated(() => excluding(study.rules, "Tamazigt")) fails StopReport { .. }
  childhood = Childhood { from_age: 6, until_age: 12 }
  expect tasks.isolated(() => Rules { ..study.rules, childhood }) fails StopReport { .. }
}

test "a volunteer who is given an unlisted language afterward gets no verdict" {
  study = listing_study()
  volunteer = Volunteer { ..Volunteer.from_form(study, form_of()), languages: ["Tamazigt"] }
  sim.allow_panics(4)
  expect tasks.isolated(
    () => judge(excluding(study.rules, "Berber"), volunteer, study.localities[2])
  ) fails StopReport { .. }
  expect tasks.isolated(() => screen(study, volunteer)) fails StopReport { .. }
  expect tasks.isolated(() => file(study, volunteer)) fails StopReport { .. }
  expect tasks.isolated(() => roster_of(study, volunteer)) fails StopReport { .. }
}

test "a study's rules can be printed, with their languages" {
  expect "{listing_study().rules}".contains("Berber")
}

test "a form takes a length, and an answer in months settles the question about it" {
  study = listing_study()
  var form = form_of(moves: trip("France", "1990s", "3 years"))
  expect judge(study.rules, Volunteer.from_form(study, form), study.localities[2])
    == :follow_up(:core_or_supplementary, :length_of_stay(1))

  form.moves[0].stayed = "36 months"
  expect judge(study.rules, Volunteer.from_form(study, form), study.localities[2]) == :core
  form.moves[0].stayed = "36"
  expect Volunteer.from_form(study, form) fails :bad_length("36")
}

test "the library says where one volunteer is filed" {
  study = listing_study()
  expect file(study, Volunteer.from_form(study, form_of())) == :core(study.localities[2])
}

test "a caller can read a roster, or have it written" {
  study = listing_study()
  roster = roster_of(study, Volunteer.from_form(study, form_of(languages: ["Darija"])))
  expect roster.sections[2]
    == Section { locality: study.localities[2], core: [Member { id: "nadia" }] }
  expect roster_text(roster).lines() == [
    "Galaz (0 core, 0 supplementary)",
    "Taounate (0 core, 0 supplementary)",
    "Fès (1 core, 0 supplementary)",
    "  nadia: core speaker",
    "To follow up (0)",
    "Not eligible (0)",
  ]
}

test "a caller who repeats a locality still has each speaker listed once" {
  var study = listing_study()
  study.localities.push(study.localities[2])
  roster = roster_of(study, Volunteer.from_form(study, form_of()))
  expect roster.sections.map(section => section.core.size) == [0, 0, 1, 0]
}

fn read_native(study: Study, id: Str, first_home: Str) -> Volunteer {
  Volunteer.from_form(study, form_of(id, first_home))
}

fn core_localities(study: Study, volunteer: Volunteer) -> List<Text> {
  screen(study, volunteer).filter(found => found.verdict == :core).map(found => found.locality.name)
}

fn with_villages(villages: [Str]) -> Study {
  listings = villages.map(name => "\{\"name\": \"{name}\"}").join(", ")
  Study.from_json(example_study.replace(`{"name": "Galaz"}, {"name": "Ourtzagh"}`, listings))
}

test "once a village is added or moved, volunteers are stopped until their forms are read again" {
  study = if each(true, false) {
    with_villages(["Bni Oulid", "Galaz", "Ourtzagh"])
  } else {
    with_villages(["Ourtzagh", "Galaz"])
  }

  galaz = study.gazetteer.find("Galaz")
  (id, home, localities): (Str, Str, List<Text>) =
    each(("omar", "Ourtzagh", ["Taounate"]), ("said", "Galaz", ["Galaz", "Taounate"]))
  earlier = read_native(Study.from_json(example_study), id, home)
  sim.allow_panics(6)
  expect tasks.isolated(() => core_localities(study, earlier)) fails StopReport { .. }
  expect tasks.isolated(() => judge(study.rules, earlier, galaz)) fails StopReport { .. }
  expect tasks.isolated(() => file(study, earlier)) fails StopReport { .. }
  expect tasks.isolated(() => roster_of(study, earlier)) fails StopReport { .. }
  expect tasks.isolated(() => time_by_place(study, earlier)) fails StopReport { .. }
  expect tasks.isolated(() => earlier.timeline.split(galaz, Stage {})) fails StopReport { .. }

  expect core_localities(study, read_native(study, id, home)) == localities
}

test "a study with the same places takes volunteers who were read earlier" {
  first = Study.from_json(example_study)
  study = Study.from_json(study_with_localities(["Ourtzagh", "Galaz"]))
  expect core_localities(study, read_native(first, "omar", "Ourtzagh")) == ["Ourtzagh"]
  expect core_localities(study, read_native(first, "said", "Galaz")) == ["Galaz"]
}

test "a study can't take its localities from one with other places" {
  (first, second) = (Study.from_json(example_study), with_villages(["Ourtzagh", "Galaz"]))
  sim.allow_panics(1)
  expect tasks.isolated(() => Study { ..second, localities: first.localities }) fails StopReport {
    ..,
  }
}

test "retyping a place's name doesn't stop those who were read earlier" {
  study = with_villages([" GALAZ", "Ourtzagh\u{200f}"])
  expect core_localities(study, read_native(Study.from_json(example_study), "said", "Galaz"))
    == ["GALAZ", "Taounate"]
}

test "a change of places doesn't stop a volunteer whose homes are all unknown" {
  hind = read_native(Study.from_json(example_study), "hind", "unknown")
  study = with_villages(["Bni Oulid", "Galaz", "Ourtzagh"])
  expect hind.has_homes_in(study) and hind.timeline.is_comparable_to(study.localities[0])

  finding = "follow up, may be core (childhood months: 0 to 144; months away since: 0 to 638)"
  expect findings_text(hind, screen(study, hind)).lines() == [
    "hind",
    "  Galaz: {finding}",
    "  Taounate: {finding}",
    "  Fès: {finding}",
    "  Ask: Where was your first home?",
  ]
}

test "a volunteer keeps the old margin for 'about' until their form is read again" {
  youssef = json.decode<List<Form>>(example_volunteers)[1]
  earlier = Volunteer.from_form(Study.from_json(example_study), youssef)
  study = Study.from_json(study_with(`"about_years": 0`))
  expect screen(study, earlier)[0].residence.away == Range { low: 9, high: 68 }
  expect screen(study, Volunteer.from_form(study, youssef))[0].residence.away
    == Range { low: 33, high: 44 }
}
