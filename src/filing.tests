import ./example { example_study, form_of, stay, study_with_localities }
import ./volunteers { FormMove }

fn place(name: Str) -> Place { Study.from_json(example_study).gazetteer.find(name) }

fn filed(first_home: Str, moves: [FormMove], study_json: Str = example_study) -> Filing {
  study = Study.from_json(study_json)
  file(study, Volunteer.from_form(study, form_of(first_home: first_home, moves: moves)))
}

test "a village comes before the places around it, in whatever order they're listed" {
  (first, second) = each(("Galaz", "Taounate"), ("Taounate", "Galaz"), ("Morocco", "Galaz"))
  study = study_with_localities([first, second])
  expect filed("Galaz", [], study) == :core(place("Galaz"))
  expect filed("Galaz", [stay("France", "1969-03")], study) == :supplementary(place("Galaz"), [])
}

test "core in a province comes before supplementary in its village" {
  expect filed("Galaz", [stay("Ourtzagh", "1969-03")]) == :core(place("Taounate"))
}

test "the most childhood wins, and a tie goes to the first locality" {
  expect filed("Galaz", [stay("Fès", "1966-03")]) == :supplementary(place("Fès"), [])
  expect filed("Galaz", [stay("Fès", "1967-03")]) == :supplementary(place("Galaz"), [])

  reversed = study_with_localities(["Fès", "Taounate", "Galaz"])
  expect filed("Galaz", [stay("Fès", "1967-03")], reversed) == :supplementary(place("Fès"), [])
}

test "it's the least childhood that counts, and not the most" {
  // Galaz has 62 to 78 months, and Fès has 66.
  moves = [stay("Casablanca", "1966-05..1967-09"), stay("Fès", "1967-09")]
  expect filed("Galaz", moves) == :supplementary(place("Fès"), [])
}

test "a province is dropped for its village, even if that village then loses" {
  expect filed("Galaz", [stay("Ourtzagh", "1966-03"), stay("Fès", "1967-09")])
    == :supplementary(place("Fès"), [])
}

test "a speaker isn't asked what could only give them the same class elsewhere" {
  expect filed("Galaz", [stay("Fès", "1968")]) == :supplementary(place("Galaz"), [])
  expect filed("Taounate", []) == :core(place("Taounate"))
}

test "a supplementary speaker who might be core elsewhere keeps that question" {
  expect filed("Galaz", [stay("Ourtzagh", "1967-03"), stay("France", "2023")])
    == :supplementary(place("Galaz"), [:length_of_stay(2)])
}

test "anyone else is followed up, with each question once, or isn't eligible" {
  expect filed("unknown", []) == :follow_up([:place_of_home(0)])
  expect filed("France", []) == :not_eligible
  expect filed("France", [stay("Fès", "age 10")]) == :not_eligible
}
