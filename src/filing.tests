import ./volunteers { Form, FormMove }

const example: Str = embed "../examples/study.json"

// The example study, with these localities.
fn study_of(localities: Str = `"Galaz", "Taounate", "Fès"`) -> Study {
  Study.from_json(example.replace(`"Galaz", "Taounate", "Fès"`, localities))
}

fn place(name: Str) -> Place { study_of().gazetteer.find(name) }

// Files someone who was born in 1961-03 and interviewed in 2026-05.
fn filed(first_home: Str, moves: [(Str, Str)], study: Study = study_of()) -> Filing {
  form = Form {
    id: "a",
    born: "1961-03",
    interviewed: "2026-05",
    first_home,
    moves: moves.map(((to, when)) => FormMove { to, when }),
  }

  file(study, Volunteer.from_form(study, form))
}

test "a village comes before the places around it, in whatever order they're listed" {
  study = study_of(each(`"Galaz", "Taounate"`, `"Taounate", "Galaz"`, `"Morocco", "Galaz"`))
  expect filed("Galaz", [], study) == :core(place("Galaz"))
  expect filed("Galaz", [("France", "1969-03")], study) == :supplementary(place("Galaz"), [])
}

test "core in a province comes before supplementary in its village" {
  expect filed("Galaz", [("Ourtzagh", "1969-03")]) == :core(place("Taounate"))
}

test "the most childhood wins, and a tie goes to the first locality" {
  expect filed("Galaz", [("Fès", "1966-03")]) == :supplementary(place("Fès"), [])
  expect filed("Galaz", [("Fès", "1967-03")]) == :supplementary(place("Galaz"), [])
  expect filed("Galaz", [("Fès", "1967-03")], study_of(`"Fès", "Taounate", "Galaz"`))
    == :supplementary(place("Fès"), [])
}

test "it's the least childhood that counts, and not the most" {
  // Galaz has 62 to 78 months, and Fès has 66.
  moves = [("Casablanca", "1966-05..1967-09"), ("Fès", "1967-09")]
  expect filed("Galaz", moves) == :supplementary(place("Fès"), [])
}

test "a province is dropped for its village, even if that village then loses" {
  expect filed("Galaz", [("Ourtzagh", "1966-03"), ("Fès", "1967-09")])
    == :supplementary(place("Fès"), [])
}

test "a speaker isn't asked what could only give them the same class elsewhere" {
  expect filed("Galaz", [("Fès", "1968")]) == :supplementary(place("Galaz"), [])
  expect filed("Taounate", []) == :core(place("Taounate"))
}

test "a supplementary speaker who might be core elsewhere keeps that question" {
  expect filed("Galaz", [("Ourtzagh", "1967-03"), ("France", "2023")])
    == :supplementary(place("Galaz"), [:length_of_stay(2)])
}

test "anyone else is followed up, with each question once, or isn't eligible" {
  expect filed("unknown", []) == :follow_up([:place_of_home(0)])
  expect filed("France", []) == :not_eligible
  expect filed("France", [("Fès", "age 10")]) == :not_eligible
}
