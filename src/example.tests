// The example study, and a short way to fill in a form for it, for the tests of several modules.
import json
import ./volunteers { Form, FormMove }

pub const example_study: Str = embed "../examples/study.json"
pub const example_volunteers: Str = embed "../examples/volunteers.json"

// The example study with more fields, which are written as JSON.
pub fn study_with(fields: Str) -> Text { example_study.replace(`"core"`, "{fields}, \"core\"") }

pub fn study_with_localities(localities: [Text]) -> Text {
  example_study.replace(`["Galaz", "Taounate", "Fès"]`, json.encode(copy localities))
}

// The field of a study that lists two languages.
pub const two_languages =
  `"languages": [{"name": "Darija"}, {"name": "Tamazight", "also": ["Berber"]}]`

// Unless a test says otherwise, this is Nadia, who has always lived in Fès.
pub fn form_of(
  id: Str = "nadia",
  first_home: Str = "Fès",
  moves: [FormMove] = [],
  born: Str = "1961-03",
  interviewed: Str = "2026-05",
  languages: [Text] = [],
) -> Form {
  Form { id, born, interviewed, first_home, moves, languages }
}

pub fn stay(to: Str, when: Str, stayed: Str = "unknown") -> FormMove {
  FormMove { to, when, stayed }
}

// A stay away from Fès, and a return whose date isn't known.
pub fn trip(to: Str, when: Str, stayed: Str) -> List<FormMove> {
  [stay(to, when, stayed), stay("Fès", "unknown")]
}
