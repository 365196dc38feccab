// A name means the same however it was typed or pasted, wherever it's written.
import json
import random
import ./example { form_of, stay }
import ./report
import ./roster { Roster }
import ./screening
import ./study { Study }
import ./volunteers { Form, Refusal, Volunteer }

const names: List<Text> = ["Ouled Ali", "Fès", "الدارجة المغربية", "M'diq-Fnideq"]

const invisibles: List<Text> = ["\u{200e}", "\u{200f}", "\u{61c}", "\u{ad}", "\u{200b}", "\u{feff}"]
const spaces: List<Text> = [" ", "  ", "\u{a0}", "\u{202f}", " \u{2009}"]

// Other ways to write a character. The Arabic ones are the shapes that come out of a PDF, and a
// letter that's been stretched.
table other_forms(letter: Char) -> List<Text> {
  'è'  => ["e\u{300}"]
  'A'  => ["\u{ff21}"]
  '\'' => ["’", "\u{2bc}"]
  '-'  => ["\u{2010}", "\u{2011}"]
  'ل'  => ["\u{fedf}", "ل\u{640}"]
  'ج'  => ["\u{fe9f}", "ج\u{640}\u{640}"]
  else => []
}

fn sometimes(choices: [Text], edit rng: random.Rng) -> Text? {
  if rng.below(4) == 0 { rng.choice(choices) } else { none }
}

fn retyped(name: Str, edit rng: random.Rng) -> Text {
  var typed = sometimes(spaces + invisibles, edit rng) else ""
  for char in name.chars {
    typed += sometimes(if char == ' ' { spaces } else { other_forms(char) }, edit rng) else "{char}"
    typed += sometimes(invisibles, edit rng) else ""
  }

  typed + (sometimes(spaces, edit rng) else "")
}

// There's one village in each of two provinces, and the first village needs speakers.
fn two_village_study(
  villages: [Text],
  locality: Str,
  languages: [Text] = [],
  required: [Text] = [],
  excluded: [Text] = [],
) -> Study {
  listings = languages.map(name => "\{\"name\": {json.quote(name)}}")
  Study.from_json("""
    \{"places": [
      \{"name": "Taounate", "contains": [\{"name": {json.quote(villages[0])}}]},
      \{"name": "Settat", "contains": [\{"name": {json.quote(villages[1])}}]}],
     "localities": [{json.quote(locality)}],
     "languages": [{listings.join(", ")}],
     "childhood": \{"until_age": 12},
     "core": \{"min_childhood_months": 1, "excluded_languages": {json.encode(copy excluded)}},
     "supplementary": \{"min_childhood_months": 1, "required_languages": {json.encode(copy required)}}}
    """)
}

fn verdicts(study: Study, form: Form) -> List<screening.Verdict> {
  screening.screen(study, Volunteer.from_form(study, form)).map(found => found.verdict)
}

test "a place is found, or is seen to share its name, however each file types it" (seed: Int) {
  var rng = random.new(seed)
  for name in names {
    typed = List.filled_by(4, _ => retyped(name, edit rng))
    alone = two_village_study([typed[0], "Galaz"], typed[2])
    expect verdicts(alone, form_of("v", typed[3])) == [:core]

    twins = two_village_study(typed[..2], "Taounate/{typed[2]}")
    expect verdicts(twins, form_of("v", typed[3])) fails :bad_place(:ambiguous(_, _))
    expect verdicts(twins, form_of("v", "Taounate/{typed[3]}")) == [:core]
    expect verdicts(twins, form_of("v", "Settat/{typed[3]}")) == []
  }
}

test "a language is required or excluded however each file types it" (seed: Int) {
  var rng = random.new(seed)
  for name in names {
    typed = List.filled_by(4, _ => retyped(name, edit rng))
    study = two_village_study(["Galaz", "Ourtzagh"], "Galaz", [typed[3]], [typed[0]], [typed[1]])
    household = form_of("v", "Galaz", languages: [typed[2]])
    expect verdicts(study, household) == [:supplementary]
  }
}

// Says for each of these ids whether it's refused for being shared.
fn shared(ids: [Text]) -> List<Bool> {
  study = two_village_study(["Galaz", "Ourtzagh"], "Galaz")
  var answers = List<Bool>()
  volunteers.read_each(study, json.encode(ids.map(id => form_of(id, "Galaz"))), entry => {
    answers.push(entry is :refused(Refusal { problem: :shared_id, .. }))
  })

  answers
}

test "an id is seen to be shared however each account types it" (seed: Int) {
  var rng = random.new(seed)
  for name in names {
    expect shared([retyped(name, edit rng), "another", retyped(name, edit rng)])
      == [true, false, true]
  }
}

const direction_marks = "\u{200e}\u{200f}\u{61c}\u{202a}\u{202b}\u{202c}\u{202d}\u{202e}"
  + "\u{2066}\u{2067}\u{2068}\u{2069}"

fn with_marks(name: Str, edit rng: random.Rng) -> Text {
  marks = direction_marks.char_list().map(mark => "{mark}")
  var typed = sometimes(marks, edit rng) else ""
  for char in name.chars { typed += "{char}{sometimes(marks, edit rng) else ""}" }
  typed
}

// All that's written for people about a volunteer who moved from one place to another.
fn all_printed(id: Str, language: Str, from: Str, to: Str) -> List<Text> {
  study = two_village_study([from, to], from)
  form = form_of(id, from, [stay(to, "unknown")], languages: [language])
  volunteer = Volunteer.from_form(study, form)
  findings = screening.screen(study, volunteer)
  :follow_up(_, question) = findings[0].verdict else panic("they may have left at birth")
  var listed = Roster.new(study)
  listed.add(volunteer)
  [
    report.findings_text(volunteer, findings),
    report.times_text(volunteer, screening.time_by_place(study, volunteer)),
    report.roster_text(listed),
    question.wording(volunteer.timeline),
    listed.to_follow_up[0].questions[0],
  ]
}

test "reports and questions are the same with direction marks in the names as without" (seed: Int) {
  var rng = random.new(seed)
  around = each("", "  ", "\n")
  plain = names.map(name => "{around}{name}{around}")
  marked = plain.map(name => with_marks(name, edit rng))
  expect all_printed(marked[0], marked[1], marked[2], marked[3])
    == all_printed(plain[0], plain[1], plain[2], plain[3])
}

test "names that look different stay apart" {
  (one, other) = each(("Fès", "Fes"), ("Ouled Ali", "OuledAli"), ("Ouled Ali", "Ali Ouled"))
  study = two_village_study([one, other], one, [one, other], [], [one])
  expect verdicts(study, form_of("v", one, languages: [other])) == [:core]
  expect verdicts(study, form_of("v", other)) == []

  // An id may be a code in which case counts.
  expect shared([one, other, "aB3", "Ab3"]) == [false, false, false, false]
}
