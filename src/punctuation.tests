// A language's name may have any punctuation, and none of it hides a language from the criteria.
import json
import unicode
import ./example { example_study, form_of }
import ./names
import ./screening { Verdict }
import ./study { Study }
import ./volunteers { Volunteer }

// Core requires one language and supplementary excludes it, so a verdict says if it was found.
fn study_about(language: Str) -> Study {
  name = json.quote(language)
  Study.from_json("""
    \{"places": [\{"name": "Fès"}], "localities": ["Fès"], "childhood": \{"until_age": 12},
     "languages": [\{"name": {name}}],
     "core": \{"min_childhood_months": 1, "required_languages": [{name}]},
     "supplementary": \{"min_childhood_months": 1, "excluded_languages": [{name}]}}
    """)
}

// The verdict for a household that wrote this item. It's none if the account is refused.
fn verdict_for(item: Str, study: Study) -> Verdict? {
  form = form_of(born: "2020-01", languages: [item])
  volunteer = Volunteer.from_form(study, form) catch _ { return none }
  screening.judge(study.rules, volunteer, study.localities[0])
}

fn expect_usable(name: Str) {
  expect verdict_for(name, Study.from_json(example_study)) is not none
  expect verdict_for(name, study_about(name)) == :core
}

// Commas, slashes, brackets, line breaks and the like, in Latin and Arabic text and at full width.
fn marks() -> List<Char> {
  ranges = [(0, 0x100), (0x600, 0x700), (0x2000, 0x2070), (0x3000, 0x3010), (0xff00, 0xff66)]
  var all = List<Char>()
  for (from, until) in ranges {
    for code in from..until {
      all.push(Char.of(u32(code)) else panic("that's a character"))
    }
  }

  all.filter(char => {
    unicode.is_punctuation_or_symbol(char)
      or unicode.category(char) is :control | :line_separator | :paragraph_separator
  })
}

test "no punctuation hides a language from the criteria" {
  study = study_about("French")
  for mark in marks() {
    items: List<Text> = [
      "Darija {mark} French",
      "Darija{mark} French",
      "Darija{mark}French",
      "French{mark}",
    ]
    for item in items { expect verdict_for(item, study) is none | some(:core) }
  }
}

test "a mark in place of an answer doesn't pass an exclusion" {
  study = study_about("French")
  for mark in marks() { expect verdict_for("{mark}", study) is none }
}

test "the real names of languages are accepted" {
  name = each(
    "Moroccan Arabic",
    "Judeo-Arabic",
    "Judéo‑arabe",
    "N'Ko",
    "langue d’oc",
    "Tacelḥit",
    "الدَّارِجة",
    "ⵜⴰⵎⴰⵣⵉⵖⵜ",
    "French\n",
  )
  expect_usable(name)
}

test "a name can have any mark, in an account, a list or a criterion" {
  for mark in marks() { expect_usable("Arabic {mark}Moroccan{mark}") }
}

test "any text can name a language, unless it's blank or 'unknown'" (name: Text) {
  if names.key(name) is not "" | "unknown" { expect_usable(name) }
}
