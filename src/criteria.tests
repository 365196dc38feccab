import json
import unicode
import ./names
import ./samples { glossary_of }
import ./screening { Verdict }
import ./study { Study }
import ./volunteers { Form, Volunteer }

// Whether the criteria hold for a household that wrote this item. It's none if the item is refused.
fn outlook_for(item: Str, asked: Criteria) -> Outlook? {
  asked.language_outlook(glossary_of(asked.required_languages + asked.excluded_languages), [
    try Language.of(item),
  ])
}

// Commas, slashes, brackets, line breaks and the like, in Latin and Arabic text and at full width.
fn marks() -> List<Char> {
  ranges = [(0, 0x100), (0x600, 0x700), (0x2000, 0x2070), (0x3000, 0x3010), (0xff00, 0xff66)]
  var all = List<Char>()
  for (from, until) in ranges {
    for code in from..until {
      all.push(Char.of(u32(code)) else panic("that's a character"))
    }
  }

  all.filter(char => {
    unicode.is_punctuation_or_symbol(char)
      or unicode.category(char) is :control | :line_separator | :paragraph_separator
  })
}

test "no punctuation hides a language from the criteria" {
  needs_french = Criteria { min_childhood_months: 1, required_languages: ["French"] }
  no_french = Criteria { min_childhood_months: 1, excluded_languages: ["French"] }
  for mark in marks() {
    var items: List<Text> = ["Darija {mark} French", "Darija{mark} French", "French{mark}"]

    // A hyphen or an apostrophe can also join the parts of one name.
    if not "-‐‑－'’＇".contains("{mark}") { items.push("Darija{mark}French") }

    for item in items {
      expect outlook_for(item, needs_french) is none | some(:met)
      expect outlook_for(item, no_french) is none | some(:missed)
    }
  }
}

test "a mark in place of an answer doesn't pass an exclusion" {
  no_french = Criteria { min_childhood_months: 1, excluded_languages: ["French"] }
  for mark in marks() { expect outlook_for("{mark}", no_french) is none }
}

test "the real names of languages are accepted" {
  name = each(
    "Moroccan Arabic",
    "Judeo-Arabic",
    "Judéo‑arabe",
    "N'Ko",
    "langue d’oc",
    "Tacelḥit",
    "الدَّارِجة",
    "ⵜⴰⵎⴰⵣⵉⵖⵜ",
    "French\n",
  )
  needs_it = Criteria { min_childhood_months: 1, required_languages: [name] }
  expect outlook_for(name, needs_it) == :met
}

// Core requires one language and supplementary excludes it, so a verdict says if it was found.
fn study_about(language: Str) -> Study {
  name = json.quote(language)
  Study.from_json("""
    \{"places": [\{"name": "Fès"}], "localities": ["Fès"], "childhood": \{"until_age": 12},
     "languages": [\{"name": {name}}],
     "core": \{"min_childhood_months": 1, "required_languages": [{name}]},
     "supplementary": \{"min_childhood_months": 1, "excluded_languages": [{name}]}}
    """)
}

// The verdict for a household that wrote this item. It's none if the account is refused.
fn verdict_for(item: Str, study: Study) -> Verdict? {
  languages: List<Language> = [try Language.of(item)]
  form = Form {
    id: "v",
    born: "2020-01",
    interviewed: "2026-05",
    first_home: "Fès",
    moves: [],
    languages,
  }

  volunteer = Volunteer.from_form(study, form) catch _ { return none }
  screening.judge(study.rules, volunteer, study.localities[0])
}

const study_without_list: Str = embed "../examples/study.json"

fn expect_usable(name: Str) {
  expect verdict_for(name, Study.from_json(study_without_list)) is not none
  expect verdict_for(name, study_about(name)) == :core
}

test "a name can have any mark, in an account, a list or a criterion" {
  for mark in marks() { expect_usable("Arabic {mark}Moroccan{mark}") }
}

test "any text can name a language, unless it's blank or 'unknown'" (name: Text) {
  if names.key(name) is not "" | "unknown" { expect_usable(name) }
}
