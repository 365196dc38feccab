// Names with odd characters in them, which mustn't forge a line or show as something else.
import server/scenarios
import ../example { example_study, form_of, stay }
import ./main { darija_study, lines_from, run_on, with_examples }

test "an id can't forge a line of the report" with scenarios {
  with_examples(() => {
    form = form_of("a\n  Fès: core speaker", "France")
    expect lines_from("screen", [form])[0] == "a\u{fffd}  Fès: core speaker"
  })
}

test "an indented id can't pass for a finding of the volunteer above" with scenarios {
  with_examples(() => {
    indent = each("  ", "\u{a0}\u{a0}", "\u{200b}  ")
    form = form_of("{indent}Fès: core speaker", "France")
    expect lines_from("screen", [form])[0] == "Fès: core speaker"
  })
}

test "an id can't forge a heading or a question on the roster" with scenarios {
  with_examples(() => {
    forms = [form_of("a\nFès (9 core)", "France"), form_of("\u{200b}  Ask: Why?", "France")]
    expect lines_from("roster", forms).last_items(3)
      == ["Not eligible (2)", "  a\u{fffd}Fès (9 core)", "  Ask: Why?"]
  })
}

test "a language can't forge a line of the report, or of the refusals" with scenarios {
  with_examples(() => {
    line_break = each("\n", "\r", "\u{85}", "\u{2028}", "\u{2029}")
    forms = [form_of(languages: ["a{line_break}  Galaz: core speaker"])]
    expect lines_from("screen", forms)[0] == "nadia (a\u{fffd}  Galaz: core speaker)"
    expect run_on("screen", forms, darija_study()).stderr
      .starts_with("speakers: volunteer 1 (nadia): 'a\\")
  })
}

test "a direction mark in a name isn't printed" with scenarios {
  with_examples(() => {
    study = example_study
      .replace(`{"name": "Fès"}`, `{"name": "Fès"}, {"name": "فاس\u200f"}`)
      .replace(`"Fès"]`, `"Fès", "فاس\u200f"]`)
    form =
      form_of("Amina\u{200e} 2", "France", [stay("فاس", "1963")], languages: ["Darija\u{200e}"])
    question =
      "Ask: In which month between 1963-01 and 1963-12 did you move from France to فاس? (move 1)"
    expect lines_from("screen", [form], study) == [
      "Amina 2 (Darija)",
      "  فاس: follow up, core or supplementary (childhood months: 111 to 122; months away since: 0)",
      "  {question}",
    ]
    expect lines_from("months", [form], study) == [
      "Amina 2 (Darija)",
      "  Morocco (childhood months: 111 to 122; months in all: 749 to 760)",
      "  فاس (childhood months: 111 to 122; months in all: 749 to 760)",
      "  France (childhood months: 22 to 33; months in all: 22 to 33)",
    ]
    expect lines_from("roster", [form, form_of("A\nB", "France")], study)[3..] == [
      "فاس (0 core, 0 supplementary)",
      "To follow up (1)",
      "  Amina 2",
      "    {question}",
      "Not eligible (1)",
      "  A\u{fffd}B",
    ]
  })
}
