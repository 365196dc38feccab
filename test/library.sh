#!/bin/sh
# Adds the library to a new program, as a user would, and runs README.md's example there. Then
# it gives that program and the command the same four forms.
set -eu

library=$PWD
work=$(mktemp -d)
trap 'rm -rf "$work"' EXIT

stet new "$work/user" tool empty > /dev/null
cd "$work/user"
stet add "$library" survey/speakers
cp "$library/examples/study.json" src/
sed -n '/^```stet$/,/^```$/p' "$library/README.md" | grep -v '^```' > src/main.stet
cat >> src/main.stet <<'END'

const example_study: Str = embed "study.json"

fn main() {
  for question in questions_for_youssef(example_study) { Console.print(question) }
}
END

asked=$(stet run src/main.stet)
test "$asked" = "How many months, between 9 and 68, did you stay in France? (move 1)"

cat > src/main.stet <<'END'
import survey/speakers { Form, Study, Volunteer }

const example_study: Str = embed "study.json"

// Each argument is an id and a language, with a colon between them.
fn main() {
  study = Study.from_json(example_study)
  for typed in Env.args() {
    (id, some(language)) = typed.cut(':') else panic("there's a colon")
    form = Form {
      id,
      born: "1961-03",
      interviewed: "2026-05",
      first_home: "Fès",
      moves: [],
      languages: [language],
    }

    volunteer = Volunteer.from_form(study, form) catch problem {
      Console.print("refused: {problem}")
      continue
    }

    Console.print("{volunteer.id}: {speakers.screen(study, volunteer)[0].verdict}")
  }
}
END

screened=$(stet run src/main.stet -- "a:unknown" "b: " " :Darija" "d:Darija")
test "$screened" = 'refused: "languages[0]": must name a language
refused: "languages[0]": must name a language
refused: "id": can'"'"'t be blank
d: core'

rest='"born": "1961-03", "interviewed": "2026-05", "first_home": "Fès", "moves": []'
cat > volunteers.json <<END
[{"id": "a", "languages": ["unknown"], $rest}, {"id": "b", "languages": [" "], $rest},
 {"id": " ", "languages": ["Darija"], $rest}, {"id": "d", "languages": ["Darija"], $rest}]
END

code=0
"$PROGRAM" screen src/study.json volunteers.json > report 2> refusals || code=$?
test "$code" = 1
test "$(head -n 1 report)" = "d (Darija)"
diff refusals - <<'END'
speakers: volunteer 1 (a): "[0].languages[0]": must name a language
speakers: volunteer 2 (b): "[1].languages[0]": must name a language
speakers: volunteer 3 ( ): "[2].id": can't be blank
END
