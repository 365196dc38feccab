#!/bin/sh
# Adds the library to a new program, as a user would, and runs README.md's example there.
set -eu

library=$PWD
work=$(mktemp -d)
trap 'rm -rf "$work"' EXIT

stet new "$work/user" tool empty > /dev/null
cd "$work/user"
stet add "$library" survey/speakers
cp "$library/examples/study.json" src/
sed -n '/^```stet$/,/^```$/p' "$library/README.md" | grep -v '^```' > src/main.stet
cat >> src/main.stet <<'END'

const example_study: Str = embed "study.json"

fn main() {
  for question in questions_for_youssef(example_study) { Console.print(question) }
}
END

asked=$(stet run src/main.stet)
test "$asked" = "How many months, between 9 and 68, did you stay in France? (move 1)"
