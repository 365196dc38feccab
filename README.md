# Dialect speaker screening

Decides which localities a survey volunteer can represent, from their childhood homes, later moves
and household languages. Rough dates are treated as ranges, and someone is a core speaker only if
the study's criteria hold at both extremes. If the extremes disagree, you get one question to ask.

It's a Stet library, with a small command that drives it.

## The command

    stet build
    tmp/main screen examples/study.json examples/volunteers.json

```text
amina (Darija, Tamazight)
  Galaz: core speaker (childhood months: 144; months away since: 1 to 23)
  Taounate: core speaker (childhood months: 144; months away since: 1 to 23)
youssef (Darija)
  Fès: follow up, core or supplementary (childhood months: 144; months away since: 9 to 68)
  Ask: In which month between 1996-01 and 2000-12 did you move from Fès to France? (move 1)
fatima (Darija)
  Galaz: supplementary speaker (childhood months: 84 to 119; months away since: 654 to 773)
  Taounate: core speaker (childhood months: 144; months away since: 0)
driss
  Fès: not eligible (childhood months: 13 to 24; months away since: 0)
```

Write the answer into the volunteer's account and run it again. A locality is left out if they
can't have spent any of their childhood there. To see the least and most time in every place:

    tmp/main months examples/study.json examples/volunteers.json

The exit code is 1 if an account was refused (the others are still screened), 2 if a file or the
command line can't be used, and 3 if output was lost.

## The study

See [examples/study.json](examples/study.json).

| Field | Meaning |
|-|-|
| `places` | Nested places, each with a `name` and the places that it `contains`. List every place that a volunteer names, including those abroad. |
| `localities` | The places that need speakers, at any level. |
| `childhood` | `until_age`, and `from_age` if it isn't 0. With `"until_age": 12`, childhood is 144 months. |
| `core`, `supplementary` | The criteria for each class of speaker, as below. |
| `about_years` | How many years "about" adds on each side of a date or an age. The default is 2. |

| Criterion | Meaning |
|-|-|
| `min_childhood_months` | Months of childhood spent in the locality. At least 1. |
| `max_months_away` | Optional. Months spent outside it, from the end of childhood to the interview. |
| `required_languages` | Optional. The household speaks all of these. |
| `excluded_languages` | Optional. The household speaks none of these. |

## The volunteers

See [examples/volunteers.json](examples/volunteers.json). Each has an `id`, the date that they were
`born`, the month that they were `interviewed`, their `first_home`, and their `moves` in order, each
with `to` and `when`. Leave out `languages` if the household's aren't known.

- **Dates** are Gregorian: `1987-03`, `1987`, `1980s`, `1985..1988-06` or `about 1987`. A move can
  also be at `age 7`, `age 7..9`, `about age 7` or `unknown`.
- **Places** go by name. If several share one, write `Taounate/Ouled Ali`. If only the province is
  remembered, give that, and if nothing is, write `unknown`.
- **Names** of places and languages ignore case, but not spelling. "Berber" doesn't match
  "Tamazight", so agree on one name for each language that the criteria mention.

## The library

```stet
import ./screening
import ./study { Study }
import ./volunteers { Form, FormMove, Volunteer }

pub fn questions_for_youssef(study_json: Str) -> List<Text> {
  study = Study.from_json(study_json)
  moves = [FormMove { to: "France", when: "about 1998" }, FormMove { to: "Fès", when: "2001-09" }]
  form = Form { id: "youssef", born: "1975-04", interviewed: "2026-05", first_home: "Fès", moves }
  volunteer = Volunteer.from_form(study, form)

  screening.screen(study, volunteer).filter_map(finding => {
    :follow_up(_, question) = finding.verdict else return none
    question.wording(volunteer.timeline)
  })
}
```

`screening.judge` gives the verdict for one locality, `Timeline.split` the least and most months in
one place, and `volunteers.read_each` reads a whole file. None of these does any input or output.

## What's proved, and what's tested

These are proved for every account, once it has been read. [src/truth.stet](src/truth.stet) defines
their terms, by counting the months of a real life one at a time.

- Someone is a core speaker exactly when the core criteria hold however the rough dates and places
  turn out. They are supplementary exactly when they can't be core and those criteria surely hold,
  and not eligible exactly when neither set can hold. Everyone else gets a follow-up.
- The true time in a place is never outside the least and the most that `Timeline.split` gives, and
  each of those could really have happened.
- A province's least time is at least that of any two separate places in it together, and its most
  is never more than the volunteer can have lived.
- Nobody is a core or a supplementary speaker for a place where they never lived.
- If the criteria name no language, languages don't affect the verdict. If a household's recorded
  languages meet them, one more that they don't exclude doesn't change that.
- An account's dates are never called contradictory if some life could fit them.

These are only tested: reading the files, dates and place names; whether two names are the same
language; which question is asked, and that true answers end in the true verdict; the printed
reports and their figures; and that nothing crashes, since the proofs are about calls that return.
Months and verdicts are also compared with a model that lists every possible life, and
test/large.py runs 10,000 volunteers through a study of some 1,500 places.

[NOTES.md](NOTES.md) has the choices that were made where the specification is silent.
