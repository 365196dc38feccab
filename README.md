# Dialect speaker screening

This program helps the researchers of a dialect survey find speakers with deep ties to each of their
localities. The researchers write a *study*, which lists the places and says what they ask of a
speaker. Each volunteer gives an *account* of their homes and their household's languages. For each
locality, the program then gives one of four verdicts:

- A **core speaker** meets the study's main criteria, such as ten years of childhood in the locality
  and no more than three years away since.
- A **supplementary speaker** misses those, but meets the study's second set of criteria, which is
  usually looser.
- Someone who meets neither set is **not eligible**.
- If the verdict depends on something that isn't known, it's a **follow-up**, and comes with one
  question to ask the volunteer.

People only roughly remember when they moved, so a date such as "about 1998" is treated as a range.
Someone is a speaker only if the criteria hold however their dates turn out.

It's a Stet library, with a small command that drives it.

## A first run

[examples/study.json](examples/study.json) needs speakers for the village of Galaz, its province of
Taounate, and the city of Fès. Childhood lasts until the twelfth birthday. A core speaker spent at
least 120 months of it in the locality, and has been away for at most 36 months since. A
supplementary speaker spent at least 60 months of it there.

```json
{
  "places": [
    {"name": "Morocco", "contains": [
      {"name": "Taounate", "contains": [{"name": "Galaz"}, {"name": "Ourtzagh"}]},
      {"name": "Fès"},
      {"name": "Casablanca"}
    ]},
    {"name": "France"}
  ],
  "localities": ["Galaz", "Taounate", "Fès"],
  "childhood": {"until_age": 12},
  "core": {"min_childhood_months": 120, "max_months_away": 36},
  "supplementary": {"min_childhood_months": 60}
}
```

[examples/volunteers.json](examples/volunteers.json) has four accounts:

```json
[
  {"id": "amina", "born": "1961", "interviewed": "2026-05", "languages": ["Darija", "Tamazight"],
   "first_home": "Galaz",
   "moves": [{"to": "Casablanca", "when": "1983"}, {"to": "Galaz", "when": "1984"}]},

  {"id": "youssef", "born": "1975-04", "interviewed": "2026-05", "languages": ["Darija"],
   "first_home": "Fès",
   "moves": [{"to": "France", "when": "about 1998"}, {"to": "Fès", "when": "2001-09"}]},

  {"id": "fatima", "born": "1950s", "interviewed": "2026-06", "languages": ["Darija"],
   "first_home": "Galaz",
   "moves": [{"to": "Ourtzagh", "when": "age 7..9"}]},

  {"id": "driss", "born": "1990-11", "interviewed": "2026-06",
   "first_home": "Casablanca",
   "moves": [{"to": "Fès", "when": "age 10"}]}
]
```

In this folder, build the command and screen the volunteers:

```sh
stet build src/speakers/main.stet -o tmp/speakers
tmp/speakers screen examples/study.json examples/volunteers.json
```

```text
amina (Darija, Tamazight)
  Galaz: core speaker (childhood months: 144; months away since: 1 to 23)
  Taounate: core speaker (childhood months: 144; months away since: 1 to 23)
youssef (Darija)
  Fès: follow up, core or supplementary (childhood months: 144; months away since: 9 to 68)
  Ask: How many months, between 9 and 68, did you stay in France? (move 1)
fatima (Darija)
  Galaz: supplementary speaker (childhood months: 84 to 119; months away since: 654 to 773)
  Taounate: core speaker (childhood months: 144; months away since: 0)
driss
  Fès: not eligible (childhood months: 13 to 24; months away since: 0)
```

Amina was away for 23 months at most, so she's a core speaker for both her village and its province.
Fatima left Galaz too young to be core there, but she has never left the province. Driss came to Fès
too late. A locality is left out if the volunteer can't have spent any of their childhood there.

Youssef may or may not have been away for too long, so he has a question. Write the answer into his
account and run the command again. A number of months goes in that move's `stayed`, and
`"stayed": "30 months"` makes him a core speaker. If an answer names a place that the study doesn't
list, add it to `places` too, and likewise to `languages` if the study has that list.

## The other commands

`months` shows the least and the most time that each volunteer can have spent in every place:

```sh
tmp/speakers months examples/study.json examples/volunteers.json
```

`roster` lists each locality's speakers, with each volunteer once:

```sh
tmp/speakers roster examples/study.json examples/volunteers.json
```

```text
Galaz (1 core, 0 supplementary)
  amina: core speaker
Taounate (1 core, 0 supplementary)
  fatima: core speaker
Fès (0 core, 0 supplementary)
To follow up (1)
  youssef
    Ask: How many months, between 9 and 68, did you stay in France? (move 1)
Not eligible (1)
  driss
```

Someone whom `screen` calls a speaker anywhere is filed under one of those localities:

1. Keep the localities where they're core, if there are any, and otherwise those where they're
   supplementary.
2. Drop any that contains another that was kept.
3. Take the one whose least childhood months are highest. A tie goes to the first in `localities`.

A supplementary speaker who might be core in another locality has just those questions under their
name, and a core speaker has none. Anyone else is under "To follow up" if `screen` has a question
for them, and otherwise under "Not eligible". Localities come in the study's order, and core
speakers before supplementary ones. Otherwise volunteers keep the file's order. A refused account
isn't listed or counted.

For all three commands, the exit code is 1 if an account was refused (the others are still
screened), 2 if a file or the command line can't be used, and 3 if output was lost. If the reader of
a pipe quits, it's 141.

## The study

A study has these fields.

| Field | Meaning |
|-|-|
| `places` | Nested places, each with a `name` and the places that it `contains`. List every place that a volunteer names, including those abroad. |
| `localities` | The places that need speakers, at any level. |
| `languages` | The languages that volunteers may name, as below. It's needed if the criteria name any. |
| `childhood` | `until_age`, and `from_age` if it isn't 0. With `"until_age": 12`, childhood is 144 months. |
| `core`, `supplementary` | The criteria for each class of speaker, as below. |
| `about_years` | How many years "about" adds on each side of a date or an age. The default is 2. |
| `about_stay_months` | How many months "about" adds on each side of a length of stay. The default is 6. |

Each class of speaker has these criteria.

| Criterion | Meaning |
|-|-|
| `min_childhood_months` | Months of childhood spent in the locality. At least 1, and no more than childhood lasts. |
| `max_months_away` | Optional. Months spent outside it, from the end of childhood to the interview. |
| `required_languages` | Optional. The household speaks all of these. |
| `excluded_languages` | Optional. The household speaks none of these. |

To do without supplementary speakers, repeat the `core` criteria in `supplementary`.

Each of the `languages` has a `name`, and may have others in `also`. All of them mean that one
language, in accounts and in criteria:

```json
"languages": [{"name": "Darija"}, {"name": "Tamazight", "also": ["Berber", "Amazigh"]}]
```

A study is refused if its criteria name a language that isn't listed, if a name is on the list
twice, or if one class requires and excludes the same language. An empty list is the same as none.

## The volunteers

Each volunteer has an `id`, the date that they were `born`, the month that they were `interviewed`,
their `first_home`, and their `moves` in order, each with `to`, `when` and perhaps `stayed`. The
first home is the one at birth, and `moves` has to be given even if it's empty. `languages` are
those of the household as a whole, and not of one home. Leave them out, or give an empty list, if
they aren't known.

- **Dates** are Gregorian: `1987-03`, `1987`, `1980s`, `1985..1988-06` or `about 1987`. A move can
  also be at `age 7`, `age 7..9`, `about age 7` or `unknown`. An account is refused if `born`,
  with any margin for "about", allows a month more than 120 years before the interview.
- **Lengths** go in `stayed`, as in `{"to": "France", "when": "1990s", "stayed": "2 years"}`. That's
  how long they lived in the home that the move led to, until the next move or the interview.
  `18 months` is exact, and `6..9 months` is a range. Years allow six months on each side, so
  `2 years` is 18 to 30 months and `1..2 years` is 6 to 30. `about` can come before any of these,
  and no length goes below zero. Either unit may be singular or plural. `unknown` is the same as
  leaving `stayed` out, and `when` is needed either way.
- **Places** go by name. If several share one, write `Taounate/Ouled Ali`. If only the province is
  remembered, give that, and if nothing is, write `unknown`.
- **Names** of places and languages ignore case, extra spaces, tatweel and invisible characters such
  as direction marks. They also ignore some variant forms, such as a closing curly apostrophe or the
  joined shapes of Arabic letters, but [not all](#limits). Spelling counts, and so do accents and
  vowel marks. Reports and questions leave out direction marks.
- **Languages** each get their own item. If the study lists its languages, an account with any other
  name is refused. If it doesn't, any name will do. A blank name or `unknown` is refused in either
  file. Headings print the account's own words.

All of an account's dates, ages and lengths hold together, and each narrows the others, the birth
included. An account is refused if no life fits them all. Someone might be in a class only if one
life meets all of its criteria, so a stay that may cross the end of childhood counts against one
limit or the other.

If a stay outside the locality surely lies wholly within childhood, or wholly after it, a follow-up
asks how long it lasted and not when it was. That's so even if the account has no `stayed`. For the
last home it gives the month of the interview, as in "had you lived in France by 2026-05?", so the
answer is the same however much later it's asked.

## The library

Add it to your program with `stet add DIR survey/speakers`, where DIR is this folder.

```stet
import survey/speakers { Form, FormMove, Study, Volunteer }

fn questions_for_youssef(study_json: Str) -> List<Text> {
  study = Study.from_json(study_json)
  moves = [FormMove { to: "France", when: "about 1998" }, FormMove { to: "Fès", when: "2001-09" }]
  form = Form { id: "youssef", born: "1975-04", interviewed: "2026-05", first_home: "Fès", moves }
  volunteer = Volunteer.from_form(study, form)

  speakers.screen(study, volunteer).filter_map(finding => {
    :follow_up(_, question) = finding.verdict else return none
    question.wording(volunteer.timeline)
  })
}
```

A `Form` is an account as it was written down, and `Volunteer.from_form` reads it for one study.
`judge` gives the verdict for one locality, `Timeline.split` the least and most months in one place,
and `read_each` reads a whole file. A `FormMove` takes `stayed` too, and the question about it is
`:length_of_stay(move)`. `file` says where the roster puts one volunteer. For a whole roster, start
with `Roster.new(study)`, `add` each volunteer once, and read its lists or call `roster_text`.
[speakers.stet](speakers.stet) lists all that you can call.

The library refuses the same studies and forms as the command. A `Form` can hold any text, and
`Volunteer.from_form` fails with the reason if it's refused. To record an answer, change the form
and read it again. It's a panic to build `Rules` that a study would be refused for, or a `Study`
whose localities come from one with other places.

Keep the forms, since some changes to a study mean that they must be read again:

| If you change | A volunteer who was read earlier |
|-|-|
| `places`, by adding, removing, renaming, moving or reordering any | Must be read again. It's a panic to give them to `screen`, `judge`, `file`, `Roster.add`, `time_by_place` or `Timeline.split` with the new study or its places, unless all their homes are unknown. `volunteer.has_homes_in(study)` is false for just those volunteers. Start a new `Roster` too. |
| `languages` | Must be read again if the list lacks one of theirs. It's a panic to give such a volunteer to `screen`, `judge`, `file` or `Roster.add`. |
| `about_years` or `about_stay_months` | Must be read again, or they keep the old margins. Nothing stops them. |
| `localities`, `childhood` or the criteria | Can be used as they are. |

## Limits

These slips aren't caught:

- The Persian yeh and kaf, which Arabic text from a PDF often has, make a different name or id from
  the Arabic letters that they look like. So does an opening curly apostrophe, as in `‘Ain Aicha`.
  A place that's written that way isn't found, and one person can be counted twice under two ids.
- A place's path can't skip a level. In the example, `Morocco/Taounate/Galaz` is found, and
  `Morocco/Galaz` is refused. Mend the path, since adding the place again would make a second Galaz.
- `2008-09` is September 2008. For the two years, write `2008..2009`.
- A slip in the year of an interview, such as `2062-05` for `2026-05`, is accepted.
- A study with its two classes swapped is accepted. Nothing checks that `core` asks at least as much
  as `supplementary`.

Some answers can't be recorded:

- An account has no way to say that a volunteer couldn't answer a question. The same one comes back,
  even if another could settle the matter.
- A move can't have both an age and a date. If the birth is rough, writing a month in place of an
  age loses what the age told, and can reopen a verdict.

Some inputs are slow:

- With lengths, the time that an account takes grows with the square of its moves, or at worst the
  cube. One with 200 moves and almost nothing known of its dates can take two seconds.
- Undated stays in a place that contains many localities are slow. With 150 localities, 10,000
  volunteers who each have three such stays take minutes if the place is "Morocco", and seconds if
  it's "France".
- So are hundreds of excluded languages. For 10,000 volunteers, 500 of them turn a tenth of a second
  into five seconds or more.

## What's proved, and what's tested

The proofs are about real lives, with exact dates and places, whose months are counted one at a
time. A life *fits* an account if the account allows its dates, lengths of stay, places and
languages. [src/truth.stet](src/truth.stet) defines those terms, and
[src/harms.stet](src/harms.stet) lists the harms that are ruled out.

These are proved, for any study and any volunteer who was read for it:

- **Verdicts are right.** Someone is a core speaker exactly when every life that fits meets the core
  criteria. They are supplementary exactly when none meets the core criteria and all meet the
  supplementary ones, and not eligible exactly when none meets either. Nobody is a speaker for a
  place where they never lived.
- **Months are right.** The true time in a place is never outside the least and the most that are
  given, and both of those could really have happened. A month in a village counts toward its
  province once.
- **A length never adds doubt.** Giving one to a stay that had none never widens a range of months,
  or changes a verdict that needed no follow-up, unless the account is then refused.
- **Another language excludes nobody.** Adding one that the criteria don't name to a household's
  recorded ones never changes a verdict, and nor does swapping one of a language's listed names for
  another. Criteria that exclude a language are never met by a household that lists it, or whose
  languages aren't recorded.
- **A question asks for something unknown.** A stay outside the locality that surely lies within
  childhood, or surely after it, is never dated for its own sake. No other stay is asked about by
  its length.
- **The roster agrees with `screen`.** Each volunteer who is added goes on one list, by the three
  steps above, apart from how a tie is broken. Nobody who might be core is filed as less without a
  question, and nobody who might be a speaker is filed as not eligible.
- **Criteria and answers are kept as they were given.** An accepted study keeps its childhood,
  criteria, languages and margins, and an accepted form keeps its dates, lengths, homes and
  languages. A form that can be understood is refused only if no life fits it, or for a blank id, a
  language that the study can't take, or a birth that may be more than 120 years before the
  interview.
- **`screen`, `judge`, `file` and `time_by_place` never panic.** Nor does `Volunteer.from_form`,
  whatever text the form holds. That doesn't cover running out of memory.

Each place carries a digest of its study's places, and every call checks it before it compares a
volunteer's homes with that place. It's proved that a home is never compared with a place that has
another digest.

These are only tested:

- The proofs start once the words have been understood. Which months `1980s` or `2 years` stands
  for, which place a name finds, which names look alike, and how places nest are all tested. So is
  the rest of reading the two files, and that the digest changes just when the places do.
- Which of the open questions is asked is tested, and so is its wording.
  [src/interviews.tests](src/interviews.tests) makes up lives, and checks that true answers to the
  printed questions end in the true verdict.
- Which locality wins a tie on the roster is tested, and so is that the command adds each accepted
  volunteer once. In the library, someone who is added twice is listed twice.
- All that's printed is tested: the reports, the roster with its counts, the words of each refusal
  and the exit codes. So is that the library refuses a form for the same reason as the command, and
  that reading JSON, building a roster and printing don't crash.

The tests also compare months and verdicts with a model that lists every possible life.
[test/large.py](test/large.py) runs 10,000 volunteers through a study of some 1,500 places and 8,000
languages. To check everything, run `stet prove --thorough` and `stet test --thorough --scripts`.

[NOTES.md](NOTES.md) has the rules that must always hold, and the smaller choices that were made
where [SPEC.md](SPEC.md) is silent.
