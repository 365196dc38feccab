# Dialect speaker screening

Decides which localities a survey volunteer can represent, from their childhood homes, later moves
and household languages. Rough dates and lengths of stay are treated as ranges, and someone is a
core speaker only if the study's criteria hold at both extremes. If they may or may not hold, you
get one question to ask.

It's a Stet library, with a small command that drives it.

## The command

    stet build src/speakers/main.stet -o tmp/speakers
    tmp/speakers screen examples/study.json examples/volunteers.json

```text
amina (Darija, Tamazight)
  Galaz: core speaker (childhood months: 144; months away since: 1 to 23)
  Taounate: core speaker (childhood months: 144; months away since: 1 to 23)
youssef (Darija)
  Fès: follow up, core or supplementary (childhood months: 144; months away since: 9 to 68)
  Ask: How many months, between 9 and 68, did you stay in France? (move 1)
fatima (Darija)
  Galaz: supplementary speaker (childhood months: 84 to 119; months away since: 654 to 773)
  Taounate: core speaker (childhood months: 144; months away since: 0)
driss
  Fès: not eligible (childhood months: 13 to 24; months away since: 0)
```

Write the answer into the volunteer's account and run it again. A number of months goes in that
move's `stayed`, as in `"stayed": "30 months"`. If it's a place that the study doesn't list, add it
to `places` too, and likewise to `languages` if the study has that list. A locality is left out if
they can't have spent any of their childhood there. To see the least and most time in every place:

    tmp/speakers months examples/study.json examples/volunteers.json

To list each locality's speakers, with each volunteer once:

    tmp/speakers roster examples/study.json examples/volunteers.json

```text
Galaz (1 core, 0 supplementary)
  amina: core speaker
Taounate (1 core, 0 supplementary)
  fatima: core speaker
Fès (0 core, 0 supplementary)
To follow up (1)
  youssef
    Ask: How many months, between 9 and 68, did you stay in France? (move 1)
Not eligible (1)
  driss
```

Someone whom `screen` calls a speaker anywhere is filed under one of those localities:

1. Keep the localities where they're core, if there are any, and otherwise those where they're
   supplementary.
2. Drop any that contains another that was kept.
3. Take the one whose least childhood months are highest. A tie goes to the first in `localities`.

A supplementary speaker who might be core in another locality has just those questions under their
name, and a core speaker has none. Anyone else is under "To follow up" if `screen` has a question
for them, and otherwise under "Not eligible". Localities come in the study's order, and core
speakers before supplementary ones. Otherwise volunteers keep the file's order. A refused account
isn't listed or counted.

The exit code is 1 if an account was refused (the others are still screened), 2 if a file or the
command line can't be used, and 3 if output was lost. If the reader of a pipe quits, it's 141.

## The study

See [examples/study.json](examples/study.json).

| Field | Meaning |
|-|-|
| `places` | Nested places, each with a `name` and the places that it `contains`. List every place that a volunteer names, including those abroad. |
| `localities` | The places that need speakers, at any level. |
| `languages` | The languages that volunteers may name, as below. It's needed if the criteria name any. |
| `childhood` | `until_age`, and `from_age` if it isn't 0. With `"until_age": 12`, childhood is 144 months. |
| `core`, `supplementary` | The criteria for each class of speaker, as below. |
| `about_years` | How many years "about" adds on each side of a date or an age. The default is 2. |
| `about_stay_months` | How many months "about" adds on each side of a length of stay. The default is 6. |

| Criterion | Meaning |
|-|-|
| `min_childhood_months` | Months of childhood spent in the locality. At least 1, and no more than childhood lasts. |
| `max_months_away` | Optional. Months spent outside it, from the end of childhood to the interview. |
| `required_languages` | Optional. The household speaks all of these. |
| `excluded_languages` | Optional. The household speaks none of these. |

To do without supplementary speakers, repeat the `core` criteria in `supplementary`.

Each of the `languages` has a `name`, and may have others in `also`. All of them mean that one
language, in accounts and in criteria:

```json
"languages": [{"name": "Darija"}, {"name": "Tamazight", "also": ["Berber", "Amazigh"]}]
```

A study is refused if its criteria name a language that isn't listed, if a name is on the list
twice, or if one class requires and excludes the same language. An empty list is the same as none.

## The volunteers

See [examples/volunteers.json](examples/volunteers.json). Each has an `id`, the date that they were
`born`, the month that they were `interviewed`, their `first_home`, and their `moves` in order, each
with `to`, `when` and perhaps `stayed`. The first home is the one at birth, and `moves` has to be
given even if it's empty. `languages` are those of the household as a whole, and not of one home.
Leave them out, or give an empty list, if they aren't known.

- **Dates** are Gregorian: `1987-03`, `1987`, `1980s`, `1985..1988-06` or `about 1987`. A move can
  also be at `age 7`, `age 7..9`, `about age 7` or `unknown`. An account is refused if `born`,
  with any margin for "about", allows a month more than 120 years before the interview.
- **Lengths** go in `stayed`, as in `{"to": "France", "when": "1990s", "stayed": "2 years"}`. That's
  how long they lived in the home that the move led to, until the next move or the interview.
  `18 months` is exact, and `6..9 months` is a range. Years allow six months on each side, so
  `2 years` is 18 to 30 months and `1..2 years` is 6 to 30. `about` can come before any of these,
  and no length goes below zero. Either unit may be singular or plural. `unknown` is the same as
  leaving `stayed` out, and `when` is needed either way.
- **Places** go by name. If several share one, write `Taounate/Ouled Ali`. If only the province is
  remembered, give that, and if nothing is, write `unknown`.
- **Names** of places and languages ignore case, extra spaces, tatweel and invisible characters such
  as direction marks. They also ignore some variant forms, such as a closing curly apostrophe or the
  joined shapes of Arabic letters, but [not all](#limits). Spelling counts, and so do accents and
  vowel marks. Reports and questions leave out direction marks.
- **Languages** each get their own item. If the study lists its languages, an account with any other
  name is refused. If it doesn't, any name will do. A blank name or `unknown` is refused in either
  file. Headings print the account's own words.

All of an account's dates, ages and lengths hold together, and each narrows the others, the birth
included. An account is refused if no life fits them all. Someone might be in a class only if one
life meets all of its criteria, so a stay that may cross the end of childhood counts against one
limit or the other.

If a stay outside the locality surely lies wholly within childhood, or wholly after it, a follow-up
asks how long it lasted and not when it was. That's so even if the account has no `stayed`. For the
last home it gives the month of the interview, as in "had you lived in France by 2026-05?", so the
answer is the same however much later it's asked.

## The library

Add it to your program with `stet add DIR survey/speakers`, where DIR is this folder.

```stet
import survey/speakers { Form, FormMove, Study, Volunteer }

fn questions_for_youssef(study_json: Str) -> List<Text> {
  study = Study.from_json(study_json)
  moves = [FormMove { to: "France", when: "about 1998" }, FormMove { to: "Fès", when: "2001-09" }]
  form = Form { id: "youssef", born: "1975-04", interviewed: "2026-05", first_home: "Fès", moves }
  volunteer = Volunteer.from_form(study, form)

  speakers.screen(study, volunteer).filter_map(finding => {
    :follow_up(_, question) = finding.verdict else return none
    question.wording(volunteer.timeline)
  })
}
```

`judge` gives the verdict for one locality, `Timeline.split` the least and most months in one place,
and `read_each` reads a whole file. A `FormMove` takes `stayed` too, and the question about it is
`:length_of_stay(move)`. `file` says where the roster puts one volunteer. For a whole roster, start
with `Roster.new(study)`, `add` each volunteer once, and read its lists or call `roster_text`.
[speakers.stet](speakers.stet) lists all that you can call.

The library refuses the same studies and forms as the command. A `Form` can hold any text, and
`Volunteer.from_form` fails with the reason if it's refused. To record an answer, change the form
and read it again. It's a panic to build `Rules` that a study would be refused for, or a `Study`
whose localities come from one with other places.

Keep the forms, since some changes to a study mean that they must be read again:

| If you change | A volunteer who was read earlier |
|-|-|
| `places`, by adding, removing, renaming, moving or reordering any | Must be read again. It's a panic to give them to `screen`, `judge`, `file`, `Roster.add`, `time_by_place` or `Timeline.split` with the new study or its places, unless all their homes are unknown. `volunteer.has_homes_in(study)` is false for just those volunteers. Start a new `Roster` too. |
| `languages` | Must be read again if the list lacks one of theirs. It's a panic to give such a volunteer to `screen`, `judge`, `file` or `Roster.add`. |
| `about_years` or `about_stay_months` | Must be read again, or they keep the old margins. Nothing stops them. |
| `localities`, `childhood` or the criteria | Can be used as they are. |

## Limits

These slips aren't caught:

- The Persian yeh and kaf, which Arabic text from a PDF often has, make a different name or id from
  the Arabic letters that they look like. So does an opening curly apostrophe, as in `‘Ain Aicha`.
  A place that's written that way isn't found, and one person can be counted twice under two ids.
- A place's path can't skip a level. In the example, `Morocco/Taounate/Galaz` is found, and
  `Morocco/Galaz` is refused. Mend the path, since adding the place again would make a second Galaz.
- `2008-09` is September 2008. For the two years, write `2008..2009`.
- A slip in the year of an interview, such as `2062-05` for `2026-05`, is accepted.
- A study with its two classes swapped is accepted. Nothing checks that `core` asks at least as much
  as `supplementary`.

Some answers can't be recorded:

- An account has no way to say that a volunteer couldn't answer a question. The same one comes back,
  even if another could settle the matter.
- A move can't have both an age and a date. If the birth is rough, writing a month in place of an
  age loses what the age told, and can reopen a verdict.

Some inputs are slow:

- With lengths, the time that an account takes grows with the square of its moves, or at worst the
  cube. One with 200 moves and almost nothing known of its dates can take two seconds.
- Undated stays in a place that contains many localities are slow. With 150 localities, 10,000
  volunteers who each have three such stays take minutes if the place is "Morocco", and seconds if
  it's "France".
- So are hundreds of excluded languages. For 10,000 volunteers, 500 of them turn a tenth of a second
  into five seconds or more.

## What's proved, and what's tested

The proofs count the months of a real life one at a time, as [src/truth.stet](src/truth.stet)
defines. A life *fits* an account if the account allows its dates, lengths of stay, places and
household languages. Languages that aren't recorded could be any.

The rules below are proved for any study, and any volunteer who was read for it.

- **Verdicts.** Someone is a core speaker exactly when every life that fits meets the core criteria.
  They are supplementary exactly when none meets the core criteria and all meet the supplementary
  ones, and not eligible exactly when none meets either. Everyone else gets a follow-up. Nobody is a
  speaker for a place where they never lived.
- **Lengths.** Giving a length to a stay that had none never widens a range of months, and never
  changes a verdict that needed no follow-up, unless the account is then refused.
- **Criteria.** Someone who has had one home, in the locality, and whose childhood is over, meets
  both classes' criteria for residence there. If the two classes have the same criteria, nobody is a
  supplementary speaker.
- **Months.** The true time is never outside the least and the most that `screen`, `time_by_place`
  and `Timeline.split` give, and both of those could really have happened. `screen` leaves out a
  locality only if no childhood can have been spent there, and `time_by_place` leaves out a place
  only if no month can have been.
- **Provinces.** A province's least time is at least that of any two separate places in it together,
  and its most is never more than the volunteer can have lived.
- **Languages.** Two names are one language exactly when one entry of the study's list has both.
  Swapping one of a language's names for another, in a household or in the criteria, never changes a
  verdict. Nor does adding a language that the criteria don't name to a household's recorded ones.
  If the criteria name no language, languages make no difference. Criteria that exclude a language
  are never met by a household that lists it by any name, or whose languages aren't recorded.
- **Questions.** A follow-up asks only for something unknown: languages that aren't recorded, a date
  or a length with more than one possible answer, or a home that may or may not be in the locality.
- **Length or date.** A length is asked only of a stay outside the locality that surely lies wholly
  within childhood, or wholly after it. A move's date is asked only if it begins or ends some other
  stay outside the locality, such as the first home, and never while the length of a stay on either
  side of it could be asked instead.
- **Filing.** `file` follows the roster's three steps, apart from how a tie is broken, and puts a
  speaker only in the class that `screen` gives them there. Anyone else is followed up with exactly
  `screen`'s questions, or isn't eligible if it has none. Nobody who might be core anywhere is filed
  as less without a question, and nobody who might be a speaker is filed as not eligible.
- **The roster.** A new `Roster` lists nobody. Each `add` that returns puts the volunteer at the end
  of the list that `file` names, with as many questions as `file` gives, and changes no other list.
  So someone who is added twice is listed twice.
- **Changed places.** Each place carries a SHA-256 digest of its study's places. A volunteer's home
  is never compared with a place that has another digest: the call is stopped first. A study with
  the same digest never stops them on account of its places.
- **Crashes.** `screen`, `judge`, `file` and `time_by_place` never panic. Nor does
  `Volunteer.from_form`, whatever text the form holds. That doesn't cover running out of memory.

These are proved of `Study.from_json` and `Volunteer.from_form`, for the calls that return:

- A study that's accepted has the childhood, the criteria, the languages and the two margins for
  "about" that its JSON gave.
- A form that's accepted keeps its languages, its dates, its lengths and its homes, in order. Each
  home is one of the study's places, or unknown. "About" adds the study's margin on each side of a
  birth, a move's date, an age or a length, down to zero, and nothing else gets that margin.
- If a study's criteria name any language, every name in them and in its accepted forms is listed.
- A form whose dates, lengths and places can be read is refused in just five cases: its id is blank,
  a language is blank or `unknown`, no life fits it, its `born` allows a month more than 120 years
  before the interview, or the study has a list of languages that lacks one of the form's.

These are only tested:

- Which months a date such as `1980s` or a length such as `2 years` stands for, which place a name
  finds, and that places nest as they're listed. The proofs start from those answers.
- That the digest changes when a study's places do, and only then.
  [src/editions.tests](src/editions.tests) edits them at random, and tries every call.
- That names which look alike are taken for the same place, language or id. Some aren't, as the
  limits say.
- Reading the JSON and a study's localities, and that a sound study is accepted.
- The refusals of unknown fields, shared ids and a language that's listed twice, and what each
  refusal says, such as which stay is at fault.
- Which of the open questions is asked, its wording and the range in it, the printed reports and the
  exit codes.
- Which locality wins a tie, that the command adds each accepted volunteer to the roster once, and
  the printed roster, with its counts and its questions. test/roster.py compares it with a tally of
  what `screen` prints for 18,000 random accounts, apart from the words of a speaker's questions.
- That true answers end in the true verdict. [src/interviews.tests](src/interviews.tests) generates
  lives, and answers the printed questions until four localities are decided. On the way, writing a
  month in place of an age can reopen a verdict that was settled.
- That a form is refused for the same reason in the library as in a file.
- That reading JSON, building a roster and printing don't crash.

The limits on a study's fields, such as that a language isn't blank, are checked as it's read.
Months and verdicts are also compared with a model that lists every possible life, and
test/large.py runs 10,000 volunteers, with and without lengths, through a study of some 1,500 places
and 8,000 languages.

[NOTES.md](NOTES.md) has the choices that were made where the specification is silent.
