# Reviews

## 2027-01-07, at a184aa2

Tried: 2,880 accounts made from known lives, against a separate count of every life that fits them.
`screen`'s verdicts and months and the roster's lists all agreed, and true answers to some 2,800
questions always ended in the true verdict. Also the edges of dates, ages and lengths, Arabic and
pasted names, shared names and ids, empty, cut and doubled files, 37,500 villages, 200,000
volunteers, and the library through a caller. Nothing panicked.

The inputs below use the example study, with a birth in "1961-03" and an interview in "2026-05",
unless they say otherwise.

### Bugs, worst first

1. **In the library, adding a place makes volunteers who were already read speakers for the wrong
   village.** The command isn't affected.
   - Input: read omar (first home Ourtzagh) and said (Galaz), with no moves, by
     `Volunteer.from_form`. Add `{"name": "Bni Oulid"}` before Galaz in `places`, and read the study
     again. Give that study and the two volunteers to `screen` and `Roster.add`.
   - Right: omar is core in Taounate alone, and said in Galaz too. Or the call is stopped, as it is
     for a language that the study lacks. Rule 1 of NOTES.md forbids anything else, and README.md
     said to add a place when an answer names a new one, and to read just that form again.
   - Got: omar, who never lived there, is `Galaz: core speaker (childhood months: 144; …)`, and is on
     the roster under Galaz. said has no finding for Galaz. There's no warning.
2. **Two common variant forms make a different name, so one person can be counted twice.**
   - Input: two accounts from Galaz with the ids `"سعيد"` and `"سع\u06ccد"`, which look the same.
     The second has the Persian yeh, as Arabic pasted from a PDF often does. Or list the places
     `"سيدي قاسم"` and `"'Ain Aicha"`, and give a first home of `"س\u06ccدي قاسم"`, or of
     `"‘Ain Aicha"`, which is how a word processor curls an apostrophe that begins a word.
   - Right: both ids are refused as shared, and both homes are found. README.md says that names
     ignore "a curly apostrophe or a letter pasted from a PDF", and NOTES.md that ids do too.
   - Got: the roster lists and counts both ids under Galaz. Each home "isn't one of the study's
     places", though `"’Ain Aicha"` is found.
3. **A direction mark in a name is printed as `�`.**
   - Input: list the place `"فاس\u200f"` and make it a locality. Or give an account the id
     `"Amina\u200e 2"`, or the language `"Darija\u200e"`.
   - Right: `فاس`, `Amina 2` and `Darija`. README.md says that names ignore direction marks, and
     that headings print the account's own words.
   - Got: `فاس� (0 core, 0 supplementary)`, `Amina� 2` and `(Darija�)`. Questions have it too, and
     an account that copies the printed place is refused.

### For the owner to decide

- **Recording a date can undo a verdict.** Born "1960s" in Galaz, and moved to Fès at "age 6..7":
  she's supplementary in Galaz, and is asked the month of the move. Writing "1971-03" in `when`
  erases her age, as a move can't hold both. Her months in Galaz widen from 72–95 to 15–134, and she
  drops to "To follow up" until she gives the month of her birth.
- **A question that can't be answered comes back for ever,** as README.md says. So she may stay there.
- **The roster hides a core speaker's question.** Someone whose only home is "Taounate" is filed
  there, as the ticket says. `screen`'s question, which could give Galaz a core speaker, isn't shown.
- **A slip in the year of an interview is accepted.** Someone from Galaz who moved to France in
  "2025" is supplementary with no question if "2026-05" is typed as "2062-05".
- **`Roster.add` counts a volunteer twice if it's given them twice.** The command never does that.
- **Vague places are slow, which README.md's limits don't say.** Take 150 localities and 10,000
  volunteers born "1960s", each with three undated stays of "1 year". `roster` took 6 seconds with
  the stays in "France", and 329 with them in "Morocco". With one stay, in the "1990s", it took 4.

## 2027-01-07, a second review, at 2313683

The code is as it was, so all of the above still stands. This review looked at whether a question is
worth asking: every possible answer was given to the questions of some 25,000 generated accounts, and
none was refused. It also tried nulls, repeated fields, odd numbers and encodings in both files,
40,000 refusals, pipes, links and full disks, places that share a name at different depths, long
lists of languages in the criteria, and a caller that builds forms from typed text. No wrong verdict
or figure turned up.

The inputs use the example study, and a birth in Fès in "1961-03" with an interview in "2026-05",
unless they say otherwise.

### Bugs, worst first

1. **A volunteer is asked to date a short trip of known length, in place of the question that would
   decide.** She has already said that she doesn't know when it was. Since a question that can't be
   answered comes back, she stays under "To follow up" for good.
   - Input: the moves `{"to": "France", "when": "unknown", "stayed": "3 months"}`,
     `{"to": "Fès", "when": "unknown"}` and `{"to": "Morocco", "when": "2010-01"}`.
   - Right: `Where in Morocco did you move to in 2010-01? (move 3)`. "Fès" makes her core and
     "Casablanca" supplementary, whenever the trip was. NOTES.md says that the question is about what
     "leaves the most months in doubt", which is 196 for that home and 3 for the trip. The ticket on
     lengths (4ab2f90) keeps questions about a move's month only "where that matters".
   - Got: `In which month between 1961-06 and 2010-01 did you move from France to Fès? (move 2)`, from
     `screen` and `roster`. All 584 answers leave the verdict as it was, and lead to the question above.
   - It hides a length too. Take a trip to France in the "1970s" for "1 month", and one to Casablanca
     in the "1990s" for "2..5 years", each with a return at "unknown". She is asked to date the first,
     though "30 months" or "40 months" for the second decides.
2. **In the library, a form with the language "unknown" stops the caller's program.** The command
   isn't affected.
   - Input: a caller builds a `Form` as README.md's example does, with `languages: [typed]`, and
     catches what `Volunteer.from_form` fails with. `typed` is "unknown" at run time, which is how a
     date, a place or a length that isn't known is written. A blank language or id does the same.
   - Right: that one form is refused, as the command refuses it. README.md says that "the library
     refuses the same studies and forms as the command", and its list of panics doesn't have this one.
   - Got: a panic as the `Form` is built, with exit 101: `The value doesn't meet its type's where
     clause`. `stet check` gave the caller no warning of it.

### For the owner to decide

- **"Have you lived" means up to the interview, and doesn't say so.** Someone who moved to France in
  "2023" is asked `How many months, between 29 and 40, have you lived in France?` If she came in
  2023-09 and is asked in 2027-01, she truly says 40. That's accepted, and makes her supplementary.
  At the interview it was 32, which is core.
- **Someone who left for good isn't always asked when she left.** She moved to Casablanca in "1966",
  and on to France in "1970". The month that she left Fès would decide. She is asked how many months
  she stayed in Casablanca, and after 11 of the 23 answers, a second question. After "48 months" it's
  the month of the move to France. Rule 16 of NOTES.md asks for this.
- **A village can't be named by its province if a level lies between them.** List an Ouled Ali inside
  Galaz, and one inside Fès. `Taounate/Ouled Ali`, as README.md writes it, "isn't one of the study's
  places". If it's then added to Taounate, as README.md says to, Galaz loses a core speaker unnoticed.
- **Two years written as "2008-09" are read as September 2008.** Away from "2008-09" to "2011-12",
  she's supplementary with no question. With "2008..2009" and "2011..2012" she may be core.
- **A study is accepted with its two classes swapped.** Someone who left Fès for good in "1967" is
  then a core speaker. Nothing checks that core asks at least as much as supplementary.
- **Asking for households that speak only Darija is slow with a long list of languages,** since every
  other one has to be excluded. For 10,000 volunteers from Galaz, `roster` took 0.1 seconds with one
  language excluded, 8 with 499, and 150 with 7,999.
- **An account's unknown field isn't named,** though a study's is. With `"notes": "x"`, the refusal is
  `"[0].*": isn't allowed here`.
