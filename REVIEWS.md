# Reviews

## 2027-01-07, at a184aa2

Tried: 2,880 accounts made from known lives, against a separate count of every life that fits them.
`screen`'s verdicts and months and the roster's lists all agreed, and true answers to some 2,800
questions always ended in the true verdict. Also the edges of dates, ages and lengths, Arabic and
pasted names, shared names and ids, empty, cut and doubled files, 37,500 villages, 200,000
volunteers, and the library through a caller. Nothing panicked.

The inputs below use the example study, with a birth in "1961-03" and an interview in "2026-05",
unless they say otherwise.

### Bugs, worst first

1. **In the library, adding a place makes volunteers who were already read speakers for the wrong
   village.** The command isn't affected.
   - Input: read omar (first home Ourtzagh) and said (Galaz), with no moves, by
     `Volunteer.from_form`. Add `{"name": "Bni Oulid"}` before Galaz in `places`, and read the study
     again. Give that study and the two volunteers to `screen` and `Roster.add`.
   - Right: omar is core in Taounate alone, and said in Galaz too. Or the call is stopped, as it is
     for a language that the study lacks. Rule 1 of NOTES.md forbids anything else, and README.md
     said to add a place when an answer names a new one, and to read just that form again.
   - Got: omar, who never lived there, is `Galaz: core speaker (childhood months: 144; …)`, and is on
     the roster under Galaz. said has no finding for Galaz. There's no warning.
2. **Two common variant forms make a different name, so one person can be counted twice.**
   - Input: two accounts from Galaz with the ids `"سعيد"` and `"سع\u06ccد"`, which look the same.
     The second has the Persian yeh, as Arabic pasted from a PDF often does. Or list the places
     `"سيدي قاسم"` and `"'Ain Aicha"`, and give a first home of `"س\u06ccدي قاسم"`, or of
     `"‘Ain Aicha"`, which is how a word processor curls an apostrophe that begins a word.
   - Right: both ids are refused as shared, and both homes are found. README.md says that names
     ignore "a curly apostrophe or a letter pasted from a PDF", and NOTES.md that ids do too.
   - Got: the roster lists and counts both ids under Galaz. Each home "isn't one of the study's
     places", though `"’Ain Aicha"` is found.
3. **A direction mark in a name is printed as `�`.**
   - Input: list the place `"فاس\u200f"` and make it a locality. Or give an account the id
     `"Amina\u200e 2"`, or the language `"Darija\u200e"`.
   - Right: `فاس`, `Amina 2` and `Darija`. README.md says that names ignore direction marks, and
     that headings print the account's own words.
   - Got: `فاس� (0 core, 0 supplementary)`, `Amina� 2` and `(Darija�)`. Questions have it too, and
     an account that copies the printed place is refused.

### For the owner to decide

- **Recording a date can undo a verdict.** Born "1960s" in Galaz, and moved to Fès at "age 6..7":
  she's supplementary in Galaz, and is asked the month of the move. Writing "1971-03" in `when`
  erases her age, as a move can't hold both. Her months in Galaz widen from 72–95 to 15–134, and she
  drops to "To follow up" until she gives the month of her birth.
- **A question that can't be answered comes back for ever,** as README.md says. So she may stay there.
- **The roster hides a core speaker's question.** Someone whose only home is "Taounate" is filed
  there, as the ticket says. `screen`'s question, which could give Galaz a core speaker, isn't shown.
- **A slip in the year of an interview is accepted.** Someone from Galaz who moved to France in
  "2025" is supplementary with no question if "2026-05" is typed as "2062-05".
- **`Roster.add` counts a volunteer twice if it's given them twice.** The command never does that.
- **Vague places are slow, which README.md's limits don't say.** Take 150 localities and 10,000
  volunteers born "1960s", each with three undated stays of "1 year". `roster` took 6 seconds with
  the stays in "France", and 329 with them in "Morocco". With one stay, in the "1990s", it took 4.
