# Notes

## Rules that must always hold
1. Verdicts and figures rest only on lives that fit the whole account: its dates, its lengths and
   its places. Someone is a speaker of a class only if all of those lives meet its criteria, and
   might be one only if a single life meets all of them.
2. Nobody who might be a core speaker is turned away, or filed as supplementary, without a question.
3. The time that someone really spent in a place is never outside the least and the most that are
   reported, and both of those could really have happened.
4. A month in a village counts toward its province exactly once.
5. Adding a length to an account, unless it's then refused, never widens a range of months or
   changes a verdict that needed no follow-up.
6. A language that the criteria don't name excludes nobody, and adding a listed one to a household's
   recorded languages never changes a verdict.
7. A language criterion is passed or failed only through names that the study lists, and which of a
   language's names is written, in an account or in the criteria, never changes a verdict.
8. A follow-up question asks for one thing that is still unknown, and answering the questions in
   turn always ends in a decision.
9. A stay outside the locality that surely lies wholly within childhood, or wholly after it, is
   asked about by its length, and is never dated for its own sake.
10. An account is refused, and never guessed at, if it contradicts itself, names a place that the
    study doesn't list, or has a date of birth that, with any margin for "about", allows a month
    more than 1,440 months before the interview.
11. Whatever text a form holds, the library accepts or refuses it as the command would, and never
    crashes on it.
12. No class of speaker needs more months than childhood has.
13. Every accepted volunteer is on the roster exactly once, and each count matches the people under
    its heading. Nobody is listed under a locality in a class that `screen` doesn't give them there.
14. No change to a study's places makes anyone a speaker for a place where they never lived.

## Other rules

### Counting months
- Days are ignored. A birthday or a move counts from the start of its month, and the month of the
  interview isn't counted. So a stay that begins and ends in one month lasts no months.
- "Age 7" ends before the month of the eighth birthday.
- A child's childhood counts only up to the interview.
- A home that's given as a province may have been in any place inside it, or in none that's listed.

### Choosing a question
- Questions about core come before those about supplementary.
- The question is about languages if those are missing and matter. Otherwise it's about the birth if
  most answers to that would settle the matter, and otherwise about the move, the stay or the home
  that leaves the most months in doubt.
- A stay's dates leave no more months in doubt than it can have lasted. Stays in a row on one side
  of the locality's border count together. A visit home can count for more, if the lengths around it
  make its date decide an absence's length.
- A tie goes to a date whose doubt was cut down in that way, and to the roughest such date.
  Otherwise it goes to whatever comes first in the account.
- A stay is one home. Two homes in a row outside the locality are asked about one at a time.
- A stay that may cross the start or the end of childhood is asked about by its dates, and so is a
  first home outside the locality. If the stay next to one of those is asked about by its length,
  that comes first, and then the month of the move between the two.
- Nothing is asked for the sake of a stay that surely lasted no months.

### Names
- A slash at the start of a place's name, as in `/Safi`, picks the one at the top of the listings.
- Retyping a place's name in a way that names ignore, such as its case, isn't a change of places.
- A name can't be on the list of languages twice even within one entry.
- A line break or another control character in a name is printed as U+FFFD in a report. A refusal
  shows those as escapes, and direction marks too.

### Refusals
- A field that's unknown, or written twice, is refused in either file. An account's unknown field
  is shown as `*`, and not by its name.
- All the accounts that share an id are refused. Ids are compared as names are, except that case
  counts.
- An account with several faults is refused for one. A field that's missing, unknown or of the wrong
  type comes first, then a blank id or a blank or "unknown" language, then a shared id, and then the
  rest.
- If the dates of an account fit and its lengths don't, the refusal names the first stay that can't
  fit with the dates and the lengths before it.
