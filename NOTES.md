# Notes

## Rules that must always hold
1. Nobody is a core or a supplementary speaker unless those criteria hold however their rough dates,
   lengths and places turn out.
2. Nobody who might be a core speaker is turned away, or filed as supplementary, without a question.
3. The time that someone really spent in a place is never outside the least and the most that are
   reported, and both of those could really have happened.
4. A month in a village counts toward its province exactly once.
5. Speaking another language excludes nobody, unless the study's criteria name that language.
6. A follow-up question asks for one thing that is still unknown, and answering the questions in
   turn always ends in a decision.
7. An account that contradicts itself, or names a place that the study doesn't list, is refused and
   never guessed at.
8. Which of a language's listed names is written, in an account or in the criteria, never changes a
   verdict.
9. Nobody passes or fails a language criterion through a name that the study doesn't list.
10. Adding a listed language that the criteria don't name to a household's recorded ones never
    changes a verdict.
11. No class of speaker needs more months than childhood has.
12. An account is refused if its date of birth, with any margin for "about", allows a month more
    than 1,440 months before the interview.
13. No verdict or figure rests on a life in which a stay was shorter or longer than the account
    allows.
14. Adding a length to an account, unless it's then refused, never widens a range of months or
    changes a verdict that needed no follow-up.
15. Someone might be in a class only if one life meets all of its criteria.
16. A stay outside the locality that surely lies wholly within childhood, or wholly after it, is
    asked about by its length, and is never dated for its own sake.
17. Every accepted volunteer is on the roster exactly once, and each count matches the people under
    its heading.
18. Nobody is listed under a locality in a class that `screen` doesn't give them there.
19. No change to a study's places makes anyone a speaker for a place where they never lived.
20. Whatever text a form holds, the library accepts or refuses it as the command would, and never
    crashes on it.

## Other rules
- Days are ignored. A birthday or a move counts from the start of its month, and the month of the
  interview isn't counted. So a stay that begins and ends in one month lasts no months.
- "Age 7" ends before the month of the eighth birthday.
- Absences in childhood count against childhood residence, and not as time away.
- Someone is "not eligible" only when no answer could get them into either class.
- A child's childhood counts only up to the interview.
- A home that's given as a province may have been in any place inside it, or in none that's listed.
- The first home is the one at birth. `moves` has to be given, even if it's empty.
- A volunteer can qualify for several localities, such as a village and its province, but the roster
  files them under one.
- A supplementary speaker who might be core elsewhere is listed and counted under their locality.
  They have only the questions that could make them core, and a core speaker has none.
- Languages belong to the household as a whole, and not to one home. An empty list in an account
  means that they aren't known.
- A name can't be on the list of languages twice even within one entry.
- The question is about languages if those are missing and matter. Otherwise it's about the birth if
  most answers to that would settle the matter, and otherwise about the move, the stay or the home
  that leaves the most months in doubt. Questions about core come before those about supplementary.
- A stay's dates leave no more months in doubt than it can have lasted, and it's still dated unless
  something is in more doubt. Stays in a row on one side of the locality's border count together. A
  visit home can count for more, if the lengths around it make its date decide an absence's length.
- A stay is one home. Two homes in a row outside the locality are asked about one at a time.
- A stay that may cross the start of childhood is asked about by its dates, like one that may cross
  the end, or a first home outside the locality. If the stay next to one of those is asked about by
  its length, that comes first, and then the month of the move between the two.
- Nothing is asked for the sake of a stay that surely lasted no months.
- If the dates of an account fit and its lengths don't, the refusal names the first stay that can't
  fit with the dates and the lengths before it.
- A slash at the start of a place's name, as in `/Safi`, picks the one at the top of the listings.
- Retyping a place's name in a way that names ignore, such as its case, isn't a change of places.
- All the accounts that share an id are refused. Ids are compared as names are, except that case
  counts.
- A line break or another control character in a name is printed as U+FFFD in a report. A refusal
  shows those as escapes, and direction marks too.
- A field that's unknown, or written twice, is refused in either file.
