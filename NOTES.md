# Notes

## Open questions for the owner
- **What is a supplementary speaker?** SPEC.md doesn't say. Here the study gives a second set of
  criteria for them, which also has to hold at both extremes of the dates.
- **What about someone who fits neither set?** SPEC.md names three outcomes, but lets criteria
  exclude people. So there is a fourth, "not eligible", given only when no answer could change it.
- **Which months are "time away"?** Here, those outside the locality from the end of childhood to
  the interview, added together. Absences in childhood count against childhood residence instead.
- **Should a remembered length of stay count,** as in "two years, some time in the 1990s"? Here only
  dates and ages do, so such an account may get a question that the length would have settled.
- **What if a volunteer can't answer a follow-up?** Here the same question comes back, even if
  another could settle the matter. An account has no way to say that it was asked.
- **Should "age 7" include the month of the eighth birthday,** in which a move may have come a few
  days before it? Here it doesn't, so the months can be out by one for such a move.

## Rules that must always hold
1. Nobody is a core or a supplementary speaker unless those criteria hold however their rough dates
   and places turn out.
2. Nobody who might be a core speaker is turned away, or filed as supplementary, without a question.
3. The time that someone really spent in a place is never outside the least and the most that are
   reported, and both of those could really have happened.
4. A month in a village counts toward its province exactly once.
5. Speaking another language excludes nobody, unless the study's criteria name that language.
6. A follow-up question asks for one thing that is still unknown, and answering the questions in
   turn always ends in a decision.
7. An account that contradicts itself, or names a place that the study doesn't list, is refused and
   never guessed at.
8. Which of a language's listed names is written, in an account or in the criteria, never changes a
   verdict.
9. Nobody passes or fails a language criterion through a name that the study doesn't list.
10. Adding a listed language that the criteria don't name to a household's recorded ones never
    changes a verdict.
11. No class of speaker needs more months than childhood has.
12. An account is refused if its date of birth, with any margin for "about", allows a month more
    than 1,440 months before the interview.

## Other rules
- Days are ignored. A birthday or a move counts from the start of its month, and the month of the
  interview isn't counted. So a stay that begins and ends in one month lasts no months.
- A child's childhood counts only up to the interview.
- A home that's given as a province may have been in any place inside it, or in none that's listed.
- The first home is the one at birth. `moves` has to be given, even if it's empty.
- A volunteer can represent several localities, such as a village and its province.
- Languages belong to the household as a whole, and not to one home. An empty list means that they
  aren't known, and "unknown" is refused as a language.
- The question is about languages if those are missing and matter. Otherwise it's about the birth if
  most answers to that would settle the matter, and otherwise about the move or the home that leaves
  the most months in doubt. Questions about core come before those about supplementary.
- A slash at the start of a place's name, as in `/Safi`, picks the one at the top of the listings.
- All the accounts that share an id are refused. Ids are compared as names are, except that case
  counts.
- A field that's unknown, or written twice, is refused in either file.
