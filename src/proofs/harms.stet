// The terms that only the promises in harms.stet use, and then the lemmas that prove them.
part of harms

// The accounts are the same, except that some stays which had no length may now have one.
spec fn adds_lengths(before: Account, after: Account) -> Bool {
  after.born == before.born
    and after.first_home == before.first_home
    and after.interviewed == before.interviewed
    and after.moves.size == before.moves.size
    and every at, move in before.moves {
      after.moves[at].to == move.to
        and after.moves[at].when == move.when
        and (move.stayed is none or after.moves[at].stayed == move.stayed)
    }
}

spec fn is_inside(narrow: Range, wide: Range) -> Bool {
  wide.low <= narrow.low and narrow.high <= wide.high
}

// Two follow-ups are the same verdict if the same thing is at stake.
spec fn is_same_verdict(one: Verdict, other: Verdict) -> Bool {
  if one is :follow_up(stake, _) {
    other is :follow_up(its_stake, _) and its_stake == stake
  } else {
    other == one
  }
}

spec fn mean_the_same(written: [Language], reworded: [Language], glossary: Glossary) -> Bool {
  reworded.size == written.size
    and every at, name in written { are_one_language(glossary, name, reworded[at]) }
}

spec fn ask_the_same(asked: Criteria, reworded: Criteria, glossary: Glossary) -> Bool {
  reworded.min_childhood_months == asked.min_childhood_months
    and reworded.max_months_away == asked.max_months_away
    and mean_the_same(asked.required_languages, reworded.required_languages, glossary)
    and mean_the_same(asked.excluded_languages, reworded.excluded_languages, glossary)
}

spec fn names_only_listed(asked: Criteria, glossary: Glossary) -> Bool {
  (every language in asked.required_languages { is_listed(glossary, language) })
    and every language in asked.excluded_languages { is_listed(glossary, language) }
}

spec fn names(asked: Criteria, glossary: Glossary, language: Str) -> Bool {
  includes(glossary, asked.required_languages, language)
    or includes(glossary, asked.excluded_languages, language)
}

spec fn names_no_language(asked: Criteria) -> Bool {
  asked.required_languages.size == 0 and asked.excluded_languages.size == 0
}

proof fn lengths_only_rule_out(before: Account, after: Account) {
  require adds_lengths(before, after)
  claim every truth: Truth {
    if fits(truth, after) { fits(truth, before) }
  }
}

proof fn suits_alike(
  asked: Criteria,
  glossary: Glossary,
  spoken: [Language],
  more: [Language],
  extra: Language,
) {
  require more == spoken + [extra] and not names(asked, glossary, extra)
  claim languages_suit(asked, glossary, more) == languages_suit(asked, glossary, spoken)
}

proof fn rewording_suits_alike(
  asked: Criteria,
  reworded: Criteria,
  glossary: Glossary,
  spoken: [Language],
  respoken: [Language],
) {
  require ask_the_same(asked, reworded, glossary) and mean_the_same(spoken, respoken, glossary)
  claim languages_suit(reworded, glossary, respoken) == languages_suit(asked, glossary, spoken)

  // Each required language is found in the household under both wordings, or under neither.
  prove every at, name in asked.required_languages {
    includes(glossary, respoken, reworded.required_languages[at])
      == includes(glossary, spoken, name)
  } by {
    rewording_includes_alike(glossary, spoken, respoken, name, reworded.required_languages[at])
  }

  // The same goes for each excluded language.
  prove every at, name in asked.excluded_languages {
    includes(glossary, respoken, reworded.excluded_languages[at])
      == includes(glossary, spoken, name)
  } by {
    // Both of its names find the same listing.
    rewording_includes_alike(glossary, spoken, respoken, name, reworded.excluded_languages[at])
  }
}

proof fn rewording_includes_alike(
  glossary: Glossary,
  spoken: [Language],
  respoken: [Language],
  name: Language,
  other: Language,
) {
  require mean_the_same(spoken, respoken, glossary) and are_one_language(glossary, name, other)
  claim includes(glossary, respoken, other) == includes(glossary, spoken, name)
}

proof fn lifelong_months(truth: Truth, area: [Int], childhood: Childhood, end: Int) {
  require truth.homes == [area] and truth.dates.size == 2 and end <= interview_of(truth)
  decreases end - birth_of(truth)

  spec lived = min(end - birth_of(truth), 12 * Int(childhood.until_age))
  claim true_months_before(truth, area, true, as_a_child(childhood), end)
    == max(lived - 12 * Int(childhood.from_age), 0)
  claim true_months_before(truth, area, false, since_childhood(childhood), end) == 0

  if end > birth_of(truth) { lifelong_months(truth, area, childhood, end - 1) }
}

proof fn counted_month_exists(truth: Truth, area: [Int], stage: Stage, end: Int) {
  decreases end - birth_of(truth)
  claim if true_months_before(truth, area, true, stage, end) > 0 {
    any month in birth_of(truth)..end { lived_in(truth, area, month) }
  }

  if end > birth_of(truth) { counted_month_exists(truth, area, stage, end - 1) }
}
