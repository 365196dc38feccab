// A study's list of languages, and how to find one by any of its names.
import json { Json }
import ./names
import ./truth { goes_by, includes, is_listed, spelling }

// Taking "unknown" for a language, as it's written for dates and places, would let a household pass
// an exclusion without being asked.
pub type Language = Text where names.key(it) is not "" | "unknown", "must name a language"

// A language as the researchers list it. All of its names mean the same.
pub data LanguageListing is Json { name: Language, also: List<Language> = [] }

internal data ListedTwice { name: Text }

pub type Glossary {
  pub readonly listings: List<LanguageListing>,
  positions: Map<Text, Size>,  // The position of the listing that has each `names.key`.
}
  claim indexes(@positions, @listings)

spec fn indexes(positions: Map<Text, Size>, listings: [LanguageListing]) -> Bool {
  (every key, at in positions { at < listings.size and has_spelling(listings[at], key) })
    and every at, listing in listings { is_indexed(listing, at, positions) }
}

spec fn has_spelling(listing: LanguageListing, key: Str) -> Bool {
  spelling(listing.name) == key or any other in listing.also { spelling(other) == key }
}

spec fn is_indexed(listing: LanguageListing, at: Int, positions: Map<Text, Size>) -> Bool {
  positions.get(spelling(listing.name)) == at
    and every other in listing.also { positions.get(spelling(other)) == at }
}

// These let a caller compare and print the Rules that hold one.
pub Glossary is Equal

pub Glossary is Shown {
  fn text(self) -> Text { "{@listings}" }
}

// That of a study which doesn't list its languages.
internal fn Glossary.empty() -> Glossary { Glossary { listings: [], positions: Map() } }

internal fn Glossary.new(listings: [LanguageListing]) -> Glossary fails ListedTwice {
  claim if succeeds { result.listings == listings }

  var positions = Map<Text, Size>()
  for position, listing in listings {
    // The names of the listings so far are in the map, and no others are.
    invariant indexes(positions, listings[..position])

    add_name(edit positions, listing.name, position)
    for done, name in listing.also {
      invariant every key, at in positions { at <= position and has_spelling(listings[at], key) }
      invariant every at, earlier in listings[..position] { is_indexed(earlier, at, positions) }
      invariant positions.get(spelling(listing.name)) == position
      invariant every other in listing.also[..done] { positions.get(spelling(other)) == position }

      add_name(edit positions, name, position)
    }
  }

  Glossary { listings, positions }
}

fn add_name(edit positions: Map<Text, Size>, name: Str, position: Size) {
  if positions.put(names.key(name), position) is not none { fail ListedTwice { name } }
}

// The position of the language that goes by this name, or none if the name isn't listed.
fn Glossary.find(self, name: Str) -> Size? {
  claim every at: Int {
    (result == at) == (0 <= at < @listings.size and goes_by(@listings[at], name))
  }

  @positions.get(names.key(name))
}

// Returns the first of these names that isn't on the list.
internal fn Glossary.first_unlisted(self, written: [Language]) -> Language? {
  claim (result is none) == every name in written { is_listed(self, name) }

  written.first_where(name => @find(name) is none)
}

// Returns the first of a household's languages that the study can't take. Such a name may be
// another for one that the criteria mention. Without a list they mention none, so any name will do.
pub fn Glossary.first_refused(self, spoken: [Language]) -> Language? {
  if @listings.is_empty() { none } else { @first_unlisted(spoken) }
}

// Whether any of `written` is a name of this language.
internal fn Glossary.is_among(self, language: Str, written: [Language]) -> Bool {
  claim result == includes(self, written, language)

  position = @find(language) else return false
  written.any(name => @find(name) == position)
}
