// A study's nested places, and how to find one by its name.
import json { Json }
import sha256
import unicode
import ./names

// A place as the researchers list it, with the places that lie inside it.
pub data Listing is Json { name: Text, contains: List<Listing> = [] }

// A place's position in each level of the listings, from the outermost in. One place lies inside
// another if its address begins with the other's.
pub type Address = List<Int>

// A digest of all of a study's places, with their order and their nesting. The same address may
// stand for another place in another edition.
pub type Edition = [u8; 32]

// `name` is the shortest way to write the place that fits no other.
pub data Place { name: Text, address: Address, edition: Edition? = none }

// Every place lies inside this one, so a home there may have been anywhere.
pub fn Place.unknown() -> Place { Place { name: "unknown", address: [] } }

pub fn Place.is_unknown(self) -> Bool { @address.is_empty() }

// The unknown place is the same in every edition.
internal fn Place.is_in_edition(self, edition: Edition?) -> Bool {
  @is_unknown() or @edition == edition
}

// The other place lies inside this one, at any depth. No place surrounds itself.
internal fn Place.surrounds(self, other: Place) -> Bool {
  other.address.size > @address.size and other.address.starts_with(@address)
}

// Whether a home was in some area. It's unsure if only a larger place around that area is known.
pub type Presence = inside | unsure | outside

internal fn Place.presence_in(self, area: Place) -> Presence {
  proved require area.is_unknown() or @is_in_edition(area.edition)

  if @address.starts_with(area.address) { return :inside }
  if area.address.starts_with(@address) { :unsure } else { :outside }
}

pub type PlaceError =
  | bad_name(Text)
  | listed_twice(Text)
  | not_listed(Text)
  | ambiguous(name: Text, choices: List<Text>)

pub PlaceError is Shown {
  fn text(self) -> Text {
    match self {
      :bad_name(name) => "'{name}' can't name a place: it's blank, is 'unknown' or has a slash"
      :listed_twice(name) => "'{name}' is listed twice"
      :not_listed(name) => "'{name}' isn't one of the study's places"
      :ambiguous(name, choices) => "'{name}' could be '{choices.join("' or '")}'"
    }
  }
}

pub type Gazetteer {
  pub readonly places: List<Place>,  // Each is followed by the places inside it.
  matches: Map<Text, List<Size>>,    // The positions of the places that each `key` could mean.
  internal readonly edition: Edition,
}
  claim every place in @places { place.edition == @edition }
  claim every _, positions in @matches {
    every at in positions { at < @places.size }
  }

internal fn Gazetteer.new(listings: [Listing]) -> Gazetteer {
  var places = List<Place>()
  add_places(edit places, listings, Place { name: "", address: [] })

  full_keys = places.map(place => key(place.name))
  var matches = Map<Text, List<Size>>()
  for position, place in places {
    if matches.has(full_keys[position]) { fail PlaceError.listed_twice(place.name) }
    for name in ways_to_write(place.name) { matches.get_or_insert(key(name), []).push(position) }
  }

  edition = sha256.sha256(json.encode(full_keys))
  for edit place in places {
    place.edition = edition
    place.name = ways_to_write(place.name).first_where(name => matches.get(key(name))?.size == 1)
      else panic("no two places have the same full name")
  }

  Gazetteer { places, matches, edition }
}

// Finds a place by its name, as in "Galaz". Where several share one, the places around it tell them
// apart, as in "Taounate/Ouled Ali". A slash at the start stands for the top of the listings.
pub fn Gazetteer.find(self, name: Str) -> Place fails PlaceError {
  claim never panics
  claim if succeeds { @places.has(result) }

  positions = @matches.get(key(name)) else fail PlaceError.not_listed(name)
  [position] = positions else fail PlaceError.ambiguous(name, positions.map(at => @places[at].name))

  @places[position]
}

// Adds each place under its full name, such as "/Morocco/Taounate/Galaz".
fn add_places(edit places: List<Place>, listings: [Listing], parent: Place) {
  for position, listing in listings {
    // The marks go first, or one could hide spaces that would then pass for a report's indent.
    unmarked = names.without_direction_marks(listing.name)
    name = unicode.trim(unmarked)
    if key(name) is "" | "unknown" or key(name).has('/') { fail PlaceError.bad_name(listing.name) }

    place = Place { name: "{parent.name}/{name}", address: (copy parent.address) + [position] }
    places.push(place)
    add_places(edit places, listing.contains, place)
  }
}

// Returns the endings of a full name, shortest first, and so with the full name last.
fn ways_to_write(full_name: Str) -> List<Text> {
  parts = full_name.split('/').list()
  List.filled_by(parts.size, at => parts.last_items(at + 1).join("/"))
}

// Each part of a name is compared on its own, so spaces around a slash don't count.
fn key(name: Str) -> Text { name.split('/').map(part => names.key(part)).join("/") }
