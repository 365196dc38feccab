fn gazetteer(text: Str) -> Gazetteer { Gazetteer.new(json.decode<List<Listing>>(text)) }

const listings = `
  [{"name": "Morocco", "contains": [
    {"name": "Taounate", "contains": [
      {"name": "Taounate"}, {"name": "Galaz"}, {"name": "Ouled Ali"}
    ]},
    {"name": "Settat", "contains": [{"name": "Ouled Ali"}]},
    {"name": "Fès"},
    {"name": "تطوان"}
  ]}]
  `

fn morocco() -> Gazetteer { gazetteer(listings) }

test "each place gets the shortest name that finds it" {
  places = morocco()
  expect places.places.map(place => place.name) == [
    "Morocco", "Morocco/Taounate", "Taounate/Taounate", "Galaz", "Taounate/Ouled Ali", "Settat",
    "Settat/Ouled Ali", "Fès", "تطوان",
  ]
  for place in places.places { expect places.find(place.name) == place }
}

test "case, spaces and the way that an accent was typed don't matter" {
  expect morocco().find(each(" fès ", "FE\u{300}S", "morocco / Fès", "/Morocco/Fès")).name == "Fès"
}

test "a name that fits no place, or several, is refused" {
  expect morocco().find(each("Fes", "Settat/Galaz", "", "/Galaz")) fails :not_listed(_)
  expect morocco().find("Ouled Ali") fails :ambiguous(_, ["Taounate/Ouled Ali", "Settat/Ouled Ali"])
}

test "a mark that can't be seen doesn't hide that two villages share a name" {
  places = Gazetteer.new([
    Listing { name: "Taounate", contains: [Listing { name: "Ouled Ali\u{200f}" }] },
    Listing { name: "Settat", contains: [Listing { name: "Ouled Ali" }] },
  ])
  expect places.find("Ouled Ali") fails :ambiguous(_, _)
}

test "a refusal says what to write instead" {
  expect "{PlaceError.ambiguous("Ouled Ali", ["Taounate/Ouled Ali", "Settat/Ouled Ali"])}"
    == "'Ouled Ali' could be 'Taounate/Ouled Ali' or 'Settat/Ouled Ali'"
}

test "a place at the top can share its name with one inside it" {
  places = gazetteer(`[{"name": "Safi", "contains": [{"name": "Safi"}]}]`)
  expect places.places.map(place => place.name) == ["/Safi", "Safi/Safi"]
  expect places.find("Safi") fails :ambiguous(_, _)
}

test "listings that can't be told apart are refused" {
  expect gazetteer(`[{"name": "Safi"}, {"name": "safi "}]`) fails :listed_twice("/safi")
  name = each(" ", "\u{a0}", "\u{200f}", "a/b", "\u{ff0f}b", "Unknown", "unknown\u{200f}")
  expect Gazetteer.new([Listing { name }]) fails :bad_name(_)
}

test "a village is inside its province, and a province leaves the village unsure" {
  places = morocco()
  village = places.find("Galaz")
  province = places.find("Morocco/Taounate")
  expect village.presence_in(village) == :inside
  expect village.presence_in(province) == :inside
  expect province.presence_in(village) == :unsure
  expect Place.unknown().presence_in(village) == :unsure
  expect village.presence_in(places.find("Taounate/Ouled Ali")) == :outside
  expect places.find("Settat/Ouled Ali").presence_in(province) == :outside
}

test "each of a great many villages is outside all the others" {
  villages = List.filled_by(300, number => Listing { name: "village {number}" })
  places = Gazetteer.new([Listing { name: "Taounate", contains: villages }]).places
  for village in places[1..] {
    expect places.filter(area => village.presence_in(area) != :outside) == [places[0], village]
  }
}

// With three names in three levels, many places share one.
type Name = a | b | c
type Lineage = List<Name> where 1 <= it.size <= 3

// Lists the places that lie just inside `around`, in the order of their first mention.
fn listings_inside(around: [Name], paths: [List<Name>]) -> List<Listing> {
  paths.filter(path => path.size == around.size + 1 and path.starts_with(around)).map(path => {
    Listing { name: path[around.size].name, contains: listings_inside(path, paths) }
  })
}

fn written(path: [Name]) -> Text { path.map(name => "{name}").join("/") }

test "places nest and are found just as they're listed" (lineages: List<Lineage>) {
  var paths = List<List<Name>>()
  for lineage in lineages {
    for size in 1..=lineage.size { paths.push_unique(copy lineage[..size]) }
  }

  places = Gazetteer.new(listings_inside([], paths))
  expect places.places.size == paths.size

  found = paths.map(path => places.find("/{written(path)}"))
  for at, path in paths {
    expect places.find(found[at].name) == found[at]
    for other, area in paths {
      expected: Presence = if path.starts_with(area) {
        :inside
      } else if area.starts_with(path) {
        :unsure
      } else {
        :outside
      }

      expect found[at].presence_in(found[other]) == expected
    }
  }

  name = each(Name.all)
  for ending in [List.filled(1, name), [:a, name], [:b, :a, name]] {
    match paths.count(path => path.ends_with(ending)) {
      0 => expect places.find(written(ending)) fails :not_listed(_)
      1 => expect paths.find_where(path => path.ends_with(ending))
        == found.find(places.find(written(ending)))
      else => expect places.find(written(ending)) fails :ambiguous(_, _)
    }
  }
}
