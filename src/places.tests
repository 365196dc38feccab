fn gazetteer(text: Str) -> Gazetteer { Gazetteer.new(json.decode<List<Listing>>(text)) }

const listings = `
  [{"name": "Morocco", "contains": [
    {"name": "Taounate", "contains": [
      {"name": "Taounate"}, {"name": "Galaz"}, {"name": "Ouled Ali"}
    ]},
    {"name": "Settat", "contains": [{"name": "Ouled Ali"}]},
    {"name": "Fès"},
    {"name": "تطوان"}
  ]}]
  `

fn morocco() -> Gazetteer { gazetteer(listings) }

test "each place gets the shortest name that finds it" {
  places = morocco()
  expect places.places.map(place => place.name) == [
    "Morocco", "Morocco/Taounate", "Taounate/Taounate", "Galaz", "Taounate/Ouled Ali", "Settat",
    "Settat/Ouled Ali", "Fès", "تطوان",
  ]
  for place in places.places { expect places.find(place.name) == place }
}

test "case, spaces and the way that an accent was typed don't matter" {
  expect morocco().find(each(" fès ", "FE\u{300}S", "morocco / Fès", "/Morocco/Fès")).name == "Fès"
}

test "a name that fits no place, or several, is refused" {
  expect morocco().find(each("Fes", "Settat/Galaz", "", "/Galaz")) fails :not_listed(_)
  expect morocco().find("Ouled Ali") fails :ambiguous(_, ["Taounate/Ouled Ali", "Settat/Ouled Ali"])
}

test "a place at the top can share its name with one inside it" {
  places = gazetteer(`[{"name": "Safi", "contains": [{"name": "Safi"}]}]`)
  expect places.places.map(place => place.name) == ["/Safi", "Safi/Safi"]
  expect places.find("Safi") fails :ambiguous(_, _)
}

test "listings that can't be told apart are refused" {
  expect gazetteer(`[{"name": "Safi"}, {"name": "safi "}]`) fails :listed_twice("/safi")
  expect Gazetteer.new([Listing { name: each(" ", "a/b", "Unknown") }]) fails :bad_name(_)
}

test "a village is inside its province, and a province leaves the village unsure" {
  places = morocco()
  village = places.find("Galaz")
  province = places.find("Morocco/Taounate")
  expect village.presence_in(village) == :inside
  expect village.presence_in(province) == :inside
  expect province.presence_in(village) == :unsure
  expect Place.unknown().presence_in(village) == :unsure
  expect village.presence_in(places.find("Taounate/Ouled Ali")) == :outside
  expect places.find("Settat/Ouled Ali").presence_in(province) == :outside
}
