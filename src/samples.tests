// A few places, and a short way to write an account, for the tests of several modules.
import ./accounts { Account, Move }
import ./criteria { Criteria }
import ./dates
import ./languages { Glossary, Language, LanguageListing }
import ./lengths
import ./places { Gazetteer, Listing, Place }
import ./study { Childhood, Rules }
import ./timeline { Timeline }

// Galaz and Ourtzagh are villages in the province of Taounate.
pub table Spot | address: List<Int> {
  taounate     | [0]
  galaz        | [0, 0]
  ourtzagh     | [0, 1]
  casablanca   | [1]
  unknown      | []
}

pub const sample_gazetteer = Gazetteer.new([
  Listing { name: "taounate", contains: [Listing { name: "galaz" }, Listing { name: "ourtzagh" }] },
  Listing { name: "casablanca" },
]) catch _ {
  panic("the names differ")
}

pub fn Spot.place(self) -> Place {
  Place { name: @name, address: @address, edition: sample_gazetteer.edition }
}

// `date` and `stayed` are written as on a form.
pub fn move_to(spot: Spot, date: Str, stayed: Str = "unknown") -> Move {
  Move { to: spot.place(), when: when(date), stayed: length(stayed) }
}

// The account of someone who was interviewed in January 2020.
pub fn account_of(born: Str, first_home: Spot, moves: [Move]) -> Account {
  :dated(months) = when(born) else panic("a birth has a date")
  Account { born: months, first_home: first_home.place(), moves, interviewed: 12 * 2020 }
}

pub fn timeline_of(born: Str, first_home: Spot, moves: [Move]) -> Timeline {
  Timeline.of(account_of(born, first_home, moves)) else panic("some life fits")
}

fn when(text: Str) -> dates.When { dates.read_when(text, 2) else panic("that's a date") }

fn length(text: Str) -> lengths.Length? {
  if text == "unknown" { return none }

  lengths.read_length(text, 6) else panic("that's a length")
}

pub const sample_rules = Rules {
  childhood: Childhood { until_age: 12 },
  core: Criteria { min_childhood_months: 120, max_months_away: 36 },
  supplementary: Criteria { min_childhood_months: 60 },
}

// Each of these is a language of its own.
pub fn glossary_of(names: [Language]) -> Glossary {
  Glossary.new(names.map(name => LanguageListing { name })) catch _ { panic("the names differ") }
}
