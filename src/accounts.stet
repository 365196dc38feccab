// What a volunteer remembers of their homes, once the words on their form have been understood.
import ./dates { Month, Range, Remembered, When }
import ./lengths { Length, endless }
import ./places { Edition, Place, Presence }
import ./stages { Stage }
import ./truth { Truth, fits, said_address, true_months }

// `stayed` lasts until the next move, or for the last move, until the interview.
pub data Move { to: Place, when: When, stayed: Length? = none }

// The moves are in the order in which they happened.
pub data Account { born: Remembered, first_home: Place, moves: List<Move>, interviewed: Month }

// The first home is home 0. Moves are numbered from 1, and move n leads to home n.
pub fn Account.home(self, number: Int) -> read Place {
  if number == 0 { @first_home } else { @moves[number - 1].to }
}

// How long the account says that each home was lived in.
internal fn Account.lengths(self) -> List<Length> {
  claim are_lengths(result, self)

  any_length: Length = Range { low: 0, high: endless }
  [any_length] + @moves.map(move => move.stayed else any_length)
}

// The account was read for this edition of a study's places, or all its homes are unknown. Only
// then can its homes be compared with those places.
internal fn Account.has_homes_in(self, edition: Edition?) -> Bool {
  @first_home.is_in_edition(edition) and @moves.all(move => move.to.is_in_edition(edition))
}

// Says for each home whether it was in the area.
pub fn Account.presences(self, area: Place) -> List<Presence> {
  proved require area.is_unknown() or @has_homes_in(area.edition)
  claim are_presences(result, self, area.address)

  List.filled_by(@moves.size + 1, number => @home(number).presence_in(area))
}

// A quick test that spares counting months for most of a large study's places.
pub fn Account.was_never_in(self, area: Place) -> Bool {
  proved require area.is_unknown() or @has_homes_in(area.edition)
  claim if result {
    every truth: Truth {
      every stage: Stage {
        if fits(truth, self) { true_months(truth, area.address, true, stage) == 0 }
      }
    }
  }

  @first_home.presence_in(area) == :outside
    and @moves.all(move => move.to.presence_in(area) == :outside)
}

pub spec fn has_no_lengths(account: Account) -> Bool {
  every move in account.moves { move.stayed is none }
}

pub spec fn are_lengths(lengths: [Length], account: Account) -> Bool {
  lengths.size == account.moves.size + 1
    and lengths[0].low == 0
    and lengths[0].high == endless
    and every at in 0..account.moves.size {
      if account.moves[at].stayed is some(length) {
        lengths[at + 1] == length
      } else {
        lengths[at + 1].low == 0 and lengths[at + 1].high == endless
      }
    }
}

pub spec fn are_presences(presences: [Presence], account: Account, area: [Int]) -> Bool {
  presences.size == account.moves.size + 1 and every home in 0..presences.size {
    said = said_address(account, home)
    (presences[home] == :inside) == area.is_prefix_of(said)
      and (presences[home] == :outside) == not (area.is_prefix_of(said) or said.is_prefix_of(area))
  }
}
