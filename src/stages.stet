// Parts of a life, by age and by the calendar.
import ./dates { Month }

// The part of a life between two birthdays. Without `until_age`, it lasts until the interview.
pub data Stage { from_age: u8 = 0, until_age: u8? = none }
  where from_age <= (until_age else from_age)

// The months `from..until`.
pub data Period { from: Month, until: Month } where from <= until

// The number of months that are in both periods.
pub fn Period.overlap(self, other: Period) -> Int {
  max(min(@until, other.until) - max(@from, other.from), 0)
}

pub fn Period.includes(self, other: Period) -> Bool {
  @from <= other.from and other.until <= @until
}
