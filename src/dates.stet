// Dates as people remember them. Each stands for a range of months, and days are ignored.

// No date can be written past "about 9999", with the widest margin that a study can choose.
pub const last_month = 12 * (10_000 + 255)

// The number of months since January of the year 0.
pub type Month = Int where 0 <= it <= last_month

// A number of months, or a Month, that is only known to lie between two ends. Both are included.
pub data Range { low: Int, high: Int } where low <= high

pub fn Range.exactly(value: Int) -> Range { Range { low: value, high: value } }

pub fn Range.is_exact(self) -> Bool { @low == @high }

// The narrowest range that includes both.
pub fn Range.cover(self, other: Range) -> Range {
  Range { low: min(@low, other.low), high: max(@high, other.high) }
}

// Dates or ages as they were remembered. The limits keep sums of them from overflowing.
pub type Remembered = Range where 0 <= it.low and it.high <= last_month

// When something happened.
pub type When =
  | dated(Remembered)  // in one of these months
  | aged(Remembered)   // when the person was this many months old
  | unknown

// Reads "1987-03", "1987", "1980s", "1985..1988-06", "age 7", "age 7..9" or "unknown". All but the
// last can follow "about ", which widens them by `about_years` on each side.
pub fn read_when(text: Str, about_years: u8) -> When? {
  if text == "unknown" { return :unknown }

  margin = if text.starts_with("about ") { 12 * Int(about_years) } else { 0 }
  rest = text.trim_prefix("about ")
  if rest.strip_prefix("age ") is some(ages) {
    return :aged(widen(try read_span(ages, read_age), margin))
  }

  :dated(widen(try read_span(rest, read_date), margin))
}

// Reads one month, such as "1987-03".
pub fn read_month(text: Str) -> Month? {
  (year, month_digits) = text.cut('-')
  month = try read_digits(try month_digits, 2)
  if not 1 <= month <= 12 { return none }

  12 * (try read_digits(year, 4)) + month - 1
}

// Writes a month as `read_month` reads it.
pub fn month_text(month: Month) -> Text {
  "{month.floor_div(12).zero_pad(4)}-{(month.floor_mod(12) + 1).zero_pad(2)}"
}

// There are no ages below zero, and no months before the year 0.
fn widen(range: Range, margin: Int) -> Range {
  Range { low: max(range.low - margin, 0), high: range.high + margin }
}

// Reads one item, or two with ".." between them.
fn read_span(text: Str, read_item: fn(Str) -> Range?) -> Range? {
  (first, last) = text.cut_text("..")
  low = (try read_item(first)).low
  high = (try read_item(last else first)).high
  if low <= high { Range { low, high } } else { none }
}

fn read_date(text: Str) -> Range? {
  if text.has('-') { return Range.exactly(try read_month(text)) }
  if text.strip_suffix("0s") is some(decade) { return years(10 * (try read_digits(decade, 3)), 10) }

  years(try read_digits(text, 4), 1)
}

fn read_age(text: Str) -> Range? { years(Int(try u8.of(try text.parse_digits(10))), 1) }

// All the months of `count` years, beginning with the year `first`.
fn years(first: Int, count: Int) -> Range {
  Range { low: 12 * first, high: 12 * (first + count) - 1 }
}

// The number of digits is fixed, so that "87" isn't taken for a year in the first century.
fn read_digits(text: Str, count: Int) -> Int? {
  if text.size == count { text.parse_digits(10) } else { none }
}
