// Dates as people remember them. Each stands for a range of months, and days are ignored.

// No date can be written past "about 9999", with the widest margin that a study can choose.
pub const last_month = 12 * (10_000 + 255)

// The number of months since January of the year 0.
pub type Month = Int where 0 <= it <= last_month

// A number of months, or a Month, that is only known to lie between two ends. Both are included.
pub data Range { low: Int, high: Int } where low <= high

pub fn Range.exactly(value: Int) -> Range { Range { low: value, high: value } }

pub fn Range.is_exact(self) -> Bool { @low == @high }

// The narrowest range that includes both.
pub fn Range.cover(self, other: Range) -> Range {
  Range { low: min(@low, other.low), high: max(@high, other.high) }
}

// Dates or ages as they were remembered. The limits keep sums of them from overflowing.
pub type Remembered = Range where 0 <= it.low and it.high <= last_month

// When something happened.
pub type When =
  | dated(Remembered)  // in one of these months
  | aged(Remembered)   // when the person was this many months old
  | unknown

// Reads "1987-03", "1987", "1980s", "1985..1988-06", "age 7", "age 7..9" or "unknown". All but the
// last can follow "about ", which widens them by `about_years` on each side.
pub fn read_when(text: Str, about_years: u8) -> When? {
  claim never panics

  if text == "unknown" { return :unknown }

  margin = if text.starts_with("about ") { 12 * Int(about_years) } else { 0 }
  rest = text.trim_prefix("about ")
  if rest.strip_prefix("age ") is some(ages) {
    return :aged(widen(try read_span(ages, read_age), margin))
  }

  :dated(widen(try read_span(rest, read_date), margin))
}

// "About" adds the margin on each side of what follows it, and nothing else has a margin.
pub proof fn about_adds_the_margin(text: Str, rough_text: Str, about_years: u8) {
  require not text.starts_with("about ") and rough_text.strip_prefix("about ") == text

  spec plain = read_when(text, 0)
  spec rough = read_when(rough_text, about_years)
  spec margin = 12 * Int(about_years)
  claim read_when(text, about_years) == plain
  claim match plain {
    some(:dated(exact)) => rough is some(:dated(wide)) and is_wider_by(margin, wide, exact)
    some(:aged(exact)) => rough is some(:aged(wide)) and is_wider_by(margin, wide, exact)
    else => rough is none
  }
}

spec fn is_wider_by(margin: Int, wide: Range, exact: Range) -> Bool {
  wide.low == max(exact.low - margin, 0) and wide.high == exact.high + margin
}

// Reads one month, such as "1987-03".
pub fn read_month(text: Str) -> Month? {
  (year, month_digits) = text.cut('-')
  month = try read_digits(try month_digits, 2)
  if not 1 <= month <= 12 { return none }

  12 * (try read_digits(year, 4)) + month - 1
}

// Writes a month as `read_month` reads it.
pub fn month_text(month: Month) -> Text {
  "{month.floor_div(12).zero_pad(4)}-{(month.floor_mod(12) + 1).zero_pad(2)}"
}

// There are no ages below zero, and no months before the year 0.
fn widen(range: Range, margin: Int) -> Range {
  Range { low: max(range.low - margin, 0), high: range.high + margin }
}

// Reads one item, or two with ".." between them.
fn read_span(text: Str, read_item: fn(Str) -> Range?) -> Range? {
  (first, last) = text.cut_text("..")
  low = (try read_item(first)).low
  high = (try read_item(last else first)).high
  if low <= high { Range { low, high } } else { none }
}

fn read_date(text: Str) -> Range? {
  if text.has('-') { return Range.exactly(try read_month(text)) }
  if text.strip_suffix("0s") is some(decade) { return years(10 * (try read_digits(decade, 3)), 10) }

  years(try read_digits(text, 4), 1)
}

fn read_age(text: Str) -> Range? { years(Int(try u8.of(try text.parse_digits(10))), 1) }

// All the months of `count` years, beginning with the year `first`.
fn years(first: Int, count: Int) -> Range {
  Range { low: 12 * first, high: 12 * (first + count) - 1 }
}

// The number of digits is fixed, so that "87" isn't taken for a year in the first century.
fn read_digits(text: Str, count: Int) -> Int? {
  proved require 2 <= count <= 4
  claim if result is some(number) { 0 <= number < 10.power(count) }

  // Each digit is below 10.
  prove if text.size == count and text.parse_digits(10) is some(number) { number < 10.power(count) }

  if text.size == count { text.parse_digits(10) } else { none }
}
