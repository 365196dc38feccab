// Lengths of stay as people remember them. Each stands for a range of months.
import ./dates { Range, last_month }

// Every stay is shorter than this, so all the numbers from here up mean the same.
pub const endless = last_month + 1

pub type Length = Range where 0 <= it.low and it.high <= endless

// How many months "about" adds on each side of a length.
pub type StayMargin = Int where it >= 0

// Reads "18 months", "6..9 months", "2 years" or "1..2 years". Any of them can follow "about ",
// which widens it by `about_months` on each side.
pub fn read_length(text: Str, about_months: StayMargin) -> Length? {
  claim never panics

  (numbers, unit) = text.trim_prefix("about ").cut(' ')
  (first, last) = numbers.cut_text("..")
  low = try first.parse_digits(10)
  high = try (last else first).parse_digits(10)
  if low > high { return none }

  margin = if text.starts_with("about ") { i128(about_months) } else { 0 }
  match try unit {
    "month" | "months" => between(low - margin, high + margin)
    // Years are rounded to the nearest.
    "year" | "years" => between(12 * i128(low) - 6 - margin, 12 * i128(high) + 6 + margin)
    else => none
  }
}

// "About" adds the margin on each side of what follows it, and nothing else has a margin.
pub proof fn about_adds_the_margin(text: Str, rough_text: Str, about_months: StayMargin) {
  require not text.starts_with("about ") and rough_text.strip_prefix("about ") == text

  spec plain = read_length(text, 0)
  spec rough = read_length(rough_text, about_months)
  claim read_length(text, about_months) == plain
  claim if plain is some(exact) {
    rough is some(wide)
      and (exact.low == endless or wide.low == max(exact.low - about_months, 0))
      and wide.high == min(exact.high + about_months, endless)
  } else {
    rough is none
  }
}

fn between(low: i128, high: i128) -> Length {
  Range { low: Int(low.clamp(0, endless)), high: Int(high.clamp(0, endless)) }
}
