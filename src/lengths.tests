fn months(text: Str, about_months: StayMargin = 6) -> (Int, Int)? {
  length = try read_length(text, about_months)
  (length.low, length.high)
}

test "months are exact, and years allow six months on each side" {
  expect months("18 months") == (18, 18)
  expect months("6..9 months") == (6, 9)
  expect months("2 years") == (18, 30)
  expect months("1..2 years") == (6, 30)
}

test "'about' adds the study's margin on each side" {
  expect months("about 2 years") == (12, 36)
  expect months("about 18 months", 1) == (17, 19)
  expect months("about 6..9 months", 0) == (6, 9)
}

test "no length goes below zero" {
  expect months("0 years") == (0, 6)
  expect months("about 2 months") == (0, 8)
}

test "a unit may be singular or plural with any number" {
  expect months(each("1 month", "1 months")) == (1, 1)
  expect months(each("3 year", "3 years")) == (30, 42)
}

test "the largest numbers don't overflow" {
  most = Int.max_value()
  expect months("{most} years") == (endless, endless)
  expect months("1..{most} years") == (6, endless)
  expect months("about 2 years", most) == (0, endless)
  expect months("about {most} months", most - 5) == (5, endless)
}

test "anything else is refused" {
  text = each(
    "",
    "2",
    "years",
    "two years",
    "1.5 years",
    "3..2 years",
    "about 3..2 months",
    "-1 months",
    "+1 months",
    "1.. years",
    "..2 years",
    "1..2..3 years",
    "2 weeks",
    "2 years 3 months",
    "about",
    "about unknown",
    "about about 2 years",
  )
  expect read_length(text, 6) is none
}
