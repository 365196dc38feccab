fn month(year: Int, number: Int) -> Month { 12 * year + number - 1 }

fn dated(low: Month, high: Month) -> When { :dated(Range { low, high }) }

test "a date covers every month that it could mean" {
  expect read_when("1987-03", 2) == dated(month(1987, 3), month(1987, 3))
  expect read_when("1987", 2) == dated(month(1987, 1), month(1987, 12))
  expect read_when("1980s", 2) == dated(month(1980, 1), month(1989, 12))
  expect read_when("1985..1988-06", 2) == dated(month(1985, 1), month(1988, 6))
  expect read_when("1970s..1980s", 2) == dated(month(1970, 1), month(1989, 12))
  expect read_when("unknown", 2) == :unknown
}

test "an age lasts until the next birthday" {
  expect read_when("age 0", 2) == :aged(Range { low: 0, high: 11 })
  expect read_when("age 7..9", 2) == :aged(Range { low: 84, high: 119 })
}

test "'about' adds the study's margin on each side" {
  expect read_when("about 1990", 2) == dated(month(1988, 1), month(1992, 12))
  expect read_when("about 1990", 0) == dated(month(1990, 1), month(1990, 12))
  expect read_when("about age 7", 1) == :aged(Range { low: 72, high: 107 })
  expect read_when("about age 1", 2) == :aged(Range { low: 0, high: 47 })
}

test "anything else is refused" {
  text = each(
    "",
    "87",
    "19870",
    "-1987",
    "1987-3",
    "1987-00",
    "1987-13",
    "1987-03-01",
    "1985s",
    "80s",
    "1988..1985",
    "1985..",
    "..1985",
    "1985..1986..1987",
    "age",
    "age -1",
    "age 9..7",
    "age 1987",
    "about",
    "about unknown",
    "about about 1990",
  )
  expect read_when(text, 2) is none
}

test "a month reads back from its text" {
  first_or_last = each(month(0, 1), month(1987, 1), month(1987, 12), month(9999, 12))
  expect read_month(month_text(first_or_last)) == first_or_last
}
