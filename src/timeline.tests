import random
import ./accounts { Move }
import ./model { Sketch }
import ./samples { Spot, account_of, move_to, timeline_of }

const whole_life = Stage {}
const childhood = Stage { until_age: 12 }

fn months(timeline: Timeline, area: Spot, stage: Stage) -> (Int, Int) {
  there = timeline.split(area.place(), stage).there
  (there.low, there.high)
}

test "exact dates give exact months" {
  timeline =
    timeline_of("1980-01", :galaz, [move_to(:casablanca, "1990-01"), move_to(:galaz, "1990-07")])
  expect months(timeline, :galaz, whole_life) == (474, 474)
  expect months(timeline, :galaz, childhood) == (138, 138)
  expect timeline.split(Spot.galaz.place(), childhood).away == Range.exactly(6)
  expect months(timeline, :ourtzagh, whole_life) == (0, 0)
}

test "a rough move between two villages leaves no doubt about their province" {
  timeline = timeline_of("1980-01", :galaz, [move_to(:ourtzagh, "1980s")])
  expect months(timeline, :galaz, childhood) == (0, 119)
  expect months(timeline, :ourtzagh, childhood) == (25, 144)
  expect months(timeline, :taounate, childhood) == (144, 144)
}

test "two stays whose dates overlap don't count a month twice" {
  timeline = timeline_of("1980-01", :galaz, [move_to(:casablanca, "1985"), move_to(:galaz, "1985")])
  expect months(timeline, :galaz, childhood) == (133, 144)
  expect months(timeline, :casablanca, childhood) == (0, 11)
}

test "a home that's only known by its province may have been in any of its villages" {
  timeline = timeline_of("1980-01", :taounate, [move_to(:galaz, "1985-01")])
  expect months(timeline, :galaz, childhood) == (84, 144)
  expect months(timeline, :ourtzagh, childhood) == (0, 60)
  expect months(timeline, :taounate, childhood) == (144, 144)
}

test "a move that's remembered by age doesn't depend on a rough birth" {
  timeline = timeline_of("1970s", :galaz, [move_to(:casablanca, "age 10")])
  expect months(timeline, :galaz, childhood) == (120, 131)
}

test "a date is narrowed by the dates around it" {
  moves = [
    move_to(:ourtzagh, "1983-01"),
    move_to(:casablanca, "unknown"),
    move_to(:galaz, "1984-01"),
  ]
  expect months(timeline_of("1980-01", :galaz, moves), :casablanca, whole_life) == (0, 12)
  expect timeline_of("1970s", :galaz, [move_to(:casablanca, "1970-03")]).lives.size == 3
}

test "a childhood that isn't over counts only until the interview" {
  timeline = timeline_of("2015-01", :galaz, [])
  expect months(timeline, :galaz, childhood) == (60, 60)
  expect months(timeline, :galaz, Stage { from_age: 12 }) == (0, 0)
}

test "dates that can't be in order have no timeline" {
  expect Timeline.of(account_of("2021", :galaz, [])) is none
  expect Timeline.of(account_of("1980", :galaz, [move_to(:galaz, each("1979", "9999", "age 41"))]))
    is none

  moves = [move_to(:casablanca, "1995"), move_to(:galaz, "age 9")]
  expect Timeline.of(account_of("1980", :galaz, moves)) is none
}

fn expect_extremes(account: Account, area: Spot) {
  readings = model.readings(account, area)
  timeline = Timeline.of(account) else {
    expect readings.is_empty()
    return
  }

  for stage in [
    Stage {},
    Stage { until_age: 1 },
    Stage { from_age: 1, until_age: 2 },
    Stage { from_age: 1 },
  ] {
    (from_age, until_age) = (Int(stage.from_age), Int(stage.until_age else 99))
    split = timeline.split(area.place(), stage)
    expect split.there == model.extremes(readings, true, from_age, until_age)
    expect split.away == model.extremes(readings, false, from_age, until_age)
  }
}

test "the least and the most are exactly those of all the lives that fit" (sketch: Sketch) {
  expect_extremes(sketch.account(), each(Spot.galaz, Spot.taounate))
}

test "the furthest dates that can be written don't overflow" {
  some(:dated(born)) = dates.read_when("about 0000..9999", 255) else panic("that's a date")
  when = dates.read_when(each("about age 0..255", "about 9999"), 255) else panic("that's a date")
  account = Account {
    born,
    first_home: Spot.galaz.place(),
    moves: [Move { to: Spot.ourtzagh.place(), when }],
    interviewed: dates.last_month,
  }

  timeline = Timeline.of(account) else panic("the move can follow the birth")
  expect months(timeline, :taounate, whole_life).1 == dates.last_month
}

test "a length narrows the dates around it, and the birth" {
  moves = [move_to(:casablanca, "age 20", "12 months"), move_to(:galaz, "1985-06")]
  lives = timeline_of("1960s", :galaz, moves).lives
  expect lives.size == 12 and dates.month_text(lives[0].dates[0].low) == "1963-07"
  expect lives.all(life => life.dates[1] == Range.exactly(12 * 1984 + 5))
}

test "the last stay lasts until the interview" {
  expect Timeline.of(account_of("1980", :galaz, [move_to(:casablanca, "1990s", "2 years")])) is none
  timeline = timeline_of("1980-01", :galaz, [move_to(:casablanca, "unknown", "30 months")])
  expect timeline.lives[0].dates[1] == Range.exactly(12 * 2020 - 30)
}

test "with lengths, the dates that are left are those of the lives that fit" (seed: Int) {
  var rng = random.new(seed)
  account = model.draw_account(edit rng)
  by_birth = model.readings(account, :unknown)
    .chunks_by(reading => reading.date(0))
    .map(readings => {
      List.filled_by(account.moves.size + 2, event => {
        model.range_of(readings.map(reading => reading.date(event)))
      })
    })

  timeline = Timeline.of(account) else {
    expect by_birth.is_empty()
    return
  }

  expect timeline.lives.map(life => life.dates) == by_birth
}

test "a stay of known length loses no more months than it lasted, wherever it falls" {
  trip = [move_to(:casablanca, "unknown", "2 years"), move_to(:galaz, "unknown")]
  timeline = timeline_of("1980-01", :galaz, trip)
  expect months(timeline, :casablanca, whole_life) == (18, 30)
  expect months(timeline, :galaz, childhood) == (114, 144)
  expect months(timeline, :galaz, Stage { from_age: 3, until_age: 4 }) == (0, 12)
}

test "with lengths, the least and the most are exactly those of all the lives that fit" (
  seed: Int,
) {
  var rng = random.new(seed)
  expect_extremes(model.draw_account(edit rng), each(Spot.galaz, Spot.taounate))
}
