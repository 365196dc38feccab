// A slow, plain model for the tests to compare with. It lists every life that an account could
// describe, and counts months one at a time. It calls none of the code that it checks.
import random
import ./accounts { Account, Move }
import ./criteria { Criteria }
import ./dates { Range, When }
import ./places { Place }
import ./samples { Spot }
import ./study { Childhood, Rules }

// A generated account of a life of three years or less, so that its readings are few enough to
// list.
pub data Sketch { birth_doubt: Doubt, first_home: Spot, moves: SketchMoves, cut_short_by: Length }
pub data SketchMove { to: Spot, kind: Kind, gap: Gap, doubt: Doubt }
pub type SketchMoves = List<SketchMove> where it.size <= 4
pub type Kind = dated | aged | unknown
pub type Doubt = Int where 0 <= it <= 4
pub type Gap = Int where -3 <= it <= 12  // A negative gap may put the moves out of order.
pub type Length = Int where 0 <= it <= 36

pub fn Sketch.account(self) -> Account {
  born = 24_000
  var moves = List<Move>(), age = 0
  for move in @moves {
    age += move.gap
    when: When = match move.kind {
      :dated => :dated(Range { low: born + age, high: born + age + move.doubt })
      :aged => :aged(Range { low: max(age, 0), high: max(age, 0) + move.doubt })
      :unknown => :unknown
    }

    moves.push(Move { to: move.to.place(), when })
  }

  Account {
    born: Range { low: born, high: born + @birth_doubt },
    first_home: @first_home.place(),
    moves,
    interviewed: born + 36 - @cut_short_by,
  }
}

// A true life of three years or less, remembered roughly and with the lengths of most of its stays.
// Now and then a length is a little out, so that no life may fit. The choices are drawn evenly,
// since generated values lean to small ones, which leave little doubt.
pub fn draw_account(edit rng: random.Rng) -> Account {
  born = 24_000
  interviewed = born + 36 - if rng.below(4) == 0 { rng.below(30) } else { 0 }
  dates = List.filled_by(1 + rng.below(4), _ => born + rng.below(interviewed - born + 1)).sorted()
  var moves = List<Move>()
  for at, month in dates {
    when: When = match rng.below(4) {
      0 => :unknown
      1 => :aged(around(month - born, 6, edit rng))
      else => :dated(around(month, 6, edit rng))
    }

    slip = if rng.below(8) == 0 { rng.below(6) } else { 0 }
    length = around((dates.get(at + 1) else interviewed) - month + slip, rng.below(4), edit rng)
    stayed = if rng.below(3) == 0 { none } else { some(length) }
    moves.push(Move { to: draw_place(edit rng), when, stayed })
  }

  Account { born: around(born, 1, edit rng), first_home: draw_place(edit rng), moves, interviewed }
}

fn around(value: Int, doubt: Int, edit rng: random.Rng) -> Range {
  Range { low: max(value - rng.below(doubt + 1), 0), high: value + rng.below(doubt + 1) }
}

fn draw_place(edit rng: random.Rng) -> Place {
  spots: List<Spot> = [:galaz, :galaz, :galaz, :casablanca, :casablanca, :ourtzagh, :taounate]
  spots[rng.below(spots.size)].place()
}

// One way that things could have been. Each home has the month in which it began, and whether it
// was in the area of interest.
pub data Reading { homes: List<(Int, Bool)>, interviewed: Int }

pub fn readings(account: Account, area: Spot) -> List<Reading> {
  var lives = List<List<(Int, Bool)>>()
  for birth in account.born.low..=min(account.born.high, account.interviewed) {
    for is_in in could_be_in(account.first_home.name, area) { lives.push([(birth, is_in)]) }
  }

  var stayed: Range? = none  // in the latest home
  for move in account.moves {
    var longer = List<List<(Int, Bool)>>()
    for homes in lives {
      for month in homes[homes.size - 1].0..=account.interviewed {
        if not agrees(move.when, month, homes[0].0) { continue }
        if not may_end(homes, month, stayed) { continue }
        for is_in in could_be_in(move.to.name, area) { longer.push(homes + [(month, is_in)]) }
      }
    }

    lives = longer
    stayed = move.stayed
  }

  lives.retain(homes => may_end(homes, account.interviewed, stayed))
  lives.map(homes => Reading { homes, interviewed: account.interviewed })
}

// Whether the stay in the last of these homes has the remembered length, if it ends in this month.
fn may_end(homes: [(Int, Bool)], month: Int, stayed: Range?) -> Bool {
  length = stayed else return true
  length.low <= month - homes[homes.size - 1].0 <= length.high
}

// The birth is event 0, move n is event n, and the interview comes last.
pub fn Reading.date(self, event: Int) -> Int { @homes.get(event)?.0 else @interviewed }

// Whether all of the stay in a home is between two ages, in months. No age comes after the
// interview.
pub fn Reading.is_between_ages(self, home: Int, from: Int, until: Int) -> Bool {
  min(@date(0) + from, @interviewed) <= @date(home) and @date(home + 1) <= @date(0) + until
}

pub fn range_of(values: [Int]) -> Range {
  sorted = values.sorted()
  Range { low: sorted[0], high: sorted[sorted.size - 1] }
}

fn agrees(when: When, month: Int, birth: Int) -> Bool {
  match when {
    :dated(range) => range.low <= month <= range.high
    :aged(range) => range.low <= month - birth <= range.high
    :unknown => true
  }
}

fn could_be_in(home: Str, area: Spot) -> List<Bool> {
  match (home, area) {
    (_, :unknown) | ("galaz" | "ourtzagh", :taounate) => [true]
    ("unknown", _) | ("taounate", :galaz | :ourtzagh) => [true, false]
    else => [home == area.name]
  }
}

// Counts the months between two ages that were spent in the area, or else away from it.
pub fn Reading.months(self, is_in: Bool, from_age: Int, until_age: Int) -> Int {
  birth = @homes[0].0
  var count = 0
  for month in birth..@interviewed {
    home = @homes.last_where(((start, _)) => start <= month) else panic("they had been born")
    if home.1 == is_in and from_age <= (month - birth) / 12 < until_age { count += 1 }
  }

  count
}

// The least and the most of `months` over some readings.
pub fn extremes(all: [Reading], is_in: Bool, from_age: Int, until_age: Int) -> Range {
  range_of(all.map(reading => reading.months(is_in, from_age, until_age)))
}

// Generated criteria, for a childhood that's the first or the second year of life.
pub data SketchRules { from_age: FromAge, core: SketchCriteria, supplementary: SketchCriteria }
pub data SketchCriteria { childhood: ChildhoodMonths, away: MonthsAway? }
pub type FromAge = u8 where it <= 1
pub type ChildhoodMonths = Int where 1 <= it <= 12
pub type MonthsAway = Int where 0 <= it <= 24

pub fn SketchRules.rules(self) -> Rules {
  Rules {
    childhood: Childhood { from_age: @from_age, until_age: @from_age + 1 },
    core: @core.criteria(),
    supplementary: @supplementary.criteria(),
  }
}

fn SketchCriteria.criteria(self) -> Criteria {
  Criteria { min_childhood_months: @childhood, max_months_away: @away }
}

// Criteria that two of these readings only just meet, one for each limit, so that it matters
// whether a single life can meet both.
pub fn draw_rules(all: [Reading], edit rng: random.Rng) -> Rules {
  from_age = rng.below(2)
  childhood = Childhood { from_age: u8(from_age), until_age: u8(from_age + 1) }
  [core, supplementary] = List.filled_by(2, _ => Criteria {
    min_childhood_months: max(all[rng.below(all.size)].months(true, from_age, from_age + 1), 1),
    max_months_away: all[rng.below(all.size)].months(false, from_age + 1, 99),
  }) else panic("there are two")

  Rules { childhood, core, supplementary }
}

pub fn Reading.meets(self, criteria: Criteria, childhood: Childhood) -> Bool {
  there = @months(true, Int(childhood.from_age), Int(childhood.until_age))
  away = @months(false, Int(childhood.until_age), 99)
  there >= criteria.min_childhood_months and away <= (criteria.max_months_away else 999)
}

// What the volunteer would be if this reading were known to be the true one.
pub fn Reading.class(self, rules: Rules) -> Str {
  if @meets(rules.core, rules.childhood) { return "core" }
  if @meets(rules.supplementary, rules.childhood) { "supplementary" } else { "not eligible" }
}
