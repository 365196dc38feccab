// Ranks the questions that could be asked about a life, by the months that each leaves in doubt.
// Only months of the periods at risk count.
part of questions

// `spared` is how many of a date's possible months don't count, because the stays beside it are
// short. It breaks a tie, so a short stay is still dated unless something is in more doubt.
data Doubt { question: Question, months: Int, spared: Int = 0 }

// Finds the place, the date or the length with the most doubt. Of equals, it takes the earliest.
fn widest_doubt(known: Timeline, life: Life, roles: [Role], periods: [Period]) -> Question {
  proved require is_life_in(life, known) and roles.size == life.dates.size - 1 and periods.size <= 2
  proved require any home in 0..roles.size { casts_doubt(life, roles, home) }
  claim never panics
  claim is_in_doubt(result, life, roles)

  sides = Sides.of(known, life, roles)
  var doubts = List<Doubt>()
  for home, role in roles {
    invariant every doubt in doubts { is_in_doubt(doubt.question, life, roles) }
    invariant doubts.size > 0 or every earlier in 0..home { not casts_doubt(life, roles, earlier) }

    if home > 0 and may_be_dated(roles[home - 1], role) and not life.dates[home].is_exact() {
      doubts.push(date_doubt(sides, home, periods, known.has_lengths))
    }

    if role == :unsure {
      months = min(known.length_of(home).high, total_overlap(periods, life.reach(home)))
      doubts.push(Doubt { question: :place_of_home(home), months })
    } else if role == :measured {
      doubts.push(length_doubt(sides, home, known.length_of(home), periods))
    }
  }

  widest = doubts.max_by(doubt => (doubt.months, doubt.spared))
    else panic("the extremes differ, so some place, date or length is in doubt")
  widest.question
}

// A move's date only matters if it crossed the locality's border. Then all its possible months are
// in doubt, up to what the lengths of the stays beside it allow.
fn date_doubt(sides: Sides, move: Size, periods: [Period], has_lengths: Bool) -> Doubt {
  proved require move <= sides.size() and periods.size <= 2
  claim never panics
  claim result.question == :date_of_move(move)

  question = Question.date_of_move(move)
  (before, after) = (sides.before(move), sides.after(move))
  (inward, outward) = match (nearest_role(before), nearest_role(after)) {
    (some(:inside), some(:dated | :measured)) => (before, after)
    (some(:dated | :measured), some(:inside)) => (after, before)
    else => return Doubt { question, months: 0 }
  }

  possible = months_open(periods, inward[0].near_end)
  months = if has_lengths {
    Int(min(lengths_allow(inward, outward, possible), possible))
  } else {
    possible
  }

  Doubt { question, months, spared: possible - months }
}

// How many of a date's possible months can matter, given how long the absence on one side of the
// move and the visit home on the other can have lasted.
fn lengths_allow(inward: [Stay], outward: [Stay], possible: Int) -> i128 {
  claim never panics
  claim result >= 0

  (absence, _) = walk(outward, stay => stay.role is :dated | :measured | :settled)
  (visit, beyond) = walk(inward, stay => stay.role is :inside | :settled)
  (other_absence, _) = walk(beyond, stay => stay.role != :inside)

  // A visit that falls later lengthens the absence before it, and shortens the one after it, which
  // leaves the time away as it was. But the other absence can only make up for as many months as
  // its lengths leave open, so the rest are in doubt however short the visit was.
  not_made_up = possible - (longest(other_absence) - shortest(other_absence))
  min(longest(absence), max(longest(visit), not_made_up))
}

// A length is in no more doubt than the two ends of the absence that the stay is part of. How an
// absence is shared among its homes doesn't matter.
fn length_doubt(sides: Sides, home: Size, length: Length, periods: [Period]) -> Doubt {
  proved require home < sides.size() and periods.size <= 2
  claim never panics
  claim result.question == :length_of_stay(home)

  at_ends = doubt_at_end(sides.before(home), periods) + doubt_at_end(sides.after(home + 1), periods)
  Doubt { question: :length_of_stay(home), months: min(length.high - length.low, at_ends) }
}

// The months in doubt where a run of measured stays meets the locality. There are none if a move on
// the way has a known month, since nothing past that depends on the length.
fn doubt_at_end(side: [Stay], periods: [Period]) -> Int {
  proved require periods.size <= 2
  claim never panics
  claim 0 <= result <= 2 * dates.last_month

  (_, beyond) =
    walk(side, stay => stay.role is :measured | :settled and not stay.near_end.is_exact())
  next = beyond.first() else return 0
  if next.role == :inside { months_open(periods, next.near_end) } else { 0 }
}

// A home as it's seen from some move. `near_end` is the date at which a walk from there reaches it.
data Stay { role: Role, length: Length, near_end: Remembered }

// A life's stays in both orders, so that those on either side of a move can be read nearest first.
data Sides { forward: List<Stay>, backward: List<Stay> } where forward.size == backward.size

fn Sides.of(known: Timeline, life: Life, roles: [Role]) -> Sides {
  proved require is_life_in(life, known) and roles.size == life.dates.size - 1
  claim never panics
  claim result.size() == roles.size

  // A settled stay only shifts with its neighbors, so it adds nothing to their length.
  forward = List.filled_by(roles.size, home => Stay {
    role: roles[home],
    length: if roles[home] == :settled { Range.exactly(0) } else { known.lengths[home] },
    near_end: life.dates[home],
  })

  backward = List.filled_by(roles.size, steps => {
    home = roles.size - 1 - steps
    Stay { ..forward[home], near_end: life.dates[home + 1] }
  })

  Sides { forward, backward }
}

fn Sides.size(self) -> Size { @forward.size }

fn Sides.before(self, move: Size) -> [Stay] { @backward[@size() - move..] }

fn Sides.after(self, move: Size) -> [Stay] { @forward[move..] }

// Walks along one side for as long as `passes` holds. Returns the stays passed, and those beyond.
fn walk(side: [Stay], passes: pure fn(Stay) -> Bool) -> ([Stay], [Stay]) {
  count = side.find_where(stay => not passes(stay)) else side.size
  (side[..count], side[count..])
}

// The role of the nearest stay that isn't settled.
fn nearest_role(side: [Stay]) -> Role? {
  (_, beyond) = walk(side, stay => stay.role == :settled)
  beyond.first()?.role
}

// Nothing limits the number of moves, so only an i128 is sure to hold a sum of their lengths.
fn longest(stays: [Stay]) -> i128 { stays.sum(stay => i128(stay.length.high)) }

fn shortest(stays: [Stay]) -> i128 { stays.sum(stay => i128(stay.length.low)) }

// The months of the periods that may have come before this date or after it.
fn months_open(periods: [Period], date: Remembered) -> Int {
  proved require periods.size <= 2
  claim never panics
  claim 0 <= result <= 2 * dates.last_month

  total_overlap(periods, Period { from: date.low, until: date.high })
}

fn total_overlap(periods: [Period], months: Period) -> Int {
  proved require periods.size <= 2
  claim never panics
  claim 0 <= result <= 2 * dates.last_month
  claim (result > 0) == any period in periods { period.overlap(months) > 0 }

  periods.sum(period => period.overlap(months))
}
