// Matches marchers to their next spots, for the shortest total travel that sections and pins allow.
//
// The solver only proposes. Its answer is checked on every call, and the check is proved to pass
// nothing but a best matching.
import ./assignment { Offer, Solution }
import ./field { Point }

pub data Marcher { section: Char, at: Point }

// `pinned` is a position in the list of marchers.
pub data Spot { section: Char, at: Point, pinned: Size? = none }

// Marcher m goes to `spots[choice[m]]`.
pub spec fn is_legal(marchers: [Marcher], spots: [Spot], choice: [Size]) -> Bool {
  choice.size == marchers.size
    and spots.size == marchers.size
    and every m in 0..choice.size {
      choice[m] < spots.size and spots[choice[m]].section == marchers[m].section
    }
    and choice.all_distinct(s => s)
    and every s in 0..spots.size {
      if spots[s].pinned is some(m) { m < choice.size and choice[m] == s }
    }
}

spec fn distance_for(marchers: [Marcher], spots: [Spot], choice: [Size], m: Int) -> Int {
  if 0 <= m < marchers.size and m < choice.size and choice[m] < spots.size {
    marchers[m].at.distance(spots[choice[m]].at)
  } else {
    0
  }
}

pub spec fn travel(marchers: [Marcher], spots: [Spot], choice: [Size]) -> Int {
  range_list(0, marchers.size).sum(m => distance_for(marchers, spots, choice, m))
}

pub spec fn is_best(marchers: [Marcher], spots: [Spot], choice: [Size]) -> Bool {
  is_legal(marchers, spots, choice) and every other: List<Size> {
    if is_legal(marchers, spots, other) {
      travel(marchers, spots, choice) <= travel(marchers, spots, other)
    }
  }
}

// Returns each marcher's spot. Each section must have as many spots as marchers, and a marcher may
// only be pinned to one spot, of their own section.
pub fn best_matching(marchers: [Marcher], spots: [Spot]) -> List<Size> {
  claim is_best(marchers, spots, result)

  found = propose(marchers, spots)
  if not is_certified(marchers, spots, found) { panic("the matching failed its check") }
  prove every other: List<Size> {
    if is_legal(marchers, spots, other) {
      travel(marchers, spots, found.columns) <= travel(marchers, spots, other)
    }
  } by {
    nothing_is_shorter(marchers, spots, found, other)
  }

  found.columns
}

fn may_take(marchers: [Marcher], spots: [Spot], m: Size, s: Size) -> Bool {
  spots[s].section == marchers[m].section and (spots[s].pinned is none or spots[s].pinned == m)
}

// Ties are common. When a line slides along itself, it's as short for one marcher to run through
// all the others as for each to move up. So among the shortest matchings, which are those that use
// only offers at their exact price, a second round picks the one with the most even moves.
fn propose(marchers: [Marcher], spots: [Spot]) -> Solution {
  var offers = List.filled_by(marchers.size, m => offers_for(marchers, spots, m))
  shortest = assignment.solve(offers) else panic("the spots suit the band")
  for m, edit row in offers {
    row.retain(offer => offer.cost == shortest.row_prices[m] + shortest.column_prices[offer.column])
    for edit offer in row {
      offer.cost = marchers[m].at.squared_distance(spots[offer.column].at)
    }
  }

  most_even = assignment.solve(offers) else panic("the first answer is still on offer")
  Solution { ..shortest, columns: most_even.columns }
}

fn offers_for(marchers: [Marcher], spots: [Spot], m: Size) -> List<Offer> {
  var offers = List<Offer>()
  for s, spot in spots {
    if may_take(marchers, spots, m, s) {
      offers.push(Offer { column: s, cost: marchers[m].at.distance(spot.at) })
    }
  }

  offers
}

// Every legal matching costs at least the sum of all the prices, and this one costs just that.
spec fn has_proof(marchers: [Marcher], spots: [Spot], found: Solution) -> Bool {
  is_legal(marchers, spots, found.columns)
    and found.row_prices.size == marchers.size
    and found.column_prices.size == marchers.size
    and every m in 0..marchers.size { is_priced(marchers, spots, found, m) }
}

spec fn price(prices: [Int], at: Int) -> Int { prices.get(at) else 0 }

spec fn is_priced(marchers: [Marcher], spots: [Spot], found: Solution, m: Int) -> Bool {
  0 <= m < marchers.size
    and m < found.columns.size
    and distance_for(marchers, spots, found.columns, m)
      == price(found.row_prices, m) + price(found.column_prices, found.columns[m])
    and every s in 0..spots.size {
      if spots[s].section == marchers[m].section
          and (spots[s].pinned is none or spots[s].pinned == m) {
        marchers[m].at.distance(spots[s].at)
          >= price(found.row_prices, m) + price(found.column_prices, s)
      }
    }
}

fn is_certified(marchers: [Marcher], spots: [Spot], found: Solution) -> Bool {
  claim if result { has_proof(marchers, spots, found) }

  if not obeys_rules(marchers, spots, found.columns) { return false }
  if found.row_prices.size != marchers.size or found.column_prices.size != spots.size {
    return false
  }

  for m in 0..marchers.size {
    if not has_fair_prices(marchers, spots, found, m) { return false }
  }

  true
}

fn obeys_rules(marchers: [Marcher], spots: [Spot], choice: [Size]) -> Bool {
  claim if result { is_legal(marchers, spots, choice) }

  if choice.size != marchers.size or spots.size != marchers.size { return false }
  for m, s in choice {
    if s >= spots.size or spots[s].section != marchers[m].section { return false }
    if choice[..m].has(s) { return false }
  }

  for s, spot in spots {
    if spot.pinned is some(m) and choice.get(m) != s { return false }
  }

  true
}

fn has_fair_prices(marchers: [Marcher], spots: [Spot], found: Solution, m: Size) -> Bool {
  claim if result { is_priced(marchers, spots, found, m) }

  from = marchers[m].at
  own_price = found.row_prices[m]
  for s, spot in spots {
    if may_take(marchers, spots, m, s)
        and from.distance(spot.at) < own_price + found.column_prices[s] {
      return false
    }
  }

  chosen = found.columns[m]
  from.distance(spots[chosen].at) == own_price + found.column_prices[chosen]
}

proof fn nothing_is_shorter(marchers: [Marcher], spots: [Spot], found: Solution, other: [Size]) {
  require has_proof(marchers, spots, found), is_legal(marchers, spots, other)
  claim travel(marchers, spots, found.columns) <= travel(marchers, spots, other)

  spec all = range_list(0, marchers.size)
  spec chosen = found.columns
  same_prices(chosen, other, found.column_prices)
  split_prices(chosen, found.row_prices, found.column_prices)
  split_prices(other, found.row_prices, found.column_prices)
  sum_same(
    all,
    m => distance_for(marchers, spots, chosen, m),
    m => pair_price(chosen, found.row_prices, found.column_prices, m),
  )
  sum_le(
    all,
    m => pair_price(other, found.row_prices, found.column_prices, m),
    m => distance_for(marchers, spots, other, m),
  )
}

spec fn pair_price(choice: [Size], rows: [Int], columns: [Int], m: Int) -> Int {
  price(rows, m) + price(columns, choice.get(m) else 0)
}

proof fn split_prices(choice: [Size], rows: [Int], columns: [Int]) {
  claim range_list(0, choice.size).sum(m => pair_price(choice, rows, columns, m))
    == range_list(0, choice.size).sum(m => price(rows, m)) + choice.sum(s => price(columns, s))
}

// Both matchings use every spot once, so they pay the same for spots.
proof fn same_prices(a: [Size], b: [Size], prices: [Int]) {
  require a.size == b.size, a.all_distinct(s => s), b.all_distinct(s => s)
  require every s in a { s < a.size }, every s in b { s < a.size }
  claim a.sum(s => price(prices, s)) == b.sum(s => price(prices, s))

  pigeonhole_in_range(a, s => s, 0, a.size)
  pigeonhole_in_range(b, s => s, 0, a.size)
  prove is_permutation(a, b)
}
