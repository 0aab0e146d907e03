// The assignment problem: give each row a column of its own, at the least total cost.
//
// This is the Hungarian method, by shortest augmenting paths. Unlike the graph library's, it takes
// only the pairs that are allowed, and returns the prices that show its answer is the cheapest.

pub data Offer { column: Size, cost: Int }

// No offer costs less than its row's price plus its column's, and the chosen ones cost just that.
pub data Solution { columns: List<Size>, row_prices: List<Int>, column_prices: List<Int> }

// The cheapest way found so far to free a column, which is for `row` to move to it.
data Route { cost: Int, row: Size }

type Solver { solution: Solution, owners: List<Size?> }

// `offers` has a list for each row. Returns none if the rows can't all have a column.
pub fn solve(offers: [List<Offer>]) -> Solution? {
  size = offers.size
  var solver = Solver {
    solution: Solution {
      columns: List.filled(size, 0),
      row_prices: List.filled(size, 0),
      column_prices: List.filled(size, 0),
    },
    owners: List.filled(size, none),
  }

  for row in 0..size {
    if not solver.place(offers, row) { return none }
  }

  solver.solution
}

// Searches, as Dijkstra does, for the cheapest chain of rows that can move over to make room.
fn Solver.place(edit self, offers: [List<Offer>], newcomer: Size) -> Bool {
  var routes: List<Route?> = List.filled(offers.size, none)
  var frontier = List<Size>(), settled = List<Size>(), row = newcomer, spent = 0
  loop {
    for offer in offers[row] {
      cost = spent + offer.cost - @solution.row_prices[row] - @solution.column_prices[offer.column]
      match routes[offer.column] {
        some(known) => if known.cost <= cost { continue }
        none => frontier.push(offer.column)
      }

      routes[offer.column] = Route { cost, row }
    }

    nearest = frontier.find_min_by(each => route_to(routes, each).cost) else return false
    column = frontier.swap_remove(nearest)
    spent = route_to(routes, column).cost
    row = @owners[column] else {
      @reprice(routes, settled, newcomer, spent)
      @move_over(routes, column, newcomer)
      return true
    }

    settled.push(column)
  }
}

fn route_to(routes: [Route?], column: Size) -> Route {
  routes[column] else panic("the search has reached this column")
}

// Makes each offer along the chain cost exactly its prices, and keeps all others at or above
// theirs.
fn Solver.reprice(edit self, routes: [Route?], settled: [Size], newcomer: Size, spent: Int) {
  @solution.row_prices[newcomer] += spent
  for column in settled {
    slack = spent - route_to(routes, column).cost
    owner = @owners[column] else panic("the search ends at the first free column")
    @solution.row_prices[owner] += slack
    @solution.column_prices[column] -= slack
  }
}

fn Solver.move_over(edit self, routes: [Route?], free: Size, newcomer: Size) {
  var column = free
  loop {
    row = route_to(routes, column).row
    @owners[column] = row
    column = replace(edit @solution.columns[row], column)
    if row == newcomer { return }
  }
}
