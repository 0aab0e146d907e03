// The assignment problem: give each row a column of its own, at the least total cost.
//
// This is the Hungarian method, by shortest augmenting paths. Unlike the graph library's, it takes
// only the pairs that are allowed, and returns the prices that show its answer is the cheapest.

pub data Offer { column: Size, cost: Int }

// No offer costs less than its row's price plus its column's, and the chosen ones cost just that.
pub data Solution { columns: List<Size>, row_prices: List<Int>, column_prices: List<Int> }

// The cheapest chain of moves found so far that reaches a column. `row` is the last to move.
data Chain { cost: Int, row: Size }

type Solver { solution: Solution, owners: List<Size?> }

// `offers` has a list for each row. Returns none if the rows can't all have a column.
pub fn solve(offers: [List<Offer>]) -> Solution? {
  size = offers.size
  var solver = Solver {
    solution: Solution {
      columns: List.filled(size, 0),
      row_prices: List.filled(size, 0),
      column_prices: List.filled(size, 0),
    },
    owners: List.filled(size, none),
  }

  for row in 0..size {
    if not solver.place(offers, row) { return none }
  }

  solver.solution
}

// Searches, as Dijkstra does, for the cheapest chain of rows that can move over to make room.
fn Solver.place(edit self, offers: [List<Offer>], newcomer: Size) -> Bool {
  var chains: List<Chain?> = List.filled(offers.size, none)
  var frontier = List<Size>(), settled = List<Size>(), row = newcomer, spent = 0
  loop {
    for offer in offers[row] {
      cost = spent + offer.cost - @solution.row_prices[row] - @solution.column_prices[offer.column]
      match chains[offer.column] {
        some(known) => if known.cost <= cost { continue }
        none => frontier.push(offer.column)
      }

      chains[offer.column] = Chain { cost, row }
    }

    nearest = frontier.find_min_by(each => chain_to(chains, each).cost) else return false
    column = frontier.swap_remove(nearest)
    spent = chain_to(chains, column).cost
    row = @owners[column] else {
      @reprice(chains, settled, newcomer, spent)
      @move_over(chains, column, newcomer)
      return true
    }

    settled.push(column)
  }
}

fn chain_to(chains: [Chain?], column: Size) -> Chain {
  chains[column] else panic("the search has reached this column")
}

// Makes each offer along the chain cost exactly its prices, and keeps all others at or above
// theirs.
fn Solver.reprice(edit self, chains: [Chain?], settled: [Size], newcomer: Size, spent: Int) {
  @solution.row_prices[newcomer] += spent
  for column in settled {
    slack = spent - chain_to(chains, column).cost
    owner = @owners[column] else panic("the search ends at the first free column")
    @solution.row_prices[owner] += slack
    @solution.column_prices[column] -= slack
  }
}

fn Solver.move_over(edit self, chains: [Chain?], free: Size, newcomer: Size) {
  var column = free
  loop {
    row = chain_to(chains, column).row
    @owners[column] = row
    column = replace(edit @solution.columns[row], column)
    if row == newcomer { return }
  }
}
