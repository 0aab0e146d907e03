import graph
import random

fn offers_of(costs: [u32], size: Size) -> List<List<Offer>> {
  List.filled_by(size, row => {
    List.filled_by(size, column => Offer { column, cost: Int(costs[row * size + column]) })
  })
}

test "the cheapest whole isn't each row's cheapest" {
  expect solve(offers_of([1, 2, 2, 9], 2))?.columns == [1, 0]
}

test "there's no answer if two rows can only have the same column" {
  only_first: List<Offer> = [Offer { column: 0, cost: 1 }]
  expect solve([only_first, only_first]) is none
}

test "a solution costs what the graph library's answer does, and its prices show that" (seed: u32) {
  var rng = random.new(seed)
  size = rng.below(25)
  range = [2, 10, 1_000_000][rng.below(3)]
  costs = List.filled_by(size * size, _ => u32(rng.below(range)))
  found = solve(offers_of(costs, size)) else panic("every pair is allowed")
  expect Set.of(found.columns).size == size

  var ours = 0, theirs = 0
  for row, column in graph.min_cost_assignment(size, size, costs) {
    ours += costs[row * size + found.columns[row]]
    theirs += costs[row * size + Int(column else panic("the table is square"))]
    for other in 0..size {
      expect found.row_prices[row] + found.column_prices[other] <= costs[row * size + other]
    }
  }

  expect ours == theirs and ours == found.row_prices.sum() + found.column_prices.sum()
}
