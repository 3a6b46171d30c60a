fn row(columns: [Int]) -> List<Cell> { columns.map(x => Cell { x: 6 * x + 3, y: 3 }) }

expect Coverage(row([2, 0, 1]), row([0, 1, 2])).is_win()
expect Coverage([], row([0])) == Coverage { bare: row([0]), faults: [] }

test "the right area isn't enough, if a cell is covered twice or is outside" {
  expect Coverage(row([0, 1, 1]), row([0, 1, 2])) == Coverage { bare: row([2]), faults: row([1]) }
  expect Coverage(row([0, 1, 5]), row([0, 1, 2])) == Coverage { bare: row([2]), faults: row([5]) }
}

test "leaving nothing bare isn't enough either" {
  expect not Coverage(row([0, 1, 1]), row([0, 1])).is_win()
  expect not Coverage(row([0, 1, 2]), row([0, 1])).is_win()
}
