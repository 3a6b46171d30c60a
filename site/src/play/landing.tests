import ../testing/games { pieces }

test "a piece slides into a nearby hole that it fits, and otherwise snaps to the grid" {
  chair = pieces("chair S0@0,0")[0]
  hole = Set.of(chair.moved(Point { x: 4, y: 4 }).cells())
  expect landing(chair, Spot { x: 5.9, y: 5.2 }, hole).at == Point { x: 4, y: 4 }
  expect landing(chair, Spot { x: 6.3, y: 5.2 }, hole).at == Point { x: 5, y: 4 }
  expect landing(chair.turned(1), Spot { x: 5.9, y: 5.2 }, hole).pivot() == Point { x: 6, y: 5 }
}
