// The drawn silhouettes, in the order that they're played.
import ./family { Family }
import ./notation { read_pieces }
import ./puzzle { Puzzle }
import ./solutions { par_solution }

// The last level mixes two families, so it has no `chapter`. `record` is the fewest splits of any
// solution that's known, and the tests play each one.
pub table Level | title: Str      | chapter: Family? | record: Size {
  duck          | "Duck"          | :chair           | 3
  heart         | "Heart"         | :chair           | 7
  cat           | "Cat"           | :chair           | 7
  star          | "Star"          | :boat            | 3
  sailboat      | "Sailboat"      | :boat            | 3
  fox           | "Fox"           | :boat            | 4
  door_key      | "Key"           | :boot            | 3
  castle        | "Castle"        | :boot            | 3
  giraffe       | "Giraffe"       | :boot            | 9
  rabbit        | "Rabbit"        | :mitten          | 6
  hand          | "Hand"          | :mitten          | 9
  elephant      | "Elephant"      | :mitten          | 8
  whirlwind     | "Whirlwind"     | :sphinx          | 4
  swan          | "Swan"          | :sphinx          | 5
  pyramid       | "Pyramid"       | :sphinx          | 5
  hand_of_hands | "Hand of Hands" | none             | 24
}

pub fn Level.puzzle(self) -> Puzzle {
  pieces = read_pieces(par_solution(self)) else panic("a level's solution can't be read")
  Puzzle.solved_by(pieces) else panic("a level's solution doesn't win")
}

pub fn Level.next(self) -> Level? { Level.all.get(Int(self) + 1) }
