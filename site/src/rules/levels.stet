// The drawn silhouettes, in the order that they're played.
import ./family { Family }
import ./notation { read_pieces }
import ./puzzle { Puzzle }
import ./solutions { par_solution }

// The last level mixes two families, so it has no `chapter`. `can_be_beaten` says that a solution
// under par is known, and the tests play each one.
pub table Level | title: Str      | chapter: Family? | can_be_beaten: Bool {
  duck          | "Duck"          | :chair           | false
  heart         | "Heart"         | :chair           | true
  cat           | "Cat"           | :chair           | true
  star          | "Star"          | :boat            | false
  sailboat      | "Sailboat"      | :boat            | true
  fox           | "Fox"           | :boat            | true
  door_key      | "Key"           | :boot            | false
  castle        | "Castle"        | :boot            | true
  giraffe       | "Giraffe"       | :boot            | true
  rabbit        | "Rabbit"        | :mitten          | true
  hand          | "Hand"          | :mitten          | true
  elephant      | "Elephant"      | :mitten          | true
  whirlwind     | "Whirlwind"     | :sphinx          | true
  swan          | "Swan"          | :sphinx          | true
  pyramid       | "Pyramid"       | :sphinx          | true
  hand_of_hands | "Hand of Hands" | none             | true
}

pub fn Level.puzzle(self) -> Puzzle {
  pieces = read_pieces(par_solution(self)) else panic("a level's solution can't be read")
  Puzzle.solved_by(pieces) else panic("a level's solution doesn't win")
}

pub fn Level.next(self) -> Level? { Level.all.get(Int(self) + 1) }
