// What the page says about the game.
import ./rules/family { Family }

pub fn habit(family: Family) -> Str {
  match family {
    :chair => "It's its own mirror image, so a flip is only a turn. It always leaves a corner of its square bare."
    :boat => "Half a hexagon, with six ways to turn. Its slanted ends never stack straight."
    :boot => "Thin enough for a finger one cell wide, but its toe has to go somewhere, and a left won't do for a right."
    :mitten => "A little hand that's nearly a block. Its thumb always needs something to hold."
    :sphinx =>
      "The riddler. Three of its four children come out mirrored, and it fits almost nowhere."
  }
}
