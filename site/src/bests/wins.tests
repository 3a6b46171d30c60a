import ../rules/levels { Level }

test "a level's best is the fewest splits of its own wins, in any order" (wins: List<(Level, u8)>) {
  keys = wins.map(((level, splits)) => key_for(level.name, splits))
  for level in Level.all {
    own = wins.filter(win => win.0 == level).map(win => Int(win.1))
    expect best_in(keys, level.name) == own.sorted().first()
  }
}

// Real samples, which later versions have to go on reading.
test "scores are compared as numbers, and other keys are passed over" {
  keys: List<Text> = [
    "best.hand.", "best.hand.-1", "best.hand.1.unread", "best.hand.10", "best.hand.9",
    "best.hand.99999999999999999999", "best.hand_of_hands.8", "board.hand",
  ]
  expect ["hand", "hand_of_hands", "duck"].map(name => best_in(keys, name)) == [9, 8, none]
}
