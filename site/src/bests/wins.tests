import page
import ../testing/games { saved_text, won_board }
import ./win_storage { read_all, save }

fn rules_of(level: Level) -> ScoreRules { ScoreRules(level, level.puzzle()) }

// A level as it would be if nobody had yet found a way under par.
fn unbeaten(level: Level) -> ScoreRules {
  puzzle = level.puzzle()
  ScoreRules { name: level.name, puzzle, record: Size(puzzle.par()) }
}

test "a level's best is the fewest splits of its own wins, in any order" (wins: List<(Level, u8)>) {
  // Every level can be won in each of seven scores from its record up.
  scores = wins.map(((level, extra)) => (level, level.record + extra % 7))
  entries = scores.map(((level, splits)) => Entry { key: "best.{level.name}.{splits}" })
  for level in Level.all {
    own = scores.filter(win => win.0 == level).map(win => Int(win.1))
    expect rules_of(level).best_in(entries) == own.sorted().first()
  }
}

// Real samples, which later versions have to go on reading.
test "scores are compared as numbers, and other keys are passed over" {
  keys: List<Text> = [
    "best.hand.", "best.hand.-1", "best.hand.1.unread", "best.hand.10", "best.hand.9",
    "best.hand.99999999999999999999", "best.hand_of_hands.8", "best.hand_of_hands.25", "board.hand",
  ]
  entries = keys.map(key => Entry { key })
  expect [Level.hand, :hand_of_hands, :duck].map(level => rules_of(level).best_in(entries))
    == [9, 25, none]
}

test "a win that doesn't beat the record is saved as a bare key" {
  level = each(Level.all)
  expect rules_of(level).entry_for(Snapshot(won_board(level)))
    == Entry { key: "best.{level.name}.{level.record}" }
}

test "a win that beats every known solution counts and lasts, though its bare number didn't"
    with Storage = page.FakeStorage.new() {
  level = each(Level.all)
  rules = unbeaten(level)
  if rules.record == level.record { return }
  entry = rules.entry_for(Snapshot(won_board(level))) else panic("it's won")
  expect entry.key == "best.{level.name}.{level.record}"
  expect save(Entry { key: entry.key }) and rules.best_in(read_all()) is none
  expect save(entry) and rules.best_in(read_all()) == level.record
}

test "a board vouches only for its own score, on its own level, and only if it wins" {
  won = saved_text(won_board(:heart))
  entry = each(
    Entry { key: "best.heart.6", text: won },
    Entry { key: "best.heart.8", text: won },
    Entry { key: "best.heart.7", text: saved_text(won_board(:cat)) },
    Entry { key: "best.heart.7", text: won.replace("\"x\":16", "\"x\":15") },
    Entry { key: "best.heart.7", text: won.replace("medium", "small") },
    Entry { key: "best.heart.7", text: won[..won.size - 1] },
    Entry { key: "best.heart.7", text: "[".repeat(100_000) },
    Entry { key: "best.heart.0", text: saved_text(Level.heart.puzzle().start()) },
    Entry { key: "best.heart.0", text: "\{\"tiles\":[]}" },
  )
  expect unbeaten(:heart).best_in([entry]) is none
}
