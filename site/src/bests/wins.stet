// Which saved scores count, and what to save for a win. Nothing here touches the browser.
//
// Each win has a key of its own, such as "best.heart.7", and a level's best is the least of those
// that count.
import json
import ../play/snapshot { Snapshot }
import ../rules/board { Board }
import ../rules/levels { Level }
import ../rules/puzzle { Puzzle }

pub const prefix = "best."

// A key, and the text that's under it.
pub data Entry { key: Text, text: Text = "" }

// What decides whether a score counts on one level. `record` is the fewest splits of any known
// solution.
pub data ScoreRules { name: Text, puzzle: Puzzle, record: Size }

pub fn ScoreRules.new(level: Level, puzzle: Puzzle) -> ScoreRules {
  ScoreRules { name: level.name, puzzle, record: level.record }
}

// A win stays one when a piece is split where it lies, so some win has each score from the record
// up. It takes five splits to cut a large piece into small ones, and there's no more to be had.
fn ScoreRules.has_known_win_in(self, splits: Int) -> Bool {
  @record <= splits <= 5 * @puzzle.solved.stock.size
}

// What to save for a board, if it's won. A score that beats the record keeps its board as evidence.
pub fn ScoreRules.entry_for(self, board: Snapshot) -> Entry? {
  claim (result is none) == (board.score(@puzzle) is none)
  claim if result is some(entry) { @score_of(entry) == board.score(@puzzle) }

  splits = try board.score(@puzzle)
  prove identical(json.try_decode<Snapshot>(json.encode(board)), some(board))
  Entry {
    key: "{prefix}{@name}.{splits}",
    text: if @has_known_win_in(splits) { "" } else { json.encode(board) },
  }
}

// The score that a key names, if it's one of this level's.
fn ScoreRules.splits_in(self, key: Str) -> Int? {
  (try key.strip_prefix("{prefix}{@name}.")).to_int()
}

// Saved text may have been written by hand, so a score counts only if some win is seen to have it.
pub fn ScoreRules.score_of(self, entry: Entry) -> Int? {
  claim result is none or result == @splits_in(entry.key)
  claim if @splits_in(entry.key) is some(splits) and @has_known_win_in(splits) { result == splits }

  splits = try @splits_in(entry.key)
  if @has_known_win_in(splits) { return splits }
  board = try json.try_decode<Snapshot>(entry.text)
  if board.score(@puzzle) == splits { splits } else { none }
}

pub fn ScoreRules.best_in(self, entries: [Entry]) -> Int? {
  claim (result is none) == every entry in entries { @score_of(entry) is none }
  claim if result is some(best) {
    (any entry in entries { @score_of(entry) == best })
      and every entry in entries { @score_of(entry) is not some(splits) or best <= splits }
  }

  // Whatever was saved, a best is never more than the pieces allow, and it's under the record only
  // if those pieces can really win in that many splits.
  claim if result is some(best) {
    best <= 5 * @puzzle.solved.stock.size and (best >= @record or @puzzle.can_be_won_in(best))
  }

  entries.filter_map(entry => @score_of(entry)).min()
}

// Whatever any tab saves, in any order, no level's best is raised or lost. That's so even if it
// saves over a key, as long as what it saves there counts.
pub proof fn a_best_only_gets_better(rules: ScoreRules, before: [Entry], after: [Entry]) {
  require every entry in before {
    after.has(entry)
      or any newer in after { newer.key == entry.key and rules.score_of(newer) is not none }
  }

  claim if rules.best_in(before) is some(was) { rules.best_in(after) is some(now) and now <= was }
}

// A level's best is never worse than a win that was saved, even one that beats the record.
pub proof fn a_win_counts(rules: ScoreRules, board: Snapshot, entries: [Entry]) {
  require rules.entry_for(board) is some(entry) and entries.has(entry)

  claim rules.best_in(entries) is some(best)
    and board.score(rules.puzzle) is some(splits)
    and best <= splits
}
