// Wins as they're saved. A browser has no lock on its storage, so a tab that replaced a best could
// erase a better one that another had just saved. So each has a key of its own, such as
// "best.heart.7", which is never removed, and a level's best is the least of those that count.
import json
import ../play/snapshot { Snapshot }
import ../rules/board { Board }
import ../rules/levels { Level }
import ../rules/puzzle { Puzzle }

pub const prefix = "best."

// A key, and the text that's under it.
pub data Entry { key: Text, text: Text = "" }

// Returns false if the browser refuses.
pub fn save(entry: Entry) -> Bool { Storage.set(:local, entry.key, entry.text) }

pub fn read_all() -> List<Entry> {
  keys = Storage.keys(:local).filter(key => key.starts_with(prefix))
  keys.filter_map(key => Entry { key, text: try Storage.get(:local, key) })
}

// What a level's wins are checked against. `record` is the fewest splits of any known solution.
pub data Course { name: Text, puzzle: Puzzle, record: Size }

pub fn Course.new(level: Level, puzzle: Puzzle) -> Course {
  Course { name: level.name, puzzle, record: level.record }
}

// A win stays one when a piece is split where it lies, so some win has each score from the record
// up. It takes five splits to cut a large piece into small ones, and there's no more to be had.
fn Course.is_known(self, splits: Int) -> Bool { @record <= splits <= 5 * @puzzle.solved.stock.size }

// What to save for a board, if it's won. A score that beats the record keeps its board as evidence.
pub fn Course.entry_for(self, board: Snapshot) -> Entry? {
  claim (result is none) == (board.score(@puzzle) is none)
  claim if result is some(entry) { @score_of(entry) == board.score(@puzzle) }

  splits = try board.score(@puzzle)
  prove identical(json.try_decode<Snapshot>(json.encode(board)), some(board))
  Entry {
    key: "{prefix}{@name}.{splits}",
    text: if @is_known(splits) { "" } else { json.encode(board) },
  }
}

// The score that a key names, if it's one of this level's.
fn Course.splits_in(self, key: Str) -> Int? { (try key.strip_prefix("{prefix}{@name}.")).to_int() }

// Saved text may have been written by hand, so a score counts only if some win is seen to have it.
pub fn Course.score_of(self, entry: Entry) -> Int? {
  claim result is none or result == @splits_in(entry.key)
  claim if @splits_in(entry.key) is some(splits) and @is_known(splits) { result == splits }

  splits = try @splits_in(entry.key)
  if @is_known(splits) { return splits }
  board = try json.try_decode<Snapshot>(entry.text)
  if board.score(@puzzle) == splits { splits } else { none }
}

pub fn Course.best_in(self, entries: [Entry]) -> Int? {
  claim (result is none) == every entry in entries { @score_of(entry) is none }
  claim if result is some(best) {
    (any entry in entries { @score_of(entry) == best })
      and every entry in entries { @score_of(entry) is not some(splits) or best <= splits }
  }

  // Whatever was saved, a best is never more than the pieces allow, and it's under the record only
  // if those pieces can really win in that many splits.
  claim if result is some(best) {
    best <= 5 * @puzzle.solved.stock.size and (best >= @record or @puzzle.can_be_won_in(best))
  }

  entries.filter_map(entry => @score_of(entry)).min()
}

// Whatever any tab saves, in any order, no level's best is raised or lost. That's so even if it
// saves over a key, as long as what it saves there counts.
pub proof fn a_best_only_gets_better(course: Course, before: [Entry], after: [Entry]) {
  require every entry in before {
    after.has(entry) or any newer in after {
      newer.key == entry.key and course.score_of(newer) is not none
    }
  }

  claim if course.best_in(before) is some(was) { course.best_in(after) is some(now) and now <= was }
}

// A level's best is never worse than a win that was saved, even one that beats the record.
pub proof fn a_win_counts(course: Course, board: Snapshot, entries: [Entry]) {
  require course.entry_for(board) is some(entry) and entries.has(entry)

  claim course.best_in(entries) is some(best)
    and board.score(course.puzzle) is some(splits)
    and best <= splits
}
