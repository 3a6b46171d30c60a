// Each level's best score in this browser. A level goes by the name that its board is saved under.
import storage
import ../play/snapshot { Snapshot }
import ./win_storage
import ./wins { Entry, ScoreRules }

var saved = win_storage.read_all()

// Wins that the browser has refused to save. They still count in this tab.
var unsaved = List<Entry>()

live other_tabs = storage.watch(wins.prefix, on.outside_change: sync())

pub fn of(rules: ScoreRules) -> Int? { rules.best_in(@saved + @unsaved) }

// Keeps a board's score, if it's won and that's a new best.
pub fn count_win(rules: ScoreRules, board: Snapshot) {
  claim never uses Storage except [sync, keep]

  entry = rules.entry_for(board) else return

  // A tab that was frozen may have missed a better win, and then this one isn't worth saving.
  sync()
  if rules.best_in(@saved + @unsaved + [entry]) != of(rules) { keep(entry) }
}

fn keep(entry: Entry) {
  // It never removes a key, so it can't lose a best.
  claim before Storage.set(_, _, value) { value is not none }

  if not win_storage.save(entry) { @unsaved.push(entry) }
  @saved = win_storage.read_all()
}

// Tries again to save the wins that were refused, and reads those that other tabs have saved.
pub fn sync() {
  // This removes no key either.
  claim before Storage.set(_, _, value) { value is not none }

  @unsaved.retain(entry => not win_storage.save(entry))
  @saved = win_storage.read_all()
}
