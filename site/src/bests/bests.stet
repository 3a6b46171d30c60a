// Each level's best score in this browser. A level goes by the name that its board is saved under.
import storage
import ../play/snapshot { Snapshot }
import ./wins { Course, Entry }

var saved = wins.read_all()

// Wins that the browser has refused to save. They still count in this tab.
var unsaved = List<Entry>()

live other_tabs = storage.watch(wins.prefix, on.outside_change: catch_up())

pub fn of(course: Course) -> Int? { course.best_in(@saved + @unsaved) }

// Keeps a board's score, if it's won and that's a new best.
pub fn count_win(course: Course, board: Snapshot) {
  claim never uses Storage except [catch_up]

  entry = course.entry_for(board) else return
  catch_up()
  if course.best_in(@saved + @unsaved + [entry]) == of(course) { return }
  @unsaved.push(entry)
  catch_up()
}

// Saves any win that hasn't been, if there's room, and reads those that a frozen tab has missed.
pub fn catch_up() {
  // It never removes a key, so it can't lose a best.
  claim before Storage.set(_, _, value) { value is not none }

  @unsaved.retain(entry => not wins.save(entry))
  @saved = wins.read_all()
}
