// Each level's best score in this browser. A level goes by the name that its board is saved under.
import storage
import ./wins

var saved = Storage.keys(:local)

// Wins that the browser has refused to save. They still count in this tab.
var unsaved = List<Text>()

live other_tabs = storage.watch(wins.prefix, on.outside_change: catch_up())

pub fn of(name: Str) -> Int? { wins.best_in(@saved + @unsaved, name) }

pub fn count_win(name: Str, splits: Size) {
  claim never uses Storage except [catch_up]

  catch_up()
  if of(name) is some(best) and best <= splits { return }
  @unsaved.push(wins.key_for(name, splits))
  catch_up()
}

// Saves any win that hasn't been, if there's room, and reads those that a frozen tab has missed.
pub fn catch_up() {
  // It only ever adds a key, so it can't lose a best.
  claim before Storage.set(_, _, value) { value is not none }

  @unsaved.retain(key => not Storage.set(:local, key, ""))
  @saved = Storage.keys(:local)
}
