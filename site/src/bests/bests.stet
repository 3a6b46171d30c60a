// Each level's best score in this browser. A level goes by the name that its board is saved under.
import storage
import ./wins

var saved = Storage.keys(:local)

// Wins that the browser has refused to save. They still count in this tab.
var unsaved = List<Text>()

live other_tabs = storage.watch(wins.prefix, on.outside_change: read_again())

pub fn of(name: Str) -> Int? { wins.best_in(@saved + @unsaved, name) }

fn read_again() { @saved = Storage.keys(:local) }

pub fn count_win(name: Str, splits: Size) {
  // A tab that was frozen may have missed a better one.
  read_again()
  if of(name) is some(best) and best <= splits { return }
  @unsaved.push(wins.key_for(name, splits))
  save()
}

// Saves any win that hasn't been, if there's room.
pub fn save() {
  if @unsaved.is_empty() { return }
  @unsaved.retain(key => not Storage.set(:local, key, ""))
  read_again()
}
