// The saved wins, in the browser's storage. That has no lock, so a tab that replaced a best could
// erase a better one that another had just saved. So wins are only ever added.
import ./wins { Entry, prefix }

// Returns false if the browser refuses.
pub fn save(entry: Entry) -> Bool { Storage.set(:local, entry.key, entry.text) }

pub fn read_all() -> List<Entry> {
  keys = Storage.keys(:local).filter(key => key.starts_with(prefix))
  keys.filter_map(key => Entry { key, text: try Storage.get(:local, key) })
}
