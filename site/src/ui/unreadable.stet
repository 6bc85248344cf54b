// The saves that couldn't be read, which are kept for the keeper to download.
import json
import ../scene { Scene }
import ./archive { storage_key }

// The text of each save that couldn't be read, oldest first. The slot leaves one where it is until
// the next save, and then sets it aside as "scene.unread", "scene.unread.2" and so on.
pub fn texts() -> List<Text> {
  keys = Storage.keys(:local).filter(key => key.starts_with("{storage_key}.unread"))
  var saves = keys.sorted_by(key => key.size).filter_map(key => Storage.get(:local, key))
  if Storage.get(:local, storage_key) is some(text) and json.try_decode<Scene>(text) is none {
    if not saves.has(text) { saves.push(text) }
  }

  saves
}
