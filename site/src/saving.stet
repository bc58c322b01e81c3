// The save that every tab shares, and the copy that's kept of it when it's damaged.
import storage
import ./rules/save { Saved }

const save_key = "frost-town"

live saved = storage.slot(save_key, Saved {}, from_text: save.read)

// The save as this tab last left it, if it was whole. A large album is too slow to check on each
// move.
var whole_text: Text? = none

pub live building = @saved.value.building
pub live album = @saved.value.album
pub live rival_code = @saved.value.rival
pub live is_unreadable = @saved.is_unreadable
pub live towns_left_out = @saved.value.left_out

// Keeps a damaged text aside first, which the slot would only do if none of it could be read.
pub fn change<R: Owned>(make_change: pure fn(edit Saved) -> R) -> R {
  var is_whole = true
  if Storage.get(:local, save_key) is some(text) and @whole_text != text and save.is_damaged(text) {
    _ = Storage.set(:local, "{save_key}.unread", text)
    is_whole = false
  }

  answer = @saved.change(it => {
    it.left_out = none
    make_change(edit it)
  })

  if is_whole { @whole_text = Storage.get(:local, save_key) }
  answer
}
