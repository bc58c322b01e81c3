// What's kept in the browser, and how it's read back when some of it is damaged.
import json { Json, RawJson }
import ./record { Record }

pub data Saved {
  building: Record? = none,
  // The finished towns, newest first.
  album: List<Record> = [],
  // The town that `building` was begun against. It's kept as its link's code, so that it can't be
  // taken for one of the player's own, however the save is damaged.
  rival: Text? = none,
  // How many towns couldn't be read, if the save is damaged. It's 0 if none has left a trace.
  left_out: Int? = none,
}

pub Saved is Json { skip left_out }

// A save whose towns are still to be read, one by one.
data Parts { building: RawJson? = none, album: List<RawJson> = [], rival: RawJson? = none }
Parts is Json

pub fn is_damaged(text: Str) -> Bool { json.try_decode<Saved>(text) is none }

// Leaves out the towns that can't be read. Returns none for a damaged save that has no others.
pub fn read(text: Str) -> Saved? {
  if json.try_decode<Saved>(text) is some(whole) { return whole }
  rescued = read_each_town(text) else search_for_towns(text)
  if rescued.building is none and rescued.album.is_empty() { none } else { rescued }
}

fn read_each_town(text: Str) -> Saved? {
  parts = try json.try_decode<Parts>(text)
  building_text = parts.building?.text() else "null"
  building = json.try_decode<Record>(building_text)
  album = parts.album.filter_map(town => json.try_decode<Record>(town.text()))
  var left_out = parts.album.size - album.size
  if building is none and building_text != "null" { left_out += 1 }
  rival = json.try_decode<Text>(parts.rival?.text() else "null")
  Saved { building, album, rival, left_out }
}

// One stray character can stop the whole save being JSON. But a town that's whole still runs from a
// brace to its match, and one that isn't usually still has one of its two names.
fn search_for_towns(text: Str) -> Saved {
  var saved = Saved {}, open_braces = List<Int>(), found = 0
  for at, byte in text.bytes {
    if byte == '{' { open_braces.push(at) }
    if byte != '}' { continue }
    start = open_braces.pop() else continue
    town = json.try_decode<Record>(text[start..at + 1]) else continue
    found += 1
    if saved.building is none and text[..start].trim_end_chars(separators).ends_with("building") {
      saved.building = town
    } else {
      saved.album.push(town)
    }
  }

  in_all = max(found, max(text.count(`"seed"`), text.count(`"moves"`)))
  Saved { ..saved, rival: search_for_rival(text), left_out: in_all - found }
}

fn search_for_rival(text: Str) -> Text? {
  rest = try text.cut_text(`"rival"`).1
  (try rest.cut('"').1).cut('"').0
}

const separators = ascii_set("\": \t\r\n")
