// The files on a phone. It names each by a pack's id, or by its hash if it came from another phone.
import ./state { State }

pub data HeldFiles {
  // The packs that the files count as, and each entry that matches nothing.
  ids: List<Text> = [],
  // The entries that are the hash of some pack.
  hashes: List<Text> = [],
  // The entry for each pack that's held by its hash, and not by its id.
  names: Map<Text, Text> = Map(),
}

// What the phone calls the file that has this pack.
pub fn HeldFiles.name_of(self, id: Text) -> Text { @names.get(id) else id }

pub fn look_up(state: State, entries: [Text]) -> HeldFiles {
  sent = Set.of(entries)
  var files = HeldFiles {}
  for entry in sent {
    found = packs_by_hash(state, entry)
    if found.is_empty() { files.ids.push(entry) } else { files.hashes.push(entry) }
    for id in found.filter(id => not sent.has(id)) {
      files.ids.push(id)
      files.names[id] = entry
    }
  }

  files
}

// The same bytes may have been uploaded for several regions or months, so there can be many. Stored
// hashes are 64 lowercase hex digits, so one in any other form finds nothing.
fn packs_by_hash(state: State, entry: Str) -> List<Text> {
  sha256 = entry.strip_prefix("sha256:") else return []
  if state.packs.has(entry) { [] } else { state.last_copies(sha256) }
}
