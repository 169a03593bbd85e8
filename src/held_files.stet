// The files on a phone. It names each by a pack's id, or by its hash if it came from another phone.
import ./state { State }
import ./terms { counts_as, is_hash_of, is_known }

pub data HeldFiles {
  // The packs that the files count as, and each entry that matches nothing.
  ids: List<Text> = [],
  // The entries that are the hash of some accepted pack.
  hashes: List<Text> = [],
  // The entry for each pack that's held by its hash, and not by its id.
  names: Map<Text, Text> = Map(),
}

// What the phone calls the file that has this pack.
pub fn HeldFiles.name_of(self, id: Text) -> Text { @names.get(id) else id }

// Whether the entry isn't an id, and is the hash of some accepted pack.
pub spec fn is_known_hash(state: State, entry: Text) -> Bool {
  state.packs.row(entry) is none and is_known(state, entry)
}

pub spec fn HeldFiles.stand_for(self, state: State, entries: [Text]) -> Bool {
  (every entry: Text {
    @hashes.has(entry) == (entries.has(entry) and is_known_hash(state, entry))
  })
    and (every id: Text {
      @ids.has(id) == (@names.has(id) or (entries.has(id) and not @hashes.has(id)))
    })
    and every id: Text {
      every entry: Text {
        (@names.get(id) == entry) == (entry != id and counts_as(state, entries, entry, id))
      }
    }
}

pub fn look_up(state: State, entries: [Text]) -> HeldFiles {
  claim result.stand_for(state, entries)

  sent = Set.of(entries)
  var files = HeldFiles {}
  for entry in sent {
    invariant every other: Text {
      files.hashes.has(other)
        == (sent.has(other) and not _rest.has(other) and is_known_hash(state, other))
    }

    invariant every id: Text {
      files.ids.has(id)
        == (files.names.has(id)
          or (sent.has(id) and not _rest.has(id) and not is_known_hash(state, id)))
    }

    invariant every id: Text {
      every other: Text {
        (files.names.get(id) == other)
          == (other != id and not _rest.has(other) and counts_as(state, entries, other, id))
      }
    }

    found = packs_by_hash(state, entry)
    if found.is_empty() {
      files.ids.push(entry)
    } else {
      files.add_hash(entry, found.filter(id => not sent.has(id)))
    }
  }

  files
}

fn HeldFiles.add_hash(edit self, entry: Text, ids: [Text]) {
  claim @hashes == old @hashes + [entry] and @ids == old @ids + ids
  claim every id: Text {
    @names.get(id) == if ids.has(id) { some(entry) } else { (old @names).get(id) }
  }

  @hashes.push(entry)
  @ids.extend(ids)
  for id in ids { @names[id] = entry }
}

// The same bytes may have been accepted for several regions or months, so there can be many. Stored
// hashes are 64 lowercase hex digits, so one in any other form finds nothing.
fn packs_by_hash(state: State, entry: Str) -> List<Text> {
  claim result.is_empty() == not is_known_hash(state, entry)
  claim every id: Text {
    result.has(id)
      == (state.packs.row(entry) is none
        and is_hash_of(state, entry, id)
        and state.is_last_accepted(id))
  }

  sha256 = entry.strip_prefix("sha256:") else return []
  if state.packs.has(entry) { [] } else { state.last_accepted(sha256) }
}
