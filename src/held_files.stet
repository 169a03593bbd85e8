// The files on a phone. It names each by a pack's id, or by its hash if it came from another phone.
import ./catalog { DistrictMonth }
import ./hashes
import ./state { State }
import ./terms {
  counts_as, is_hash_of, is_in, is_in_doubt, is_known, is_last_accepted, is_offered, is_shared,
}

pub data HeldFiles {
  // The stored packs that the files count as.
  ids: List<Text> = [],
  // The entries that match no pack.
  unknown: List<Text> = [],
  // The entries that are the hash of some accepted pack.
  hashes: List<Text> = [],
  // The entry for each pack that's held by its hash, and not by its id.
  names: Map<Text, Text> = Map(),
  // The entry for each pack that's in doubt: its bytes are shared, and it was replaced. The file
  // isn't read as that pack, but isn't discarded while the pack is wanted.
  in_doubt: Map<Text, Text> = Map(),
}

// What the phone calls the file that has this pack.
pub fn HeldFiles.name_of(self, id: Text) -> Text { @names.get(id) else id }

// Whether the entry isn't an id, and is the hash of some accepted pack.
pub spec fn is_known_hash(state: State, entry: Text) -> Bool {
  state.packs.row(entry) is none and is_known(state, entry)
}

pub spec fn HeldFiles.stand_for(self, state: State, entries: [Text]) -> Bool {
  (every entry: Text {
    @hashes.has(entry) == (entries.has(entry) and is_known_hash(state, entry))
  })
    and (every id: Text {
      @ids.has(id) == (@names.has(id) or (entries.has(id) and state.packs.row(id) is not none))
    })
    and (every entry: Text {
      @unknown.has(entry) == (entries.has(entry) and not is_known(state, entry))
    })
    and (every id: Text {
      every entry: Text {
        (@names.get(id) == entry) == (entry != id and counts_as(state, entries, entry, id))
      }
    })
    and every id: Text {
      every entry: Text {
        (@in_doubt.get(id) == entry) == (entries.has(entry) and is_in_doubt(state, entry, id))
      }
    }
}

pub fn look_up(state: State, entries: [Text]) -> HeldFiles {
  claim result.stand_for(state, entries)

  sent = Set.of(entries)
  var files = HeldFiles {}
  for entry in sent {
    invariant every other: Text {
      files.hashes.has(other)
        == (sent.has(other) and not _rest.has(other) and is_known_hash(state, other))
    }

    invariant every id: Text {
      files.ids.has(id)
        == (files.names.has(id)
          or (sent.has(id) and not _rest.has(id) and state.packs.row(id) is not none))
    }

    invariant every other: Text {
      files.unknown.has(other)
        == (sent.has(other) and not _rest.has(other) and not is_known(state, other))
    }

    invariant every id: Text {
      every other: Text {
        (files.names.get(id) == other)
          == (other != id and not _rest.has(other) and counts_as(state, entries, other, id))
      }
    }

    invariant every id: Text {
      every other: Text {
        (files.in_doubt.get(id) == other)
          == (sent.has(other) and not _rest.has(other) and is_in_doubt(state, other, id))
      }
    }

    if state.packs.has(entry) {
      files.ids.push(entry)
    } else if packs_by_hash(state, entry) is some(found) {
      files.add_hash(entry, found.counted.filter(id => not sent.has(id)), found.in_doubt)
    } else {
      files.unknown.push(entry)
    }
  }

  files
}

fn HeldFiles.add_hash(edit self, entry: Text, ids: [Text], in_doubt: [Text]) {
  claim @hashes == old @hashes + [entry] and @ids == old @ids + ids
  claim every id: Text {
    @names.get(id) == if ids.has(id) { some(entry) } else { (old @names).get(id) }
  }

  claim every id: Text {
    @in_doubt.get(id) == if in_doubt.has(id) { some(entry) } else { (old @in_doubt).get(id) }
  }

  @hashes.push(entry)
  @ids.extend(ids)
  for id in ids { @names[id] = entry }
  for id in in_doubt { @in_doubt[id] = entry }
}

// The ids of the packs that a hash counts as, and of those where it's in doubt.
data Found { counted: List<Text>, in_doubt: List<Text> = [] }

// Stored hashes are 64 lowercase hex digits, so one in any other form finds nothing.
fn packs_by_hash(state: State, entry: Str) -> Found? {
  proved require state.packs.row(entry) is none
  claim (result is not none) == is_known_hash(state, entry)
  claim if result is some(found) {
    every id: Text {
      found.in_doubt.has(id) == is_in_doubt(state, entry, id)
        and found.counted.has(id)
          == (is_hash_of(state, entry, id)
            and is_last_accepted(state, id)
            and (is_offered(state, id) or not is_shared(state, id)))
    }
  }

  sha256 = try entry.strip_prefix("sha256:")
  ids = hashes.last_accepted(state, sha256)
  first = try ids.first()

  // There's an id for each place that accepted these bytes.
  are_shared = ids.any(id => id != first)
  if not are_shared { return Found { counted: ids } }

  // There's no telling a shared file from a slip, which an editor may have mended by replacing it.
  Found {
    counted: ids.filter(id => state.packs.get(id)?.status is some(:offered(_))),
    in_doubt: ids.filter(id => state.packs.get(id)?.status is some(:replaced)),
  }
}

// Whether the pack is for a wanted district and month, at any level.
spec fn is_wanted(state: State, id: Text, wanted: [DistrictMonth]) -> Bool {
  state.packs.row(id) is some(pack) and any (district, month) in wanted {
    month == pack.month and is_in(state, district, pack.region)
  }
}

// Whether just these entries are in doubt for some wanted district and month.
pub spec fn HeldFiles.are_in_doubt_for(
  self,
  entries: [Text],
  state: State,
  wanted: [DistrictMonth],
) -> Bool {
  every entry: Text {
    entries.has(entry)
      == any id: Text { @in_doubt.get(id) == entry and is_wanted(state, id, wanted) }
  }
}

// The files that the phone keeps, though they aren't read, because they're in doubt for a need.
pub fn HeldFiles.in_doubt_for(self, state: State, wanted: [DistrictMonth]) -> List<Text> {
  claim @are_in_doubt_for(result, state, wanted)

  if @in_doubt.is_empty() { return [] }
  places = Set.of(catalog.places_around(state, wanted))
  var entries = List<Text>()
  for id, entry in @in_doubt {
    invariant every found in entries {
      any other: Text {
        @in_doubt.get(other) == found and is_wanted(state, other, wanted)
      }
    }

    invariant every other, its_entry in @in_doubt {
      if not _rest.has(other) and is_wanted(state, other, wanted) { entries.has(its_entry) }
    }

    pack = state.packs.get(id) else panic("a hash finds only stored packs")
    if places.has(pack.place()) { entries.push(entry) }
  }

  entries
}
