// These tests break each rule in `State.rules` on purpose. The routes never do, so nothing else
// would notice if a rule were weakened or removed.

fn region(level: Level, parent: RegionId?) -> Region {
  Region { name: "A", level, parent, added: 5 }
}

fn pack(region_id: Str) -> StoredPack {
  file = attachments.fake_file("times")
  StoredPack {
    region: region_id,
    month: YearMonth { year: 2027, month: 3 },
    bytes: 5,
    sha256: file.sha256,
    as_of: 4,
    uploaded_at: Moment.epoch(),
    status: :offered(file),
  }
}

const correction = Correction { from: none, through: none, note: "", marked_at: Moment.epoch() }

fn small_tree() -> State {
  var state = State { revision: 5 }
  state.regions.insert("jawa", region(:island, none))
  state.regions.insert("jabar", region(:province, "jawa"))
  state.regions.insert("jatim", region(:province, "jawa"))
  state.regions.insert("bogor", region(:district, "jabar"))
  state.packs.insert("p1", pack("bogor"))
  state.packs.insert("p0", StoredPack { ..pack("bogor"), status: :withdrawn })
  state.corrections.insert(("bogor", 5), correction)
  state
}

// Whether the rules allow this edit to a small tree.
fn is_allowed(make_edit: fn(edit State)) -> Bool { is_allowed_from(small_tree(), make_edit) }

fn is_allowed_from(before: State, make_edit: fn(edit State)) -> Bool {
  var after = copy before, tx = saved_state.fake_tx("siti", Moment.epoch())
  make_edit(edit after)
  saved_state.run_rules(before, after, edit tx)
  tx.broken_rule is none
}

fn may_add_district(parent: RegionId, added: Revision) -> Bool {
  is_allowed(state => {
    state.revision = 6
    state.regions.put("depok", Region { ..region(:district, parent), added })
  })
}

test "a region begins a new revision, one level below its parent, and never moves" {
  expect may_add_district("jabar", 6) and not may_add_district("jawa", 6)
  expect not may_add_district("jabar", 5) and not may_add_district("jabar", 7)
  expect not is_allowed(state => state.regions.put("bogor", region(:district, "jatim")))
  backdated = Region { ..region(:district, "jabar"), added: 0 }
  expect not is_allowed(state => state.regions.put("bogor", backdated))
}

test "a region that's in use is never removed" {
  expect is_allowed(state => state.regions.remove("jatim"))
  expect not is_allowed(state => state.regions.remove("jabar"))
  expect not is_allowed(state => state.regions.remove("bogor"))
}

test "a district that a pack has times for is never removed" {
  current = StoredPack { ..pack("jatim"), as_of: 5 }
  (wider, may_remove) = each(
    (current, false),
    (StoredPack { ..current, region: "jawa" }, false),
    (StoredPack { ..current, status: :replaced }, false),
    (StoredPack { ..current, status: :withdrawn }, true),
    (StoredPack { ..current, as_of: 4 }, true),
    (StoredPack { ..current, region: "jabar" }, true),
  )

  var before = small_tree()
  before.regions.insert("malang", region(:district, "jatim"))
  before.packs.insert("p2", wider)
  expect is_allowed_from(before, state => state.regions.remove("malang")) == may_remove
}

test "a pack is for a region that exists" {
  expect is_allowed(state => state.packs.put("p2", pack("jatim")))
  expect not is_allowed(state => state.packs.put("p2", pack("atlantis")))
}

test "a pack is older than every correction that's still to come" {
  expect is_allowed(state => state.packs.put("p2", StoredPack { ..pack("jatim"), as_of: 5 }))
  expect not is_allowed(state => state.packs.put("p2", StoredPack { ..pack("jatim"), as_of: 6 }))
}

test "a pack is never forgotten, and only its status changes" {
  replaced = StoredPack { ..pack("bogor"), status: :replaced }
  expect is_allowed(state => state.packs.put("p1", replaced))
  expect not is_allowed(state => state.packs.put("p1", StoredPack { ..replaced, sha256: "other" }))
  expect not is_allowed(state => state.packs.put("p1", pack("jatim")))
  expect not is_allowed(state => state.packs.put("p1", StoredPack { ..replaced, as_of: 5 }))
  expect not is_allowed(state => state.packs.remove("p1"))
}

test "a withdrawn pack stays withdrawn" {
  replaced = StoredPack { ..pack("bogor"), status: :replaced }
  expect not is_allowed(state => state.packs.put("p0", replaced))
}

test "a pack is withdrawn together with its copies" {
  withdrawn = StoredPack { ..pack("bogor"), status: :withdrawn }
  a_copy = StoredPack { ..pack("bogor"), status: :replaced }
  (other, may_leave) = each(
    (a_copy, false),
    (StoredPack { ..a_copy, as_of: 5 }, false),
    (withdrawn, true),
    (StoredPack { ..a_copy, region: "jabar" }, true),
    (StoredPack { ..a_copy, month: YearMonth { year: 2027, month: 4 } }, true),
    (StoredPack { ..a_copy, sha256: "other" }, true),
  )

  expect may_leave == is_allowed(state => {
    state.packs.put("p2", other)
    state.packs.put("p1", withdrawn)
  })
}

test "a pack may be withdrawn alone if a later copy already was" {
  // p0 is withdrawn, and p1 is on offer.
  withdrawn = StoredPack { ..pack("bogor"), status: :withdrawn }
  expect is_allowed(state => state.packs.put("p", withdrawn))
  expect not is_allowed(state => state.packs.put("p2", withdrawn))
  expect not is_allowed(state => {
    for id in ["p", "p2", "p3"] { state.packs.put(id, withdrawn) }
  })
}

fn may_correct(at: Int, revision: Revision) -> Bool {
  is_allowed(state => {
    state.revision = revision
    state.corrections.put(("bogor", at), Correction { ..correction, note: "new" })
  })
}

test "a correction begins a new revision, and is final" {
  expect may_correct(6, revision: 6)
  expect not may_correct(6, revision: 5) and not may_correct(4, revision: 6)
  expect not may_correct(5, revision: 6)
  expect not is_allowed(state => state.corrections.remove(("bogor", 5)))
  expect not is_allowed(state => state.revision = 4)
}
