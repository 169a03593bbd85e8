// These tests break each rule in `State.rules` on purpose. The routes never do, so nothing else
// would notice if a rule were weakened or removed.

fn region(level: Level, parent: RegionId?) -> Region { Region { name: "A", level, parent } }

// Whether the rules allow this edit to a small tree.
fn is_allowed(make_edit: fn(edit State)) -> Bool {
  var before = State {}
  before.regions.insert("jawa", region(:island, none))
  before.regions.insert("jabar", region(:province, "jawa"))
  before.regions.insert("jatim", region(:province, "jawa"))
  before.regions.insert("bogor", region(:district, "jabar"))
  var after = copy before, tx = saved_state.fake_tx("siti", Moment.epoch())
  make_edit(edit after)
  saved_state.run_rules(before, after, edit tx)
  tx.broken_rule is none
}

test "a region is one level below its parent, and never moves" {
  expect is_allowed(state => state.regions.put("depok", region(:district, "jabar")))
  expect not is_allowed(state => state.regions.put("depok", region(:district, "jawa")))
  expect not is_allowed(state => state.regions.put("bogor", region(:district, "jatim")))
}

test "a region that's in use is never removed" {
  expect is_allowed(state => state.regions.remove("jatim"))
  expect not is_allowed(state => state.regions.remove("jabar"))
}
