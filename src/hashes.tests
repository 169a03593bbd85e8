import time { YearMonth }
import ./state { StoredPack }

test "a hash finds the last accepted copy for each region and month, even if it's withdrawn" {
  bogor = StoredPack {
    region: "bogor",
    month: YearMonth { year: 2027, month: 3 },
    bytes: 5,
    sha256: "ab",
    as_of: 4,
    uploaded_at: Moment.epoch(),
    status: :replaced,
  }

  var state = State {}
  state.packs.insert("p1", StoredPack { ..bogor, as_of: 9 })
  state.packs.insert("p2", StoredPack { ..bogor, region: "bogor-kota", status: :withdrawn })
  state.packs.insert("p3", StoredPack { ..bogor, month: YearMonth { year: 2027, month: 2 } })
  state.packs.insert("p4", bogor)
  state.packs.insert("p5", StoredPack { ..bogor, sha256: "abc" })
  state.packs.insert("p6", StoredPack { ..bogor, sha256: "aa" })
  state.packs.insert("p7", StoredPack { ..bogor, region: "jabar", status: :refused })
  expect last_accepted(state, "ab").sorted() == ["p2", "p3", "p4"]
  expect last_accepted(state, "abc") == ["p5"]
  expect last_accepted(state, each("", "a", "AB", "b", "ab".repeat(50_000))).is_empty()
}
