import random
import time { YearMonth }
import server/scenarios { power_loss, start }
import ./scenes {
  governs_both, hash_of, jabar_times, only_discards, plan_holding, status_of, with_server_on,
}
import ./state { StoredPack }

with scenarios

test "the copies that a withdrawal missed are those from before a withdrawn one" (seed: Int) {
  var rng = random.new(seed), state = State {}
  for id in 10..30 {
    pack = StoredPack {
      region: ["jabar", "jatim"][rng.below(2)],
      month: YearMonth { year: 2027, month: if rng.below(2) == 0 { 3 } else { 4 } },
      bytes: 1,
      sha256: ["a", "b"][rng.below(2)],
      as_of: rng.below(3),
      uploaded_at: Moment.epoch(),
      status: if rng.below(3) == 0 { :withdrawn } else { :replaced },
    }

    state.packs.insert("{id}", pack)
  }

  rows = state.packs.all().to_list()
  missed = missed_copies(state)
  for at, (id, pack) in rows {
    was_meant = rows[at + 1..].any(((_, later)) => {
      later == StoredPack { ..pack, as_of: later.as_of, status: :withdrawn }
    })

    expect missed.has(id) == (was_meant and pack.status is not :withdrawn)
  }
}

// Saved by a version that withdrew one id at a time. Its editor made two copies, as
// `add_two_copies` does, withdrew the second, and uploaded the bytes a third time. Other bytes then
// replaced those, and were withdrawn.
const old_journal: [u8] = embed "fixtures/missed_copy.journal"

test "a withdrawal in older data reaches the copies from before it, and no later one" {
  first = "06647b220df519b66bea14bcd02edee5"
  third = "06647b220e0c88d257222a941d595d9c"
  with_server_on([("data/state.1", old_journal)], () => {
    for _ in 0..2 {
      expect status_of(third) == "replaced" and plan_holding([third]) == governs_both(third)
      expect plan_holding([first]) == only_discards([first]) and status_of(first) == "withdrawn"
      power_loss()
      start([])
    }
  })
}

test "a hash finds a pack in older data" {
  with_server_on([("data/state.1", old_journal)], () => {
    expect plan_holding([hash_of(jabar_times)]) == governs_both(hash_of(jabar_times))
  })
}
