import random
import ./state { StoredPack }

test "the copies that a withdrawal missed are those from before a withdrawn one" (seed: Int) {
  var rng = random.new(seed), state = State {}
  for id in 10..30 {
    pack = StoredPack {
      region: ["jabar", "jatim"][rng.below(2)],
      month: YearMonth { year: 2027, month: if rng.below(2) == 0 { 3 } else { 4 } },
      bytes: 1,
      sha256: ["a", "b"][rng.below(2)],
      as_of: rng.below(3),
      uploaded_at: Moment.epoch(),
      status: if rng.below(3) == 0 { :withdrawn } else { :replaced },
    }

    state.packs.insert("{id}", pack)
  }

  rows = state.packs.all().to_list()
  missed = missed_copies(state)
  for at, (id, pack) in rows {
    was_meant = rows[at + 1..].any(((_, later)) => {
      later == StoredPack { ..pack, as_of: later.as_of, status: :withdrawn }
    })

    expect missed.has(id) == (was_meant and pack.status is not :withdrawn)
  }
}
