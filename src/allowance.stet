// Chooses the needs to download for, when a phone's data won't stretch to them all.
import ./cheapest { Search, is_cheapest, is_cover }
import ./coverage { Need, Pack, is_covered, total_bytes }

pub type MaxBytes = Int where 0 <= it <= 1_000_000_000_000

// `downloads` is the smallest that covers the needs that are taken.
pub data Choice { taken: List<Need>, downloads: List<Pack> }

// Whether the limit rules out every download that covers the need at `at`, along with the earlier
// ones that are taken.
pub spec fn is_over_limit(
  at: Int,
  needs: [Need],
  taken: [Need],
  offers: [Pack],
  max_bytes: MaxBytes?,
) -> Bool {
  opaque
  max_bytes is some(limit) and every other: List<Pack> {
    if would_take(other, at, needs, taken, offers) { total_bytes(other) > limit }
  }
}

pub spec fn would_take(
  other: [Pack],
  at: Int,
  needs: [Need],
  taken: [Need],
  offers: [Pack],
) -> Bool {
  (every pack in other { offers.has(pack) }) and every earlier, need in needs {
    if earlier == at or (earlier < at and taken.has(need)) { is_covered(need, other) }
  }
}

// Goes through the needs in order, and takes each that fits along with those taken before it.
pub fn choose(needs: [Need], offers: [Pack], max_bytes: MaxBytes?) -> Choice {
  proved require every need in needs { is_covered(need, offers) }
  claim terminates
  claim every need in result.taken { needs.has(need) }
  claim is_cheapest(result.downloads, result.taken, offers)
  claim if max_bytes is some(limit) { total_bytes(result.downloads) <= limit }
  claim every at, need in needs {
    result.taken.has(need) or is_over_limit(at, needs, result.taken, offers, max_bytes)
  }

  var search = Search.among(offers), taken = List<Need>()
  for done, need in needs {
    invariant search.needs == taken and search.offers == offers
    invariant every each in taken { needs[..done].has(each) }

    // What's taken always fits, and what didn't fit never will, since `taken` only grows.
    invariant if max_bytes is some(limit) { search.bytes is some(bytes) and bytes <= limit }
    invariant every at in 0..done {
      taken.has(needs[at]) or is_over_limit(at, needs, taken, offers, max_bytes)
    }

    spec before = taken
    if max_bytes is some(limit) {
      bytes = search.bytes_with(need)
      if not (bytes is some(total) and total <= limit) {
        prove every other: List<Pack> {
          if would_take(other, done, needs, taken, offers) {
            is_cover(other, taken + [need], offers)
          }
        }

        continue
      }

      proof cheapest.all_fewest_are_equal(bytes, taken + [need], offers)
    }

    search.add(need)
    taken.push(need)
    prove every at in 0..done {
      if is_over_limit(at, needs, before, offers, max_bytes) {
        is_over_limit(at, needs, taken, offers, max_bytes)
      }
    } by {
      stays_over_limit(at, needs, before, need, offers, max_bytes)
    }
  }

  cover = search.cover()
  prove cover is not none  // So the claims above don't rest on the panic below.
  Choice { taken, downloads: cover else panic("each need has an offer") }
}

proof fn stays_over_limit(
  at: Int,
  needs: [Need],
  taken: [Need],
  next: Need,
  offers: [Pack],
  max_bytes: MaxBytes?,
) {
  require is_over_limit(at, needs, taken, offers, max_bytes)
  claim is_over_limit(at, needs, taken + [next], offers, max_bytes)
}
