// Chooses the needs to download for, when a phone's data won't stretch to them all.
import ./cheapest { Search, is_cheapest, is_cover }
import ./coverage { Need, Pack, is_covered, total_bytes }

pub type MaxBytes = Int where 0 <= it <= 1_000_000_000_000

// `downloads` is the smallest that covers the needs that are taken.
pub data Choice { taken: List<Need>, downloads: List<Pack> }

// Whether the limit rules out every download that covers these needs.
pub spec fn is_over_limit(needs: [Need], offers: [Pack], max_bytes: MaxBytes?) -> Bool {
  max_bytes is some(limit) and every other: List<Pack> {
    if is_cover(other, needs, offers) { total_bytes(other) > limit }
  }
}

// Goes through the needs in order, and takes each that fits along with those taken before it.
pub fn choose(needs: [Need], offers: [Pack], max_bytes: MaxBytes?) -> Choice {
  proved require every need in needs { is_covered(need, offers) }
  claim terminates
  claim every need in result.taken { needs.has(need) }
  claim is_cheapest(result.downloads, result.taken, offers)
  claim if max_bytes is some(limit) { total_bytes(result.downloads) <= limit }
  claim every at, need in needs {
    result.taken.has(need)
      or is_over_limit(
        needs[..at].filter(each => result.taken.has(each)) + [need],
        offers,
        max_bytes,
      )
  }

  var search = Search.among(offers), taken = List<Need>()
  for need in needs {
    if max_bytes is some(limit)
        and not (search.bytes_with(need) is some(bytes) and bytes <= limit) {
      continue
    }

    search.add(need)
    taken.push(need)
  }

  cover = search.cover()
  prove cover is not none  // So the claims above don't rest on the panic below.
  Choice { taken, downloads: cover else panic("each need has an offer") }
}
