// An index that finds the newest pack for a need, without looking at every pack.
import ./coverage { Need, Pack, Scope, is_covered }

pub type Shelf { newest: Map<Scope, Pack>, pub readonly packs: ProofOnly<List<Pack>> }
  claim every scope, pack in @newest { pack.scope == scope and @packs.has(pack) }
  claim every pack in @packs {
    @newest.get(pack.scope) is some(kept) and kept.is_as_new_as(pack)
  }

fn is_newer(pack: Pack, than: read Pack?) -> Bool {
  other = than else return true
  pack.as_of > other.as_of or (pack.as_of == other.as_of and pack.id > other.id)
}

pub fn Shelf.of(packs: [Pack]) -> Shelf {
  claim result.packs == packs

  var newest = Map<Scope, Pack>()
  for pack in packs {
    if is_newer(pack, newest.get(pack.scope)) { newest[pack.scope] = pack }
  }

  Shelf { newest, packs: proof_only(packs) }
}

// The newest pack that spans the need. If that one is outdated for it, so are the rest.
pub fn Shelf.newest_for(self, need: Need) -> read Pack? {
  claim if result is some(found) { @packs.has(found) and found.spans(need) }
  claim every pack in @packs {
    if pack.spans(need) { result is some(found) and found.is_as_new_as(pack) }
  }

  var best: read Pack? = none
  for size in 0..need.scope.size + 1 {
    pack = @newest.get(need.scope[..size]) else continue
    if is_newer(pack, best) { best = pack }
  }

  best
}

pub fn Shelf.covers(self, need: Need) -> Bool {
  claim result == is_covered(need, @packs)

  @newest_for(need) is some(pack) and pack.covers(need)
}
