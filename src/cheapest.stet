// Chooses the packs that cover some needs in the fewest bytes.
//
// An island's pack may be outdated for one district and right for the rest, so it isn't enough to
// weigh each pack against the sum of those below it. The search tries the widest pack both taken
// and left, and covers what remains with the narrower ones. Different months, and regions that are
// side by side, have no pack in common, so they're solved apart. With one offer for each region and
// month, a district is then looked at in at most eight combinations.
import ./coverage { Need, Pack, Scope, is_covered, total_bytes }

// Whether `chosen` comes from the offers, and covers every need.
pub spec fn is_cover(chosen: [Pack], needs: [Need], offers: [Pack]) -> Bool {
  (every pack in chosen { offers.has(pack) }) and every need in needs { is_covered(need, chosen) }
}

// Whether `answer` is a cover that no other beats, or is none because there's no cover.
pub spec fn is_cheapest(answer: List<Pack>?, needs: [Need], offers: [Pack]) -> Bool {
  chosen = answer else return any need in needs { not is_covered(need, offers) }
  is_cover(chosen, needs, offers) and every other: List<Pack> {
    if is_cover(other, needs, offers) { total_bytes(chosen) <= total_bytes(other) }
  }
}

// Returns none if some need has no offer that covers it.
pub fn cheapest_cover(needs: [Need], offers: [Pack]) -> List<Pack>? {
  claim is_cheapest(result, needs, offers)
  claim terminates

  search(needs, offers, 0)
}

// The offers' scopes all begin with the same `depth` parts.
// allow(deep-input): a scope has at most four parts, one offer, and each split halves its siblings.
fn search(needs: [Need], offers: [Pack], depth: Size) -> List<Pack>? {
  claim is_cheapest(result, needs, offers)
  claim terminates

  // Each call has fewer offers, or is one part further into their scopes.
  decreases (offers.size, 1 + max((offers.first()?.scope.size else 0) - depth, 0))

  if needs.is_empty() { return [] }
  if offers.is_empty() { return none }
  if offers.first_where(offer => offer.scope.size <= depth) is some(widest) {
    return take_or_leave(widest, needs, offers, depth)
  }

  parts = Set.of(offers.map(offer => offer.scope[depth][..])).keys().sorted()
  if parts.size == 1 { return search(needs, offers, depth + 1) }

  // The first part sorts before the pivot and the pivot doesn't, so neither half is empty.
  pivot = parts[parts.size / 2]
  prove parts[0] < pivot
  prove any offer in offers { offer.scope[depth] == parts[0] }
  prove any offer in offers { offer.scope[depth] == pivot }
  solve_apart(needs, offers, depth, pivot)
}

// A tie goes to the wider pack, which is one download that covers more.
fn take_or_leave(widest: Pack, needs: [Need], offers: [Pack], depth: Size) -> List<Pack>? {
  proved require offers.has(widest)
  claim is_cheapest(result, needs, offers)
  claim terminates
  decreases (offers.size, 0)

  others = offers.filter(offer => offer != widest)
  uncovered = needs.filter(need => not widest.covers(need))
  taken = [widest] + try search(uncovered, others, depth)
  left = search(needs, others, depth)

  // Any other cover either has the widest pack, and can't beat `taken`, or can't beat `left`.
  prove every other: List<Pack> {
    if is_cover(other, needs, offers) {
      if other.has(widest) {
        total_bytes(taken) <= total_bytes(other)
      } else {
        left is some(packs) and total_bytes(packs) <= total_bytes(other)
      }
    }
  } by {
    spec rest = other.filter(offer => offer != widest)
    prove is_cover(rest, uncovered, others)
    removing_saves(other, widest)

    // Without the widest pack, it's one of the covers that `left` was chosen from.
    prove if not other.has(widest) { is_cover(other, needs, others) }
  }

  if left is some(packs) and bytes_of(packs) < bytes_of(taken) { packs } else { taken }
}

pub proof fn removing_saves(packs: [Pack], removed: Pack) {
  claim total_bytes(packs.filter(pack => pack != removed))
    <= total_bytes(packs) - if packs.has(removed) { removed.bytes } else { 0 }
}

// Splits the problem in two, by whether the part of a scope at `depth` sorts before `pivot`.
fn solve_apart(needs: [Need], offers: [Pack], depth: Size, pivot: Str) -> List<Pack>? {
  proved require every offer in offers { offer.scope.size > depth }
  proved require any offer in offers { is_low(offer.scope, depth, pivot) }
  proved require any offer in offers { not is_low(offer.scope, depth, pivot) }
  claim is_cheapest(result, needs, offers)
  claim terminates
  decreases (offers.size, 0)

  low_needs = needs.filter(need => is_low(need.scope, depth, pivot))
  low_offers = offers.filter(offer => is_low(offer.scope, depth, pivot))
  high_needs = needs.filter(need => not is_low(need.scope, depth, pivot))
  high_offers = offers.filter(offer => not is_low(offer.scope, depth, pivot))
  low = try search(low_needs, low_offers, depth)
  high = try search(high_needs, high_offers, depth)

  // Any other cover splits in the same way, and neither of its halves can beat ours.
  prove every other: List<Pack> {
    if is_cover(other, needs, offers) { total_bytes(low) + total_bytes(high) <= total_bytes(other) }
  } by {
    spec other_low = other.filter(offer => is_low(offer.scope, depth, pivot))
    spec other_high = other.filter(offer => not is_low(offer.scope, depth, pivot))
    prove is_cover(other_low, low_needs, low_offers)
    prove is_cover(other_high, high_needs, high_offers)
    prove total_bytes(other) == total_bytes(other_low) + total_bytes(other_high)
  }

  low + high
}

fn is_low(scope: Scope, depth: Size, pivot: Str) -> Bool {
  depth < scope.size and scope[depth] < pivot
}

pub fn bytes_of(packs: [Pack]) -> Int {
  claim result == total_bytes(packs)

  packs.sum(pack => Int(pack.bytes))
}
