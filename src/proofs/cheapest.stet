// Why a search's steps add up to the cheapest cover.
part of cheapest

spec fn Search.offer_count(self) -> Int { @offers.size }

spec fn low_packs(packs: [Pack], depth: Size, pivot: Text) -> [Pack] {
  packs.filter(pack => is_low(pack.scope, depth, pivot))
}

spec fn high_packs(packs: [Pack], depth: Size, pivot: Text) -> [Pack] {
  packs.filter(pack => not is_low(pack.scope, depth, pivot))
}

spec fn low_needs(needs: [Need], depth: Size, pivot: Text) -> [Need] {
  needs.filter(need => is_low(need.scope, depth, pivot))
}

spec fn high_needs(needs: [Need], depth: Size, pivot: Text) -> [Need] {
  needs.filter(need => not is_low(need.scope, depth, pivot))
}

spec fn without(packs: [Pack], removed: Pack) -> [Pack] { packs.filter(pack => pack != removed) }

spec fn uncovered(needs: [Need], pack: Pack) -> [Need] {
  needs.filter(need => not pack.covers(need))
}

// Whether the searches below this step have their shares of these needs and offers.
spec fn Step.divides(self, needs: [Need], offers: [Pack]) -> Bool {
  match self {
    :unsearched(waiting, _) => waiting == offers and (needs.is_empty() or offers.is_empty())
    :take_or_leave(widest, taken, left) => offers.has(widest)
      and taken.needs == uncovered(needs, widest)
      and taken.offers == without(offers, widest)
      and left.needs == needs
      and left.offers == without(offers, widest)
    :apart(depth, pivot, low, high) => (every offer in offers { offer.scope.size > depth })
      and low.needs == low_needs(needs, depth, pivot)
      and low.offers == low_packs(offers, depth, pivot)
      and high.needs == high_needs(needs, depth, pivot)
      and high.offers == high_packs(offers, depth, pivot)
      and low.offers.size < offers.size
      and high.offers.size < offers.size
  }
}

spec fn is_better_way(bytes: Int?, widest: Pack, taken: Int?, left: Int?) -> Bool {
  rest = taken else return bytes == left
  bytes is some(fewest) and fewest == min(widest.bytes + rest, left else widest.bytes + rest)
}

spec fn is_sum(bytes: Int?, low: Int?, high: Int?) -> Bool {
  if low is some(first) and high is some(second) {
    bytes is some(sum) and sum == first + second
  } else {
    bytes is none
  }
}

spec fn Step.adds_up_to(self, bytes: Int?) -> Bool {
  match self {
    :unsearched(_, _) => (bytes else 0) == 0
    :take_or_leave(widest, taken, left) => is_better_way(bytes, widest, taken.bytes, left.bytes)
    :apart(_, _, low, high) => is_sum(bytes, low.bytes, high.bytes)
  }
}

pub proof fn removing_saves(packs: [Pack], removed: Pack) {
  claim total_bytes(packs.filter(pack => pack != removed))
    <= total_bytes(packs) - if packs.has(removed) { removed.bytes } else { 0 }
}

// Whether this is the cover that `is_fewest` says there is.
spec fn is_witness(packs: [Pack], bytes: Int?, needs: [Need], offers: [Pack]) -> Bool {
  is_cover(packs, needs, offers) and bytes is some(fewest) and total_bytes(packs) == fewest
}

proof fn is_no_smaller(other: [Pack], bytes: Int?, needs: [Need], offers: [Pack]) {
  require is_fewest(bytes, needs, offers), is_cover(other, needs, offers)
  claim bytes is some(fewest) and fewest <= total_bytes(other)
}

proof fn none_is_smaller(bytes: Int?, needs: [Need], offers: [Pack]) {
  require is_fewest(bytes, needs, offers)
  claim (bytes is none) == any need in needs { not is_covered(need, offers) }
  claim every other: List<Pack> {
    if is_cover(other, needs, offers) { bytes is some(fewest) and fewest <= total_bytes(other) }
  }
}

pub proof fn all_fewest_are_equal(bytes: Int?, needs: [Need], offers: [Pack]) {
  require is_fewest(bytes, needs, offers)
  claim every other: Int? {
    if is_fewest(other, needs, offers) { other == bytes }
  }
}

proof fn witness_is_fewest(packs: [Pack], bytes: Int?, needs: [Need], offers: [Pack]) {
  require is_witness(packs, bytes, needs, offers)
  require every other: Selection {
    if is_cover(other.packs, needs, offers) {
      bytes is some(fewest) and fewest <= total_bytes(other.packs)
    }
  }

  claim is_fewest(bytes, needs, offers)
}

proof fn nothing_is_free(offers: [Pack]) {
  claim is_fewest(0, [], offers)

  witness_is_fewest([], 0, [], offers)
}

proof fn better_way_is_fewest(
  widest: Pack,
  taken: Int?,
  left: Int?,
  bytes: Int?,
  needs: [Need],
  offers: [Pack],
) {
  require offers.has(widest), is_better_way(bytes, widest, taken, left)
  require is_fewest(taken, uncovered(needs, widest), without(offers, widest))
  require is_fewest(left, needs, without(offers, widest))
  claim is_fewest(bytes, needs, offers)

  spec others = without(offers, widest)
  spec rest = uncovered(needs, widest)

  // Any cover either has the widest pack, and can't beat `taken`, or can't beat `left`.
  prove every other: Selection {
    if is_cover(other.packs, needs, offers) {
      bytes is some(fewest) and fewest <= total_bytes(other.packs)
    }
  } by {
    is_no_smaller(without(other.packs, widest), taken, rest, others)
    if not other.packs.has(widest) { is_no_smaller(other.packs, left, needs, others) }
  }

  if bytes is none {
    // There's no cover either way.
    none_is_smaller(taken, rest, others)
  } else if bytes == left {
    // The best cover leaves the widest pack out.
    prove every chosen: Selection {
      if is_witness(chosen.packs, left, needs, others) { is_fewest(bytes, needs, offers) }
    } by {
      witness_is_fewest(chosen.packs, bytes, needs, offers)
    }
  } else {
    prove every chosen: Selection {
      if is_witness(chosen.packs, taken, rest, others) { is_fewest(bytes, needs, offers) }
    } by {
      witness_is_fewest([widest] + chosen.packs, bytes, needs, offers)
    }
  }
}

proof fn halves_are_fewest(
  depth: Size,
  pivot: Text,
  low: Int?,
  high: Int?,
  bytes: Int?,
  needs: [Need],
  offers: [Pack],
) {
  require is_sum(bytes, low, high), every offer in offers { offer.scope.size > depth }
  require is_fewest(low, low_needs(needs, depth, pivot), low_packs(offers, depth, pivot))
  require is_fewest(high, high_needs(needs, depth, pivot), high_packs(offers, depth, pivot))
  claim is_fewest(bytes, needs, offers)

  spec lows = low_needs(needs, depth, pivot)
  spec highs = high_needs(needs, depth, pivot)
  spec low_offers = low_packs(offers, depth, pivot)
  spec high_offers = high_packs(offers, depth, pivot)

  // Any cover splits in the same way, and neither of its halves can beat ours.
  prove every other: Selection {
    if is_cover(other.packs, needs, offers) {
      bytes is some(fewest) and fewest <= total_bytes(other.packs)
    }
  } by {
    spec other_low = low_packs(other.packs, depth, pivot)
    spec other_high = high_packs(other.packs, depth, pivot)
    is_no_smaller(other_low, low, lows, low_offers)
    is_no_smaller(other_high, high, highs, high_offers)
    prove total_bytes(other.packs) == total_bytes(other_low) + total_bytes(other_high)
  }

  if bytes is none {
    prove not is_cover(Selection { packs: offers }.packs, needs, offers)
  } else {
    prove every first: Selection {
      every second: Selection {
        if is_witness(first.packs, low, lows, low_offers)
            and is_witness(second.packs, high, highs, high_offers) {
          is_fewest(bytes, needs, offers)
        }
      }
    } by {
      witness_is_fewest(first.packs + second.packs, bytes, needs, offers)
    }
  }
}

proof fn step_is_fewest(step: Step, bytes: Int?, needs: [Need], offers: [Pack]) {
  require step.divides(needs, offers), step.adds_up_to(bytes)
  require if step is :unsearched(_, _) { bytes is none and not needs.is_empty() }
  claim is_fewest(bytes, needs, offers)

  match step {
    :unsearched(_, _) => {}
    :take_or_leave(widest, taken, left) =>
      better_way_is_fewest(widest, taken.bytes, left.bytes, bytes, needs, offers)
    :apart(depth, pivot, low, high) =>
      halves_are_fewest(depth, pivot, low.bytes, high.bytes, bytes, needs, offers)
  }
}
