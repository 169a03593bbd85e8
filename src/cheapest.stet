// Chooses the packs that cover some needs in the fewest bytes.
//
// An island's pack may be outdated for one district and right for the rest, so it isn't enough to
// weigh each pack against the sum of those below it. The search tries the widest pack both taken
// and left, and covers what remains with the narrower ones. Different months, and regions that are
// side by side, have no pack in common, so they're solved apart. With one offer for each region and
// month, a district is then looked at in at most eight combinations.
//
// Those steps depend only on the offers, so they're kept, as a tree, and each has its cost so far.
// Adding a need revisits just the steps that lead to its district.
part proofs/cheapest

import ./coverage { Need, Pack, Scope, is_covered, total_bytes }

// Whether `chosen` comes from the offers, and covers every need.
pub spec fn is_cover(chosen: [Pack], needs: [Need], offers: [Pack]) -> Bool {
  (every pack in chosen { offers.has(pack) }) and every need in needs { is_covered(need, chosen) }
}

// Whether `answer` is a cover that no other beats, or is none because there's no cover.
pub spec fn is_cheapest(answer: List<Pack>?, needs: [Need], offers: [Pack]) -> Bool {
  chosen = answer else return any need in needs { not is_covered(need, offers) }
  is_cover(chosen, needs, offers) and every other: List<Pack> {
    if is_cover(other, needs, offers) { total_bytes(chosen) <= total_bytes(other) }
  }
}

// Any list of packs, however long.
spec data Selection { packs: List<Pack> }

// Whether `bytes` is the size of the cheapest cover, or is none because there's no cover.
pub spec fn is_fewest(bytes: Int?, needs: [Need], offers: [Pack]) -> Bool {
  opaque
  fewest = bytes else return any need in needs { not is_covered(need, offers) }
  (any chosen: Selection {
    is_cover(chosen.packs, needs, offers) and total_bytes(chosen.packs) == fewest
  })
    and every other: Selection {
      if is_cover(other.packs, needs, offers) { fewest <= total_bytes(other.packs) }
    }
}

// The cheapest way to cover the needs that have been added so far.
pub type Search {
  pub readonly bytes: Int?,
  step: Step,
  pub readonly needs: ProofOnly<List<Need>> = proof_only([]),
  pub readonly offers: ProofOnly<List<Pack>>,
}
  claim is_fewest(@bytes, @needs, @offers)
  claim @step.divides(@needs, @offers) and @step.adds_up_to(@bytes)

type Step =
  // No need has come this far, or else there are no offers.
  | unsearched(offers: List<Pack>, depth: Size)
  | take_or_leave(widest: Pack, taken: Search, left: Search)
  // By whether the part of a scope at `depth` sorts before `pivot`.
  | apart(depth: Size, pivot: Text, low: Search, high: Search)

// A search that has no needs yet. The offers' scopes all begin with the same `depth` parts.
pub fn Search.among(take offers: List<Pack>, depth: Size = 0) -> Search {
  claim result.needs.is_empty() and result.offers == old offers and result.bytes == 0

  proof nothing_is_free(offers)
  Search { bytes: 0, offers: proof_only(offers), step: :unsearched(offers, depth) }
}

// allow(deep-input): a scope has at most four parts.
fn first_step(take offers: List<Pack>, depth: Size) -> Step {
  proved require not offers.is_empty()
  claim result is not :unsearched(_, _) and result.divides([], old offers) and result.adds_up_to(0)
  claim terminates
  decreases max(offers[0].scope.size - depth, 0)

  if offers.find_where(offer => offer.scope.size <= depth) is some(at) {
    widest = copy offers[at]
    others = Search.among(offers.into_filtered(offer => offer != widest), depth)
    return :take_or_leave(widest, others, others)
  }

  parts = Set.of(offers.map(offer => offer.scope[depth][..])).keys().sorted()
  if parts.size == 1 { return first_step(offers, depth + 1) }

  // The first part sorts before the pivot and the pivot doesn't, so neither half is empty.
  pivot: Text = copy parts[parts.size / 2]
  prove parts[0] < pivot
  prove any offer in offers { offer.scope[depth] == parts[0] }
  prove any offer in offers { offer.scope[depth] == pivot }

  var low = List<Pack>(), high = List<Pack>()
  for done, offer in take offers {
    invariant low == low_packs((old offers)[..done], depth, pivot)
    invariant high == high_packs((old offers)[..done], depth, pivot)

    if is_low(offer.scope, depth, pivot) { low.push(offer) } else { high.push(offer) }
  }

  :apart(depth, pivot, Search.among(low, depth), Search.among(high, depth))
}

// A step is worked out when a need first reaches it, so a phone that lacks little costs little.
fn Search.begin(edit self) {
  claim @bytes == old @bytes and @needs == old @needs and @offers == old @offers
  claim if @step is :unsearched(_, _) { @offers.is_empty() }

  if edit @step is :unsearched(offers, depth) and not offers.is_empty() {
    @step = first_step(offers.take(), depth)
  }
}

// allow(deep-input): a scope has at most four parts, one offer, and each split halves its siblings.
pub fn Search.add(edit self, need: Need) {
  claim @needs == old @needs + [need] and @offers == old @offers
  claim terminates
  decreases @offer_count()

  @begin()
  match edit @step {
    :unsearched(_, _) => @bytes = none
    :take_or_leave(widest, taken, left) => {
      if not widest.covers(need) { taken.add(need) }
      left.add(need)
      @bytes = fewer(total(Int(widest.bytes), taken.bytes), left.bytes)
    }
    :apart(depth, pivot, low, high) => {
      if is_low(need.scope, depth, pivot) { low.add(need) } else { high.add(need) }
      @bytes = total(low.bytes, high.bytes)
    }
  }

  @needs = proof_only(@needs + [need])
  proof step_is_fewest(@step, @bytes, @needs, @offers)
}

// What the cheapest cover would come to if this need were added. It isn't added.
// allow(deep-input): it goes just as deep as `add`.
pub fn Search.bytes_with(edit self, need: Need) -> Int? {
  claim is_fewest(result, @needs + [need], @offers)
  claim @bytes == old @bytes and @needs == old @needs and @offers == old @offers
  claim terminates
  decreases @offer_count()

  @begin()
  match edit @step {
    :unsearched(_, _) => none
    :take_or_leave(widest, taken, left) => {
      if_taken = if widest.covers(need) { taken.bytes } else { taken.bytes_with(need) }
      if_left = left.bytes_with(need)
      bytes = fewer(total(Int(widest.bytes), if_taken), if_left)
      proof better_way_is_fewest(widest, if_taken, if_left, bytes, @needs + [need], @offers)
      bytes
    }
    :apart(depth, pivot, low, high) => {
      goes_low = is_low(need.scope, depth, pivot)
      low_bytes = if goes_low { low.bytes_with(need) } else { low.bytes }
      high_bytes = if goes_low { high.bytes } else { high.bytes_with(need) }
      bytes = total(low_bytes, high_bytes)
      proof halves_are_fewest(depth, pivot, low_bytes, high_bytes, bytes, @needs + [need], @offers)
      bytes
    }
  }
}

// Returns none if some need has no offer that covers it.
pub fn Search.cover(self) -> List<Pack>? {
  claim is_cheapest(result, @needs, @offers)
  claim if result is some(packs) { @bytes is some(bytes) and bytes == total_bytes(packs) }
  claim (result is none) == (@bytes is none)
  claim terminates
  decreases @offer_count()

  proof none_is_smaller(@bytes, @needs, @offers)
  bytes = try @bytes
  match @step {
    :unsearched(_, _) => []

    // A tie goes to the wider pack, which is one download that covers more.
    :take_or_leave(widest, taken, left) => if total(Int(widest.bytes), taken.bytes) == bytes {
      [widest] + try taken.cover()
    } else {
      left.cover()
    }
    :apart(_, _, low, high) => (try low.cover()) + try high.cover()
  }
}

// Returns none if some need has no offer that covers it.
pub fn cheapest_cover(needs: [Need], offers: [Pack]) -> List<Pack>? {
  claim is_cheapest(result, needs, offers)
  claim terminates

  var search = Search.among(offers)
  for done, need in needs {
    invariant search.needs == needs[..done] and search.offers == offers

    search.add(need)
  }

  search.cover()
}

// In these two, none is the cost of what can't be done.
fn total(first: Int?, second: Int?) -> Int? { (try first) + try second }

fn fewer(first: Int?, second: Int?) -> Int? {
  min(first else return second, second else return first)
}

fn is_low(scope: Scope, depth: Size, pivot: Str) -> Bool {
  depth < scope.size and scope[depth] < pivot
}

pub fn bytes_of(packs: [Pack]) -> Int {
  claim result == total_bytes(packs)

  packs.sum(pack => Int(pack.bytes))
}
