import random
import ./samples { District, Place, ids, model_covers, model_fewest_bytes, need, pack }

// The id of the pack that governs each need, or the reason for its gap.
fn governors(made: Plan) -> List<Text> {
  made.outcomes.map(each_outcome => match each_outcome {
    :governed_by(governor) => copy governor.id
    :gap(gap) => copy gap.reason.name
  })
}

test "what the phone holds isn't fetched again, which can make small packs the cheaper way" {
  needs = [need(:bandung), need(:bogor)]
  offers = [pack(:jabar, 15), pack(:bandung, 10), pack(:bogor, 10)]
  expect ids(plan(needs, [], offers).fetch) == ["jabar@0"]
  expect ids(plan(needs, [pack(:bogor, 10)], offers).fetch) == ["bandung@0"]
  expect plan(needs, [pack(:jawa, 99)], offers).fetch.is_empty()
}

test "a correction outdates a held pack for that district alone" {
  made = plan([need(:bandung), need(:bogor, 1)], [pack(:jabar, 15)], [pack(:bogor, 10, as_of: 1)])
  expect ids(made.fetch) == ["bogor@1"] and governors(made) == ["jabar@0", "bogor@1"]
}

test "gaps are named, and the rest is still covered" {
  needs = [need(:bandung), need(:bogor, 1), need(:malang, 1), need(:badung)]
  made = plan(needs, [pack(:malang, 10)], [pack(:jabar, 15)])
  expect governors(made) == ["jabar@0", "outdated", "outdated", "no_pack"]
  expect governors(plan([need(:bogor, 1)], [], [pack(:jabar, 15)])) == ["outdated"]
}

test "the newest pack governs, whatever its level or its place in the list" {
  first = Pack { ..pack(:jabar, 15, as_of: 1), id: "1" }
  second = Pack { ..pack(each(Place.jawa, :jabar, :bogor), 15, as_of: 1), id: "2" }
  slow_upload = Pack { ..pack(:bogor, 15), id: "3" }
  for held in [[first, second, slow_upload], [slow_upload, second, first]] {
    expect governors(plan([need(:bogor)], held, [])) == ["2"]
  }
}

test "a pack for a place or a month that isn't needed can go at once, as can an older copy" {
  held = [pack(:jabar, 9), pack(:jabar, 9, as_of: 1), pack(:jatim, 9), pack(:jawa, 9, 2, "2027-02")]
  made = plan([need(:bogor)], held, [])
  expect ids(made.discard_now) == ["jabar@0", "jatim@0", "jawa@2"]
  expect made.discard_after_fetch.is_empty()
  expect plan([], held, []).discard_now == held
}

test "a pack that's being replaced is kept until the downloads are done" {
  held = [pack(:bandung, 10), pack(:bogor, 10)]
  made = plan([need(:bandung), need(:bogor, 1)], held, [pack(:jabar, 15, as_of: 1)])
  expect made.discard_now.is_empty() and made.discard_after_fetch == held
}

test "a pack that's outdated for one district is kept for another" {
  made = plan([need(:bandung), need(:bogor, 1)], [pack(:jabar, 15)], [pack(:bogor, 10, as_of: 1)])
  expect made.discard_now.is_empty() and made.discard_after_fetch.is_empty()
}

test "an outdated pack is kept while nothing replaces it" {
  made = plan([need(:bogor, 2)], [pack(:jabar, 15), pack(:bogor, 10, as_of: 1)], [])
  expect made.outcomes == [:gap(Gap { reason: :outdated, fallback: pack(:bogor, 10, as_of: 1) })]
  expect ids(made.discard_now) == ["jabar@0"] and made.discard_after_fetch.is_empty()
}

fn download_order(made: Plan) -> List<Text> { made.fetch.map(one => copy one.id) }

test "a download is placed by the first need that it governs, and not one that it only covers" {
  needs = [need(:bandung), need(:badung), need(:malang), need(:bogor, 1)]
  offers = [pack(:jawa, 9), pack(:jabar, 9, as_of: 1), pack(:bali, 9)]
  expect download_order(plan(needs, [], offers)) == ["jabar@1", "bali@0", "jawa@0"]
}

test "a need that a held pack covers doesn't hurry the download that will govern it" {
  needs = [need(:bandung), need(:malang), need(:bogor)]
  made = plan(needs, [pack(:bandung, 9)], [pack(:jabar, 9, as_of: 1), pack(:malang, 9)])
  expect governors(made) == ["jabar@1", "malang@0", "jabar@1"]
  expect download_order(made) == ["malang@0", "jabar@1"]
}

data World { needs: List<Need> = [], held: List<Pack> = [], offers: List<Pack> = [] }

fn random_world(seed: Int) -> World {
  var rng = random.new(seed), world = World {}
  for place in Place.all {
    month = if rng.below(8) == 0 { "2027-04" } else { "2027-03" }
    offered_as_of = rng.below(4)
    for as_of in 0..=offered_as_of {
      version = pack(place, 1 + rng.below(20), as_of, month)
      if rng.below(6) == 0 { world.held.push(version) }
      if as_of == offered_as_of and rng.below(4) > 0 { world.offers.push(version) }
    }

    if District.of(place) is some(district) and rng.below(4) > 0 {
      world.needs.push(need(district, rng.below(4), month))
    }
  }

  world
}

fn any_covers(packs: [Pack], wanted: Need) -> Bool { packs.any(one => model_covers(one, wanted)) }

test "a plan agrees with trying every subset" (seed: Int) {
  World { needs, held, offers } = random_world(seed)
  made = plan(needs, held, offers)
  missing = needs.filter(wanted => any_covers(offers, wanted) and not any_covers(held, wanted))
  expect model_fewest_bytes(missing, offers) == made.fetch.sum(one => Int(one.bytes))
  for at, wanted in needs {
    match made.outcomes[at] {
      :governed_by(one) => expect model_covers(one, wanted) and (held + made.fetch).has(one)
      :gap(_) => expect not any_covers(held + offers, wanted)
    }
  }

  // Nothing is fetched in vain, and nothing is left to fetch afterward.
  expect made.fetch.all(one => governors(made).has(one.id))
  expect plan(needs, held + made.fetch, offers).fetch.is_empty()
}

test "a phone that follows its plan loses nothing on the way, and ends with nothing to do" (
  seed: Int,
) {
  World { needs, held, offers } = random_world(seed)
  made = plan(needs, held, offers)
  meanwhile = held.filter(one => not made.discard_now.has(one))
  expect needs.all(wanted => any_covers(meanwhile, wanted) == any_covers(held, wanted))

  finally = meanwhile.filter(one => not made.discard_after_fetch.has(one)) + made.fetch
  settled = Plan {
    fetch: [],
    full_fetch: [],
    later_fetch: [],
    outcomes: made.outcomes,
    discard_now: [],
    discard_after_fetch: [],
  }

  expect plan(needs, finally, offers) == settled
}
