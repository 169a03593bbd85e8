import random
import ./samples { District, Place, ids, model_covers, model_fewest_bytes, need, pack }

// The id of the pack that governs each need, or the reason for its gap.
fn governors(made: Plan) -> List<Text> {
  made.outcomes.map(each_outcome => match each_outcome {
    :governed_by(governor) => copy governor.id
    :gap(reason) => copy reason.name
  })
}

test "what the phone holds isn't fetched again, which can make small packs the cheaper way" {
  needs = [need(:bandung), need(:bogor)]
  offers = [pack(:jabar, 15), pack(:bandung, 10), pack(:bogor, 10)]
  expect ids(plan(needs, [], offers).fetch) == ["jabar@0"]
  expect ids(plan(needs, [pack(:bogor, 10)], offers).fetch) == ["bandung@0"]
  expect plan(needs, [pack(:jawa, 99)], offers).fetch.is_empty()
}

test "a correction outdates a held pack for that district alone" {
  made = plan([need(:bandung), need(:bogor, 1)], [pack(:jabar, 15)], [pack(:bogor, 10, as_of: 1)])
  expect ids(made.fetch) == ["bogor@1"] and governors(made) == ["jabar@0", "bogor@1"]
}

test "gaps are named, and the rest is still covered" {
  needs = [need(:bandung), need(:bogor, 1), need(:malang, 1), need(:badung)]
  made = plan(needs, [pack(:malang, 10)], [pack(:jabar, 15)])
  expect governors(made) == ["jabar@0", "outdated", "outdated", "no_pack"]
  expect governors(plan([need(:bogor, 1)], [], [pack(:jabar, 15)])) == ["outdated"]
}

test "the newest pack governs, whatever its level or its place in the list" {
  first = Pack { ..pack(:jabar, 15, as_of: 1), id: "1" }
  second = Pack { ..pack(each(Place.jawa, :jabar, :bogor), 15, as_of: 1), id: "2" }
  slow_upload = Pack { ..pack(:bogor, 15), id: "3" }
  for held in [[first, second, slow_upload], [slow_upload, second, first]] {
    expect governors(plan([need(:bogor)], held, [])) == ["2"]
  }
}

data World { needs: List<Need> = [], held: List<Pack> = [], offers: List<Pack> = [] }

fn random_world(seed: Int) -> World {
  var rng = random.new(seed), world = World {}
  for place in Place.all {
    month = if rng.below(8) == 0 { "2027-04" } else { "2027-03" }
    offered_as_of = rng.below(4)
    for as_of in 0..=offered_as_of {
      version = pack(place, 1 + rng.below(20), as_of, month)
      if rng.below(6) == 0 { world.held.push(version) }
      if as_of == offered_as_of and rng.below(4) > 0 { world.offers.push(version) }
    }

    if District.of(place) is some(district) and rng.below(4) > 0 {
      world.needs.push(need(district, rng.below(4), month))
    }
  }

  world
}

fn any_covers(packs: [Pack], wanted: Need) -> Bool { packs.any(one => model_covers(one, wanted)) }

test "a plan agrees with trying every subset" (seed: Int) {
  World { needs, held, offers } = random_world(seed)
  made = plan(needs, held, offers)
  missing = needs.filter(wanted => any_covers(offers, wanted) and not any_covers(held, wanted))
  expect model_fewest_bytes(missing, offers) == made.fetch.sum(one => Int(one.bytes))
  for at, wanted in needs {
    match made.outcomes[at] {
      :governed_by(one) => expect model_covers(one, wanted) and (held + made.fetch).has(one)
      :gap(_) => expect not any_covers(held + offers, wanted)
    }
  }

  // Nothing is fetched in vain, and nothing is left to fetch afterward.
  expect made.fetch.all(one => governors(made).has(one.id))
  expect plan(needs, held + made.fetch, offers).fetch.is_empty()
}
