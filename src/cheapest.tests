import random
import ./samples { District, Place, ids, model_covers, model_fewest_bytes, need, pack }

fn chosen(needs: [Need], offers: [Pack]) -> List<Text>? { ids(try cheapest_cover(needs, offers)) }

test "a large pack is weighed against the smaller ones that it would replace" {
  offers = [
    pack(:jawa, 40),
    pack(:jabar, 25),
    pack(:bandung, 10),
    pack(:bogor, 10),
    pack(:depok, 10),
    pack(:malang, 10),
    pack(:kediri, 10),
  ]

  west = [need(:bandung), need(:bogor), need(:depok)]
  expect chosen([], offers) == []
  expect chosen(west[..2], offers) == ["bandung@0", "bogor@0"]
  expect chosen(west, offers) == ["jabar@0"]
  expect chosen(west + [need(:malang)], offers) == ["jabar@0", "malang@0"]
  expect chosen(west + [need(:malang), need(:kediri)], offers) == ["jawa@0"]
}

test "a tie goes to the wider pack" {
  offers = [pack(:bandung, 10), pack(:bogor, 10), pack(:jabar, 20)]
  expect chosen([need(:bandung), need(:bogor)], offers) == ["jabar@0"]
}

test "a wide pack that's outdated for one district is patched, if that's still the cheapest" {
  needs = [need(:bandung), need(:bogor, changed: 1), need(:malang)]
  small = [pack(:bandung, 10), pack(:bogor, 10, as_of: 1), pack(:malang, 10)]
  expect chosen(needs, small + [pack(:jawa, 19)]) == ["bogor@1", "jawa@0"]
  expect chosen(needs, small + [pack(:jawa, 21)]) == ["bandung@0", "bogor@1", "malang@0"]
}

test "there's no cover if a district has only an outdated pack, or one for another month" {
  expect chosen([need(:bogor, changed: 1)], [pack(:jawa, 1)]) is none
  expect chosen([need(:bogor, month: "2027-04")], [pack(:jawa, 1)]) is none
}

test "the search agrees with trying every subset" (seed: Int) {
  var rng = random.new(seed), offers = List<Pack>(), needs = List<Need>()
  for place in Place.all {
    month = if rng.below(8) == 0 { "2027-04" } else { "2027-03" }
    if rng.below(5) > 0 {
      offers.push(pack(place, 1 + rng.below(20), rng.below(3), month))
    }

    if District.of(place) is some(district) and rng.below(3) > 0 {
      needs.push(need(district, rng.below(2), month))
    }
  }

  rng.shuffle(edit offers)
  cover = cheapest_cover(needs, offers)
  expect cover.map(packs => bytes_of(packs)) == model_fewest_bytes(needs, offers)
  if cover is some(packs) {
    expect needs.all(wanted => packs.any(offer => model_covers(offer, wanted)))
  }
}

test "a wider pack takes over as needs are added, and the earlier ones stay covered" {
  var search = Search.among([
    pack(:jawa, 20),
    pack(:jabar, 16),
    pack(:bandung, 10),
    pack(:bogor, 9),
    pack(:malang, 5),
  ])

  steps = [(need(:bandung), "bandung@0"), (need(:bogor), "jabar@0"), (need(:malang), "jawa@0")]
  for (wanted, cheapest) in steps {
    search.add(wanted)
    expect search.cover().map(packs => ids(packs)) == [cheapest]
  }

  search.add(need(:badung))
  expect search.cover() is none
}
