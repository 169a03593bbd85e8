import random
import ./samples { District, Place, ids, model_covers, model_fewest_bytes, need, pack }

fn java() -> List<Pack> {
  [
    pack(:bandung, 10),
    pack(:bogor, 9),
    pack(:depok, 7),
    pack(:malang, 5),
    pack(:jabar, 16),
    pack(:jawa, 20),
  ]
}

test "a need that doesn't fit is put off, and a later one may still be taken" {
  choice = choose([need(:bandung), need(:bogor), need(:malang)], java(), 15)
  expect choice.taken == [need(:bandung), need(:malang)]
  expect ids(choice.downloads) == ["bandung@0", "malang@0"]
}

test "a wider pack stands in for the packs that the earlier needs would have taken" {
  needs = [need(:bandung), need(:bogor), need(:malang)]
  expect choose(needs, java(), 16)
    == Choice { taken: copy needs[..2], downloads: [pack(:jabar, 16)] }
  expect choose(needs, java(), 20) == Choice { taken: needs, downloads: [pack(:jawa, 20)] }
}

test "a tie at the limit goes to the wider pack" {
  offers = [pack(:bandung, 10), pack(:jabar, 10), pack(:malang, 1)]
  expect ids(choose([need(:bandung), need(:malang)], offers, 10).downloads) == ["jabar@0"]
}

test "the choice agrees with trying every subset for each need in turn" (seed: Int) {
  var rng = random.new(seed), offers = List<Pack>(), needs = List<Need>()
  for place in Place.all {
    month = if rng.below(8) == 0 { "2027-04" } else { "2027-03" }
    if rng.below(5) > 0 {
      offers.push(pack(place, 1 + rng.below(20), rng.below(3), month))
    }

    if District.of(place) is some(district) { needs.push(need(district, rng.below(3), month)) }
  }

  needs.retain(wanted => offers.any(offer => model_covers(offer, wanted)))
  rng.shuffle(edit needs)
  rng.shuffle(edit offers)
  limit = rng.below(40)

  var taken = List<Need>()
  for wanted in needs {
    if model_fewest_bytes(taken + [wanted], offers) is some(bytes) and bytes <= limit {
      taken.push(wanted)
    }
  }

  choice = choose(needs, offers, limit)
  expect choice.taken == taken
  expect choice.downloads.sum(offer => Int(offer.bytes)) == model_fewest_bytes(taken, offers)
  expect needs.filter(wanted => choice.downloads.any(offer => model_covers(offer, wanted))) == taken
  expect choose(needs, offers, none).taken == needs
}
