// Packs and needs for the tests of planning.
import ./coverage { Need, Pack, PackSize, Revision, Scope }

// A small tree, so that generated packs and needs often overlap.
pub table Place | path: Str {
  jawa          | "jawa"
  jabar         | "jawa jabar"
  bandung       | "jawa jabar bandung"
  bogor         | "jawa jabar bogor"
  depok         | "jawa jabar depok"
  jatim         | "jawa jatim"
  malang        | "jawa jatim malang"
  kediri        | "jawa jatim kediri"
  bali          | "bali"
  badung        | "bali bali-province badung"
}

pub type District = Place where it is :bandung | :bogor | :depok | :malang | :kediri | :badung

fn scope(place: Place, month: Str) -> Scope {
  var parts: List<Text> = [month]
  for part in place.path.words() { parts.push(part) }
  parts
}

pub fn pack(place: Place, bytes: PackSize, as_of: Revision = 0, month: Str = "2027-03") -> Pack {
  Pack { id: "{place.name}@{as_of}", scope: scope(place, month), as_of, bytes }
}

pub fn need(district: District, changed: Revision = 0, month: Str = "2027-03") -> Need {
  Need { scope: scope(district, month), changed }
}

pub fn ids(packs: [Pack]) -> List<Text> { packs.map(each_pack => copy each_pack.id).sorted() }

// The slow model's own reading of "covers".
pub fn model_covers(offer: Pack, wanted: Need) -> Bool {
  "{wanted.scope.join("/")}/".starts_with("{offer.scope.join("/")}/")
    and not offer.as_of < wanted.changed
}

// Tries every subset of the offers. Returns none if none of them covers the needs.
pub fn model_fewest_bytes(needs: [Need], offers: [Pack]) -> Int? {
  var totals = List<Int>()
  for mask in 0..1 << offers.size {
    var subset = List<Pack>()
    for at, offer in offers {
      if ((mask >> at) & 1) == 1 { subset.push(offer) }
    }

    if needs.all(wanted => subset.any(offer => model_covers(offer, wanted))) {
      totals.push(subset.sum(offer => Int(offer.bytes)))
    }
  }

  totals.min()
}
