// Tests of the whole server: against a slow model, with several callers at once, and with generated
// requests.
import json { Json }
import random
import tasks
import server/access_test { Customer }
import server/request_search
import server/scenarios { anonymous, kill, start }
import ./scenes { add_java, add_pack, ask, correct, editor, put_pack, with_server }

with scenarios

// The tree that `add_java` makes, as each district and the regions that it's in.
const regions_of: [(Str, [Str; 3]); 3] = [
  ("bandung", ["jawa", "jabar", "bandung"]),
  ("bogor", ["jawa", "jabar", "bogor"]),
  ("malang", ["jawa", "jatim", "malang"]),
]

const months = ["2027-03", "2027-04"]

// The model has no revisions. A pack lists the districts that it covers, and a correction or a
// withdrawal strikes them off.
data ModelPack {
  id: Text,
  region: Text,
  month: Text,
  bytes: Int,
  districts: List<Text>,
  is_offered: Bool = true,
}

fn covers(listed: [ModelPack], district: Str, month: Str) -> Bool {
  listed.any(pack => pack.month == month and pack.districts.has(district))
}

fn take_random_step(edit rng: random.Rng, edit model: List<ModelPack>) {
  (district, lineage) = regions_of[rng.below(3)]
  month = months[rng.below(2)]
  match rng.below(10) {
    0..=5 => {
      region = lineage[rng.below(3)]
      contents = "{model.size}{"x".repeat(rng.below(9))}"
      for edit pack in model {
        if pack.region == region and pack.month == month { pack.is_offered = false }
      }

      districts = regions_of.filter(((_, above)) => above.has(region)).map(((name, _)) => "{name}")
      id = put_pack(region, month, contents).text_at("id")
      model.push(ModelPack { id, region, month, bytes: contents.size, districts })
    }
    6..=7 => {
      is_one_month = rng.below(2) == 0
      one_month = json.object().put("from", month).put("through", month).finish()
      expect correct(district, if is_one_month { one_month } else { `{}` }).status() == 201
      for edit pack in model {
        if pack.month == month or not is_one_month {
          pack.districts.retain(name => name != district)
        }
      }
    }
    8 => if not model.is_empty() {
      edit pack = model[rng.below(model.size)]
      expect editor().delete("/packs/{pack.id}").status() == 204
      pack.districts.clear()
      pack.is_offered = false
    }
    else => {
      kill()
      start([])
    }
  }
}

// Tries every subset of the offers.
fn fewest_bytes(districts: [Text], month: Str, offers: [ModelPack]) -> Int {
  if districts.is_empty() { return 0 }
  first = offers.first() else return 1_000_000
  rest = districts.filter(district => not covers([first], district, month))
  min(
    first.bytes + fewest_bytes(rest, month, offers[1..]),
    fewest_bytes(districts, month, offers[1..]),
  )
}

data Stay { district: Text, months: List<Text> }
data Trip is Json { held: List<Text>, needs: List<Stay> }
data Fetched { id: Text }
data Entry { district: Text, month: Text, pack: Text? }

data Answer is Json {
  fetch: List<Fetched>,
  fetch_bytes: Int,
  governing: List<Entry>,
  gaps: List<Entry>,
  discard_now: List<Text>,
  discard_after_fetch: List<Text>,
}

fn check_random_trip(edit rng: random.Rng, model: [ModelPack]) {
  held = model.filter(_ => rng.below(4) == 0)
  needs = regions_of.map(((district, _)) => {
    Stay { district, months: months.filter(_ => rng.below(4) > 0).map(month => "{month}") }
  })

  trip = Trip { held: held.map(pack => copy pack.id), needs }
  answer = json.decode<Answer>(anonymous().post("/plan", json.encode(trip)).body)
  offers = model.filter(pack => pack.is_offered)
  fetched = offers.filter(pack => answer.fetch.has(Fetched { id: pack.id }))
  meanwhile = held.filter(pack => not answer.discard_now.has(pack.id))
  finally = meanwhile.filter(pack => not answer.discard_after_fetch.has(pack.id)) + fetched

  var fewest = 0
  for month in months {
    var missing = List<Text>()
    for Stay { district, months: wanted } in needs {
      if not wanted.has(month) { continue }
      is_gap = not covers(held + offers, district, month)
      expect answer.gaps.has(Entry { district, month, pack: none }) == is_gap
      governors =
        finally.filter(pack => answer.governing.has(Entry { district, month, pack: pack.id }))
      expect covers(governors, district, month) == not is_gap
      expect covers(meanwhile, district, month) == covers(held, district, month)
      if not is_gap and not covers(held, district, month) { missing.push(district) }
    }

    fewest += fewest_bytes(missing, month, offers.filter(pack => pack.month == month))
  }

  expect answer.governing.size + answer.gaps.size == needs.sum(stay => stay.months.size)
  expect answer.fetch_bytes == fewest and fetched.sum(pack => pack.bytes) == fewest
  expect answer.fetch.size == fetched.size
}

test "the server's plans agree with a slow model" (seed: Int) {
  set_time_limit(120s)
  with_server(() => {
    add_java()
    var rng = random.new(seed), model = List<ModelPack>()
    for _ in 0..25 {
      take_random_step(edit rng, edit model)
      check_random_trip(edit rng, model)
    }
  })
}

test "a plan that's asked for during a correction and an upload is true of one moment" {
  with_server(() => {
    add_java()
    outdated = add_pack("jabar", "old times")
    (fresh, during, _) = simulate(
      only: [],
      () => tasks.all(
        () => {
          _ = correct("bogor")
          add_pack("jabar", "new times")
        },
        () => tasks.map_index(3, _ => ask(["bogor"], [outdated])),
        () => correct("malang"),
      ),
    )

    for made in during {
      expect made.json_at("discard_now") == "[]"
      if made.int_at("gaps.size") == 1 {
        expect made.text_at("gaps.0.fallback") == outdated
      } else {
        expect made.text_at("governing.0.pack")
          == if made.int_at("fetch.size") == 0 { outdated } else { fresh }
      }
    }

    expect ask(["bogor"], [outdated]).text_at("governing.0.pack") == fresh
  })
}

// Editors all share one catalog, so the second "customer" finds it already made.
fn set_up_catalog(name: Str) -> Customer {
  if anonymous().get("/regions/jawa").status() == 404 { add_java() }
  held = add_pack("jabar", name)
  _ = correct("bogor")
  _ = add_pack("bogor", name)
  _ = ask(["bogor", "bandung"], [held])
  Customer { people: [editor()] }
}

test "no sequence of requests breaks a rule or gets a 500" (seed: request_search.Seed) {
  request_search.run(with_server, seed, set_up_catalog)
}
