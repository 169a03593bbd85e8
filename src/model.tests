// A slow model of the whole server, which random uploads and plans are checked against. It shares
// no code with the server, so that one slip can't change both.
import json { Json }
import random
import server/scenarios { anonymous, kill, start }
import ./scenes {
  add_java, correct, editor, hash_of, put_pack, put_region, read_revision, with_server,
}

with scenarios

// Each district and the regions that it's in. The last, depok, may be added later.
const regions_of: [(Str, [Str; 3]); 5] = [
  ("bandung", ["jawa", "jabar", "bandung"]),
  ("bogor", ["jawa", "jabar", "bogor"]),
  ("malang", ["jawa", "jatim", "malang"]),
  ("badung", ["bali", "bali-province", "badung"]),
  ("depok", ["jawa", "jabar", "depok"]),
]

const months = ["2027-03", "2027-04"]

// What's uploaded. Packs are copies if this is the same.
data Upload { region: Text, month: Text, contents: Text }

// A pack lists the districts that it covers, and a correction strikes them off. `date` is only
// for telling which of two packs is newer. Nobody is told the id of new bytes that were refused.
data ModelPack {
  id: Text,
  upload: Upload,
  districts: List<Text>,
  date: Int,
  status: Text = "offered",
  is_refused: Bool = false,
  held_as: Text? = none,  // The hash that a phone sent for it, if it didn't send the id.
}

fn ModelPack.name(self) -> Text { @held_as else @id }

// A correction or an added district, and the revision that the server gave just before it.
data Change { district: Text, month: Text?, revision_before: Int, is_correction: Bool = true }

// A date is a count of the changes. The packs are in the order of upload.
data Model { packs: List<ModelPack> = [], district_count: Int = 4, changes: List<Change> = [] }

fn Change.outdates(self, district: Str, month: Str) -> Bool {
  @district == district and (@month is none or @month == month)
}

fn Model.tree(self) -> List<(Str, [Str; 3])> { copy regions_of[..@district_count] }

// The packs as a phone finds them: each covers what any copy does, unless either was withdrawn.
fn Model.as_held(self) -> List<ModelPack> {
  @packs.map(pack => {
    copies = @packs.filter(other => other.upload == pack.upload and other.status != "withdrawn")
    districts = copies.flat_map(other => copy other.districts)
    date = copies.map(other => other.date).max() else pack.date
    ModelPack { ..pack, date, districts: if pack.status == "withdrawn" { [] } else { districts } }
  })
}

// Whether these bytes were accepted for more than one region or month.
fn Model.is_shared(self, upload: Upload) -> Bool {
  @packs.any(pack => {
    not pack.is_refused and pack.upload.contents == upload.contents and pack.upload != upload
  })
}

// The packs on a phone that sends these entries. A hash is the latest upload of its bytes in each
// region and month that accepted them, unless that upload's id is sent too. If there's more than
// one of those, it's only the uploads that are on offer.
fn Model.holding(self, entries: [Text]) -> List<ModelPack> {
  var held = List<ModelPack>()
  for at, pack in @as_held() {
    if pack.is_refused { continue }
    hash = hash_of(pack.upload.contents)
    if entries.has(pack.id) {
      held.push(pack)
    } else if entries.has(hash) and @packs[at + 1..].all(later => later.upload != pack.upload) {
      if pack.status == "offered" or not @is_shared(pack.upload) {
        held.push(ModelPack { ..pack, held_as: hash })
      }
    }
  }

  held
}

// The hashes of shared bytes that were replaced somewhere that the phone needs.
fn Model.in_doubt(self, needs: [Stay]) -> List<Text> {
  replaced = @packs.filter(pack => {
    pack.status == "replaced"
      and not pack.is_refused
      and @is_shared(pack.upload)
      and not @packs.any(other => other.upload == pack.upload and other.status == "offered")
      and needs.any(
        stay => stay.months.any(month => @newest([pack], stay.district, month) is not none)
      )
  })

  replaced.map(pack => hash_of(pack.upload.contents))
}

fn covers(listed: [ModelPack], district: Str, month: Str) -> Bool {
  listed.any(pack => pack.upload.month == month and pack.districts.has(district))
}

// The newest of these packs that's for the district and month, however outdated it is. A tie goes
// to the later upload.
fn Model.newest(self, among: [ModelPack], district: Str, month: Str) -> ModelPack? {
  (_, above) = try regions_of.first_where(((name, _)) => name == district)
  candidates = among.filter(pack => {
    pack.status != "withdrawn" and pack.upload.month == month and above.has(pack.upload.region)
  })

  candidates.max_by(pack => (pack.date, @packs.find_where(other => other.id == pack.id) else 0))
}

// Whether giving these bytes this date would make them newly count for a correction that a narrower
// pack on offer was made for.
fn Model.undoes_a_correction(self, upload: Upload, date: Int) -> Bool {
  copies = @packs.filter(pack => pack.upload == upload)
  first_sent = copies.map(pack => pack.date).min() else return false
  lent = copies.filter(pack => pack.status != "withdrawn").map(pack => pack.date).max()
  for day in (lent else first_sent)..date {
    change = @changes[day]
    if not change.is_correction or not change.outdates(change.district, upload.month) { continue }
    (_, above) = regions_of.first_where(((name, _)) => name == change.district) else continue
    narrower = above[(above.find(upload.region) else continue) + 1..]
    for offer in @packs.filter(pack => pack.status == "offered") {
      is_narrower = offer.upload.month == upload.month and narrower.has(offer.upload.region)
      if is_narrower and @packs.all(pack => pack.upload != offer.upload or pack.date > day) {
        return true
      }
    }
  }

  false
}

// `built` is the date that the editor says it was built on.
fn Model.upload(edit self, upload: Upload, is_vouched_for: Bool, built: Int?) {
  Upload { region, month, contents } = upload
  var query = "up_to_date={is_vouched_for}"
  var districts = @tree().filter(((_, above)) => above.has(region)).map(((name, _)) => "{name}")
  var date = @changes.size
  copies = @packs.filter(pack => pack.upload == upload)
  is_withdrawn = copies.all(pack => pack.status == "withdrawn")
  source = if is_withdrawn { copies.min_by(pack => pack.date) } else { copies.last() }
  if not is_vouched_for and source is some(earlier) {
    districts = earlier.districts
    date = earlier.date
  }

  if built is some(day) {
    query += "&built_from={@changes.get(day)?.revision_before else read_revision()}"
    districts.retain(name => not @changes[day..].any(change => change.outdates(name, month)))
    date = min(date, day)
  }

  reply = put_pack(region, "{month}?{query}", contents)
  lent = @as_held().filter(pack => pack.status != "withdrawn")
  for pack in copy @packs {
    if pack.upload.region != region or pack.upload.month != month { continue }
    if pack.status != "offered" { continue }
    if pack.upload == upload and pack.date >= date {
      expect reply.status() == 200 and reply.text_at("id") == pack.id
      return
    }

    own_date = max(date, lent.first_where(other => other.upload == upload)?.date else date)
    if not lent.any(other => other.id == pack.id and other.date > own_date) { continue }
    expect reply.status() == 409 and reply.text_at("error") == "newer_on_offer"
    if copies.is_empty() {
      id = "refused-{@packs.size}"
      @packs.push(ModelPack { id, upload, districts, date, status: "replaced", is_refused: true })
    }

    return
  }

  if is_vouched_for and @undoes_a_correction(upload, date) {
    expect reply.status() == 409 and reply.text_at("error") == "corrected_on_offer"
    return
  }

  expect reply.status() == 201
  for edit pack in @packs {
    is_same_place = pack.upload.region == region and pack.upload.month == month
    if is_same_place and pack.status == "offered" { pack.status = "replaced" }
  }

  @packs.push(ModelPack { id: reply.text_at("id"), upload, districts, date })
}

fn Model.withdraw(edit self, chosen: ModelPack) {
  expect editor().delete("/packs/{chosen.id}").status() == 204
  for edit pack in @packs {
    if pack.upload == chosen.upload and chosen.status != "withdrawn" { pack.status = "withdrawn" }
    if pack.is_refused { continue }
    expect anonymous().get("/packs/{pack.id}").text_at("status") == pack.status
  }
}

fn take_random_step(edit rng: random.Rng, edit model: Model) {
  (district, lineage) = regions_of[rng.below(model.district_count)]
  region = lineage[rng.below(3)]
  month = months[rng.below(2)]
  built = if rng.below(3) == 0 { some(rng.below(model.changes.size + 1)) } else { none }
  match rng.below(16) {
    0..=4 => {
      contents = "{model.packs.size}{"x".repeat(rng.below(9))}"
      model.upload(Upload { region, month, contents }, rng.below(4) == 0, built)
    }
    5..=9 => if rng.choice(model.packs) is some(earlier) {
      // The same bytes again, and usually for the same region and month.
      var again = earlier.upload
      if rng.below(6) == 0 { again.region = region }
      if rng.below(6) == 0 { again.month = month }
      model.upload(again, rng.below(3) > 0, built)
    }
    10..=12 => {
      is_one_month = rng.below(2) == 0
      one_month = json.object().put("from", month).put("through", month).finish()
      change = Change {
        district,
        month: if is_one_month { some(month) } else { none },
        revision_before: read_revision(),
      }

      expect correct(district, if is_one_month { one_month } else { `{}` }).status() == 201
      for edit pack in model.packs {
        pack.districts.retain(name => not change.outdates(name, pack.upload.month))
      }

      model.changes.push(change)
    }
    13..=14 => if rng.choice(model.packs) is some(chosen) and not chosen.is_refused {
      model.withdraw(chosen)
    }
    else => {
      kill()
      start([])
    }
  }

  if model.district_count == 4 and rng.below(20) == 0 {
    revision_before = read_revision()
    model.changes.push(Change {
      district: "depok",
      month: none,
      revision_before,
      is_correction: false,
    })

    expect put_region("depok", "district", "jabar").status() == 201
    model.district_count += 1
  }
}

// Tries every subset of the offers.
fn fewest_bytes(districts: [Text], month: Str, offers: [ModelPack]) -> Int {
  if districts.is_empty() { return 0 }
  first = offers.first() else return 1_000_000
  rest = districts.filter(district => not covers([first], district, month))
  min(
    first.upload.contents.size + fewest_bytes(rest, month, offers[1..]),
    fewest_bytes(districts, month, offers[1..]),
  )
}

data Stay { district: Text, months: List<Text> }
data Trip is Json { held: List<Text>, needs: List<Stay>, max_bytes: Int? = none }
data Fetched { id: Text }

data Entry {
  district: Text,
  month: Text,
  pack: Text? = none,
  reason: Text? = none,
  fallback: Text? = none,
}

data Answer is Json {
  fetch: List<Fetched>,
  fetch_bytes: Int,
  full_bytes: Int,
  later_bytes: Int,
  governing: List<Entry>,
  gaps: List<Entry>,
  discard_now: List<Text>,
  discard_after_fetch: List<Text>,
  unknown: List<Text>,
}

fn ids(packs: [ModelPack]) -> List<Text> { packs.map(pack => copy pack.id) }

// Each district and month, most urgent first, that only a download would cover.
fn lacking(needs: [Stay], held: [ModelPack], offers: [ModelPack]) -> List<Entry> {
  var found = List<Entry>()
  for Stay { district, months: wanted } in needs {
    for month in wanted {
      if covers(offers, district, month) and not covers(held, district, month) {
        found.push_unique(Entry { district, month })
      }
    }
  }

  found
}

fn bytes_for(wanted: [Entry], offers: [ModelPack]) -> Int {
  months.sum(month => {
    districts = wanted.filter(entry => entry.month == month).map(entry => copy entry.district)
    fewest_bytes(districts, month, offers.filter(pack => pack.upload.month == month))
  })
}

// Once the downloads are chosen, there's just one right answer for the rest of a plan.
fn Model.answer(self, trip: Trip, fetch: [Fetched]) -> Answer {
  packs = @as_held()
  held = @holding(trip.held)
  fetched = packs.filter(pack => fetch.has(Fetched { id: pack.id }))
  offers = packs.filter(pack => pack.status == "offered")
  var governing = List<Entry>(), gaps = List<Entry>()
  var read_now = List<Text?>(), read_later = List<Text?>(), in_order = List<Fetched>()
  for Stay { district, months: wanted } in trip.needs {
    for month in wanted {
      best = @newest(held + fetched, district, month)?.name()
      if covers(held + fetched, district, month) {
        governing.push_unique(Entry { district, month, pack: best })
        if not covers(held, district, month) and best is some(id) {
          in_order.push_unique(Fetched { id })
        }
      } else {
        reason = if covers(offers, district, month) {
          "over_limit"
        } else if @newest(held + offers, district, month) is none {
          "no_pack"
        } else {
          "outdated"
        }

        gaps.push_unique(Entry { district, month, reason, fallback: best })
      }

      read_now.push(@newest(held, district, month)?.name())
      read_later.push(best)
    }
  }

  accepted = packs.filter(pack => not pack.is_refused)
  known = ids(accepted) + accepted.map(pack => hash_of(pack.upload.contents))
  in_doubt = @in_doubt(trip.needs)
  spare = Set.of(trip.held).keys().filter(name => {
    known.has(name) and not read_later.has(name) and not in_doubt.has(name)
  })

  kept = @holding(trip.held.filter(name => not spare.has(name)))
  Answer {
    fetch: in_order,
    fetch_bytes: fetched.sum(pack => pack.upload.contents.size),
    full_bytes: bytes_for(lacking(trip.needs, held, offers), offers),
    later_bytes: bytes_for(lacking(trip.needs, kept + fetched, offers), offers),
    governing,
    gaps,
    discard_now: spare.filter(name => not read_now.has(name)).sorted(),
    discard_after_fetch: spare.filter(name => read_now.has(name)).sorted(),
    unknown: Set.of(trip.held).keys().filter(name => not known.has(name)),
  }
}

// Asks for a plan, with the files in any order, and perhaps with repeats and unknown entries.
fn checked_answer(
  edit rng: random.Rng,
  model: Model,
  files: [Text],
  needs: [Stay],
  max_bytes: Int? = none,
) -> Answer {
  var trip = Trip { held: files + files.filter(_ => rng.below(8) == 0), needs, max_bytes }
  if rng.below(4) == 0 { trip.held.push("stranger") }
  if rng.below(4) == 0 { trip.held.push(hash_of("stranger")) }
  if rng.below(4) == 0 { trip.needs.push(needs[rng.below(needs.size)]) }
  rng.shuffle(edit trip.held)

  var answer = json.decode<Answer>(anonymous().post("/plan", json.encode(trip)).body)
  answer.discard_now.sort()
  answer.discard_after_fetch.sort()
  expect answer == model.answer(trip, answer.fetch)
  answer
}

// Asks for the same needs in another order, with a limit that's usually less than they take.
fn check_with_limit(edit rng: random.Rng, model: Model, files: [Text], stays: [Stay]) {
  var needs = stays.flat_map(stay => stay.months.map(month => Stay { ..stay, months: [month] }))
  if needs.is_empty() { return }
  rng.shuffle(edit needs)
  packs = model.as_held()
  offers = packs.filter(pack => pack.status == "offered")
  held = model.holding(files)
  wanted = lacking(needs, held, offers)
  limit = rng.below(bytes_for(wanted, offers) + 2)

  var taken = List<Entry>()
  for entry in wanted {
    if bytes_for(taken + [entry], offers) <= limit { taken.push(entry) }
  }

  answer = checked_answer(edit rng, model, files, needs, limit)
  put_off = answer.gaps.filter(gap => gap.reason == "over_limit")
  expect put_off.map(gap => Entry { district: gap.district, month: gap.month })
    == wanted.filter(entry => not taken.has(entry))
  expect answer.fetch_bytes == bytes_for(taken, offers) and answer.fetch_bytes <= limit

  // Wherever the signal goes, no need has older times than it had.
  var on_phone = files.filter(name => not answer.discard_now.has(name))
  expect model.has_times_as_new(on_phone, held, needs)
  for download in answer.fetch {
    on_phone.push(download.id)
    expect model.has_times_as_new(on_phone, held, needs)
  }

  on_phone.retain(name => not answer.discard_after_fetch.has(name))
  expect model.has_times_as_new(on_phone, held, needs)
  expect checked_answer(edit rng, model, on_phone, needs).fetch_bytes == answer.later_bytes
}

fn Model.has_times_as_new(self, files: [Text], before: [ModelPack], needs: [Stay]) -> Bool {
  now = @holding(files)
  needs.all(stay => stay.months.all(month => {
    had = @newest(before, stay.district, month) else return true
    @newest(now, stay.district, month) is some(has) and has.date >= had.date
  }))
}

fn check_random_trip(edit rng: random.Rng, model: Model) {
  packs = model.as_held()
  var files = ids(packs.filter(pack => not pack.is_refused and rng.below(4) == 0))
  if rng.below(2) == 0 {
    for pack in packs.filter(_ => rng.below(4) == 0) { files.push(hash_of(pack.upload.contents)) }
  }

  held = model.holding(files)
  needs = model.tree().map(((district, _)) => {
    Stay { district, months: months.filter(_ => rng.below(4) > 0).map(month => "{month}") }
  })

  answer = checked_answer(edit rng, model, files, needs)
  offers = packs.filter(pack => pack.status == "offered")
  fetched = offers.filter(pack => answer.fetch.has(Fetched { id: pack.id }))
  meanwhile = held.filter(pack => not answer.discard_now.has(pack.name()))
  finally = meanwhile.filter(pack => not answer.discard_after_fetch.has(pack.name())) + fetched

  var fewest = 0
  for month in months {
    var missing = List<Text>()
    for Stay { district, months: wanted } in needs {
      if not wanted.has(month) { continue }
      is_gap = not covers(held + offers, district, month)
      expect answer.gaps.any(gap => gap.district == district and gap.month == month) == is_gap
      governors =
        finally.filter(pack => answer.governing.has(Entry { district, month, pack: pack.name() }))

      expect covers(governors, district, month) == not is_gap
      expect covers(meanwhile, district, month) == covers(held, district, month)
      if not is_gap and not covers(held, district, month) { missing.push(district) }
    }

    fewest += fewest_bytes(missing, month, offers.filter(pack => pack.upload.month == month))
  }

  expect answer.governing.size + answer.gaps.size == needs.sum(stay => stay.months.size)
  expect answer.fetch_bytes == fewest and fetched.sum(pack => pack.upload.contents.size) == fewest
  expect answer.fetch.size == fetched.size

  // A file that has only withdrawn packs goes at once, and is never read.
  good = held.filter(pack => pack.status != "withdrawn")
  for pack in held.filter(pack => good.all(other => other.name() != pack.name())) {
    expect answer.discard_now.has(pack.name())
    expect (answer.governing + answer.gaps).all(
      entry => (entry.pack else entry.fallback) != pack.name()
    )
  }

  // No copy of a good held pack is fetched, and only the latest of several is kept.
  for at, pack in good {
    expect not fetched.any(other => other.upload == pack.upload)
    if good[at + 1..].any(later => later.upload == pack.upload) {
      expect answer.discard_now.has(pack.id)
    }
  }

  check_with_limit(edit rng, model, files, needs)
}

test "the server's plans agree with a slow model" (seed: Int) {
  set_time_limit(120s)
  with_server(() => {
    add_java()
    expect put_region("bali", "island", none).status() == 201
    expect put_region("bali-province", "province", "bali").status() == 201
    expect put_region("badung", "district", "bali-province").status() == 201
    var rng = random.new(seed), model = Model {}
    for _ in 0..50 {
      take_random_step(edit rng, edit model)
      check_random_trip(edit rng, model)
    }
  })
}
