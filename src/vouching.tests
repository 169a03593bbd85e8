// Uploads with `up_to_date`: what they count for, how a withdrawal takes them back, and when a
// narrower pack stands in their way.
import json
import server/scenarios { Reply, anonymous, kill, start }
import ./scenes {
  Fetched, Governed, Plan, add_java, add_pack, add_two_copies, add_vouched_copy, add_west_java, ask,
  correct, editor, expect_conflict, fetched, fetches_for_both, governed, governs_both, id_of_new,
  jabar_times, outdated, overtake, plan_holding, plan_in, put_pack, put_region, read_revision,
  vouch, with_server, withdraw,
}

with scenarios

test "an editor who marked a correction late can vouch for the pack that already had it" {
  with_server(() => {
    add_java()
    _ = add_pack("bogor", "new times")
    _ = correct("bogor")
    vouched = vouch("bogor", "new times")
    expect vouched.status() == 201
    expect vouch("bogor", "new times").body == vouched.body
    expect put_pack("bogor", "2027-03", "new times").body == vouched.body
    expect ask(["bogor"]).text_at("governing.0.pack") == vouched.text_at("id")
  })
}

test "bytes that a correction didn't change are outdated until they're vouched for" {
  with_server(() => {
    add_west_java()
    first = add_pack("bogor", "Bogor times")
    _ = correct("bogor")
    rebuilt = put_pack("bogor", "2027-03?built_from=5", "Bogor times")
    expect rebuilt.status() == 200 and rebuilt.text_at("id") == first
    expect plan_in(ask(["bogor"])) == Plan { gaps: [outdated("bogor")] }

    second = id_of_new(vouch("bogor", "Bogor times", "&built_from=5"))
    expect plan_in(ask(["bogor"]))
      == Plan { fetch: fetched([second]), fetch_bytes: 11, governing: governed(["bogor"], second) }
    expect anonymous().get("/packs/{first}/content").status() == 410
  })
}

test "vouching doesn't count for a correction that's marked afterward" {
  with_server(() => {
    (first, _) = add_two_copies()
    _ = correct("bogor")
    expect plan_holding([first]) == Plan {
      governing: [Governed { district: "bandung", pack: first }],
      gaps: [outdated("bogor", first)],
    }
  })
}

test "vouching still counts once the copy has been replaced" {
  with_server(() => {
    (first, _) = add_two_copies()
    _ = add_pack("jabar", "New West Java times")
    expect plan_holding([first]) == governs_both(first)
  })
}

test "vouching counts only in its own month" {
  with_server(() => {
    add_java()
    march = add_pack("jabar", jabar_times)
    april = put_pack("jabar", "2027-04", jabar_times).text_at("id")
    _ = correct("bogor")
    _ = add_vouched_copy(month: "2027-04")
    needs = `[{"district":"bogor","months":["2027-03","2027-04"]}]`
    trip = "\{\"held\":{json.encode([march, april])},\"needs\":{needs}}"
    expect plan_in(anonymous().post("/plan", trip)) == Plan {
      governing: [Governed { district: "bogor", month: "2027-04", pack: april }],
      gaps: [outdated("bogor", march)],
    }
  })
}

test "vouching counts only for those bytes, in their own region" {
  with_server(() => {
    add_java()
    (region, contents) = each(("jawa", jabar_times), ("jabar", "West Java timez"))
    other = add_pack(region, contents)
    _ = correct("bogor")
    vouched = add_vouched_copy()
    expect plan_holding([other])
      == Plan { ..fetches_for_both(vouched), discard_after_fetch: [other] }
  })
}

test "vouching counts for a district that was added, and only repeating the bytes doesn't" {
  with_server(() => {
    add_java()
    first = add_pack("jabar", jabar_times)
    _ = put_region("depok", "district", "jabar")
    again = put_pack("jabar", "2027-03", jabar_times)
    expect again.status() == 200 and again.text_at("id") == first
    expect plan_in(ask(["depok"], [first])) == Plan { gaps: [outdated("depok", first)] }
    _ = add_vouched_copy()
    expect plan_in(ask(["depok"], [first]))
      == Plan { governing: [Governed { district: "depok", pack: first }] }
  })
}

test "a slow upload of a copy doesn't undo the vouching that overtook it" {
  with_server(() => {
    add_java()
    (slow, vouched) = overtake("jabar", "2027-03?up_to_date=true", jabar_times, () => {
      _ = correct("bogor")
      id = add_vouched_copy()

      // With nothing on offer, the slow upload isn't refused as older.
      _ = editor().delete("/packs/{add_pack("jabar", "wrong")}")
      id
    })

    expect slow.status() == 201
    latest = slow.text_at("id")
    expect plan_holding([vouched]) == governs_both(vouched)
    expect plan_holding([vouched, latest])
      == Plan { ..governs_both(latest), discard_now: [vouched] }
    expect plan_holding([]) == fetches_for_both(latest)
  })
}

test "a repeat gets no newer by built_from, and vouching goes no further than it" {
  with_server(() => {
    add_java()
    held = add_pack("jabar", "times")
    _ = correct("bandung")
    built = read_revision()
    _ = correct("bogor")
    expect put_pack("jabar", "2027-03?built_from={built}", "times").status() == 200
    expect plan_in(ask(["bandung", "bogor"], [held]))
      == Plan { gaps: [outdated("bandung", held), outdated("bogor", held)] }

    expect vouch("jabar", "times", "&built_from={built}").status() == 201
    expect plan_in(ask(["bandung", "bogor"], [held])) == Plan {
      governing: [Governed { district: "bandung", pack: held }],
      gaps: [outdated("bogor", held)],
    }
  })
}

// Vouching that a withdrawal takes back.

fn send_old(query: Str = "") -> Reply { put_pack("bogor", "2027-03?{query}", "old") }

fn add_old(query: Str = "") -> Text { id_of_new(send_old(query)) }

// Uploads old times, corrects bogor, and vouches for them by mistake. Returns the second id.
fn vouch_by_mistake() -> Text {
  add_java()
  _ = add_old()
  _ = correct("bogor")
  add_old("up_to_date=true")
}

fn expect_to_govern(id: Str) {
  made = plan_in(ask(["bogor"]))
  expect made.fetch == [Fetched { id }] and made.governing.map(entry => copy entry.pack) == [id]
}

fn expect_outdated() {
  expect plan_in(ask(["bogor"])) == Plan { gaps: [outdated("bogor")] }
}

test "bytes whose vouching was withdrawn don't replace the corrected pack" {
  with_server(() => {
    withdraw(vouch_by_mistake())
    corrected = add_pack("bogor", "corrected")
    kill()
    start([])
    expect send_old().status() == 409
    expect send_old("built_from={read_revision()}").status() == 409
    expect_to_govern(corrected)
    expect_to_govern(add_old("up_to_date=true"))
  })
}

test "vouching after a withdrawal counts as usual" {
  with_server(() => {
    mistake = vouch_by_mistake()
    withdraw(mistake)
    _ = add_old()
    expect_outdated()
    _ = add_old("up_to_date=true")
    expect put_pack("bogor", "2027-03", "other").status() == 201
    withdraw(mistake)  // A repeat changes nothing.
    expect_to_govern(add_old())
    expect send_old("up_to_date=true").status() == 200
  })
}

test "withdrawn bytes take the earliest date of any copy, which needn't be the first or the last" {
  with_server(() => {
    add_java()
    built = read_revision()
    _ = correct("bogor")
    withdraw(add_old())
    _ = add_old("built_from={built}")
    withdraw(add_old("up_to_date=true"))
    _ = add_old()
    expect_outdated()
  })
}

test "a withdrawal takes back vouching that's still on its way" {
  with_server(() => {
    add_java()
    first = add_old()
    _ = correct("bogor")
    is_corrected = each(true, false)
    (slow, corrected) = overtake("bogor", "2027-03?up_to_date=true", "old", () => {
      withdraw(first)
      if is_corrected { some(add_pack("bogor", "corrected")) } else { none }
    })

    if corrected is some(id) {
      expect slow.status() == 409
      expect_to_govern(id)
    } else {
      expect slow.status() == 201
      expect_outdated()
    }
  })
}

test "vouching that's on its way outlasts a repeated withdrawal, and one of other bytes" {
  with_server(() => {
    mistake = vouch_by_mistake()
    withdraw(mistake)
    (slow, _) = overtake("bogor", "2027-03?up_to_date=true", "old", () => {
      withdraw(mistake)
      withdraw(add_pack("bogor", "other"))
    })

    expect_to_govern(slow.text_at("id"))
  })
}

// Vouching for a province's or an island's pack, while narrower packs are on offer.

test "vouching for a province doesn't undo the correction that a district's pack was made for" {
  with_server(() => {
    add_java()
    built = read_revision()
    jabar = add_pack("jabar", jabar_times)
    _ = correct("bandung")
    corrected = add_pack("bandung", "Corrected Bandung times")
    _ = correct("bogor")
    expect_conflict(vouch("jabar", jabar_times), "corrected_on_offer")
    expect anonymous().get("/regions/jabar/packs").text_at("items.0.id") == jabar
    expect plan_in(ask(["bandung", "bogor"], [jabar, corrected]))
      == Plan { governing: governed(["bandung"], corrected), gaps: [outdated("bogor", jabar)] }

    expect vouch("jabar", jabar_times, "&built_from={built}").status() == 200
    _ = add_pack("jabar", "New West Java times")
    _ = correct("bogor")
    expect vouch("jabar", "New West Java times").status() == 201
  })
}

test "only a narrower pack on offer that was made for the correction stands in the way" {
  with_server(() => {
    add_java()
    _ = add_pack("jabar", jabar_times)
    _ = correct("bandung", `{"from":"2027-04"}`)
    _ = add_pack("bandung", "Bandung times")
    expect vouch("jabar", jabar_times).status() == 201

    _ = add_pack("bogor", "Bogor times")
    _ = correct("bogor")
    expect vouch("bogor", "Bogor times").status() == 201
    expect vouch("jabar", jabar_times).status() == 201

    _ = add_pack("jawa", "Java times")
    _ = correct("bandung")
    corrected = add_pack("jabar", "New West Java times")
    expect_conflict(vouch("jawa", "Java times"), "corrected_on_offer")
    withdraw(corrected)
    expect vouch("jawa", "Java times").status() == 201
  })
}

test "bytes that were replaced or withdrawn can't be vouched past such a correction either" {
  with_server(() => {
    add_java()
    region = each("jabar", "jawa")
    old_times = add_pack(region, "old")
    if each(true, false) { withdraw(old_times) } else { _ = add_pack(region, "other") }
    _ = correct("bandung")
    _ = add_pack("bandung", "corrected")
    expect_conflict(vouch(region, "old"), "corrected_on_offer")
    expect vouch(region, "new").status() == 201
  })
}

test "a corrected pack that arrives while vouching is on its way stands in its way" {
  with_server(() => {
    add_java()
    _ = add_pack("jabar", jabar_times)
    _ = correct("bandung")
    (slow, _) = overtake(
      "jabar",
      "2027-03?up_to_date=true",
      jabar_times,
      () => add_pack("bandung", "corrected"),
    )

    expect_conflict(slow, "corrected_on_offer")
  })
}

test "vouching that's also older than its own region's offer is refused as older" {
  with_server(() => {
    add_west_java()
    _ = add_pack("jabar", jabar_times)
    _ = correct("bandung")
    _ = add_pack("bandung", "Corrected Bandung times")
    _ = correct("bogor")
    _ = add_pack("jabar", "New West Java times")
    expect_conflict(vouch("jabar", jabar_times, "&built_from=5"), "newer_on_offer")
    expect_conflict(vouch("jabar", jabar_times), "corrected_on_offer")
  })
}

test "a narrower pack wasn't made for a correction that its withdrawn copy predates" {
  with_server(() => {
    add_west_java()
    _ = add_pack("jabar", jabar_times)
    withdraw(add_pack("bandung", "Bandung times"))
    _ = correct("bandung")
    expect vouch("bandung", "Bandung times").status() == 201
    expect vouch("jabar", jabar_times).status() == 201
  })
}
