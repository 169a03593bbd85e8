// Vouching for a province's or an island's pack, while narrower packs are on offer.
import server/scenarios { anonymous }
import ./scenes {
  Plan, add_java, add_pack, add_west_java, ask, correct, expect_conflict, fetched, governed,
  id_of_new, jabar_times, outdated, overtake, plan_in, put_pack, read_revision, vouch, with_server,
  withdraw,
}

with scenarios

test "vouching for a province doesn't undo the correction that a district's pack was made for" {
  with_server(() => {
    add_java()
    built = read_revision()
    jabar = add_pack("jabar", jabar_times)
    _ = correct("bandung")
    corrected = add_pack("bandung", "Corrected Bandung times")
    _ = correct("bogor")
    expect_conflict(vouch("jabar", jabar_times), "corrected_on_offer")
    expect anonymous().get("/regions/jabar/packs").text_at("items.0.id") == jabar
    expect plan_in(ask(["bandung", "bogor"], [jabar, corrected]))
      == Plan { governing: governed(["bandung"], corrected), gaps: [outdated("bogor", jabar)] }

    expect vouch("jabar", jabar_times, "&built_from={built}").status() == 200
    _ = add_pack("jabar", "New West Java times")
    _ = correct("bogor")
    expect vouch("jabar", "New West Java times").status() == 201
  })
}

test "only a narrower pack on offer that was made for the correction stands in the way" {
  with_server(() => {
    add_java()
    _ = add_pack("jabar", jabar_times)
    _ = correct("bandung", `{"from":"2027-04"}`)
    _ = add_pack("bandung", "Bandung times")
    expect vouch("jabar", jabar_times).status() == 201

    _ = add_pack("bogor", "Bogor times")
    _ = correct("bogor")
    expect vouch("bogor", "Bogor times").status() == 201
    expect vouch("jabar", jabar_times).status() == 201

    _ = add_pack("jawa", "Java times")
    _ = correct("bandung")
    corrected = add_pack("jabar", "New West Java times")
    expect_conflict(vouch("jawa", "Java times"), "corrected_on_offer")
    withdraw(corrected)
    expect vouch("jawa", "Java times").status() == 201
  })
}

test "bytes that were replaced or withdrawn can't be vouched past such a correction either" {
  with_server(() => {
    add_java()
    region = each("jabar", "jawa")
    old_times = add_pack(region, "old")
    if each(true, false) { withdraw(old_times) } else { _ = add_pack(region, "other") }
    _ = correct("bandung")
    _ = add_pack("bandung", "corrected")
    expect_conflict(vouch(region, "old"), "corrected_on_offer")
    expect vouch(region, "new").status() == 201
  })
}

test "a corrected pack that arrives while vouching is on its way stands in its way" {
  with_server(() => {
    add_java()
    _ = add_pack("jabar", jabar_times)
    _ = correct("bandung")
    (slow, _) = overtake(
      "jabar",
      "2027-03?up_to_date=true",
      jabar_times,
      () => add_pack("bandung", "corrected"),
    )

    expect_conflict(slow, "corrected_on_offer")
  })
}

test "vouching that's also older than its own region's offer is refused as older" {
  with_server(() => {
    add_west_java()
    _ = add_pack("jabar", jabar_times)
    _ = correct("bandung")
    _ = add_pack("bandung", "Corrected Bandung times")
    _ = correct("bogor")
    _ = add_pack("jabar", "New West Java times")
    expect_conflict(vouch("jabar", jabar_times, "&built_from=5"), "newer_on_offer")
    expect_conflict(vouch("jabar", jabar_times), "corrected_on_offer")
  })
}

test "a narrower pack wasn't made for a correction that its withdrawn copy predates" {
  with_server(() => {
    add_west_java()
    _ = add_pack("jabar", jabar_times)
    withdraw(add_pack("bandung", "Bandung times"))
    _ = correct("bandung")
    expect vouch("bandung", "Bandung times").status() == 201
    expect vouch("jabar", jabar_times).status() == 201
  })
}

test "bytes that a correction didn't change are outdated until they're vouched for" {
  with_server(() => {
    add_west_java()
    first = add_pack("bogor", "Bogor times")
    _ = correct("bogor")
    rebuilt = put_pack("bogor", "2027-03?built_from=5", "Bogor times")
    expect rebuilt.status() == 200 and rebuilt.text_at("id") == first
    expect plan_in(ask(["bogor"])) == Plan { gaps: [outdated("bogor")] }

    second = id_of_new(vouch("bogor", "Bogor times", "&built_from=5"))
    expect plan_in(ask(["bogor"]))
      == Plan { fetch: fetched([second]), fetch_bytes: 11, governing: governed(["bogor"], second) }
    expect anonymous().get("/packs/{first}/content").status() == 410
  })
}
