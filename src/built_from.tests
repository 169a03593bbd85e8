// Uploads that say which revision they were built from.
import server/scenarios { Reply, anonymous, kill, start }
import ./scenes {
  Fetched, Governed, Plan, add_java, add_pack, ask, correct, editor, id_of_new, outdated, overtake,
  plan_in, put_pack, put_region, read_revision, with_server, withdraw,
}

with scenarios

fn put_built_from(revision: Int, region: Str, contents: Str, month: Str = "2027-03") -> Reply {
  put_pack(region, "{month}?built_from={revision}", contents)
}

fn governs_bogor() -> Text { ask(["bogor"]).text_at("governing.0.pack") }

fn expect_bad_query(query: Str, status: Int, code: Str, field: Str) {
  reply = put_pack("bogor", "2027-03?{query}", "x")
  expect (reply.status(), reply.text_at("error"), reply.text_at("field")) == (status, code, field)
  expect anonymous().get("/regions/bogor/packs").int_at("items.size") == 0
}

test "a pack that's built before a correction doesn't cover it, however late it's uploaded" {
  with_server(() => {
    add_java()
    built = read_revision()
    _ = correct("bogor")
    corrected = read_revision()
    expect corrected > built
    bogor = id_of_new(put_pack("bogor", "2027-03", "corrected bogor"))
    jabar = id_of_new(put_built_from(built, "jabar", "old jabar"))
    for _ in 0..2 {
      made = plan_in(ask(["bandung", "bogor"]))
      expect made.fetch.map(pack => copy pack.id).sorted() == [bogor, jabar]
      expect made == Plan {
        fetch: made.fetch,
        fetch_bytes: 24,
        governing: [
          Governed { district: "bandung", pack: jabar },
          Governed { district: "bogor", pack: bogor },
        ],
      }

      expect read_revision() == corrected
      kill()
      start([])
    }
  })
}

test "an upload that was cut off doesn't replace the corrected pack when it's sent again" {
  with_server(() => {
    add_java()
    built = read_revision()
    path = "/regions/bogor/packs/2027-03?built_from={built}"
    cut_off = editor().with_slow_body(20s).with_timeout(10s).put(path, "old", :text)
    expect cut_off.end is not :status(_)
    _ = correct("bogor")
    corrected = add_pack("bogor", "corrected")
    for again in [put_built_from(built, "bogor", "old"), put_pack("bogor", "2027-03", "old")] {
      expect again.status() == 409 and again.text_at("error") == "newer_on_offer"
    }

    expect plan_in(ask(["bogor"])).fetch == [Fetched { id: corrected }]
  })
}

test "a pack covers no district that was added after it was built, and only uncorrected months" {
  with_server(() => {
    add_java()
    built = read_revision()
    _ = put_region("depok", "district", "jabar")
    _ = correct("bogor", `{"from":"2027-04"}`)
    march = id_of_new(put_built_from(built, "jabar", "march"))
    _ = id_of_new(put_built_from(built, "jabar", "april", month: "2027-04"))
    bogor = `{"district":"bogor","months":["2027-03","2027-04"]}`
    depok = `{"district":"depok","months":["2027-03"]}`
    expect plan_in(anonymous().post("/plan", "\{\"needs\":[{bogor},{depok}]}")) == Plan {
      fetch: [Fetched { id: march }],
      fetch_bytes: 5,
      governing: [Governed { district: "bogor", pack: march }],
      gaps: [outdated("bogor", month: "2027-04"), outdated("depok", march)],
    }
  })
}

test "a date that's too late stands until the pack is withdrawn" {
  with_server(() => {
    add_java()
    built = read_revision()
    _ = correct("bogor")
    late = id_of_new(put_pack("bogor", "2027-03", "old"))
    expect put_built_from(built, "bogor", "old").status() == 200 and governs_bogor() == late

    // Even once it's replaced, it lends its date.
    _ = add_pack("bogor", "other")
    its_copy = id_of_new(put_built_from(built, "bogor", "old"))
    expect governs_bogor() == its_copy

    withdraw(late)
    _ = id_of_new(put_built_from(built, "bogor", "old"))
    expect plan_in(ask(["bogor"])) == Plan { gaps: [outdated("bogor")] }
  })
}

test "built_from has to be spelled right, and be a revision that the service has reached" {
  with_server(() => {
    add_java()
    for value in ["soon", "1.5", "-1", "", "1e0", "1&built_from=2"] {
      expect_bad_query("built_from={value}", 400, "bad_request", "built_from")
    }

    for value in ["{read_revision() + 1}", "9".repeat(30)] {
      expect_bad_query("built_from={value}", 422, "unknown_revision", "built_from")
    }

    for (query, name) in [
      ("built_form=1", "built_form"),
      ("built_from=1&up_to_date=true&Built_From", "Built_From"),
      ("up_to_date=true&built+from=1", "built from"),
      ("built_from%3D1", "built_from=1"),
      ("?built_from=1", "?built_from"),
    ] {
      expect_bad_query(query, 400, "unknown_name", name)
    }

    // None of those left a date behind.
    _ = correct("bogor")
    id = id_of_new(put_pack("bogor", "2027-03", "x"))
    expect governs_bogor() == id
    expect put_built_from(0, "bogor", "x").status() == 200
  })
}

test "a revision that's only reached while the upload is on its way is unknown" {
  with_server(() => {
    add_java()
    (slow, _) =
      overtake("bogor", "2027-03?built_from={read_revision() + 1}", "x", () => correct("bogor"))

    expect slow.text_at("error") == "unknown_revision"
  })
}

test "an escaped name is read as built_from, and an empty pair is no name" {
  with_server(() => {
    add_java()
    built = read_revision()
    _ = correct("bogor")
    _ = id_of_new(put_pack("bogor", "2027-03?&built%5Ffrom={built}&", "old"))
    expect plan_in(ask(["bogor"])) == Plan { gaps: [outdated("bogor")] }
  })
}
