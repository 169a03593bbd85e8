// The revision that an upload dates from, with and without `built_from`.
import server/scenarios { Reply, anonymous, kill, start }
import ./scenes {
  Fetched, Governed, Plan, add_java, add_pack, ask, correct, editor, id_of_new, outdated, overtake,
  plan_in, put_pack, put_region, read_revision, with_server, withdraw,
}

with scenarios

test "a pack that was still on its way when the correction was marked predates it" {
  with_server(() => {
    add_java()
    (slow, _) = overtake("bogor", "2027-03", "old times", () => correct("bogor"))

    expect slow.status() == 201 and ask(["bogor"]).text_at("gaps.0.reason") == "outdated"
  })
}

test "sending the same bytes again doesn't get them past a correction" {
  with_server(() => {
    add_java()
    id = add_pack("bogor", "old times")
    _ = correct("bogor")
    again = put_pack("bogor", "2027-03", "old times")
    expect again.status() == 200 and again.text_at("id") == id
    expect anonymous().get(again.text_at("url")).body == "old times"
    expect ask(["bogor"]).text_at("gaps.0.reason") == "outdated"

    _ = editor().delete("/packs/{id}")
    expect put_pack("bogor", "2027-03", "old times").status() == 201
    expect ask(["bogor"]).text_at("gaps.0.reason") == "outdated"
  })
}

fn put_built_from(revision: Int, region: Str, contents: Str, month: Str = "2027-03") -> Reply {
  put_pack(region, "{month}?built_from={revision}", contents)
}

fn governs_bogor() -> Text { ask(["bogor"]).text_at("governing.0.pack") }

test "a pack that's built before a correction doesn't cover it, however late it's uploaded" {
  with_server(() => {
    add_java()
    built = read_revision()
    _ = correct("bogor")
    corrected = read_revision()
    expect corrected > built
    bogor = id_of_new(put_pack("bogor", "2027-03", "corrected bogor"))
    jabar = id_of_new(put_built_from(built, "jabar", "old jabar"))
    for _ in 0..2 {
      made = plan_in(ask(["bandung", "bogor"]))
      expect made.fetch.map(pack => copy pack.id).sorted() == [bogor, jabar]
      expect made == Plan {
        fetch: made.fetch,
        fetch_bytes: 24,
        governing: [
          Governed { district: "bandung", pack: jabar },
          Governed { district: "bogor", pack: bogor },
        ],
      }

      expect read_revision() == corrected
      kill()
      start([])
    }
  })
}

test "an upload that was cut off doesn't replace the corrected pack when it's sent again" {
  with_server(() => {
    add_java()
    built = read_revision()
    path = "/regions/bogor/packs/2027-03?built_from={built}"
    cut_off = editor().with_slow_body(20s).with_timeout(10s).put(path, "old", :text)
    expect cut_off.end is not :status(_)
    _ = correct("bogor")
    corrected = add_pack("bogor", "corrected")
    for again in [put_built_from(built, "bogor", "old"), put_pack("bogor", "2027-03", "old")] {
      expect again.status() == 409 and again.text_at("error") == "newer_on_offer"
    }

    expect plan_in(ask(["bogor"])).fetch == [Fetched { id: corrected }]
  })
}

test "a pack covers no district that was added after it was built, and only uncorrected months" {
  with_server(() => {
    add_java()
    built = read_revision()
    _ = put_region("depok", "district", "jabar")
    _ = correct("bogor", `{"from":"2027-04"}`)
    march = id_of_new(put_built_from(built, "jabar", "march"))
    _ = id_of_new(put_built_from(built, "jabar", "april", month: "2027-04"))
    bogor = `{"district":"bogor","months":["2027-03","2027-04"]}`
    depok = `{"district":"depok","months":["2027-03"]}`
    expect plan_in(anonymous().post("/plan", "\{\"needs\":[{bogor},{depok}]}")) == Plan {
      fetch: [Fetched { id: march }],
      fetch_bytes: 5,
      governing: [Governed { district: "bogor", pack: march }],
      gaps: [outdated("bogor", month: "2027-04"), outdated("depok", march)],
    }
  })
}

test "a date that's too late stands until the pack is withdrawn" {
  with_server(() => {
    add_java()
    built = read_revision()
    _ = correct("bogor")
    late = id_of_new(put_pack("bogor", "2027-03", "old"))
    expect put_built_from(built, "bogor", "old").status() == 200 and governs_bogor() == late

    // Even once it's replaced, it lends its date.
    _ = add_pack("bogor", "other")
    its_copy = id_of_new(put_built_from(built, "bogor", "old"))
    expect governs_bogor() == its_copy

    withdraw(late)
    _ = id_of_new(put_built_from(built, "bogor", "old"))
    expect plan_in(ask(["bogor"])) == Plan { gaps: [outdated("bogor")] }
  })
}
