import json
import tasks
import server/scenarios { anonymous, move_clock, power_loss, start }
import ./scenes {
  add_java, add_pack, add_west_java, ask, correct, editor, put_pack, put_region, with_server,
}

with scenarios

test "a plan names the smallest download, month by month" {
  with_server(() => {
    add_java()
    bandung = add_pack("bandung", "123")
    _ = add_pack("bogor", "123")
    jabar = add_pack("jabar", "12345")
    april = put_pack("bogor", "2027-04", "12").text_at("id")
    expect ask(["bandung"]).text_at("fetch.0.id") == bandung

    made = anonymous().post(
      "/plan",
      `{"needs":[{"district":"bandung","months":["2027-03"]},{"district":"bogor","months":["2027-03","2027-04","2027-05","2027-03"]}]}`,
    )
    expect made.int_at("fetch.size") == 2 and made.int_at("fetch_bytes") == 7
    expect anonymous().get(made.text_at("fetch.0.url")).body == "12345"
    expect made.int_at("governing.size") == 3
    expect [0, 1, 2].map(at => made.text_at("governing.{at}.pack")) == [jabar, jabar, april]
    expect made.text_at("governing.2.district") == "bogor"
      and made.text_at("governing.2.month") == "2027-04"
    expect made.json_at("gaps")
      == `[{"district":"bogor","month":"2027-05","reason":"no_pack","fallback":null}]`
  })
}

test "a correction outdates a pack until a new one comes, whatever the clock says" {
  with_server(() => {
    add_java()
    outdated = add_pack("jabar", "old")
    move_clock(-1h)
    _ = correct("bogor")
    power_loss()
    start([])
    waiting = ask(["bogor"], [outdated])
    expect waiting.text_at("gaps.0.reason") == "outdated"
      and waiting.text_at("gaps.0.fallback") == outdated
    expect waiting.json_at("governing") == "[]" and waiting.json_at("discard_now") == "[]"
    expect ask(["bogor"]).json_at("fetch") == "[]"
    expect ask(["bandung"]).text_at("governing.0.pack") == outdated

    fresh = add_pack("bogor", "corrected")
    made = ask(["bogor"], [outdated])
    expect made.text_at("fetch.0.id") == fresh and made.text_at("governing.0.pack") == fresh
    expect made.json_at("discard_now") == "[]"
      and made.json_at("discard_after_fetch") == json.encode([outdated])
    expect ask(["bogor", "bandung"], [outdated]).json_at("discard_after_fetch") == "[]"
  })
}

test "a correction of other months outdates nothing" {
  with_server(() => {
    add_java()
    pack = add_pack("jabar", "times")
    _ = correct("bogor", `{"from":"2027-04"}`)
    expect ask(["bogor"]).text_at("governing.0.pack") == pack
  })
}

test "a pack doesn't cover a district that was added after it" {
  with_server(() => {
    add_java()
    _ = add_pack("jabar", "times")
    _ = put_region("pangandaran", "district", "jabar")
    expect ask(["pangandaran"]).text_at("gaps.0.reason") == "outdated"
  })
}

test "a replaced pack is still good, a withdrawn one isn't, and an unknown one is left alone" {
  with_server(() => {
    add_java()
    first = add_pack("bogor", "first")
    second = add_pack("bogor", "the second")
    expect ask(["bogor"]).text_at("fetch.0.id") == second
    kept = ask(["bogor"], [first, "stranger", first])
    expect kept.json_at("fetch") == "[]" and kept.text_at("governing.0.pack") == first
    expect kept.json_at("discard_now") == "[]" and kept.json_at("unknown") == `["stranger"]`

    _ = editor().delete("/packs/{first}")
    made = ask(["bogor"], [first, first])
    expect made.text_at("fetch.0.id") == second
      and made.json_at("discard_now") == json.encode([first])
  })
}

test "a plan needs known districts, real months and a list of needs" {
  with_server(() => {
    add_java()
    for id in ["atlantis", "jabar"] {
      refused = ask(["bogor", id])
      expect refused.status() == 422 and refused.text_at("field") == "needs[1].district"
    }

    // Taking any of these as "nothing is needed" would discard every pack.
    for body in [
      `{"held":[]}`,
      `{"needs":null}`,
      `{"needs":[{"district":"bogor"}]}`,
      `{"needs":[{"district":"bogor","months":null}]}`,
    ] {
      expect anonymous().post("/plan", body).status() == 400
    }

    expect anonymous()
        .post("/plan", `{"needs":[{"district":"bogor","months":["2027-13"]}]}`)
        .status()
      == 400
  })
}

test "a phone may hold 10,000 packs, and no more" {
  with_server(() => {
    add_java()
    held = List.filled_by(10_001, n => "{n}")
    expect ask(["bogor"], held[..10_000]).int_at("unknown.size") == 10_000
    refused = ask(["bogor"], held)
    expect refused.status() == 400 and refused.text_at("field") == "held"
  })
}

test "a plan's body may have 2 MiB, and no field twice" {
  with_server(() => {
    add_west_java()
    expect anonymous().post("/plan", `{"needs":[],"max_bytes":1,"max_bytes":1}`).status() == 400
    largest = `{"needs":[]}`.pad_end(2_097_152)
    expect anonymous().post("/plan", largest).status() == 200
    expect anonymous().post("/plan", largest + " ").status() == 413
  })
}

test "a plan that's asked for during a correction and an upload is true of one moment" {
  with_server(() => {
    add_java()
    outdated = add_pack("jabar", "old times")
    (fresh, during, _) = simulate(
      only: [],
      () => tasks.all(
        () => {
          _ = correct("bogor")
          add_pack("jabar", "new times")
        },
        () => tasks.map_index(3, _ => ask(["bogor"], [outdated])),
        () => correct("malang"),
      ),
    )

    for made in during {
      expect made.json_at("discard_now") == "[]"
      if made.int_at("gaps.size") == 1 {
        expect made.text_at("gaps.0.fallback") == outdated
      } else {
        expect made.text_at("governing.0.pack")
          == if made.int_at("fetch.size") == 0 { outdated } else { fresh }
      }
    }

    expect ask(["bogor"], [outdated]).text_at("governing.0.pack") == fresh
  })
}
