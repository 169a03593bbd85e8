import tasks
import server/scenarios { anonymous, power_loss, start }
import ./scenes {
  add_java, add_west_java, correct, editor, expect_bad_field, put_region, read_revision,
  with_server,
}

with scenarios

test "a district's corrections are kept, and listed newest first" {
  with_server(() => {
    add_java()
    first = correct("bogor", `{"note":"Wrong elevation"}`)
    second = correct("bogor", `{"from":"2027-03","through":"2027-03"}`)
    expect first.status() == 201 and second.text_at("through") == "2027-03"
    _ = correct("malang")
    power_loss()
    start([])
    listed = anonymous().get("/regions/bogor/corrections")
    expect listed.json_at("items") == "[{second.body},{first.body}]"
    expect editor().delete("/regions/bogor").text_at("error") == "region_in_use"
  })
}

test "a correction needs an editor, a district and months in order" {
  with_server(() => {
    add_java()
    expect anonymous().post("/regions/bogor/corrections", `{}`).status() == 401
    expect correct("atlantis").status() == 404
    expect correct("jabar").text_at("error") == "not_a_district"
    expect correct("bogor", `{"from":"2027-01","through":"2026-12"}`).text_at("field") == "through"
    expect correct("bogor", `{"month":"2027-03"}`).status() == 400
    expect anonymous().get("/regions/bogor/corrections").int_at("items.size") == 0
    expect anonymous().get("/regions/atlantis/corrections").status() == 404
  })
}

fn with_note(size: Size) -> Text { json.object().put("note", "x".repeat(size)).finish() }

test "a correction's note may have 1,000 bytes" {
  with_server(() => {
    add_west_java()
    expect correct("bogor", with_note(1_000)).status() == 201
    expect_bad_field(correct("bogor", with_note(1_001)), "note")
  })
}

test "whatever fails, a retry with the same key marks one correction" {
  with_server(() => {
    add_java()
    client = editor().with_header("idempotency-key", "k")
    _ = simulate(() => client.post("/regions/bogor/corrections", `{}`))
    expect client.post("/regions/bogor/corrections", `{}`).status() == 201
    expect anonymous().get("/regions/bogor/corrections").int_at("items.size") == 1
  })
}

test "the revision rises with each correction and added region, and never falls" {
  with_server(() => {
    expect anonymous().get("/revision").body == `{"revision":0}`
    add_java()
    expect read_revision() == 6
    _ = correct("bogor")
    expect read_revision() == 7
    _ = put_region("depok", "district", "jabar")
    expect read_revision() == 8
    expect editor().delete("/regions/depok").status() == 204
    power_loss()
    start([])
    expect read_revision() == 8
  })
}

test "whatever fails during a correction, a revision that was read isn't lost" {
  with_server(() => {
    add_java()
    (_, replies) = simulate(
      () => tasks.all(
        () => correct("bogor"),
        () => tasks.map_index(2, _ => anonymous().get("/revision")),
      )
    )

    power_loss()
    start([])
    for reply in replies {
      if reply.end is :status(200) { expect reply.int_at("revision") <= read_revision() }
    }
  })
}
