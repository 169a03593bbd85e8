import json
import server/scenarios { Reply, anonymous, kill, start }
import ./scenes {
  add_java, add_pack, add_west_java, ask, correct, editor, expect_bad_field, expect_conflict,
  put_pack, put_region, with_server, withdraw,
}

with scenarios

test "a region survives a crash, and can be renamed but not moved" {
  with_server(() => {
    add_java()
    kill()
    start([])
    renamed = editor().put("/regions/bogor", `{"name":"Bogor","level":"district","parent":"jabar"}`)
    expect renamed.status() == 200 and renamed.text_at("name") == "Bogor"
    kill()
    start([])
    expect anonymous().get("/regions/bogor").body == renamed.body
    expect put_region("bogor", "district", "jatim").text_at("error") == "region_fixed"
    expect put_region("bogor", "province", "jabar").text_at("error") == "region_fixed"
  })
}

test "a region's parent is one level above it" {
  with_server(() => {
    add_java()
    expect put_region("x", "district", "jawa").text_at("error") == "bad_parent"
    expect put_region("x", "district", "bogor").text_at("error") == "bad_parent"
    expect put_region("x", "province", "atlantis").text_at("error") == "bad_parent"
    expect put_region("x", "province", none).text_at("error") == "bad_parent"
    expect put_region("x", "island", "jawa").text_at("error") == "bad_parent"
  })
}

test "a bad id gets the same message in the path as in the body" {
  with_server(() => {
    in_path = put_region("Jawa", "island", none).text_at("message")
    in_body = put_region("jabar", "province", "Jawa").text_at("message")
    expect in_path == "id: must be 1 to 64 of a-z, 0-9, - and ., with no . first"
    expect in_body == in_path.replace("id:", "parent:")
  })
}

test "a region needs a plain id, a name and a known level" {
  with_server(() => {
    expect put_region("Jawa", "island", none).text_at("field") == "id"
    expect put_region("a".repeat(65), "island", none).text_at("field") == "id"
    expect put_region("jawa", "village", none).text_at("field") == "level"
    expect editor().put("/regions/jawa", `{"name":" ","level":"island"}`).text_at("field") == "name"
    expect put_region("32.73", "island", none).status() == 201
  })
}

fn put_island(id: Str, name: Str) -> Reply {
  editor().put("/regions/{id}", json.object().put("name", name).put("level", "island").finish())
}

test "a region's id may have 64 characters, with no dot first, and its name 200 bytes" {
  with_server(() => {
    add_west_java()
    (id, name) = ("a".repeat(64), "é".repeat(100))
    expect put_island(id, name).status() == 201
    expect_bad_field(put_island(id, name + "x"), "name")
    refused = put_island(".b", name)
    expect_bad_field(refused, "id")
    expect refused.contains("must be 1 to 64 of a-z, 0-9, - and ., with no . first")
  })
}

test "only an editor can add a region" {
  with_server(() => {
    for client in [anonymous(), anonymous().with_header("authorization", "Bearer a-guess")] {
      expect client.put("/regions/jawa", `{"name":"Jawa","level":"island"}`).status() == 401
    }
  })
}

test "anyone can read the regions, a page at a time" {
  with_server(() => {
    add_java()
    first = anonymous().get("/regions?limit=4")
    expect first.int_at("items.size") == 4 and first.text_at("items.0.id") == "bandung"
    second = anonymous().get("/regions?limit=4&from={first.text_at("next")}")
    expect second.int_at("items.size") == 2 and second.json_at("next") == "null"
    expect anonymous().get("/regions/malang").text_at("parent") == "jatim"
    expect anonymous().get("/regions/atlantis").status() == 404
  })
}

test "a page has 1 to 1,000 items" {
  with_server(() => {
    add_west_java()
    expect anonymous().get("/regions?limit=1000").status() == 200
    for limit in [0, 1_001] {
      expect_bad_field(anonymous().get("/regions?limit={limit}"), "limit")
    }
  })
}

test "an editor can remove a region once it's empty" {
  with_server(() => {
    add_java()
    expect anonymous().delete("/regions/malang").status() == 401
    expect editor().delete("/regions/jatim").text_at("error") == "region_in_use"
    expect editor().delete("/regions/malang").status() == 204
    expect editor().delete("/regions/jatim").status() == 204
    expect editor().delete("/regions/jatim").status() == 404
  })
}

test "a district that a wider pack covers can't be removed, and so can't move" {
  with_server(() => {
    add_java()
    held = add_pack(each("jabar", "jawa"), "times")
    expect editor().delete("/regions/bogor").status() == 409
    expect put_region("bogor", "district", "jatim").text_at("error") == "region_fixed"
    made = ask(["bogor"], [held])
    expect made.text_at("governing.0.pack") == held and made.json_at("discard_now") == "[]"
  })
}

test "a district that was added by mistake can be removed while no pack has times for it" {
  with_server(() => {
    add_java()
    pack = add_pack("jabar", "times")
    expect put_region("depk", "district", "jabar").status() == 201
    expect editor().delete("/regions/depk").status() == 204

    expect editor().delete("/regions/bogor").text_at("error") == "region_in_use"
    expect editor().delete("/packs/{pack}").status() == 204
    expect editor().delete("/regions/bogor").status() == 204
  })
}

test "a district can't be removed once a wider pack from after it was refused" {
  with_server(() => {
    add_west_java()
    expect put_region("depok", "district", "jabar").status() == 201
    _ = correct("bogor")
    jabar = add_pack("jabar", "West Java times")
    expect_conflict(put_pack("jabar", "2027-03?built_from=5", "Stale"), "newer_on_offer")
    withdraw(jabar)
    expect_conflict(editor().delete("/regions/depok"), "region_in_use")
  })
}

test "a region that has packs can't be removed" {
  with_server(() => {
    add_java()
    _ = put_pack("malang", "2027-03", "times")
    expect editor().delete("/regions/malang").text_at("error") == "region_in_use"
  })
}
