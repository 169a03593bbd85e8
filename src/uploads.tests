// What an upload needs, and uploads that race or fail.
import tasks
import server/scenarios { anonymous }
import ./scenes { add_java, editor, overtake, put_pack, with_server }

with scenarios

test "an upload needs an editor, a region, a month and some bytes" {
  with_server(() => {
    add_java()
    expect anonymous().put("/regions/jabar/packs/2027-03", "times", :text).status() == 401
    expect put_pack("atlantis", "2027-03", "times").status() == 404
    for month in ["2027-13", "2027-3", "2027-03-01"] {
      expect put_pack("jabar", month, "times").status() == 404
    }

    expect put_pack("jabar", "2027-03", "").text_at("error") == "empty_pack"
    expect anonymous().get("/regions/jabar/packs").int_at("items.size") == 0
    expect anonymous().get("/regions/atlantis/packs").status() == 404
    expect anonymous().get("/packs/nothing/content").status() == 404
  })
}

test "an upload is refused if its region is removed while it's on its way" {
  with_server(() => {
    add_java()
    (slow, removal) =
      overtake("malang", "2027-03", "times", () => editor().delete("/regions/malang"))

    expect removal.status() == 204 and slow.status() == 404
  })
}

test "of several uploads at once, one ends up on offer" {
  with_server(() => {
    add_java()
    replies =
      simulate(only: [], () => tasks.map_index(3, i => put_pack("jabar", "2027-03", "v{i}")))
    expect replies.all(reply => reply.status() == 201)
    statuses = replies.map(reply => anonymous().get(reply.text_at("url")).status())
    expect statuses.sorted() == [200, 410, 410]
  })
}

test "whatever fails during an upload, one whole pack stays on offer" {
  with_server(() => {
    add_java()
    _ = put_pack("jabar", "2027-03", "old")
    reply = simulate(() => put_pack("jabar", "2027-03", "newer"))
    listed = anonymous().get("/regions/jabar/packs")
    contents = anonymous().get(listed.text_at("items.0.url")).body
    expect listed.int_at("items.size") == 1 and listed.int_at("items.0.bytes") == contents.size
    expect contents == "newer" or (contents == "old" and reply.end is not :status(201))
  })
}
