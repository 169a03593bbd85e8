import codec
import sha256
import tasks
import server/scenarios { anonymous, power_loss, start }
import ./scenes {
  Plan, add_java, add_pack, add_west_java, ask, correct, editor, fetched, governed, id_of_new,
  overtake, plan_in, put_pack, status_of, with_server, withdraw,
}

with scenarios

test "a pack comes back byte for byte, even after a power failure" {
  with_server(() => {
    add_java()
    contents = List.filled_by(1_000, at => u8.wrap(at * 7))
    made = editor().call_with_bytes("PUT", "/regions/jabar/packs/2027-03", contents)
    expect made.status() == 201 and made.int_at("bytes") == 1_000
    expect made.text_at("sha256") == codec.hex(sha256.sha256(contents))
    power_loss()
    start([])
    expect anonymous().get(made.text_at("url")).bytes() == contents
    expect anonymous().get("/packs/{made.text_at("id")}").body == made.body
  })
}

test "a download that was cut off can be resumed" {
  with_server(() => {
    add_java()
    url = put_pack("jabar", "2027-03", "subuh 04:39").text_at("url")
    phone = anonymous().with_header("if-range", anonymous().get(url).header("etag"))
    rest = phone.with_header("range", "bytes=6-").get(url)
    expect rest.status() == 206 and rest.body == "04:39"
  })
}

test "a new upload replaces the one for its region and month, and no other" {
  with_server(() => {
    add_java()
    april = put_pack("jabar", "2027-04", "april")
    first = put_pack("jabar", "2027-03", "first")
    second = put_pack("jabar", "2027-03", "second")
    _ = put_pack("jatim", "2027-03", "east")
    expect anonymous().get("/regions/jabar/packs").json_at("items")
      == "[{second.body},{april.body}]"
    expect anonymous().get(first.text_at("url")).status() == 410
    expect anonymous().get("/packs/{first.text_at("id")}").text_at("status") == "replaced"
  })
}

test "an editor can withdraw a pack, which doesn't bring back the one that it replaced" {
  with_server(() => {
    add_java()
    _ = put_pack("jabar", "2027-03", "first")
    path = "/packs/{put_pack("jabar", "2027-03", "wrong").text_at("id")}"
    expect anonymous().delete(path).status() == 401
    for _ in 0..2 { expect editor().delete(path).status() == 204 }
    expect anonymous().get(path).text_at("status") == "withdrawn"
    expect anonymous().get("{path}/content").status() == 410
    expect anonymous().get("/regions/jabar/packs").int_at("items.size") == 0
    expect editor().delete("/packs/nothing").status() == 404
  })
}

test "a retry puts withdrawn bytes back on offer" {
  with_server(() => {
    add_west_java()
    withdraw(add_pack("bandung", "Wrong"))
    right = add_pack("bandung", "Bandung times")
    again = id_of_new(put_pack("bandung", "2027-03?built_from=4", "Wrong"))
    expect status_of(right) == "replaced"
    expect plan_in(ask(["bandung"]))
      == Plan { fetch: fetched([again]), fetch_bytes: 5, governing: governed(["bandung"], again) }
  })
}

test "an upload needs an editor, a region, a month and some bytes" {
  with_server(() => {
    add_java()
    expect anonymous().put("/regions/jabar/packs/2027-03", "times", :text).status() == 401
    expect put_pack("atlantis", "2027-03", "times").status() == 404
    for month in ["2027-13", "2027-3", "2027-03-01"] {
      expect put_pack("jabar", month, "times").status() == 404
    }

    expect put_pack("jabar", "2027-03", "").text_at("error") == "empty_pack"
    expect anonymous().get("/regions/jabar/packs").int_at("items.size") == 0
    expect anonymous().get("/regions/atlantis/packs").status() == 404
    expect anonymous().get("/packs/nothing/content").status() == 404
  })
}

test "a region that has packs can't be removed" {
  with_server(() => {
    add_java()
    _ = put_pack("malang", "2027-03", "times")
    expect editor().delete("/regions/malang").text_at("error") == "region_in_use"
  })
}

test "an upload is refused if its region is removed while it's on its way" {
  with_server(() => {
    add_java()
    (slow, removal) =
      overtake("malang", "2027-03", "times", () => editor().delete("/regions/malang"))

    expect removal.status() == 204 and slow.status() == 404
  })
}

test "of several uploads at once, one ends up on offer" {
  with_server(() => {
    add_java()
    replies =
      simulate(only: [], () => tasks.map_index(3, i => put_pack("jabar", "2027-03", "v{i}")))
    expect replies.all(reply => reply.status() == 201)
    statuses = replies.map(reply => anonymous().get(reply.text_at("url")).status())
    expect statuses.sorted() == [200, 410, 410]
  })
}

test "whatever fails during an upload, one whole pack stays on offer" {
  with_server(() => {
    add_java()
    _ = put_pack("jabar", "2027-03", "old")
    reply = simulate(() => put_pack("jabar", "2027-03", "newer"))
    listed = anonymous().get("/regions/jabar/packs")
    contents = anonymous().get(listed.text_at("items.0.url")).body
    expect listed.int_at("items.size") == 1 and listed.int_at("items.0.bytes") == contents.size
    expect contents == "newer" or (contents == "old" and reply.end is not :status(201))
  })
}

test "sending the same bytes again doesn't get them past a correction" {
  with_server(() => {
    add_java()
    id = add_pack("bogor", "old times")
    _ = correct("bogor")
    again = put_pack("bogor", "2027-03", "old times")
    expect again.status() == 200 and again.text_at("id") == id
    expect anonymous().get(again.text_at("url")).body == "old times"
    expect ask(["bogor"]).text_at("gaps.0.reason") == "outdated"

    _ = editor().delete("/packs/{id}")
    expect put_pack("bogor", "2027-03", "old times").status() == 201
    expect ask(["bogor"]).text_at("gaps.0.reason") == "outdated"
  })
}

test "an older pack never takes the place of a corrected one" {
  with_server(() => {
    add_java()
    _ = add_pack("bogor", "oldest times")
    (slow, fresh) = overtake("bogor", "2027-03", "old times", () => {
      _ = correct("bogor")
      add_pack("bogor", "new times")
    })

    expect slow.text_at("error") == "newer_on_offer"
    expect put_pack("bogor", "2027-03", "oldest times").text_at("error") == "newer_on_offer"
    expect ask(["bogor"]).text_at("governing.0.pack") == fresh
  })
}

test "a refused upload is still outdated when it's sent again, until an editor vouches for it" {
  with_server(() => {
    add_java()
    (slow, fresh) = overtake("bogor", "2027-03", "old times", () => {
      _ = correct("bogor")
      add_pack("bogor", "new times")
    })

    expect slow.text_at("error") == "newer_on_offer"
    power_loss()
    start([])
    expect put_pack("bogor", "2027-03", "old times").status() == 409
    expect ask(["bogor"]).text_at("governing.0.pack") == fresh

    _ = editor().delete("/packs/{fresh}")
    expect put_pack("bogor", "2027-03", "old times").status() == 201
    expect ask(["bogor"]).text_at("gaps.0.reason") == "outdated"

    vouched = put_pack("bogor", "2027-03?up_to_date=true", "old times").text_at("id")
    expect ask(["bogor"]).text_at("governing.0.pack") == vouched
  })
}

test "wherever the disk fails, an upload that got 409 gets it again" {
  with_server(() => {
    add_java()
    (slow, fresh) = overtake("bogor", "2027-03", "old times", () => {
      _ = correct("bogor")
      id = add_pack("bogor", "new times")
      scenarios.set_disk_fault(:error_after(each(0..6)), optional: true)
      id
    })

    scenarios.set_disk_fault(:ok)
    power_loss()
    start([])
    expect ask(["bogor"]).text_at("governing.0.pack") == fresh
    expect slow.end is not :status(200..=299)
    if slow.end is :status(409) {
      expect put_pack("bogor", "2027-03", "old times").status() == 409
    }
  })
}

test "a download that races with a replacement gets the whole pack, or is told that it's gone" {
  with_server(() => {
    add_java()
    url = put_pack("bogor", "2027-03", "old times").text_at("url")
    (downloads, _) = simulate(
      only: [],
      () => tasks.all(
        () => tasks.map_index(3, _ => anonymous().get(url)),
        () => add_pack("bogor", "new times"),
      ),
    )

    for reply in downloads {
      expect if reply.status() == 200 { reply.body == "old times" } else { reply.status() == 410 }
    }
  })
}
