// Uploads that are refused as older than the pack on offer, and their retries.
import tasks
import server/scenarios { anonymous, power_loss, start, wait, write_bytes, write_bytes_until }
import ./scenes {
  add_java, add_pack, ask, correct, editor, overtake, put_pack, read_revision, token, with_server,
}

with scenarios

test "an older pack never takes the place of a corrected one" {
  with_server(() => {
    add_java()
    _ = add_pack("bogor", "oldest times")
    (slow, fresh) = overtake("bogor", "2027-03", "old times", () => {
      _ = correct("bogor")
      add_pack("bogor", "new times")
    })

    expect slow.text_at("error") == "newer_on_offer"
    expect put_pack("bogor", "2027-03", "oldest times").text_at("error") == "newer_on_offer"
    expect ask(["bogor"]).text_at("governing.0.pack") == fresh
  })
}

test "a refused upload is still outdated when it's sent again, until an editor vouches for it" {
  with_server(() => {
    add_java()
    (slow, fresh) = overtake("bogor", "2027-03", "old times", () => {
      _ = correct("bogor")
      add_pack("bogor", "new times")
    })

    expect slow.text_at("error") == "newer_on_offer"
    power_loss()
    start([])
    expect put_pack("bogor", "2027-03", "old times").status() == 409
    expect ask(["bogor"]).text_at("governing.0.pack") == fresh

    _ = editor().delete("/packs/{fresh}")
    expect put_pack("bogor", "2027-03", "old times").status() == 201
    expect ask(["bogor"]).text_at("gaps.0.reason") == "outdated"

    vouched = put_pack("bogor", "2027-03?up_to_date=true", "old times").text_at("id")
    expect ask(["bogor"]).text_at("governing.0.pack") == vouched
  })
}

test "wherever the disk fails, an upload that got 409 gets it again" {
  with_server(() => {
    add_java()
    (slow, fresh) = overtake("bogor", "2027-03", "old times", () => {
      _ = correct("bogor")
      id = add_pack("bogor", "new times")
      scenarios.set_disk_fault(:error_after(each(0..6)), optional: true)
      id
    })

    scenarios.set_disk_fault(:ok)
    power_loss()
    start([])
    expect ask(["bogor"]).text_at("governing.0.pack") == fresh
    expect slow.end is not :status(200..=299)
    if slow.end is :status(409) {
      expect put_pack("bogor", "2027-03", "old times").status() == 409
    }
  })
}

// Uploads of the same old bytes that end at almost the same moment.

// Sends all of an upload of "old" but its last byte, on the connection with this name.
fn begin_upload(connection: Str) {
  lines = [
    "PUT /regions/bogor/packs/2027-03 HTTP/1.1",
    "host: localhost",
    "authorization: Bearer {token}",
    "content-length: 3",
  ]

  _ = write_bytes(connection, "{lines.join("\r\n")}\r\n\r\nol", 1s)
}

// Sends that byte, and returns the reply's status.
fn end_upload(connection: Str) -> Int {
  reply = write_bytes_until(connection, "d", 60s, so_far => so_far.bytes().ends_with("}"))
  reply.bytes().words().get(1)?.to_int() else panic("there's no reply")
}

fn bogor_times() -> Text {
  anonymous().get(anonymous().get("/regions/bogor/packs").text_at("items.0.url")).body
}

// An upload is overtaken by a correction and its pack, and then its retries begin.
fn overtake_and_retry(retries: [Str]) {
  add_java()
  begin_upload("first")
  _ = correct("bogor")
  _ = add_pack("bogor", "corrected")
  for connection in retries { begin_upload(connection) }
}

test "a retry that ends just after a refused upload is refused too" {
  with_server(() => {
    overtake_and_retry(["retry"])
    scenarios.set_disk_fault(:slow(1ms))
    statuses = tasks.all(
      () => end_upload("first"),
      () => {
        wait(200us)
        end_upload("retry")
      },
    )

    expect statuses == (409, 409) and bogor_times() == "corrected"
  })
}

test "in whatever order an upload and its retries end, they're all refused or all taken" {
  with_server(() => {
    connections = ["first", "second", "third"]
    overtake_and_retry(connections[1..])
    statuses = simulate(only: [], () => tasks.map(connections, name => end_upload(name)))
    if statuses[0] == 409 {
      expect statuses == [409, 409, 409] and bogor_times() == "corrected"
    } else {
      expect statuses[0] == 200 and statuses.sorted() == [200, 200, 201] and bogor_times() == "old"
    }
  })
}

test "wherever the disk fails in that race, a 409 to either upload is final" {
  with_server(() => {
    overtake_and_retry(["retry"])
    scenarios.set_disk_fault(:error_after(each(0..8)), optional: true)
    statuses = tasks.map(["first", "retry"], name => end_upload(name))
    scenarios.set_disk_fault(:ok)
    power_loss()
    start([])
    expect not statuses.has(202)
    if statuses.has(409) { expect put_pack("bogor", "2027-03", "old").status() == 409 }
  })
}

test "a refusal is repeated under its idempotency key" {
  with_server(() => {
    add_java()
    path = "/regions/bogor/packs/2027-03?built_from={read_revision()}"
    _ = correct("bogor")
    _ = add_pack("bogor", "corrected")
    for _ in 0..2 {
      reply = editor().with_header("idempotency-key", "a-key-for-old-times").put(path, "old", :text)
      expect reply.status() == 409 and reply.text_at("error") == "newer_on_offer"
    }

    expect bogor_times() == "corrected"
  })
}
