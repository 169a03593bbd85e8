// Sending a pack again, after its stored file has or hasn't been damaged.
import io
import tasks
import server/scenarios {
  anonymous, becomes_true, kill, read_file_bytes, remove_file, start, write_file,
}
import ./scenes {
  Plan, add_java, add_west_java, ask, correct, editor, outdated, overtake, plan_in, put_pack,
  with_server,
}

with scenarios

const times = "Bandung times"

type Damage = removed | cut(Size) | altered(Size) | lengthened | swapped

fn stored_files() -> List<Text> {
  names = io.list_names("data/blobs").filter(name => not name.starts_with("-"))
  names.map(name => "data/blobs/{name}")
}

fn do_damage(path: Str, damage: Damage) {
  var contents = read_file_bytes(path) else panic("the pack has a file")
  match damage {
    :removed => return remove_file(path)
    :cut(size) => contents.truncate(size % contents.size)
    :altered(at) => contents[at % contents.size] ^= 1
    :lengthened => contents.push(0)
    :swapped => {
      other = stored_files().first_where(other => other != path) else panic("there's another pack")
      contents = read_file_bytes(other) else panic("it has a file")
    }
  }

  write_file(path, contents)
}

test "sending a damaged pack again mends it, and keeps its id and date" {
  with_server(() => {
    add_java()
    pack = put_pack("bandung", "2027-03", times)
    (id, url) = (pack.text_at("id"), pack.text_at("url"))
    _ = correct("bandung")
    kill()
    do_damage(stored_files()[0], each(Damage.cut(5), :removed, :altered(5)))
    start([])
    again = put_pack("bandung", "2027-03", times)
    expect again.status() == 200 and again.body == pack.body
    for _ in 0..2 {
      download = anonymous().get(url)
      expect download.end is :status(200) and download.body == times
      expect plan_in(ask(["bandung"], [id])) == Plan { gaps: [outdated("bandung", id)] }
      kill()
      start([])
    }
  })
}

test "sending an undamaged pack again lets a paused download resume" {
  with_server(() => {
    add_java()
    url = put_pack("bandung", "2027-03", times).text_at("url")
    phone = anonymous().with_header("if-range", anonymous().get(url).header("etag"))
    expect put_pack("bandung", "2027-03", times).status() == 200
    rest = phone.with_header("range", "bytes=5-").get(url)
    expect rest.status() == 206 and rest.body == "ng times"
  })
}

test "a download that was paused before its file was mended starts again" {
  with_server(() => {
    add_west_java()
    pack = put_pack("bandung", "2027-03", times)
    url = pack.text_at("url")
    phone = anonymous().with_header("if-range", anonymous().get(url).header("etag"))
    kill()
    do_damage(stored_files()[0], :removed)
    start([])
    again = put_pack("bandung", "2027-03", times)
    expect again.status() == 200 and again.text_at("id") == pack.text_at("id")
    whole = phone.with_header("range", "bytes=5-").get(url)
    expect whole.status() == 200 and whole.body == times
  })
}

data Resend { is_long: Bool, is_vouched_for: Bool, is_damaged_meanwhile: Bool }

test "whatever the damage, an upload that gets 200 or 201 can be downloaded whole" (
  damage: Damage,
  resend: Resend,
) {
  with_server(() => {
    add_java()
    contents = times.repeat(if resend.is_long { 12_000 } else { 1 })
    _ = put_pack("bandung", "2027-03", contents)
    path = stored_files()[0]
    _ = put_pack("bogor", "2027-03", contents.upper_ascii())
    if not resend.is_damaged_meanwhile { do_damage(path, damage) }
    month = "2027-03?up_to_date={resend.is_vouched_for}"
    var (reply, _) = overtake("bandung", month, contents, () => {
      if resend.is_damaged_meanwhile { do_damage(path, damage) }
    })

    // Damage that comes while the bytes are on their way may take one more try.
    if resend.is_damaged_meanwhile and reply.status() == 503 {
      reply = put_pack("bandung", month, contents)
    }

    expect reply.status() == 200
    download = anonymous().get(reply.text_at("url"))
    expect download.end is :status(200) and download.body == contents
  })
}

test "several uploads at once mend a pack, and leave it one file" {
  with_server(() => {
    add_java()
    pack = put_pack("bandung", "2027-03", times)
    do_damage(stored_files()[0], :cut(5))
    replies =
      simulate(only: [], () => tasks.map_index(3, _ => put_pack("bandung", "2027-03", times)))
    expect replies.all(reply => reply.status() == 200 and reply.body == pack.body)
    expect anonymous().get(pack.text_at("url")).body == times
    expect becomes_true(1m, () => stored_files().size == 1)
  })
}

test "a repeat under an idempotency key isn't told that a damaged pack is saved" {
  with_server(() => {
    add_java()
    path = "/regions/bandung/packs/2027-03"
    with_key = editor().with_header("idempotency-key", "a-key-for-bandung")
    for _ in 0..2 { expect with_key.put(path, times, :text).status() == 201 }
    do_damage(stored_files()[0], :removed)
    expect with_key.put(path, times, :text).status() == 503
    expect editor().put(path, times, :text).status() == 200
    expect with_key.put(path, times, :text).status() == 201
  })
}

test "a file that's freed by a replacement isn't taken for a damaged one" {
  with_server(() => {
    add_java()
    _ = put_pack("bandung", "2027-03", times)
    uploads = [times, times, "Bandung timez"]
    replies = simulate(
      only: [],
      () => tasks.map(uploads, contents => put_pack("bandung", "2027-03", contents)),
    )
    expect replies.all(reply => reply.status() is 200 | 201)
  })
}

test "whatever fails while a pack is sent again, a 200 means that it downloads whole" {
  with_server(() => {
    add_java()
    url = put_pack("bandung", "2027-03", times).text_at("url")
    is_damaged = each(true, false)
    if is_damaged { do_damage(stored_files()[0], :altered(5)) }
    reply = simulate(() => put_pack("bandung", "2027-03", times))
    if reply.end is :status(200) or not is_damaged { expect anonymous().get(url).body == times }
  })
}
