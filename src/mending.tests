// Sending a pack again, after its stored file has or hasn't been damaged.
import io
import server/scenarios { anonymous, kill, read_file_bytes, remove_file, start, write_file }
import ./scenes { Gap, Plan, add_java, ask, correct, plan_in, put_pack, with_server }

with scenarios

const times = "Bandung times"

type Damage = removed | cut(Size) | altered(Size)

fn stored_files() -> List<Text> {
  names = io.list_names("data/blobs").filter(name => not name.starts_with("-"))
  names.map(name => "data/blobs/{name}")
}

fn do_damage(path: Str, damage: Damage) {
  var contents = read_file_bytes(path) else panic("the pack has a file")
  match damage {
    :removed => return remove_file(path)
    :cut(size) => contents.truncate(size % contents.size)
    :altered(at) => contents[at % contents.size] ^= 1
  }

  write_file(path, contents)
}

test "sending a damaged pack again mends it, and keeps its id and date" {
  with_server(() => {
    add_java()
    pack = put_pack("bandung", "2027-03", times)
    (id, url) = (pack.text_at("id"), pack.text_at("url"))
    _ = correct("bandung")
    kill()
    do_damage(stored_files()[0], each(Damage.cut(5), :removed, :altered(5)))
    start([])
    again = put_pack("bandung", "2027-03", times)
    expect again.status() == 200 and again.body == pack.body
    for _ in 0..2 {
      download = anonymous().get(url)
      expect download.end is :status(200) and download.body == times
      expect plan_in(ask(["bandung"], [id]))
        == Plan { gaps: [Gap { district: "bandung", reason: "outdated", fallback: id }] }
      kill()
      start([])
    }
  })
}

test "sending an undamaged pack again lets a paused download resume" {
  with_server(() => {
    add_java()
    url = put_pack("bandung", "2027-03", times).text_at("url")
    phone = anonymous().with_header("if-range", anonymous().get(url).header("etag"))
    expect put_pack("bandung", "2027-03", times).status() == 200
    rest = phone.with_header("range", "bytes=5-").get(url)
    expect rest.status() == 206 and rest.body == "ng times"
  })
}
