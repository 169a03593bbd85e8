// Downloads that are resumed, or whose file goes away.
import io
import sim
import system { At, FileAccess, OpenMode }
import tasks
import server/scenarios { anonymous, remove_file, wait }
import ./main
import ./scenes { add_java, add_pack, editor, editor_setting, put_pack, with_server }

with scenarios

test "a download that was cut off can be resumed" {
  with_server(() => {
    add_java()
    url = put_pack("jabar", "2027-03", "subuh 04:39").text_at("url")
    phone = anonymous().with_header("if-range", anonymous().get(url).header("etag"))
    rest = phone.with_header("range", "bytes=6-").get(url)
    expect rest.status() == 206 and rest.body == "04:39"
  })
}

const pack_folder = "data/blobs"

// A disk that takes 5 s to find a pack's file. The scene's own faults only delay an open's result,
// by when the file can still be read.
type SlowToOpen {}

SlowToOpen is Disk {
  fn open(self, at: At, mode: OpenMode, access: FileAccess) -> Disk.open {
    if mode is :read and at is :path(path) and path.display().contains("{pack_folder}/") {
      sim.block_core(5s)
    }

    Disk.open(at, mode, access)
  }

  forward open_like, open_to_change, open_above, save_target, draft, draft_in_turn, draft_like
  forward create_to_replace, publish, copy_range, read_at, read_at_yielding, write_at, sync
  forward sync_yielding, resize, reserve, truncate_and_reopen, size, stat_file, lock, is_locked
  forward sync_parent, unlink, keep_open, free_space, close, real_path
}

fn main_on_slow_disk() -> u8 {
  with Disk = SlowToOpen {} { main.main() }
}

test "a download whose file is freed just before it's opened is told that the pack is gone" {
  scenarios.run(main_on_slow_disk, settings: [editor_setting], () => {
    add_java()
    pack = put_pack("bogor", "2027-03", "old times")
    is_withdrawn = each(true, false)
    (download, _) = tasks.all(
      () => anonymous().get(pack.text_at("url")),
      () => {
        wait(1s)
        if is_withdrawn {
          expect editor().delete("/packs/{pack.text_at("id")}").status() == 204
        } else {
          // These differ in size, or their upload would wait to read the old file too.
          _ = add_pack("bogor", "newer times")
        }
      },
    )

    expect download.status() == 410 and download.text_at("error") == "gone"
  })
}

// A new plan would name the same pack, so the phone has to be told to try again.
test "a pack on offer isn't called gone when its file can't be read" {
  with_server(() => {
    add_java()
    url = put_pack("bogor", "2027-03", "old times").text_at("url")
    names = io.list_names(pack_folder).filter(name => not name.starts_with("-"))
    expect names.size == 1
    remove_file("{pack_folder}/{names[0]}")
    expect anonymous().get(url).status() == 503
  })
}

test "a download that races with a replacement gets the whole pack, or is told that it's gone" {
  with_server(() => {
    add_java()
    url = put_pack("bogor", "2027-03", "old times").text_at("url")
    (downloads, _) = simulate(
      only: [],
      () => tasks.all(
        () => tasks.map_index(3, _ => anonymous().get(url)),
        () => add_pack("bogor", "new times"),
      ),
    )

    for reply in downloads {
      expect if reply.status() == 200 { reply.body == "old times" } else { reply.status() == 410 }
    }
  })
}
