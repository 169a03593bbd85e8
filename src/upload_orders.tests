// One district's uploads for one month, in drawn orders, where a slow upload is overtaken by other
// steps. The checks go by what the editor sent and when, and not by what the server stored.
import random
import tasks
import server/scenarios { Reply, anonymous, wait }
import ./scenes { add_java, ask, correct, editor, read_revision, with_server }

with scenarios

// The latest revision that a file can be taken to have, as it was first sent and with vouching.
data Reach { first: Int, vouched: Int = 0 }

data History {
  revision: Int,
  includes: Map<Text, Reach> = Map(),
  files: List<Text> = [],
  withdrawn: List<Text> = [],  // The file of each withdrawal, in order.
}

data Upload {
  contents: Text,
  is_vouched_for: Bool,
  built_from: Int?,
  began: Int,
  withdrawals_before: Int,
}

// The latest revision that the editor could mean it to have.
fn Upload.reach(self) -> Int { @built_from else @began }

// A new file, or one that has been sent before.
fn History.begin_upload(edit self, edit rng: random.Rng) -> Upload {
  if @files.is_empty() or rng.below(2) == 0 { @files.push("times {@files.size}") }
  recent = @files.last_items(3)
  Upload {
    contents: recent[rng.below(recent.size)],
    is_vouched_for: rng.below(5) == 0,
    began: @revision,
    withdrawals_before: @withdrawn.size,
    built_from: if rng.below(3) == 0 { @revision - rng.below(3) } else { none },
  }
}

fn Upload.send(self, takes: Duration) -> Reply {
  var path = "/regions/bogor/packs/2027-03?up_to_date={@is_vouched_for}"
  if @built_from is some(revision) { path += "&built_from={revision}" }
  editor().with_slow_body(takes).put(path, @contents, :text)
}

// A file dates from the first upload that brought all of it, whatever the answer was. Vouching
// lasts from when it's begun until the file is withdrawn.
fn History.end_upload(edit self, upload: Upload, reply: Reply, was_covered: Bool) {
  expect reply.status() is 200 | 201 | 409
  edit included = @includes.get_or_insert(upload.contents, Reach { first: upload.reach() })
  vouches =
    upload.is_vouched_for and not @withdrawn[upload.withdrawals_before..].has(upload.contents)
  if vouches { included.vouched = max(included.vouched, upload.reach()) }

  @check_nothing_outdated_governs()
  expect governing_times() is not none or not was_covered

  // A file that was vouched for since the last correction is always taken.
  if vouches and upload.reach() == @revision { expect governing_times() == upload.contents }
}

// What a phone that holds nothing would pray by.
fn governing_times() -> Text? {
  made = ask(["bogor"])
  if made.int_at("governing.size") == 0 { return none }
  anonymous().get(made.text_at("fetch.0.url")).body
}

fn History.upload_at_once(edit self, upload: Upload) {
  was_covered = governing_times() is not none
  @end_upload(upload, upload.send(0s), was_covered)
}

fn History.take_step(edit self, edit rng: random.Rng) {
  match rng.below(6) {
    0..=2 => {
      upload = @begin_upload(edit rng)
      @upload_at_once(upload)
    }
    3..=4 => {
      expect correct("bogor").status() == 201
      @revision += 1
    }
    else => {
      offers = anonymous().get("/regions/bogor/packs")
      if offers.int_at("items.size") == 1 {
        contents = anonymous().get(offers.text_at("items.0.url")).body
        expect editor().delete("/packs/{offers.text_at("items.0.id")}").status() == 204
        if edit @includes.get(contents) is some(included) { included.vouched = 0 }
        @withdrawn.push(contents)
      }
    }
  }

  @check_nothing_outdated_governs()
}

fn History.overtake_an_upload(edit self, edit rng: random.Rng) {
  upload = @begin_upload(edit rng)
  (was_covered, reply) = tasks.all(
    () => {
      wait(5s)
      for _ in 0..1 + rng.below(5) { @take_step(edit rng) }
      governing_times() is not none
    },
    () => upload.send(20s),
  )

  @end_upload(upload, reply, was_covered)

  // The editor's script may send it again.
  if rng.below(2) == 0 {
    @upload_at_once(Upload { ..upload, began: @revision, withdrawals_before: @withdrawn.size })
  }
}

fn History.check_nothing_outdated_governs(self) {
  contents = governing_times() else return
  expect @includes.get(contents).map(reach => max(reach.first, reach.vouched)) == @revision
}

test "no order of uploads passes old times off as corrected, or makes a gap" (seed: Int) {
  set_time_limit(120s)
  with_server(() => {
    add_java()
    _ = correct("bogor")  // From here on, every revision is one of its corrections.
    var rng = random.new(seed), history = History { revision: read_revision() }
    for _ in 0..40 {
      if rng.below(2) == 0 {
        history.overtake_an_upload(edit rng)
      } else {
        history.take_step(edit rng)
      }
    }
  })
}
