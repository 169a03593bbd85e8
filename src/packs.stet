// The routes for packs. The service never looks inside one.
import error
import json { Json }
import time { YearMonth }
import server/attachments { File }
import server/http { Anyone, Request, Response, SignedIn, Stream }
import server/rules
import server/saved_state { Tx }
import server/verbs { Verbs }
import ./coverage { PackSize, Revision, max_pack_bytes }
import ./paging { Page, WantedPage }
import ./state { database, State, StoredPack }

pub fn add_routes(edit router: http.Router<Text>) {
  router.read("GET /regions/:id/packs", list)
  router.read("GET /packs/:id", show)
  router.write("DELETE /packs/:id", withdraw)
  router.stream("GET /packs/:id/content", download)
  router.with(
    http.Options { max_body: max_pack_bytes, stream_body: true, time_limit: 1h },
    group => { group.write_stream("PUT /regions/:id/packs/:month", upload) },
  )
}

pub data PackView {
  id: Text,
  region: Text,
  month: YearMonth,
  bytes: Int,
  sha256: Text,
  uploaded_at: Moment,
  status: Text,
  url: Text?,
}

pub PackView is Json { writes_null = true }

// Whether this has the stored pack's region, month, size and hash, and its URL if it's on offer.
pub spec fn PackView.describes(self, state: State) -> Bool {
  pack = state.packs.row(@id) else return false
  @region == pack.region
    and @month == pack.month
    and @bytes == pack.bytes
    and @sha256 == pack.sha256
    and if pack.status is :offered(_) {
      @url is some(url) and url == "/packs/{@id}/content"
    } else {
      @url is none
    }
}

pub fn view(id: Str, pack: StoredPack) -> PackView {
  (status, url) = match pack.status {
    :offered(_) => ("offered", some("/packs/{id}/content"))
    :replaced => ("replaced", none)
    :withdrawn => ("withdrawn", none)
  }

  PackView {
    id,
    region: pack.region,
    month: pack.month,
    bytes: pack.bytes,
    sha256: pack.sha256,
    uploaded_at: pack.uploaded_at,
    status,
    url,
  }
}

// The packs that a region has on offer, by month.
fn list(_: Anyone, request: Request, id: Str, wanted: WantedPage) -> Page<PackView> {
  database.read(request, state => {
    if not state.regions.has(id) { fail error.not_found() }
    offered = state.packs.all_by(it => it.offered).under(id)
    page = offered.page(wanted.from, wanted.limit, (pack_id, pack) => view(pack_id, pack))
    Page { items: page.items, next: page.next }
  })
}

fn show(_: Anyone, request: Request, id: Str) -> PackView {
  database.read(request, state => view(id, error.found(state.packs.get(id))))
}

fn download(_: Anyone, edit out: Stream, request: Request, id: Str) {
  pack = error.found(database.state().packs.get(id))
  :offered(file) = pack.status else fail gone()
  name = "{pack.region}-{pack.month}.pack"
  folder = database.upload_folder()
  attachments.send(request, folder, file, "application/octet-stream", name, edit out) catch e {
    // The pack may have been replaced, and its file freed, since it was looked up.
    fail if database.state().packs.get(id)?.status is some(:offered(_)) { e } else { gone() }
  }
}

fn gone() -> error.Error { error.new(410, "it's no longer on offer", code: "gone") }

// Takes back a pack that's wrong, as when it was uploaded for another region.
fn withdraw(editor: SignedIn<Text>, request: Request, id: Str) -> Response {
  database.write(request, editor, (state, _) => {
    pack = error.found(state.packs.get(id))

    // Any copy that came after its withdrawal is a new pack, so a repeat has to change nothing.
    if pack.status is not :withdrawn { withdraw_copies(edit state, pack) }
    http.empty(204)
  })
}

// Withdraws every pack with this one's region, month and bytes.
fn withdraw_copies(edit state: State, pack: StoredPack) {
  claim every id: Text {
    if (old state).is_good_copy(id, pack) {
      state.packs.row(id) is some(row) and row.status is :withdrawn
    } else {
      state.packs.row(id) == (old state).packs.row(id)
    }
  }

  copies = state.packs.all_with_key(it => it.contents, (pack.region, pack.month, pack.sha256))
  for id in copies.keys() {
    _ = state.packs.update(id, each_copy => { each_copy.status = :withdrawn })
  }
}

// Older data may have a withdrawn pack whose earlier copies aren't. Call this before serving it.
pub fn withdraw_missed_copies() {
  missed = missed_copies(database.state())
  if missed.is_empty() { return }
  database.change(rules.no_caller(), (state, tx) => {
    tx.allow_when_full()
    for id in missed {
      _ = state.packs.update(id, pack => { pack.status = :withdrawn })
    }
  })
}

// The packs that aren't withdrawn, though a copy that was uploaded after them is.
fn missed_copies(state: State) -> List<Text> {
  var withdrawn = Set<(Text, YearMonth, Text)>(), missed = List<Text>()
  for row in state.packs.all().reversed() {
    pack = row.value()
    contents = (pack.region, pack.month, pack.sha256)
    if pack.status is :withdrawn {
      withdrawn.add(contents)
    } else if withdrawn.has(contents) {
      missed.push(row.key())
    }
  }

  missed
}

// With `up_to_date`, the editor vouches that bytes from an earlier upload have every correction.
data UploadOptions is http.Query { up_to_date: Bool = false }

// An upload that has arrived.
data Upload { region: Text, month: YearMonth, file: File, began: Revision, is_vouched_for: Bool }

fn upload(
  editor: SignedIn<Text>,
  edit out: Stream,
  request: Request,
  id: Str,
  month: YearMonth,
  options: UploadOptions,
) {
  // A correction that's marked while the bytes are on their way can't be in them.
  began = database.state().revision
  attachments.receive(
    request,
    rules.caller(editor),
    database.upload_folder(),
    max_pack_bytes,
    edit out,
    database,
    (state, _) => {
      if not state.regions.has(id) { fail error.not_found() }
      "editors"  // Whose quota the file counts against.
    },
    (state, tx, file) => {
      arrived = Upload { region: id, month, file, began, is_vouched_for: options.up_to_date }
      publish(edit state, edit tx, arrived)
    },
  )
}

// Sending the same bytes again, as a retry or a nightly job does, doesn't make them any newer.
fn Upload.as_of(self, state: State) -> Revision {
  if @is_vouched_for { return @began }
  same_bytes = state.packs.all_with_key(it => it.contents, (@region, @month, @file.sha256))
  same_bytes.reversed().limit(1).values().first()?.as_of else @began
}

// Puts an upload on offer, in place of any other for its region and month.
fn publish(edit state: State, edit tx: Tx, arrived: Upload) -> Response {
  // An empty file would win every plan that it could be in.
  bytes = PackSize.of(arrived.file.blob.size)
    else fail error.bad_request("a pack can't be empty", code: "empty_pack")

  as_of = arrived.as_of(state)
  if state.offered_pack(arrived.region, arrived.month) is some((offered_id, offered)) {
    if offered.sha256 == arrived.file.sha256 and offered.as_of >= as_of {
      return http.json_of(200, view(offered_id, offered))
    }

    if offered.as_of > as_of {
      fail error.conflict("a newer pack is on offer", code: "newer_on_offer")
    }

    state.packs.put(offered_id, StoredPack { ..offered, status: :replaced })
  }

  id = tx.new_id()
  pack = StoredPack {
    region: arrived.region,
    month: arrived.month,
    bytes,
    sha256: arrived.file.sha256,
    as_of,
    uploaded_at: tx.now,
    status: :offered(arrived.file),
  }

  state.packs.insert(id, pack)
  http.json_of(201, view(id, pack))
}
