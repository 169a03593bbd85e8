// The routes for packs. The service never looks inside one.
import error
import json { Json }
import time { YearMonth }
import url
import server/attachments { File }
import server/http { Anyone, Request, Response, SignedIn, Stream }
import server/rules
import server/saved_state { Tx }
import server/verbs { Verbs }
import ./corrected_offers
import ./coverage { PackSize, Revision, max_pack_bytes }
import ./damage
import ./paging { Page, WantedPage }
import ./state { database, State, StoredPack }
import ./terms { date_of, has_narrower_offer_for, is_withdrawn, was_accepted }

pub fn add_routes(edit router: http.Router<Text>) {
  router.read("GET /regions/:id/packs", list)
  router.read("GET /packs/:id", show)
  router.with(
    http.Options { max_body: max_pack_bytes, stream_body: true, time_limit: 1h },
    group => { group.write_stream("PUT /regions/:id/packs/:month", upload) },
  )
}

pub data PackView {
  id: Text,
  region: Text,
  month: YearMonth,
  bytes: Int,
  sha256: Text,
  uploaded_at: Moment,
  status: Text,
  url: Text?,
}

pub PackView is Json { writes_null = true }

// Whether this has the stored pack's region, month, size and hash, and its URL if it's on offer.
pub spec fn PackView.describes(self, state: State) -> Bool {
  pack = state.packs.row(@id) else return false
  @region == pack.region
    and @month == pack.month
    and @bytes == pack.bytes
    and @sha256 == pack.sha256
    and if pack.status is :offered(_) {
      @url is some(url) and url == "/packs/{@id}/content"
    } else {
      @url is none
    }
}

pub fn view(id: Str, pack: StoredPack) -> PackView {
  (status, url) = match pack.status {
    :offered(_) => ("offered", some("/packs/{id}/content"))
    :replaced => ("replaced", none)
    :withdrawn => ("withdrawn", none)
    :refused => ("refused", none)
  }

  PackView {
    id,
    region: pack.region,
    month: pack.month,
    bytes: pack.bytes,
    sha256: pack.sha256,
    uploaded_at: pack.uploaded_at,
    status,
    url,
  }
}

// The packs that a region has on offer, by month.
fn list(_: Anyone, request: Request, id: Str, wanted: WantedPage) -> Page<PackView> {
  database.read(request, state => {
    if not state.regions.has(id) { fail error.not_found() }
    offered = state.packs.all_by(it => it.offered).under(id)
    page = offered.page(wanted.from, wanted.limit, (pack_id, pack) => view(pack_id, pack))
    Page { items: page.items, next: page.next }
  })
}

fn show(_: Anyone, request: Request, id: Str) -> PackView {
  database.read(request, state => view(id, error.found(state.packs.get(id))))
}

// With `up_to_date`, the editor vouches that bytes from an earlier upload have every correction.
// With `built_from`, they say that the bytes have none after that revision. It's text, so that a
// number too large for an Int is still an unknown revision.
data UploadOptions { up_to_date: Bool = false, built_from: Text? }

// An empty `built_from`, as from a script's unset variable, mustn't pass for one that's left out.
UploadOptions is http.Query { null_is_none = false }

// The server ignores a query's other names, so a misspelled `built_from` would date a pack too
// late.
fn refuse_unknown_names(request: Request) {
  query = request.target().cut('?').1 else return
  for param in url.parse_query(query) {
    if param.name is not "built_from" | "up_to_date" {
      unknown = error.bad_request("isn't a known name", code: "unknown_name")
      fail error.with_field(unknown, param.name)
    }
  }
}

// The revision that `built_from` names, which can't be after `began`.
fn UploadOptions.built_revision(self, began: Revision) -> Revision? {
  claim if succeeds {
    match @built_from {
      none => result is none
      some(text) =>
        result is some(named) and named <= began and text.bytes.parse_size_clamped() == named
    }
  }

  text = try @built_from
  named = error.check_field(
    "built_from",
    text.bytes.parse_size_clamped(),
    "must be a whole number, and not negative",
  )

  if named > began {
    unknown = error.new(422, "is above the current revision", code: "unknown_revision")
    fail error.with_field(unknown, "built_from")
  }

  named
}

// An upload that has arrived.
data Upload {
  region: Text,
  month: YearMonth,
  file: File,
  began: Revision,
  built_from: Revision?,
  is_vouched_for: Bool,
  withdrawn_before: Set<Text>,  // If it's vouched for, what `withdrawn_so_far` gave as it began.
  damaged: File?,               // The file that was on offer then, if it couldn't be read.
}

fn upload(
  editor: SignedIn<Text>,
  edit out: Stream,
  request: Request,
  id: Str,
  month: YearMonth,
  options: UploadOptions,
) {
  // A correction that's marked while the bytes are on their way can't be in them. So `began` is
  // read once, before they are.
  claim before attachments.receive { current_revision called }
  claim current_revision.calls.size <= 1
  claim before publish(_, _, arrived) {
    arrived.region == id
      and arrived.month == month
      and arrived.is_vouched_for == options.up_to_date
      and (any current_revision() returned revision { arrived.began == revision })
      and any UploadOptions.built_revision(sent, _) returned named {
        sent == options and arrived.built_from == named
      }
  }

  // The withdrawn packs are read then too, since a later withdrawal takes back its vouching.
  claim before attachments.receive {
    if options.up_to_date { withdrawn_so_far called }
  }

  claim withdrawn_so_far.calls.size <= 1
  claim before publish(_, _, arrived) {
    if options.up_to_date {
      any withdrawn_so_far(region, its_month) returned ids {
        region == id and its_month == month and arrived.withdrawn_before == ids
      }
    }
  }

  refuse_unknown_names(request)
  began = current_revision()
  built_from = options.built_revision(began)
  withdrawn_before = if options.up_to_date { withdrawn_so_far(id, month) } else { Set<Text>() }

  // A change can't read files, so this is found out first, in case these are the same bytes.
  damaged = damage.damaged_offer(id, month, request.header("content-length")?.to_int())
  attachments.receive(
    request,
    rules.caller(editor),
    database.upload_folder(),
    max_pack_bytes,
    edit out,
    database,
    (state, _) => {
      if not state.regions.has(id) { fail error.not_found() }
      "editors"  // Whose quota the file counts against.
    },
    (state, tx, file) => {
      arrived = Upload {
        region: id,
        month,
        file,
        began,
        built_from,
        is_vouched_for: options.up_to_date,
        withdrawn_before,
        damaged,
      }

      publish(edit state, edit tx, arrived) else http.empty(saved_refusal)
    },
  )

  // Nothing is sent until the handler returns, so an error can still take that reply's place.
  if out.status() == saved_refusal {
    out.abort()
    fail newer_on_offer()
  }

  is_left_damaged = match damaged {
    // A repeat under an idempotency key gets the first reply, but mends nothing.
    some(file) => damage.offered_file(id, month)?.1 == file
    // It may have been damaged while the bytes were on their way.
    none => out.status() == 200 and damage.damaged_offer(id, month) is not none
  }

  if is_left_damaged {
    out.abort()
    fail error.unavailable("the pack's stored file is damaged")
  }
}

// The store discards a change that answers 409. So one that refuses new bytes, and has to save
// their date, answers with this status. It's never sent.
const saved_refusal = 202

fn newer_on_offer() -> error.Error {
  error.conflict("a newer pack is on offer", code: "newer_on_offer")
}

fn current_revision() -> Revision {
  claim any saved_state.Database<State>.state(_) returned state { result == state.revision }

  database.state().revision
}

fn withdrawn_so_far(region: Str, month: YearMonth) -> Set<Text> {
  claim any saved_state.Database<State>.state(_) returned state {
    result == state.withdrawn_packs(region, month)
  }

  database.state().withdrawn_packs(region, month)
}

// Whether the stored pack has this upload's region, month and bytes, even if it's withdrawn.
spec fn Upload.repeats(self, state: State, id: Text) -> Bool {
  state.has_contents(id, @region, @month, @file.sha256)
}

spec fn Upload.has_good_copy(self, state: State, id: Text) -> Bool {
  @repeats(state, id) and not is_withdrawn(state, id)
}

// Whether a stored copy that isn't withdrawn is dated this late.
spec fn Upload.has_copy_since(self, state: State, revision: Int) -> Bool {
  any id: Text {
    @has_good_copy(state, id) and state.packs.row(id) is some(pack) and pack.as_of >= revision
  }
}

// Whether every stored copy, withdrawn or not, is dated this late.
spec fn Upload.has_no_copy_before(self, state: State, revision: Int) -> Bool {
  every id: Text {
    if @repeats(state, id) { state.packs.row(id) is some(pack) and pack.as_of >= revision }
  }
}

// Whether its bytes were first sent before this revision, and no copy now counts for it.
spec fn Upload.is_older_than(self, state: State, revision: Int) -> Bool {
  not @has_no_copy_before(state, revision) and not @has_copy_since(state, revision)
}

spec fn Upload.has_copy_dated(self, state: State, revision: Int) -> Bool {
  any id: Text {
    @repeats(state, id) and state.packs.row(id)?.as_of == revision
  }
}

// Whether it's vouched for, and no copy has been withdrawn since it began.
spec fn Upload.has_vouching(self, state: State) -> Bool {
  @is_vouched_for and every id: Text {
    if @repeats(state, id) and is_withdrawn(state, id) { @withdrawn_before.has(id) }
  }
}

// New bytes, and those that an editor vouches for, date from when their upload began. Sending the
// same bytes again, as a retry or a nightly job does, leaves them with their last upload's date. If
// that was withdrawn, they take the earliest date of any copy, which owes nothing to vouching.
spec fn Upload.usually_dates_from(self, state: State, revision: Int) -> Bool {
  if @has_vouching(state) or every id: Text { not @repeats(state, id) } {
    return revision == @began
  }

  any last: Text {
    @repeats(state, last)
      and (every other: Text {
        if @repeats(state, other) { other <= last }
      })
      and if is_withdrawn(state, last) {
        @has_copy_dated(state, revision) and @has_no_copy_before(state, revision)
      } else {
        state.packs.row(last)?.as_of == revision
      }
  }
}

// An upload takes the earlier of that date and its `built_from`.
spec fn Upload.dates_from(self, state: State, revision: Int) -> Bool {
  any usual: Int {
    @usually_dates_from(state, usual) and revision == min(usual, @built_from else usual)
  }
}

// Whether the upload, and each copy of it that isn't withdrawn, dates from before this revision.
spec fn Upload.predates(self, state: State, revision: Int) -> Bool {
  (any own: Int { @dates_from(state, own) and own < revision })
    and not @has_copy_since(state, revision)
}

spec fn Upload.is_older_than_offer(self, state: State) -> Bool {
  any id: Text {
    state.is_offer_for(id, @region, @month) and @predates(state, date_of(state, id))
  }
}

spec fn Upload.would_undo_correction(self, state: State) -> Bool {
  @has_vouching(state) and any at: Int {
    has_narrower_offer_for(state, @region, @month, at)
      and @is_older_than(state, at)
      and at <= min(@began, @built_from else @began)
  }
}

// Whether the pack's file was the damaged one, and all that has changed is that it's now this one.
spec fn Upload.mends(self, was: StoredPack, now: StoredPack) -> Bool {
  was.status is :offered(before)
    and @damaged == before
    and now.status is :offered(after)
    and after == @file
    and StoredPack { ..now, status: :replaced } == StoredPack { ..was, status: :replaced }
}

fn Upload.as_of(self, state: State) -> Revision {
  claim @dates_from(state, result)

  usual = @usual_date(state)
  min(usual, @built_from else usual)
}

fn Upload.usual_date(self, state: State) -> Revision {
  claim @usually_dates_from(state, result)

  if @is_vouched_for and not @was_withdrawn_meanwhile(state) { return @began }
  last = state.last_copy(@region, @month, @file.sha256) else return @began
  pack = state.packs.get(last) else panic("a copy is a stored pack")
  if pack.status is :withdrawn { state.earliest_date(pack) } else { pack.as_of }
}

fn Upload.was_withdrawn_meanwhile(self, state: State) -> Bool {
  copies = state.packs.all_with_key(it => it.contents, (@region, @month, @file.sha256)).to_list()
  copies.any(((id, pack)) => pack.status is :withdrawn and not @withdrawn_before.has(id))
}

// Puts an upload on offer, in place of any other for its region and month. Returns none for new
// bytes that are older than the offer, which it records as refused.
fn publish(edit state: State, edit tx: Tx, arrived: Upload) -> Response? {
  // It's refused only if its size is wrong, it's older than the pack on offer, or its vouching
  // would pass over a correction that a narrower offer was made for.
  claim if fails {
    arrived.file.blob.size == 0
      or arrived.file.blob.size > max_pack_bytes
      or arrived.is_older_than_offer(old state)
      or arrived.would_undo_correction(old state)
  }

  // A failure saves nothing, so new bytes that failed would lose their date to a retry.
  claim if fails and 1 <= arrived.file.blob.size <= max_pack_bytes {
    any id: Text { arrived.repeats(old state, id) }
  }

  // New bytes that it refuses get their date in this same change, so any retry is older than the
  // offer too. They don't go on offer, and no other pack changes.
  claim if succeeds and result is none {
    arrived.is_older_than_offer(old state)
      and (any id: Text { arrived.repeats(state, id) })
      and every id: Text {
        not arrived.repeats(old state, id)
          and if arrived.repeats(state, id) {
            not was_accepted(state, id)
          } else {
            state.packs.row(id) == (old state).packs.row(id)
          }
      }
  }

  // Otherwise its bytes are now on offer, and are no older than its date.
  claim if succeeds and result is not none {
    any id: Text {
      state.is_offer_for(id, arrived.region, arrived.month)
        and arrived.repeats(state, id)
        and state.packs.row(id) is some(pack)
        and any revision: Int {
          arrived.dates_from(old state, revision) and pack.as_of >= revision
        }
    }
  }

  // Any new pack is this upload, and is dated by the rule. The only pack that changes is the one
  // that it replaces, or whose damaged file it mends.
  claim every id: Text {
    match ((old state).packs.row(id), state.packs.row(id)) {
      (none, none) => true
      (none, some(pack)) => arrived.repeats(state, id) and arrived.dates_from(old state, pack.as_of)
      (some(was), now) => now == was
        or ((old state).is_offer_for(id, arrived.region, arrived.month)
          and now is some(pack)
          and (pack == StoredPack { ..was, status: :replaced } or arrived.mends(was, pack)))
    }
  }

  // The file that was found damaged doesn't stay on offer.
  claim every id: Text {
    if succeeds and result is not none and state.is_offer_for(id, arrived.region, arrived.month) {
      state.packs.row(id)?.status is some(:offered(file))
        and (file == arrived.file or arrived.damaged != file)
    }
  }

  // The pack on offer never gives way to one that a plan would find older.
  claim every id: Text {
    if succeeds and (old state).is_offer_for(id, arrived.region, arrived.month) {
      every next: Text {
        if state.is_offer_for(next, arrived.region, arrived.month) {
          date_of(state, next) >= date_of(old state, id)
        }
      }
    }
  }

  // No upload, vouched for or not, makes other bytes, or another region or month, any newer.
  claim every id: Text {
    if (old state).packs.row(id) is some(pack)
        and pack.status is not :withdrawn
        and not arrived.repeats(old state, id) {
      date_of(state, id) == date_of(old state, id)
    }
  }

  // With `built_from`, the bytes count for nothing after it that a stored copy didn't count for.
  claim every id: Text {
    if arrived.built_from is some(built) and arrived.has_good_copy(state, id) {
      date_of(state, id) <= built or arrived.has_copy_since(old state, date_of(state, id))
    }
  }

  // Without vouching, bytes are no newer than a copy that isn't withdrawn, or than their earliest.
  // So a withdrawn copy can't pass on a date that vouching gave it.
  claim every id: Text {
    if not arrived.has_vouching(old state) and arrived.has_good_copy(state, id) {
      arrived.has_copy_since(old state, date_of(state, id))
        or arrived.has_no_copy_before(old state, date_of(state, id))
    }
  }

  // Rule 9. No upload takes old bytes past a correction that a narrower offer was made for.
  claim every at: Int {
    every id: Text {
      if has_narrower_offer_for(old state, arrived.region, arrived.month, at)
          and arrived.has_good_copy(state, id)
          and arrived.is_older_than(old state, at) {
        date_of(state, id) < at
      }
    }
  }

  // An empty file would win every plan that it could be in.
  bytes = PackSize.of(arrived.file.blob.size)
    else fail error.bad_request("a pack can't be empty", code: "empty_pack")

  pack = StoredPack {
    region: arrived.region,
    month: arrived.month,
    bytes,
    sha256: arrived.file.sha256,
    as_of: arrived.as_of(state),
    uploaded_at: tx.now,
    status: :offered(arrived.file),
  }

  offer = state.offered_pack(pack.region, pack.month)
  if offer is some((offered_id, offered)) {
    if offered.sha256 == pack.sha256 and offered.as_of >= pack.as_of {
      // A good file stays, since a paused download can resume only from the file that it began on.
      if offered.status is :offered(file) and arrived.damaged == file {
        state.packs.put(offered_id, StoredPack { ..offered, status: pack.status })
      }

      return http.json_of(200, view(offered_id, offered))
    }

    if state.date_with_copies(offered) > state.date_with_copies(pack) {
      if state.last_copy(pack.region, pack.month, pack.sha256) is not none { fail newer_on_offer() }
      state.packs.insert(tx.new_id(), StoredPack { ..pack, status: :refused })
      return none
    }
  }

  // What the bytes count for without vouching. Only vouching can date a repeat any later.
  counted = state.date_with_copies(StoredPack { ..pack, as_of: state.earliest_date(pack) })
  if corrected_offers.any_within(state, pack.region, pack.month, counted, pack.as_of) {
    fail error.conflict("a corrected pack is on offer for part of it", code: "corrected_on_offer")
  }

  if offer is some((offered_id, offered)) {
    state.packs.put(offered_id, StoredPack { ..offered, status: :replaced })
  }

  id = tx.new_id()
  state.packs.insert(id, pack)
  http.json_of(201, view(id, pack))
}
