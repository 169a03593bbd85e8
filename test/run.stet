// Runs the built server at its largest sizes: the whole of Indonesia, the longest trip and the
// largest pack. It's given the program's path in PROGRAM, a free port in PORT and its address in
// URL.
import codec
import exec
import io
import json { Json }
import net
import settings
import sha256
import tasks
import time { YearMonth }
import web

const token = "a-token-for-the-script"
const island_count = 7
const province_count = 38
const district_count = 514
const max_needs = 10_000
const max_held = 10_000
const max_pack_bytes = 256 << 20

data Region is Json { name: Text, level: Text, parent: Text? }
data Pack is Json { id: Text, sha256: Text, url: Text }
data Standing is Json { status: Text }
data Current is Json { revision: Int }
data Stay { district: Text, months: List<YearMonth> }
data Trip is Json { held: List<Text>, needs: List<Stay>, max_bytes: Int? = none }
data Entry { district: Text, pack: Text? }

data Plan is Json {
  fetch: List<Pack>,
  fetch_bytes: Int,
  full_bytes: Int,
  later_bytes: Int,
  governing: List<Entry>,
  gaps: List<Entry>,
  discard_now: List<Text>,
  unknown: List<Text>,
}

fn verify(holds: Bool, what: Str) {
  if not holds { panic("expected that {what}") }
}

// Starts the server, and waits until it says that it's ready.
fn start() -> exec.Child {
  program = settings.program("PROGRAM") else panic("PROGRAM isn't set")
  options = exec.Start {
    output: :pipe,
    error: :inherit,
    overrides: exec.any_environment(),
    env: [exec.Variable { name: "EDITOR_TOKENS", value: "siti:{token}" }],
  }

  :started(server) = exec.start(program, options) else panic("the server didn't start")
  if Exec.stream(server, :output)?.next() is none { panic("the server didn't start") }
  server
}

fn add_region(api: web.Client, id: Str, level: Str, parent: Text?) {
  body = json.encode(Region { name: id, level, parent })
  _ = api.request("/regions/{id}", web.Request { method: "PUT", body: :json(body) })
}

fn upload(
  api: web.Client,
  region: Str,
  month: YearMonth,
  contents: [u8],
  is_vouched_for: Bool = false,
) -> Pack {
  call = web.Request {
    method: "PUT",
    body: :bytes("application/octet-stream", contents),
    timeout: 5m,
  }

  built = api.get_json<Current>("/revision").revision
  api.request(
    "/regions/{region}/packs/{month}?built_from={built}&up_to_date={is_vouched_for}",
    call,
  ).parse_json<Pack>()
}

fn upload_each(api: web.Client, region: Str, months: [YearMonth], size: Int) -> List<Text> {
  tasks.map(months, month => upload(api, region, month, "x".repeat(size)).id)
}

// An island costs less than its provinces, and a province less than its districts. District 0 is
// corrected after the wide packs are uploaded. Returns the ids of the districts' packs.
fn add_country(api: web.Client, months: [YearMonth]) -> List<Text> {
  for n in 0..island_count { add_region(api, "island-{n}", "island", none) }
  for n in 0..province_count {
    add_region(api, "province-{n}", "province", "island-{n % island_count}")
  }

  for n in 0..district_count {
    add_region(api, "district-{n}", "district", "province-{n % province_count}")
  }

  for n in 0..island_count { _ = upload_each(api, "island-{n}", months, 400) }
  for n in 0..province_count { _ = upload_each(api, "province-{n}", months, 100) }
  _ = api.post("/regions/district-0/corrections", :json(`{}`))

  var ids = List<Text>()
  for n in 0..district_count { ids.append(upload_each(api, "district-{n}", months, 10)) }
  ids
}

fn whole_country(months: [YearMonth]) -> List<Stay> {
  List.filled_by(district_count, n => Stay { district: "district-{n}", months })
}

fn check_longest_trip(api: web.Client, months: [YearMonth], district_packs: [Text]) {
  var needs = whole_country(months)
  covered = district_count * months.size

  // These months have no packs, and bring the trip up to the limit.
  later = YearMonth { year: 2030, month: 1 }.through(YearMonth { year: 2099, month: 12 })
  needs.push(Stay { district: "district-1", months: later[..max_needs - covered] })

  fresh = api.post_json<Plan>("/plan", json.encode(Trip { held: [], needs }))
  verify(fresh.fetch_bytes == months.size * (island_count * 400 + 10), "islands and one patch win")
  verify(fresh.governing.size == covered, "every month with a pack is governed")
  verify(fresh.gaps.size == max_needs - covered, "the other months are gaps")

  stocked = api.post_json<Plan>("/plan", json.encode(Trip { held: district_packs, needs }))
  verify(
    stocked.fetch.is_empty() and stocked.discard_now.is_empty(),
    "a stocked phone is left alone",
  )

  needs.push(Stay { district: "district-2", months: later[..1] })
  too_long = json.encode(Trip { held: [], needs })
  refused = api.send("/plan", web.Request { method: "POST", body: :json(too_long) })
  verify(refused is :response(reply) and reply.status == 400, "one more month is refused")
}

// Asks for a plan that has to take under a second. It gets three tries, since other work on the
// machine can hold up any one of them.
fn quick_plan(api: web.Client, trip: Str, what: Str) -> Plan {
  for _ in 0..3 {
    began = Clock.monotonic()
    reply = api.post("/plan", :json(trip))
    if Clock.monotonic() - began < 1s { return reply.parse_json<Plan>() }
  }

  panic("expected that a plan for {what} takes under a second")
}

// The limits run from nothing to the whole download, and the rest is fetched afterward.
fn check_limits(api: web.Client, months: [YearMonth]) {
  needs = whole_country(months)
  full = months.size * (island_count * 400 + 10)
  for limit in [0, 10, 1_000, full / 2, full - 1, full] {
    trip = json.encode(Trip { held: [], needs: copy needs, max_bytes: limit })
    made = quick_plan(api, trip, "{limit} bytes")
    verify(limit - 10 < made.fetch_bytes <= limit, "no room is left for a district that's put off")
    verify(made.gaps.is_empty() == (limit == full), "needs are put off unless they all fit")

    rest = api.post_json<Plan>("/plan", json.encode(Trip {
      held: made.fetch.map(pack => copy pack.id),
      needs: copy needs,
    }))

    verify(made.full_bytes == full and made.later_bytes == rest.fetch_bytes, "the totals are right")
  }
}

// A phone holds every district's packs, and the first district's are vouched for again and again.
fn check_copies(api: web.Client, months: [YearMonth], district_packs: [Text]) {
  var copies = List<Pack>()
  for _ in 0..30 {
    _ = api.post("/regions/district-0/corrections", :json(`{}`))
    copies = tasks.map(months, month => upload(api, "district-0", month, "x".repeat(10), true))
  }

  trip = json.encode(Trip { held: district_packs, needs: whole_country(months) })
  vouched = api.post_json<Plan>("/plan", trip)
  verify(vouched.fetch.is_empty() and vouched.gaps.is_empty(), "no copy is fetched")

  for pack in copies {
    _ = api.request("/packs/{pack.id}", web.Request { method: "DELETE" })
  }

  withdrawn = api.post_json<Plan>("/plan", trip)
  verify(withdrawn.discard_now == district_packs[..months.size], "withdrawn copies are discarded")
  verify(withdrawn.gaps.size == months.size, "their months are gaps")

  _ = upload_each(api, "district-0", months, 10)
  resent = api.post_json<Plan>("/plan", trip)
  verify(resent.gaps.size == months.size, "sending them again revives no vouching")
}

fn hash_of(contents: Str) -> Text { "sha256:{codec.hex(sha256.sha256(contents))}" }

fn own_times(district: Int, month: YearMonth) -> Text { "Times of {district} for {month}" }

// Every district has the same bytes on offer, and the first district's are outdated. Then each
// district and month gets bytes of its own.
fn check_shared_hash(api: web.Client, months: [YearMonth]) {
  hash = hash_of("x".repeat(10))
  trip = json.encode(Trip { held: [copy hash], needs: whole_country(months) })
  offered = quick_plan(api, trip, "one widely used hash")
  verify(offered.fetch.is_empty() and offered.gaps.size == months.size, "one file covers the rest")
  verify(offered.discard_now.is_empty(), "that file is kept")

  for n in 0..district_count {
    _ = tasks.map(months, month => upload(api, "district-{n}", month, own_times(n, month)))
  }

  replaced = quick_plan(api, trip, "one widely replaced hash")
  verify(replaced.governing.all(entry => entry.pack != hash), "a file in doubt isn't read")
  verify(replaced.gaps.is_empty() and replaced.discard_now.is_empty(), "a file in doubt is kept")
}

// A phone names all of those files by their hashes.
fn check_own_hashes(api: web.Client, months: [YearMonth]) {
  var held = List<Text>()
  for n in 0..district_count {
    held.append(months.map(month => hash_of(own_times(n, month))))
  }

  strangers = List.filled_by(max_held - held.size, n => hash_of("stranger {n}"))
  entries = held + strangers
  needs = whole_country(months)
  for max_bytes in [none, some(1_000)] {
    trip = json.encode(Trip { held: copy entries, needs: copy needs, max_bytes })
    made = quick_plan(api, trip, "10,000 hashes")
    verify(
      made.governing.map(entry => copy entry.pack) == held.map(hash => some(hash)),
      "each file governs by its hash",
    )
    verify(made.fetch.is_empty() and made.discard_now.is_empty(), "the phone is left alone")
    verify(made.unknown == strangers, "the other hashes are unknown")
  }
}

// Sends all of an upload of "old" but its last byte.
fn begin_old_upload(path: Str) -> net.Conn {
  connection = net.connect("127.0.0.1", settings.port("PORT") else panic("PORT isn't set"))
  headers = "host: localhost\r\nauthorization: Bearer {token}\r\ncontent-length: 3"
  connection.add("PUT {path} HTTP/1.1\r\n{headers}\r\nexpect: 100-continue\r\n\r\n")
  verify(status_on(connection) == 100, "the upload has begun")
  connection.add("ol")
  connection
}

fn status_on(connection: net.Conn) -> Int {
  reply = connection.next() else panic("there's no reply")
  reply.words().get(1)?.to_int() else panic("the reply has no status")
}

// An upload is overtaken by a correction and its pack, and its retry ends 0.2 ms after it.
fn check_close_retries(api: web.Client) {
  for month in YearMonth { year: 2040, month: 1 }.through(YearMonth { year: 2048, month: 4 }) {
    path = "/regions/district-1/packs/{month}"
    first = begin_old_upload(path)
    _ = api.post("/regions/district-1/corrections", :json(`{"from":"2040-01"}`))
    corrected = upload(api, "district-1", month, "corrected")
    retry = begin_old_upload(path)
    first.add("d")
    _ = tasks.sleep(200us)
    retry.add("d")
    statuses = (status_on(first), status_on(retry))
    is_offered = api.get_json<Standing>("/packs/{corrected.id}").status == "offered"
    verify(
      statuses == if is_offered { (409, 409) } else { (200, 201) },
      "both are refused, or else the retry is taken first",
    )
  }
}

// The largest pack is sent again, with its file as it was and then with a byte altered near its
// end.
fn check_mending(api: web.Client, month: YearMonth, largest: Pack, contents: [u8]) {
  verify(upload(api, "island-0", month, contents) == largest, "a repeat gets the same pack")
  files = io.walk("data/blobs", _ => false).filter(entry => entry.stat.size >= max_pack_bytes)
  verify(files.size == 1, "the largest pack has one file")
  io.open_to_write(files[0].path).write_at(max_pack_bytes - 10, "?")
  verify(upload(api, "island-0", month, contents) == largest, "mending keeps the pack")
}

fn main() {
  url = settings.url("URL") else panic("URL isn't set")
  api = web.Client { site: web.site(url), auth: web.bearer_from_secret(copy token, url) }
  var server = start()
  months = YearMonth { year: 2027, month: 1 }.through(YearMonth { year: 2028, month: 7 })
  district_packs = add_country(api, months)
  contents = List.filled_by(max_pack_bytes, at => u8(at % 251))
  largest_month = YearMonth { year: 2029, month: 1 }
  largest = upload(api, "island-0", largest_month, contents)
  verify(largest.sha256 == codec.hex(sha256.sha256(contents)), "a pack has its bytes' hash")

  // Everything is really on the disk.
  _ = exec.stop(server, :kill, 0s)
  server = start()
  check_longest_trip(api, months, district_packs)
  check_limits(api, months)
  check_copies(api, months, district_packs)
  check_shared_hash(api, months)
  check_own_hashes(api, months)
  check_close_retries(api)
  check_mending(api, largest_month, largest, contents)
  download = web.Request { max_body: max_pack_bytes, timeout: 5m }
  verify(
    api.request("/packs/{largest.id}/content", download).body == contents,
    "the largest pack comes back whole",
  )
  verify(exec.stop(server, :term, 10s) is :exited(0), "the server stops cleanly")
}
