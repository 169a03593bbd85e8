// Steps that the scenes share. A scene runs the real server on a simulated network, disk and clock.
import codec
import json { Json }
import sha256
import tasks
import server/scenarios { Reply, TestClient, anonymous, as_user, wait }
import ./main

pub const token = "a-token-for-the-tests"
pub const editor_setting = "EDITOR_TOKENS=siti:{token}"

pub fn with_server(scene: fn()) { with_server_on([], scene) }

// The same, on a disk that starts with these files.
pub fn with_server_on(files: [(Str, [u8])], scene: fn()) {
  scenarios.run(main.main, settings: [editor_setting], files: files, scene)
}

pub fn editor() -> TestClient {
  as_user("siti").with_header("authorization", "Bearer {token}")
}

pub fn put_region(id: Str, level: Str, parent: Str?) -> Reply {
  var body = json.object().put("name", id).put("level", level)
  if parent is some(parent_id) { body = body.put("parent", parent_id) }
  editor().put("/regions/{id}", body.finish())
}

// Adds the island jawa, with bandung and bogor in jabar. The revision is then 4.
pub fn add_west_java() {
  expect put_region("jawa", "island", none).status() == 201
  expect put_region("jabar", "province", "jawa").status() == 201
  for id in ["bandung", "bogor"] { expect put_region(id, "district", "jabar").status() == 201 }
}

// The same, and malang in jatim.
pub fn add_java() {
  add_west_java()
  expect put_region("jatim", "province", "jawa").status() == 201
  expect put_region("malang", "district", "jatim").status() == 201
}

pub fn put_pack(region: Str, month: Str, contents: Str) -> Reply {
  editor().call_with_bytes("PUT", "/regions/{region}/packs/{month}", contents)
}

// `query` is any more of it, as in "&built_from=5".
pub fn vouch(region: Str, contents: Str, query: Str = "", month: Str = "2027-03") -> Reply {
  put_pack(region, "{month}?up_to_date=true{query}", contents)
}

// Sends an upload as `put_pack` does, but slowly, and runs `meanwhile` while it's on its way.
// Returns the upload's reply, and the result of `meanwhile`.
pub fn overtake<T>(region: Str, month: Str, contents: Str, meanwhile: fn() -> T) -> (Reply, T) {
  tasks.all(
    () => editor().with_slow_body(10s).put("/regions/{region}/packs/{month}", contents, :text),
    () => {
      wait(5s)
      meanwhile()
    },
  )
}

pub fn id_of_new(reply: Reply) -> Text {
  expect reply.status() == 201
  reply.text_at("id")
}

pub fn expect_conflict(reply: Reply, code: Str) {
  expect reply.status() == 409 and reply.text_at("error") == code
}

pub fn expect_bad_field(reply: Reply, field: Str) {
  expect reply.status() == 400 and reply.text_at("field") == field
}

pub fn correct(district: Str, body: Str = `{}`) -> Reply {
  editor().post("/regions/{district}/corrections", body)
}

pub fn read_revision() -> Int { anonymous().get("/revision").int_at("revision") }

// Uploads a pack for March 2027, and returns its id.
pub fn add_pack(region: Str, contents: Str) -> Text {
  put_pack(region, "2027-03", contents).text_at("id")
}

pub fn withdraw(id: Str) { expect editor().delete("/packs/{id}").status() == 204 }

pub fn status_of(id: Str) -> Text { anonymous().get("/packs/{id}").text_at("status") }

// The entry in `held` for a file with these bytes.
pub fn hash_of(contents: Str) -> Text { "sha256:{codec.hex(sha256.sha256(contents))}" }

pub fn stay(district: Str, months: [Str] = ["2027-03"]) -> Text {
  json.object().put("district", district).put("months", months).finish()
}

// `max_bytes` is JSON, or none to leave it out.
pub fn ask_for(stays: [Text], max_bytes: Str?, held: [Text] = []) -> Reply {
  limit = if max_bytes is some(value) { ",\"max_bytes\":{value}" } else { "" }
  anonymous().post("/plan", "\{\"held\":{json.encode(held)},\"needs\":[{stays.join(",")}]{limit}}")
}

// Asks for a plan for March 2027.
pub fn ask(districts: [Str], held: [Text] = []) -> Reply {
  ask_for(districts.map(district => stay(district)), none, held)
}

pub data Fetched { id: Text }
pub data Governed { district: Text, month: Text = "2027-03", pack: Text }
pub data Gap { district: Text, month: Text = "2027-03", reason: Text, fallback: Text? }

// A whole plan, so that a comparison also says which lists are empty.
pub data Plan is Json {
  fetch: List<Fetched> = [],
  fetch_bytes: Int = 0,
  governing: List<Governed> = [],
  gaps: List<Gap> = [],
  discard_now: List<Text> = [],
  discard_after_fetch: List<Text> = [],
  unknown: List<Text> = [],
}

pub fn plan_in(reply: Reply) -> Plan {
  expect reply.status() == 200
  json.decode<Plan>(reply.body)
}

pub fn totals(made: Reply) -> (Int, Int, Int) {
  (made.int_at("fetch_bytes"), made.int_at("full_bytes"), made.int_at("later_bytes"))
}

pub fn fetched(ids: [Text]) -> List<Fetched> { ids.map(id => Fetched { id }) }

pub fn governed(districts: [Str], pack: Str) -> List<Governed> {
  districts.map(district => Governed { district, pack })
}

pub fn outdated(district: Str, fallback: Text? = none, month: Str = "2027-03") -> Gap {
  Gap { district, month, reason: "outdated", fallback }
}

pub fn fetches_for(districts: [Str], id: Text, fetch_bytes: Int) -> Plan {
  Plan { fetch: fetched([id]), fetch_bytes, governing: governed(districts, id) }
}

// Many scenes are about the two districts of jabar, and its pack of 15 bytes.
pub const both: List<Str> = ["bandung", "bogor"]
pub const jabar_times = "West Java times"

pub fn plan_holding(held: [Text]) -> Plan { plan_in(ask(both, held)) }

pub fn governs_both(name: Str) -> Plan { Plan { governing: governed(both, name) } }

pub fn fetches_for_both(id: Text) -> Plan { fetches_for(both, id, 15) }

pub fn add_vouched_copy(region: Str = "jabar", month: Str = "2027-03") -> Text {
  id_of_new(vouch(region, jabar_times, month: month))
}

// Uploads a pack, corrects bogor by mistake, and vouches for the same bytes. Returns both ids.
pub fn add_two_copies() -> (Text, Text) {
  add_java()
  first = add_pack("jabar", jabar_times)
  _ = correct("bogor")
  (first, add_vouched_copy())
}

pub fn only_discards(held: [Text]) -> Plan {
  gaps = both.map(district => Gap { district, reason: "no_pack", fallback: none })
  Plan { gaps, discard_now: held }
}
