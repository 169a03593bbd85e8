// Listing and showing packs.
import codec
import sha256
import server/scenarios { anonymous, power_loss, start }
import ./scenes { add_java, editor, put_pack, with_server }

with scenarios

test "a pack comes back byte for byte, even after a power failure" {
  with_server(() => {
    add_java()
    contents = List.filled_by(1_000, at => u8.wrap(at * 7))
    made = editor().call_with_bytes("PUT", "/regions/jabar/packs/2027-03", contents)
    expect made.status() == 201 and made.int_at("bytes") == 1_000
    expect made.text_at("sha256") == codec.hex(sha256.sha256(contents))
    power_loss()
    start([])
    expect anonymous().get(made.text_at("url")).bytes() == contents
    expect anonymous().get("/packs/{made.text_at("id")}").body == made.body
  })
}

test "a new upload replaces the one for its region and month, and no other" {
  with_server(() => {
    add_java()
    april = put_pack("jabar", "2027-04", "april")
    first = put_pack("jabar", "2027-03", "first")
    second = put_pack("jabar", "2027-03", "second")
    _ = put_pack("jatim", "2027-03", "east")
    expect anonymous().get("/regions/jabar/packs").json_at("items")
      == "[{second.body},{april.body}]"
    expect anonymous().get(first.text_at("url")).status() == 410
    expect anonymous().get("/packs/{first.text_at("id")}").text_at("status") == "replaced"
  })
}
