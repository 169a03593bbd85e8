// Packs that have the same region, month and bytes.
import server/scenarios { kill, start }
import ./scenes {
  Plan, add_java, add_pack, add_two_copies, add_vouched_copy, correct, fetches_for_both,
  governs_both, jabar_times, overtake, plan_holding, put_pack, with_server, withdraw,
}

with scenarios

test "a phone doesn't fetch a copy of what it holds, and keeps only its latest copy" {
  with_server(() => {
    (first, second) = add_two_copies()
    for _ in 0..2 {
      expect plan_holding([first]) == governs_both(first)
      expect plan_holding([]) == fetches_for_both(second)
      keeps_second = Plan { ..governs_both(second), discard_now: [first] }
      expect plan_holding([first, second]) == keeps_second
      expect plan_holding([second, first]) == keeps_second
      kill()
      start([])
    }
  })
}

// Puts a copy on offer whose own date is from before a correction, though one that overtook it was
// vouched for since. Returns its id.
fn offer_overtaken_copy() -> Text {
  (slow, _) = overtake("jabar", "2027-03?up_to_date=true", jabar_times, () => {
    _ = correct("bogor")
    _ = add_vouched_copy()
    withdraw(add_pack("jabar", "wrong"))
  })

  slow.text_at("id")
}

test "older bytes don't replace an offer that's up to date through a copy" {
  with_server(() => {
    add_java()
    _ = add_pack("jabar", "oldest times")
    offered = offer_overtaken_copy()
    expect put_pack("jabar", "2027-03", "oldest times").status() == 409
    expect plan_holding([]) == fetches_for_both(offered)
  })
}

test "bytes that are up to date through a copy aren't refused as older" {
  with_server(() => {
    add_java()
    _ = offer_overtaken_copy()
    _ = add_pack("jabar", "other times")
    again = put_pack("jabar", "2027-03", jabar_times)
    expect again.status() == 201
    expect plan_holding([]) == fetches_for_both(again.text_at("id"))
  })
}
