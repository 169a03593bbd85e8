// Packs that have the same region, month and bytes.
import tasks
import server/scenarios { anonymous, kill, power_loss, start, wait }
import ./scenes {
  Gap, Governed, Plan, add_java, add_pack, add_two_copies, add_vouched_copy, both, correct, editor,
  fetches_for_both, governs_both, hash_of, jabar_times, outdated, overtake, plan_holding, put_pack,
  status_of, with_server, with_server_on, withdraw,
}

with scenarios

test "a phone doesn't fetch a copy of what it holds, and keeps only its latest copy" {
  with_server(() => {
    (first, second) = add_two_copies()
    for _ in 0..2 {
      expect plan_holding([first]) == governs_both(first)
      expect plan_holding([]) == fetches_for_both(second)
      keeps_second = Plan { ..governs_both(second), discard_now: [first] }
      expect plan_holding([first, second]) == keeps_second
      expect plan_holding([second, first]) == keeps_second
      kill()
      start([])
    }
  })
}

// Puts a copy on offer whose own date is from before a correction, though one that overtook it was
// vouched for since. Returns its id.
fn offer_overtaken_copy() -> Text {
  (slow, _) = overtake("jabar", "2027-03?up_to_date=true", jabar_times, () => {
    _ = correct("bogor")
    _ = add_vouched_copy()
    withdraw(add_pack("jabar", "wrong"))
  })

  slow.text_at("id")
}

test "older bytes don't replace an offer that's up to date through a copy" {
  with_server(() => {
    add_java()
    _ = add_pack("jabar", "oldest times")
    offered = offer_overtaken_copy()
    expect put_pack("jabar", "2027-03", "oldest times").status() == 409
    expect plan_holding([]) == fetches_for_both(offered)
  })
}

test "bytes that are up to date through a copy aren't refused as older" {
  with_server(() => {
    add_java()
    _ = offer_overtaken_copy()
    _ = add_pack("jabar", "other times")
    again = put_pack("jabar", "2027-03", jabar_times)
    expect again.status() == 201
    expect plan_holding([]) == fetches_for_both(again.text_at("id"))
  })
}

fn only_discards(held: [Text]) -> Plan {
  gaps = both.map(district => Gap { district, reason: "no_pack", fallback: none })
  Plan { gaps, discard_now: held }
}

test "withdrawing either copy withdraws both" {
  with_server(() => {
    (first, second) = add_two_copies()
    withdraw(if each(true, false) { first } else { second })
    for _ in 0..2 {
      for id in [first, second] {
        expect status_of(id) == "withdrawn"
        expect plan_holding([id]) == only_discards([id])
        expect anonymous().get("/packs/{id}/content").status() == 410
      }

      expect anonymous().get("/regions/jabar/packs").int_at("items.size") == 0
      power_loss()
      start([])
    }
  })
}

test "bytes that are uploaded after a withdrawal are a new pack, which it doesn't touch" {
  with_server(() => {
    (first, second) = add_two_copies()
    withdraw(second)
    third = add_vouched_copy()
    expect third != first and third != second
    for _ in 0..2 {
      withdraw(first)
      withdraw(second)
      expect status_of(third) == "offered"
      expect plan_holding([first]) == Plan { ..fetches_for_both(third), discard_now: [first] }
      kill()
      start([])
    }
  })
}

test "a withdrawal leaves other bytes, regions and months alone" {
  with_server(() => {
    add_java()
    first = add_pack("jabar", jabar_times)
    withdraw(add_pack("jabar", "New West Java times"))
    expect plan_holding([first]) == governs_both(first)

    others = [
      add_vouched_copy(region: "jawa"),
      add_vouched_copy(month: "2027-04"),
      add_pack("jabar", "Newest times"),
    ]
    withdraw(first)
    expect others.all(id => status_of(id) == "offered")
  })
}

test "a copy that races with a withdrawal is withdrawn too, or is a new pack" {
  with_server(() => {
    (first, second) = add_two_copies()
    _ = correct("bogor")
    head_start = each(0s, 1s)  // Without one, the withdrawal is saved before the copy arrives.
    (third, _, during) = simulate(
      only: [],
      () => tasks.all(
        () => add_vouched_copy(),
        () => {
          if head_start > 0s { wait(head_start) }
          withdraw(first)
        },
        () => tasks.map_index(2, _ => plan_holding([first, second])),
      ),
    )

    // No plan sees one copy withdrawn and the other not.
    expect during.all(made => made.discard_now == [first] or made.discard_now == [first, second])
    after = plan_holding([first, second])
    if status_of(third) == "withdrawn" {
      expect after == only_discards([first, second])
    } else {
      // Its vouching counts only if it began after the withdrawal.
      vouched = Plan { ..fetches_for_both(third), discard_now: [first, second] }
      taken_back = Plan {
        ..vouched,
        governing: [Governed { district: "bandung", pack: third }],
        gaps: [outdated("bogor", third)],
      }

      expect after == vouched or after == taken_back
    }
  })
}

test "whatever fails during a withdrawal, the copies go together" {
  with_server(() => {
    (first, second) = add_two_copies()
    reply = simulate(() => editor().delete("/packs/{first}"))
    statuses = [status_of(first), status_of(second)]
    expect statuses == ["withdrawn", "withdrawn"]
      or (statuses == ["replaced", "offered"] and reply.end is not :status(204))
  })
}

// Saved by a version that withdrew one id at a time. Its editor made two copies, as
// `add_two_copies` does, withdrew the second, and uploaded the bytes a third time. Other bytes then
// replaced those, and were withdrawn.
const old_journal: [u8] = embed "fixtures/missed_copy.journal"

test "a withdrawal in older data reaches the copies from before it, and no later one" {
  first = "06647b220df519b66bea14bcd02edee5"
  third = "06647b220e0c88d257222a941d595d9c"
  with_server_on([("data/state.1", old_journal)], () => {
    for _ in 0..2 {
      expect status_of(third) == "replaced" and plan_holding([third]) == governs_both(third)
      expect plan_holding([first]) == only_discards([first]) and status_of(first) == "withdrawn"
      power_loss()
      start([])
    }
  })
}

test "a hash finds a pack in older data" {
  with_server_on([("data/state.1", old_journal)], () => {
    expect plan_holding([hash_of(jabar_times)]) == governs_both(hash_of(jabar_times))
  })
}
