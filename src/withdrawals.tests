// Withdrawing a pack, along with its copies.
import tasks
import server/scenarios { anonymous, kill, power_loss, start, wait }
import ./scenes {
  Governed, Plan, add_java, add_pack, add_two_copies, add_vouched_copy, add_west_java, ask, correct,
  editor, fetched, fetches_for_both, governed, governs_both, id_of_new, jabar_times, only_discards,
  outdated, plan_holding, plan_in, put_pack, status_of, with_server, withdraw,
}

with scenarios

test "an editor can withdraw a pack, which doesn't bring back the one that it replaced" {
  with_server(() => {
    add_java()
    _ = put_pack("jabar", "2027-03", "first")
    path = "/packs/{put_pack("jabar", "2027-03", "wrong").text_at("id")}"
    expect anonymous().delete(path).status() == 401
    for _ in 0..2 { expect editor().delete(path).status() == 204 }
    expect anonymous().get(path).text_at("status") == "withdrawn"
    expect anonymous().get("{path}/content").status() == 410
    expect anonymous().get("/regions/jabar/packs").int_at("items.size") == 0
    expect editor().delete("/packs/nothing").status() == 404
  })
}

test "a retry puts withdrawn bytes back on offer" {
  with_server(() => {
    add_west_java()
    withdraw(add_pack("bandung", "Wrong"))
    right = add_pack("bandung", "Bandung times")
    again = id_of_new(put_pack("bandung", "2027-03?built_from=4", "Wrong"))
    expect status_of(right) == "replaced"
    expect plan_in(ask(["bandung"]))
      == Plan { fetch: fetched([again]), fetch_bytes: 5, governing: governed(["bandung"], again) }
  })
}

test "withdrawing either copy withdraws both" {
  with_server(() => {
    (first, second) = add_two_copies()
    withdraw(if each(true, false) { first } else { second })
    for _ in 0..2 {
      for id in [first, second] {
        expect status_of(id) == "withdrawn"
        expect plan_holding([id]) == only_discards([id])
        expect anonymous().get("/packs/{id}/content").status() == 410
      }

      expect anonymous().get("/regions/jabar/packs").int_at("items.size") == 0
      power_loss()
      start([])
    }
  })
}

test "bytes that are uploaded after a withdrawal are a new pack, which it doesn't touch" {
  with_server(() => {
    (first, second) = add_two_copies()
    withdraw(second)
    third = add_vouched_copy()
    expect third != first and third != second
    for _ in 0..2 {
      withdraw(first)
      withdraw(second)
      expect status_of(third) == "offered"
      expect plan_holding([first]) == Plan { ..fetches_for_both(third), discard_now: [first] }
      kill()
      start([])
    }
  })
}

test "a withdrawal leaves other bytes, regions and months alone" {
  with_server(() => {
    add_java()
    first = add_pack("jabar", jabar_times)
    withdraw(add_pack("jabar", "New West Java times"))
    expect plan_holding([first]) == governs_both(first)

    others = [
      add_vouched_copy(region: "jawa"),
      add_vouched_copy(month: "2027-04"),
      add_pack("jabar", "Newest times"),
    ]
    withdraw(first)
    expect others.all(id => status_of(id) == "offered")
  })
}

test "a copy that races with a withdrawal is withdrawn too, or is a new pack" {
  with_server(() => {
    (first, second) = add_two_copies()
    _ = correct("bogor")
    head_start = each(0s, 1s)  // Without one, the withdrawal is saved before the copy arrives.
    (third, _, during) = simulate(
      only: [],
      () => tasks.all(
        () => add_vouched_copy(),
        () => {
          if head_start > 0s { wait(head_start) }
          withdraw(first)
        },
        () => tasks.map_index(2, _ => plan_holding([first, second])),
      ),
    )

    // No plan sees one copy withdrawn and the other not.
    expect during.all(made => made.discard_now == [first] or made.discard_now == [first, second])
    after = plan_holding([first, second])
    if status_of(third) == "withdrawn" {
      expect after == only_discards([first, second])
    } else {
      // Its vouching counts only if it began after the withdrawal.
      vouched = Plan { ..fetches_for_both(third), discard_now: [first, second] }
      taken_back = Plan {
        ..vouched,
        governing: [Governed { district: "bandung", pack: third }],
        gaps: [outdated("bogor", third)],
      }

      expect after == vouched or after == taken_back
    }
  })
}

test "whatever fails during a withdrawal, the copies go together" {
  with_server(() => {
    (first, second) = add_two_copies()
    reply = simulate(() => editor().delete("/packs/{first}"))
    statuses = [status_of(first), status_of(second)]
    expect statuses == ["withdrawn", "withdrawn"]
      or (statuses == ["replaced", "offered"] and reply.end is not :status(204))
  })
}
