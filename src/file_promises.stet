// What a plan promises about the phone's files, which `plan_for_files` claims. `held` is the
// entries that the phone sent, and `ids` is the packs that they count as.
part of plans

// Whether `name` is the entry of the file that counts as this pack, or its id if none does.
spec fn is_called(state: State, held: [Text], id: Text, name: Text) -> Bool {
  counts_as(state, held, name, id)
    or (name == id and every entry in held { not counts_as(state, held, entry, id) })
}

// Whether the reply has the same downloads, totals, governing packs and gaps as the plan by id. So
// all that promises.stet says of those holds for files too.
spec fn is_same_plan(reply: PlanView, by_id: PlanView, state: State, held: [Text]) -> Bool {
  opaque
  reply.fetch == by_id.fetch
    and reply.fetch_bytes == by_id.fetch_bytes
    and reply.full_bytes == by_id.full_bytes
    and reply.later_bytes == by_id.later_bytes
    and reply.governing.size == by_id.governing.size
    and reply.gaps.size == by_id.gaps.size
    and (every at, entry in reply.governing {
      was = by_id.governing[at]
      entry.district == was.district
        and entry.month == was.month
        and is_called(state, held, was.pack, entry.pack)
    })
    and every at, gap in reply.gaps {
      was = by_id.gaps[at]
      gap.district == was.district
        and gap.month == was.month
        and gap.reason == was.reason
        and match was.fallback {
          some(id) => gap.fallback is some(name) and is_called(state, held, id, name)
          none => gap.fallback is none
        }
    }
}

// Whether the name is this pack's id, or is no pack's id and is the hash of this one's bytes. A
// hash is never read where it was refused, and a shared one is read only where it's on offer.
spec fn may_be_read_as(state: State, name: Text, id: Text) -> Bool {
  if state.packs.row(name) is not none { return name == id }
  is_hash_of(state, name, id)
    and was_accepted(state, id)
    and (is_offered(state, id) or not is_shared(state, id))
}

// Nobody prays by another pack's times: the very bytes that govern a district cover it, and those
// of a fallback were uploaded for its place and month. Neither pack is withdrawn.
spec fn files_have_their_times(reply: PlanView, state: State) -> Bool {
  opaque
  (every entry in reply.governing {
    any id: Text {
      may_be_read_as(state, entry.pack, id) and covers(state, id, entry.district, entry.month)
    }
  })
    and every gap in reply.gaps {
      if gap.fallback is some(name) {
        any id: Text {
          may_be_read_as(state, name, id) and spans(state, id, gap.district, gap.month)
        }
      }
    }
}

// The phone can find each file that it's told to read: it sent that name, or is to fetch it.
spec fn names_are_the_phones(reply: PlanView, held: [Text]) -> Bool {
  opaque
  every name: Text {
    if reply.reads(name) { held.has(name) or reply.fetches(name) }
  }
}

// Whether the file is in doubt for some district and month that the phone needs.
spec fn is_in_doubt_for(state: State, name: Text, wanted: [DistrictMonth]) -> Bool {
  any id: Text {
    is_in_doubt(state, name, id)
      and any (district, month) in wanted { spans(state, id, district, month) }
  }
}

// A file is discarded just if it's held and known, won't be read once the downloads are done, and
// isn't in doubt for any need.
spec fn just_the_unread_files_go(
  reply: PlanView,
  state: State,
  wanted: [DistrictMonth],
  held: [Text],
) -> Bool {
  opaque
  every name: Text {
    (reply.discard_now.has(name) or reply.discard_after_fetch.has(name))
        == (held.has(name)
          and is_known(state, name)
          and not reply.reads(name)
          and not is_in_doubt_for(state, name, wanted))
      and reply.unknown.has(name) == (held.has(name) and not is_known(state, name))
  }
}

// Whether the file has the phone's newest pack for some need, until the downloads are done.
spec fn is_read_now(
  name: Text,
  state: State,
  wanted: [DistrictMonth],
  held: [Text],
  ids: [Text],
) -> Bool {
  any id in ids {
    counts_as(state, held, name, id)
      and any (district, month) in wanted { is_newest(state, id, ids, district, month) }
  }
}

// A file waits for the downloads just if it's read until then. So a phone that loses signal still
// has its newest times for every need, and a file that's withdrawn everywhere goes at once.
spec fn files_wait_while_read(
  reply: PlanView,
  state: State,
  wanted: [DistrictMonth],
  held: [Text],
  ids: [Text],
) -> Bool {
  opaque
  (every name in reply.discard_after_fetch { is_read_now(name, state, wanted, held, ids) })
    and every name in reply.discard_now { not is_read_now(name, state, wanted, held, ids) }
}

// `later_bytes` is right for the files that are left, whatever else they count as.
spec fn later_bytes_suit_the_files(
  reply: PlanView,
  state: State,
  wanted: [DistrictMonth],
  held: [Text],
) -> Bool {
  opaque
  every left: List<Text> {
    every ids: List<Text> {
      if left == reply.leaves(held) and are_packs_of(state, ids, left) {
        is_whole_download(reply.later_bytes, state, wanted, ids)
      }
    }
  }
}
