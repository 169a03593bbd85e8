// Carries the claims about a plan by id over to the phone's files.
part of plans

spec fn any_is_named(files: HeldFiles, ids: [Text], name: Text) -> Bool {
  any id in ids { files.name_of(id) == name }
}

spec fn renames_entries(reply: PlanView, by_id: PlanView, files: HeldFiles) -> Bool {
  reply.governing.size == by_id.governing.size
    and reply.gaps.size == by_id.gaps.size
    and (every at, entry in reply.governing {
      was = by_id.governing[at]
      entry.district == was.district
        and entry.month == was.month
        and entry.pack == files.name_of(was.pack)
    })
    and every at, gap in reply.gaps {
      was = by_id.gaps[at]
      gap.district == was.district
        and gap.month == was.month
        and gap.reason == was.reason
        and match was.fallback {
          some(id) => gap.fallback == files.name_of(id)
          none => gap.fallback is none
        }
    }
}

spec fn renames_discards(
  reply: PlanView,
  by_id: PlanView,
  files: HeldFiles,
  in_doubt: [Text],
) -> Bool {
  every name: Text {
    waits = any_is_named(files, by_id.discard_after_fetch, name)
    may_go = any_is_named(files, by_id.discard_now, name) or files.hashes.has(name)
    is_kept = reply.reads(name) or in_doubt.has(name)
    reply.discard_after_fetch.has(name) == (waits and not is_kept)
      and reply.discard_now.has(name) == (may_go and not waits and not is_kept)
  }
}

spec fn renames(reply: PlanView, by_id: PlanView, files: HeldFiles, in_doubt: [Text]) -> Bool {
  reply.fetch == by_id.fetch
    and reply.fetch_bytes == by_id.fetch_bytes
    and reply.full_bytes == by_id.full_bytes
    and reply.later_bytes == by_id.later_bytes
    and reply.unknown == files.unknown
    and renames_entries(reply, by_id, files)
    and renames_discards(reply, by_id, files, in_doubt)
}

proof fn names_agree(state: State, held: [Text], files: HeldFiles) {
  require files.stand_for(state, held)
  claim are_packs_of(state, files.ids, held)
  claim every id: Text { is_called(state, held, id, files.name_of(id)) }

  prove every id in files.ids {
    if state.packs.row(id) is not none { counts_as(state, held, files.name_of(id), id) }
  }
}

proof fn reads_agree(files: HeldFiles, by_id: PlanView, reply: PlanView) {
  require renames_entries(reply, by_id, files)
  claim every id: Text {
    if by_id.reads(id) { reply.reads(files.name_of(id)) }
  }

  claim every name: Text {
    if reply.reads(name) {
      any id: Text { by_id.reads(id) and files.name_of(id) == name }
    }
  }
}

proof fn read_files_are_right(
  state: State,
  held: [Text],
  files: HeldFiles,
  in_doubt: [Text],
  by_id: PlanView,
  reply: PlanView,
) {
  require files.stand_for(state, held), renames(reply, by_id, files, in_doubt)
  require governors_cover(by_id, state, files.ids), newest_is_read(by_id, state, files.ids)
  claim files_have_their_times(reply, state)
  claim names_are_the_phones(reply, held)

  reads_agree(files, by_id, reply)
}

proof fn unread_files_are_discarded(
  state: State,
  wanted: [DistrictMonth],
  held: [Text],
  files: HeldFiles,
  in_doubt: [Text],
  by_id: PlanView,
  reply: PlanView,
) {
  require files.stand_for(state, held), renames(reply, by_id, files, in_doubt)
  require just_the_unread_go(by_id, files.ids)
  require every name: Text {
    in_doubt.has(name) == (held.has(name) and is_in_doubt_for(state, name, wanted))
  }

  claim just_the_unread_files_go(reply, state, wanted, held)

  names_agree(state, held, files)

  prove every name: Text {
    if reply.discard_now.has(name) or reply.discard_after_fetch.has(name) {
      held.has(name) and is_known(state, name) and not reply.reads(name) and not in_doubt.has(name)
    }
  }
}

proof fn read_files_wait(
  state: State,
  wanted: [DistrictMonth],
  held: [Text],
  files: HeldFiles,
  in_doubt: [Text],
  by_id: PlanView,
  reply: PlanView,
) {
  require files.stand_for(state, held), renames(reply, by_id, files, in_doubt)
  require just_the_unread_go(by_id, files.ids),
    discards_wait_while_read(by_id, state, wanted, files.ids)
  claim files_wait_while_read(reply, state, wanted, held, files.ids)

  reads_agree(files, by_id, reply)
}

// The files that are left count as each pack that the plan by id leaves, and as no pack that wasn't
// held or fetched.
proof fn packs_left_agree(
  state: State,
  held: [Text],
  files: HeldFiles,
  in_doubt: [Text],
  by_id: PlanView,
  reply: PlanView,
  left: [Text],
  ids: [Text],
  id: Text,
) {
  require files.stand_for(state, held), renames(reply, by_id, files, in_doubt)
  require just_the_unread_go(by_id, files.ids), downloads_are_offers(by_id, state)
  require left == reply.leaves(held), are_packs_of(state, ids, left)
  require state.packs.row(id) is not none
  claim if by_id.leaves(files.ids).has(id) { ids.has(id) }
  claim if ids.has(id) { files.ids.has(id) or by_id.leaves(files.ids).has(id) }

  reads_agree(files, by_id, reply)
  names_agree(state, held, files)
  prove every name: Text {
    left.has(name)
      == (by_id.fetches(name)
        or (held.has(name)
          and not reply.discard_now.has(name)
          and not reply.discard_after_fetch.has(name)))
  }

  prove if by_id.leaves(files.ids).has(id) { left.has(id) or left.has(files.name_of(id)) }
}

proof fn whole_downloads_agree(
  bytes: Int,
  state: State,
  wanted: [DistrictMonth],
  first: [Text],
  second: [Text],
) {
  require is_whole_download(bytes, state, wanted, first)
  require every asked in wanted {
    any_covers(state, first, asked) == any_covers(state, second, asked)
  }

  claim is_whole_download(bytes, state, wanted, second)
}

proof fn held_cover_is_left(by_id: PlanView, state: State, wanted: [DistrictMonth], ids: [Text]) {
  require answers_each_need(by_id, wanted), gaps_are_real(by_id, state, ids)
  require governors_cover(by_id, state, ids), just_the_unread_go(by_id, ids)
  claim every asked in wanted {
    if any_covers(state, ids, asked) { any_covers(state, by_id.leaves(ids), asked) }
  }
}

proof fn later_bytes_carry_over(
  state: State,
  wanted: [DistrictMonth],
  held: [Text],
  files: HeldFiles,
  in_doubt: [Text],
  by_id: PlanView,
  reply: PlanView,
) {
  require files.stand_for(state, held), renames(reply, by_id, files, in_doubt)
  require answers_each_need(by_id, wanted), gaps_are_real(by_id, state, files.ids)
  require governors_cover(by_id, state, files.ids), just_the_unread_go(by_id, files.ids)
  require downloads_are_offers(by_id, state)
  require is_whole_download(by_id.later_bytes, state, wanted, by_id.leaves(files.ids))
  claim later_bytes_suit_the_files(reply, state, wanted, held)

  spec left_by_id = by_id.leaves(files.ids)
  held_cover_is_left(by_id, state, wanted, files.ids)
  prove every left: List<Text> {
    every ids: List<Text> {
      if left == reply.leaves(held) and are_packs_of(state, ids, left) {
        is_whole_download(reply.later_bytes, state, wanted, ids)
      }
    }
  } by {
    prove every id: Text {
      if state.packs.row(id) is not none {
        (if left_by_id.has(id) { ids.has(id) })
          and if ids.has(id) { files.ids.has(id) or left_by_id.has(id) }
      }
    } by {
      packs_left_agree(state, held, files, in_doubt, by_id, reply, left, ids, id)
    }

    whole_downloads_agree(reply.later_bytes, state, wanted, left_by_id, ids)
  }
}
