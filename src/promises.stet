// The rules of NOTES.md, as they apply to the stored rows and the reply that a phone gets.
// `plan_for` claims each of them. `held` is the ids of the packs that the phone's files count as.
part of plans

spec fn PlanView.fetches(self, id: Text) -> Bool {
  any pack in @fetch { pack.id == id }
}

// Whether the pack governs a district, or is a gap's fallback.
spec fn PlanView.reads(self, id: Text) -> Bool {
  (any entry in @governing { entry.pack == id }) or any gap in @gaps { gap.fallback == id }
}

spec fn PlanView.governs(self, asked: DistrictMonth) -> Bool {
  any entry in @governing { entry.district == asked.0 and entry.month == asked.1 }
}

spec fn is_on_offer(state: State, district: Text, month: YearMonth) -> Bool {
  any id: Text { is_offered(state, id) and covers(state, id, district, month) }
}

spec fn any_covers(state: State, ids: [Text], asked: DistrictMonth) -> Bool {
  any id in ids { covers(state, id, asked.0, asked.1) }
}

// Each wanted district and month has one entry, in `governing` or in `gaps`.
spec fn answers_each_need(reply: PlanView, wanted: [DistrictMonth]) -> Bool {
  opaque
  reply.governing.size + reply.gaps.size == wanted.size and every (district, month) in wanted {
    (any entry in reply.governing { entry.district == district and entry.month == month })
      or any gap in reply.gaps { gap.district == district and gap.month == month }
  }
}

// A governing pack covers its district and month, and the phone will have it.
spec fn governors_cover(reply: PlanView, state: State, held: [Text]) -> Bool {
  opaque
  every entry in reply.governing {
    covers(state, entry.pack, entry.district, entry.month)
      and (held.has(entry.pack) or reply.fetches(entry.pack))
  }
}

// Nothing that's held covers a gap, and it's `over_limit` just if an offer does. Any other gap is
// `outdated` just if a pack that's held or on offer spans it.
spec fn gaps_are_real(reply: PlanView, state: State, held: [Text]) -> Bool {
  opaque
  every gap in reply.gaps {
    (every id in held { not covers(state, id, gap.district, gap.month) })
      and (gap.reason is :over_limit) == is_on_offer(state, gap.district, gap.month)
      and if gap.reason is not :over_limit {
        (gap.reason is :outdated) == any id: Text {
          (held.has(id) or is_offered(state, id)) and spans(state, id, gap.district, gap.month)
        }
      }
  }
}

// Nobody prays by times from before a correction: the bytes that govern a district were uploaded
// for its region and month, with a date that's no earlier than any of its corrections.
spec fn nothing_outdated_governs(reply: PlanView, state: State) -> Bool {
  opaque
  every entry in reply.governing {
    every at: Int {
      if was_corrected(state, entry.district, entry.month, at) {
        state.packs.row(entry.pack) is some(pack) and any id: Text {
          is_good_copy(state, id, pack) and state.packs.row(id) is some(row) and row.as_of >= at
        }
      }
    }
  }
}

// Whether the view has the stored pack's region, month, size and hash, and its URL if it's on
// offer.
spec fn is_shown_as_stored(shown: PackView, state: State) -> Bool {
  pack = state.packs.row(shown.id) else return false
  shown.region == pack.region
    and shown.month == pack.month
    and shown.bytes == pack.bytes
    and shown.sha256 == pack.sha256
    and if pack.status is :offered(_) {
      shown.url is some(url) and url == "/packs/{shown.id}/content"
    } else {
      shown.url is none
    }
}

// Each download is a pack on offer, shown as it's stored, and `fetch_bytes` is their total.
spec fn downloads_are_offers(reply: PlanView, state: State) -> Bool {
  opaque
  (every pack in reply.fetch {
    is_offered(state, pack.id) and is_shown_as_stored(pack, state)
  }) and reply.fetch_bytes == reply.fetch.sum(pack => pack.bytes)
}

// Whether these packs are on offer, and with those that are held, cover all that the plan does.
spec fn would_do(other: [Text], reply: PlanView, state: State, held: [Text]) -> Bool {
  (every id in other { is_offered(state, id) }) and every entry in reply.governing {
    (any id in held { covers(state, id, entry.district, entry.month) })
      or any id in other { covers(state, id, entry.district, entry.month) }
  }
}

spec fn no_download_is_smaller(reply: PlanView, state: State, held: [Text]) -> Bool {
  opaque
  every other: List<Text> {
    if would_do(other, reply, state, held) { reply.fetch_bytes <= bytes_in(state, other) }
  }
}

// Whether these packs are on offer and cover the need at `at`, and with those that are held, cover
// each more urgent one that the plan does.
spec fn would_take(
  other: [Text],
  at: Int,
  reply: PlanView,
  state: State,
  wanted: [DistrictMonth],
  held: [Text],
) -> Bool {
  (every id in other { is_offered(state, id) }) and every earlier, asked in wanted {
    if earlier == at or (earlier < at and reply.governs(asked)) {
      any_covers(state, held, asked) or any_covers(state, other, asked)
    }
  }
}

// Whether there's a limit, and each download that would take the need at `at` is larger.
spec fn is_over_limit(
  at: Int,
  reply: PlanView,
  state: State,
  wanted: [DistrictMonth],
  held: [Text],
  max_bytes: MaxBytes?,
) -> Bool {
  opaque
  max_bytes is some(limit) and every other: List<Text> {
    if would_take(other, at, reply, state, wanted, held) { bytes_in(state, other) > limit }
  }
}

spec fn only_what_cannot_fit_is_put_off(
  reply: PlanView,
  state: State,
  wanted: [DistrictMonth],
  held: [Text],
  max_bytes: MaxBytes?,
) -> Bool {
  opaque
  every gap in reply.gaps {
    if gap.reason is :over_limit {
      any at, asked in wanted {
        asked == (gap.district, gap.month)
          and is_over_limit(at, reply, state, wanted, held, max_bytes)
      }
    }
  }
}

// Whether these packs are on offer, and with those on the phone, cover all that any offers could.
spec fn leave_nothing_out(
  other: [Text],
  state: State,
  wanted: [DistrictMonth],
  on_phone: [Text],
) -> Bool {
  (every id in other { is_offered(state, id) }) and every asked in wanted {
    if is_on_offer(state, asked.0, asked.1) {
      any_covers(state, on_phone, asked) or any_covers(state, other, asked)
    }
  }
}

// Whether `bytes` is the size of the smallest download that leaves nothing out.
spec fn is_whole_download(
  bytes: Int,
  state: State,
  wanted: [DistrictMonth],
  on_phone: [Text],
) -> Bool {
  opaque
  (any ids: List<Text> {
    leave_nothing_out(ids, state, wanted, on_phone) and bytes_in(state, ids) == bytes
  })
    and every other: List<Text> {
      if leave_nothing_out(other, state, wanted, on_phone) { bytes <= bytes_in(state, other) }
    }
}

// What the phone holds once the downloads and discards are done.
spec fn PlanView.leaves(self, held: [Text]) -> [Text] {
  held.filter(id => not @discard_now.has(id) and not @discard_after_fetch.has(id))
    + @fetch.map(pack => pack.id)
}

// Nothing is fetched if the phone holds it, or a copy of it that isn't withdrawn.
spec fn no_copy_is_fetched(reply: PlanView, state: State, held: [Text]) -> Bool {
  opaque
  every pack in reply.fetch {
    state.packs.row(pack.id) is some(stored)
      and every id in held { not is_good_copy(state, id, stored) }
  }
}

// The phone reads the newest pack that it will have. A gap has a fallback if any spans it.
spec fn newest_is_read(reply: PlanView, state: State, held: [Text]) -> Bool {
  opaque
  finally = held + reply.fetch.map(pack => pack.id)
  (every entry in reply.governing {
    is_newest(state, entry.pack, finally, entry.district, entry.month)
  })
    and every gap in reply.gaps {
      match gap.fallback {
        some(id) => is_newest(state, id, finally, gap.district, gap.month)
        none => every id in finally { not spans(state, id, gap.district, gap.month) }
      }
    }
}

// A withdrawn pack is never read or fetched, and a phone that holds it discards it at once.
spec fn withdrawn_packs_go(reply: PlanView, state: State, held: [Text]) -> Bool {
  opaque
  every id: Text {
    if is_withdrawn(state, id) {
      not reply.reads(id) and not reply.fetches(id) and reply.discard_now.has(id) == held.has(id)
    }
  }
}

// A pack is discarded just if it's held, and won't be read once the downloads are done.
spec fn just_the_unread_go(reply: PlanView, held: [Text]) -> Bool {
  opaque
  every id: Text {
    (reply.discard_now.has(id) or reply.discard_after_fetch.has(id))
      == (held.has(id) and not reply.reads(id))
  }
}

// A pack waits for the downloads just if it's the phone's newest for some need until then.
spec fn discards_wait_while_read(
  reply: PlanView,
  state: State,
  wanted: [DistrictMonth],
  held: [Text],
) -> Bool {
  opaque
  (every id in reply.discard_after_fetch {
    any (district, month) in wanted { is_newest(state, id, held, district, month) }
  })
    and every id in reply.discard_now {
      every (district, month) in wanted { not is_newest(state, id, held, district, month) }
    }
}

// Whether the packs that aren't in `discard_now` have times for the district and month, if any held
// pack has. They're no older, and they cover it if any did.
spec fn keeps_times(
  reply: PlanView,
  state: State,
  held: [Text],
  district: Text,
  month: YearMonth,
) -> Bool {
  opaque
  every id in held {
    if spans(state, id, district, month) {
      any kept in held {
        not reply.discard_now.has(kept)
          and spans(state, kept, district, month)
          and date_of(state, kept) >= date_of(state, id)
          and if covers(state, id, district, month) { covers(state, kept, district, month) }
      }
    }
  }
}

// A phone that discards what it may, and then loses signal, is no worse off.
spec fn lost_signal_loses_nothing(
  reply: PlanView,
  state: State,
  wanted: [DistrictMonth],
  held: [Text],
) -> Bool {
  opaque
  every (district, month) in wanted { keeps_times(reply, state, held, district, month) }
}

// Whether the phone ends up reading a pack that isn't discarded, and is as new as any that it had.
spec fn reads_no_older(
  reply: PlanView,
  state: State,
  held: [Text],
  asked: DistrictMonth,
  pack: Text?,
) -> Bool {
  every id in held {
    if spans(state, id, asked.0, asked.1) {
      pack is some(kept)
        and date_of(state, kept) >= date_of(state, id)
        and not reply.discard_now.has(kept)
        and not reply.discard_after_fetch.has(kept)
    }
  }
}

// A phone that follows the plan to its end is no worse off, even for a need that's put off.
spec fn times_get_no_older(reply: PlanView, state: State, held: [Text]) -> Bool {
  opaque
  (every entry in reply.governing {
    reads_no_older(reply, state, held, (entry.district, entry.month), entry.pack)
  })
    and every gap in reply.gaps {
      reads_no_older(reply, state, held, (gap.district, gap.month), gap.fallback)
    }
}
