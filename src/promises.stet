// The rules of NOTES.md, as they apply to the stored rows and the reply that a phone gets.
// `plan_for` claims each of them. `held` is the ids that the phone sent.
part of plans

spec fn PlanView.fetches(self, id: Text) -> Bool {
  any pack in @fetch { pack.id == id }
}

// Each wanted district and month has one entry, in `governing` or in `gaps`.
spec fn answers_each_need(reply: PlanView, wanted: [DistrictMonth]) -> Bool {
  opaque
  reply.governing.size + reply.gaps.size == wanted.size and every (district, month) in wanted {
    (any entry in reply.governing { entry.district == district and entry.month == month })
      or any gap in reply.gaps { gap.district == district and gap.month == month }
  }
}

// A governing pack covers its district and month, and the phone will have it.
spec fn governors_cover(reply: PlanView, state: State, held: [Text]) -> Bool {
  opaque
  every entry in reply.governing {
    covers(state, entry.pack, entry.district, entry.month)
      and (held.has(entry.pack) or reply.fetches(entry.pack))
  }
}

// Nothing that's held or on offer covers a gap. It's `outdated` just if one of those spans it.
spec fn gaps_are_real(reply: PlanView, state: State, held: [Text]) -> Bool {
  opaque
  every gap in reply.gaps {
    (every id: Text {
      if held.has(id) or is_offered(state, id) { not covers(state, id, gap.district, gap.month) }
    })
      and (gap.reason is :outdated) == any id: Text {
        (held.has(id) or is_offered(state, id)) and spans(state, id, gap.district, gap.month)
      }
  }
}

// Nobody prays by times from before a correction: the bytes that govern a district were uploaded
// for its region and month, with a date that's no earlier than any of its corrections.
spec fn nothing_outdated_governs(reply: PlanView, state: State) -> Bool {
  opaque
  every entry in reply.governing {
    every at: Int {
      if was_corrected(state, entry.district, entry.month, at) {
        state.packs.row(entry.pack) is some(pack) and any id: Text {
          state.is_good_copy(id, pack) and state.packs.row(id) is some(row) and row.as_of >= at
        }
      }
    }
  }
}

// Each download is a pack on offer, shown as it's stored, and `fetch_bytes` is their total.
spec fn downloads_are_offers(reply: PlanView, state: State) -> Bool {
  opaque
  (every pack in reply.fetch { is_offered(state, pack.id) and pack.describes(state) })
    and reply.fetch_bytes == reply.fetch.sum(pack => pack.bytes)
}

// Whether these packs are on offer, and with those that are held, cover all that the plan does.
spec fn would_do(other: [Text], reply: PlanView, state: State, held: [Text]) -> Bool {
  (every id in other { is_offered(state, id) }) and every entry in reply.governing {
    (any id in held { covers(state, id, entry.district, entry.month) })
      or any id in other { covers(state, id, entry.district, entry.month) }
  }
}

spec fn no_download_is_smaller(reply: PlanView, state: State, held: [Text]) -> Bool {
  opaque
  every other: List<Text> {
    if would_do(other, reply, state, held) { reply.fetch_bytes <= bytes_in(state, other) }
  }
}

// Nothing is fetched if the phone holds it, or a copy of it that isn't withdrawn.
spec fn no_copy_is_fetched(reply: PlanView, state: State, held: [Text]) -> Bool {
  opaque
  every pack in reply.fetch {
    state.packs.row(pack.id) is some(stored)
      and every id in held { not state.is_good_copy(id, stored) }
  }
}
