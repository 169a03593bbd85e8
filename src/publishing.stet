// The change that an upload makes, once all of it has arrived.
import server/saved_state { Tx }
import ./corrected_offers
import ./coverage { PackSize, max_pack_bytes }
import ./dating { Upload }
import ./packs { PackView, view }
import ./state { State, StoredPack }
import ./terms { date_of, has_narrower_offer_for, is_withdrawn, was_accepted }
import ./upload_outcomes { Outcome }

// Puts an upload on offer, in place of any other for its region and month.
pub fn publish(edit state: State, edit tx: Tx, arrived: Upload) -> Outcome {
  claim succeeds

  // It's refused only if its size is wrong, it's older than the pack on offer, or its vouching
  // would pass over a correction that a narrower offer was made for.
  claim if result is :refused(refusal) {
    match refusal {
      :empty => arrived.file.blob.size == 0 or arrived.file.blob.size > max_pack_bytes
      :newer_on_offer => arrived.is_older_than_offer(old state)
      :corrected_on_offer => arrived.would_undo_correction(old state)
      :damaged_file => false
    }
  }

  // That saves nothing, so new bytes that were refused that way would lose their date to a retry.
  claim if result is :refused(_) and 1 <= arrived.file.blob.size <= max_pack_bytes {
    any id: Text { arrived.repeats(old state, id) }
  }

  // New bytes that it refuses get their date in this same change, so any retry is older than the
  // offer too. They don't go on offer, and no other pack changes.
  claim if result is :recorded_as_older {
    arrived.is_older_than_offer(old state)
      and (any id: Text { arrived.repeats(state, id) })
      and every id: Text {
        not arrived.repeats(old state, id)
          and if arrived.repeats(state, id) {
            not was_accepted(state, id)
          } else {
            state.packs.row(id) == (old state).packs.row(id)
          }
      }
  }

  // Otherwise its bytes are now on offer, and are no older than its date.
  claim if result is :added(_) | :already_offered(_) {
    any id: Text {
      state.is_offer_for(id, arrived.region, arrived.month)
        and arrived.repeats(state, id)
        and state.packs.row(id) is some(pack)
        and any revision: Int {
          arrived.dates_from(old state, revision) and pack.as_of >= revision
        }
    }
  }

  // Any new pack is this upload, and is dated by the rule. The only pack that changes is the one
  // that it replaces, or whose damaged file it mends.
  claim every id: Text {
    match ((old state).packs.row(id), state.packs.row(id)) {
      (none, none) => true
      (none, some(pack)) => arrived.repeats(state, id) and arrived.dates_from(old state, pack.as_of)
      (some(was), now) => now == was
        or ((old state).is_offer_for(id, arrived.region, arrived.month)
          and now is some(pack)
          and (pack == StoredPack { ..was, status: :replaced } or arrived.mends(was, pack)))
    }
  }

  // The file that was found damaged doesn't stay on offer.
  claim every id: Text {
    if result is :added(_) | :already_offered(_)
        and state.is_offer_for(id, arrived.region, arrived.month) {
      state.packs.row(id)?.status is some(:offered(file))
        and (file == arrived.file or arrived.damaged != file)
    }
  }

  // The pack on offer never gives way to one that a plan would find older.
  claim every id: Text {
    if result is not :refused(_) and (old state).is_offer_for(id, arrived.region, arrived.month) {
      every next: Text {
        if state.is_offer_for(next, arrived.region, arrived.month) {
          date_of(state, next) >= date_of(old state, id)
        }
      }
    }
  }

  // No upload, vouched for or not, makes other bytes, or another region or month, any newer.
  claim every id: Text {
    if (old state).packs.row(id) is some(pack)
        and pack.status is not :withdrawn
        and not arrived.repeats(old state, id) {
      date_of(state, id) == date_of(old state, id)
    }
  }

  // With `built_from`, the bytes count for nothing after it that a stored copy didn't count for.
  claim every id: Text {
    if arrived.built_from is some(built) and arrived.has_good_copy(state, id) {
      date_of(state, id) <= built or arrived.has_copy_since(old state, date_of(state, id))
    }
  }

  // Without vouching, bytes are no newer than a copy that isn't withdrawn, or than their earliest.
  // So a withdrawn copy can't pass on a date that vouching gave it.
  claim every id: Text {
    if not arrived.has_vouching(old state) and arrived.has_good_copy(state, id) {
      arrived.has_copy_since(old state, date_of(state, id))
        or arrived.has_no_copy_before(old state, date_of(state, id))
    }
  }

  // Rule 9. No upload takes old bytes past a correction that a narrower offer was made for.
  claim every at: Int {
    every id: Text {
      if has_narrower_offer_for(old state, arrived.region, arrived.month, at)
          and arrived.has_good_copy(state, id)
          and arrived.repeats_bytes_from_before(old state, at) {
        date_of(state, id) < at
      }
    }
  }

  // An empty file would win every plan that it could be in.
  bytes = PackSize.of(arrived.file.blob.size) else return :refused(:empty)
  pack = StoredPack {
    region: arrived.region,
    month: arrived.month,
    bytes,
    sha256: arrived.file.sha256,
    as_of: arrived.as_of(state),
    uploaded_at: tx.now,
    status: :offered(arrived.file),
  }

  offer = state.offered_pack(pack.region, pack.month)
  if offer is some((id, offered)) {
    if offered.sha256 == pack.sha256 and offered.as_of >= pack.as_of {
      mend_if_damaged(edit state, id, offered, arrived)
      return :already_offered(view(id, offered))
    }

    if state.date_with_copies(offered) > state.date_with_copies(pack) {
      return refuse_as_older(edit state, edit tx, pack)
    }
  }

  if passes_over_correction(state, pack) { return :refused(:corrected_on_offer) }
  :added(put_on_offer(edit state, edit tx, pack, in_place_of: offer))
}

// A good file stays, since a paused download can resume only from the file that it began on.
fn mend_if_damaged(edit state: State, id: Str, offered: StoredPack, arrived: Upload) {
  if offered.status is :offered(file) and arrived.damaged == file {
    state.packs.put(id, StoredPack { ..offered, status: :offered(arrived.file) })
  }
}

// New bytes get a row for their date, so that sending them again doesn't make them newer.
fn refuse_as_older(edit state: State, edit tx: Tx, pack: StoredPack) -> Outcome {
  is_repeat = state.last_copy(pack.region, pack.month, pack.sha256) is not none
  if is_repeat { return :refused(:newer_on_offer) }
  state.packs.insert(tx.new_id(), StoredPack { ..pack, status: :refused })
  :recorded_as_older
}

// Whether its bytes would newly count for a correction that a narrower offer was made for.
fn passes_over_correction(state: State, pack: StoredPack) -> Bool {
  // Only vouching can date the pack any later than this.
  without_vouching = state.lent_date(pack) else state.earliest_date(pack)
  corrected_offers.any_within(state, pack.region, pack.month, without_vouching, pack.as_of)
}

fn put_on_offer(
  edit state: State,
  edit tx: Tx,
  pack: StoredPack,
  in_place_of: (Text, StoredPack)?,
) -> PackView {
  if in_place_of is some((id, offered)) {
    state.packs.put(id, StoredPack { ..offered, status: :replaced })
  }

  id = tx.new_id()
  state.packs.insert(id, pack)
  view(id, pack)
}
