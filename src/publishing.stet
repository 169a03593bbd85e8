// The change that an upload makes, once all of it has arrived.
part upload_promises

import server/saved_state { Tx }
import ./copies
import ./corrected_offers
import ./coverage { PackSize, max_pack_bytes }
import ./dating { Upload }
import ./packs { PackView, view }
import ./state { State, StoredPack }
import ./terms { date_of, has_narrower_offer_for, is_offer_for, was_accepted }
import ./upload_outcomes { Outcome, Refusal }

// Puts an upload on offer, in place of any other for its region and month.
pub fn publish(edit state: State, edit tx: Tx, arrived: Upload) -> Outcome {
  claim succeeds
  claim match result {
    :added(_) | :already_offered(_) =>
      is_now_on_offer(arrived, old state, state) and has_no_damaged_file(arrived, state)
    :recorded_as_older =>
      arrived.is_older_than_offer(old state) and has_only_left_its_date(arrived, old state, state)
    :refused(refusal) =>
      is_refused_for(refusal, arrived, old state) and has_no_date_to_save(arrived, old state)
  }

  claim only_its_own_packs_change(arrived, old state, state)
  claim if result is not :refused(_) { offer_gets_no_older(arrived, old state, state) }

  // Rule 3
  claim other_packs_keep_their_dates(arrived, old state, state)

  // Rule 7
  claim only_vouching_makes_bytes_newer(arrived, old state, state)

  // Rule 8
  claim counts_for_nothing_after_its_build(arrived, old state, state)

  // Rule 9
  claim no_narrower_offer_is_passed_over(arrived, old state, state)

  // An empty file would win every plan that it could be in.
  bytes = PackSize.of(arrived.file.blob.size) else return :refused(:empty)
  pack = StoredPack {
    region: arrived.region,
    month: arrived.month,
    bytes,
    sha256: arrived.file.sha256,
    as_of: arrived.as_of(state),
    uploaded_at: tx.now,
    status: :offered(arrived.file),
  }

  offer = state.offered_pack(pack.region, pack.month)
  if offer is some((id, offered)) {
    if offered.sha256 == pack.sha256 and offered.as_of >= pack.as_of {
      mend_if_damaged(edit state, id, offered, arrived)
      return :already_offered(view(id, offered))
    }

    if copies.date_with_copies(state, offered) > copies.date_with_copies(state, pack) {
      return refuse_as_older(edit state, edit tx, pack)
    }
  }

  if passes_over_correction(state, pack) { return :refused(:corrected_on_offer) }
  :added(put_on_offer(edit state, edit tx, pack, in_place_of: offer))
}

// A good file stays, since a paused download can resume only from the file that it began on.
fn mend_if_damaged(edit state: State, id: Str, offered: StoredPack, arrived: Upload) {
  if offered.status is :offered(file) and arrived.damaged == file {
    state.packs.put(id, StoredPack { ..offered, status: :offered(arrived.file) })
  }
}

// New bytes get a row for their date, so that sending them again doesn't make them newer.
fn refuse_as_older(edit state: State, edit tx: Tx, pack: StoredPack) -> Outcome {
  is_repeat = copies.last(state, pack.contents()) is not none
  if is_repeat { return :refused(:newer_on_offer) }
  state.packs.insert(tx.new_id(), StoredPack { ..pack, status: :refused })
  :recorded_as_older
}

// Whether its bytes would newly count for a correction that a narrower offer was made for.
fn passes_over_correction(state: State, pack: StoredPack) -> Bool {
  // Only vouching can date the pack any later than this.
  without_vouching = copies.lent_date(state, pack) else copies.earliest_date(state, pack)
  corrected_offers.any_within(state, pack.region, pack.month, without_vouching, pack.as_of)
}

fn put_on_offer(
  edit state: State,
  edit tx: Tx,
  pack: StoredPack,
  in_place_of: (Text, StoredPack)?,
) -> PackView {
  if in_place_of is some((id, offered)) {
    state.packs.put(id, StoredPack { ..offered, status: :replaced })
  }

  id = tx.new_id()
  state.packs.insert(id, pack)
  view(id, pack)
}
