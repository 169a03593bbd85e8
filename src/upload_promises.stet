// The rules of NOTES.md, as they apply to the stored rows before and after an upload. `publish`
// claims each of them, so keep them apart from its code.
part of publishing

// Its bytes are on offer, and are no older than its date.
spec fn is_now_on_offer(arrived: Upload, before: State, after: State) -> Bool {
  any id: Text {
    is_offer_for(after, id, arrived.region, arrived.month)
      and arrived.repeats(after, id)
      and after.packs.row(id) is some(pack)
      and any revision: Int {
        arrived.dates_from(before, revision) and pack.as_of >= revision
      }
  }
}

// The file that was found damaged isn't on offer.
spec fn has_no_damaged_file(arrived: Upload, after: State) -> Bool {
  every id: Text {
    if is_offer_for(after, id, arrived.region, arrived.month) {
      after.packs.row(id)?.status is some(:offered(file))
        and (file == arrived.file or arrived.damaged != file)
    }
  }
}

// Its bytes are new, and get their date in this same change, so any retry is older than the offer
// too. They don't go on offer, and no other pack changes.
spec fn has_only_left_its_date(arrived: Upload, before: State, after: State) -> Bool {
  (any id: Text { arrived.repeats(after, id) }) and every id: Text {
    not arrived.repeats(before, id)
      and if arrived.repeats(after, id) {
        not was_accepted(after, id)
      } else {
        after.packs.row(id) == before.packs.row(id)
      }
  }
}

spec fn has_wrong_size(arrived: Upload) -> Bool {
  arrived.file.blob.size == 0 or arrived.file.blob.size > max_pack_bytes
}

// Each refusal has its cause. A damaged file is never refused here, since it's mended.
spec fn is_refused_for(refusal: Refusal, arrived: Upload, before: State) -> Bool {
  match refusal {
    :empty => has_wrong_size(arrived)
    :newer_on_offer => arrived.is_older_than_offer(before)
    :corrected_on_offer => arrived.would_undo_correction(before)
    :damaged_file => false
  }
}

// A refusal saves nothing, so new bytes that were refused that way would lose their date to a
// retry.
spec fn has_no_date_to_save(arrived: Upload, before: State) -> Bool {
  has_wrong_size(arrived) or any id: Text { arrived.repeats(before, id) }
}

// Any new pack is this upload, and is dated by the rule. The only pack that changes is the one that
// it replaces, or whose damaged file it mends.
spec fn only_its_own_packs_change(arrived: Upload, before: State, after: State) -> Bool {
  every id: Text {
    match (before.packs.row(id), after.packs.row(id)) {
      (none, none) => true
      (none, some(pack)) => arrived.repeats(after, id) and arrived.dates_from(before, pack.as_of)
      (some(was), now) => now == was
        or (is_offer_for(before, id, arrived.region, arrived.month)
          and now is some(pack)
          and (pack == StoredPack { ..was, status: :replaced } or arrived.mends(was, pack)))
    }
  }
}

// The pack on offer never gives way to one that a plan would find older.
spec fn offer_gets_no_older(arrived: Upload, before: State, after: State) -> Bool {
  every id: Text {
    if is_offer_for(before, id, arrived.region, arrived.month) {
      every next: Text {
        if is_offer_for(after, next, arrived.region, arrived.month) {
          date_of(after, next) >= date_of(before, id)
        }
      }
    }
  }
}

// No upload, vouched for or not, makes other bytes, or another region or month, any newer.
spec fn other_packs_keep_their_dates(arrived: Upload, before: State, after: State) -> Bool {
  every id: Text {
    if before.packs.row(id) is some(pack)
        and pack.status is not :withdrawn
        and not arrived.repeats(before, id) {
      date_of(after, id) == date_of(before, id)
    }
  }
}

// Without vouching, bytes are no newer than a copy that isn't withdrawn, or than their earliest. So
// a withdrawn copy can't pass on a date that vouching gave it.
spec fn only_vouching_makes_bytes_newer(arrived: Upload, before: State, after: State) -> Bool {
  every id: Text {
    if not arrived.has_vouching(before) and arrived.has_good_copy(after, id) {
      arrived.has_copy_since(before, date_of(after, id))
        or arrived.has_no_copy_before(before, date_of(after, id))
    }
  }
}

// With `built_from`, the bytes count for nothing after it that a stored copy didn't count for.
spec fn counts_for_nothing_after_its_build(arrived: Upload, before: State, after: State) -> Bool {
  every id: Text {
    if arrived.built_from is some(built) and arrived.has_good_copy(after, id) {
      date_of(after, id) <= built or arrived.has_copy_since(before, date_of(after, id))
    }
  }
}

// No upload takes old bytes past a correction that a narrower offer was made for.
spec fn no_narrower_offer_is_passed_over(arrived: Upload, before: State, after: State) -> Bool {
  every at: Int {
    every id: Text {
      if has_narrower_offer_for(before, arrived.region, arrived.month, at)
          and arrived.has_good_copy(after, id)
          and arrived.repeats_bytes_from_before(before, at) {
        date_of(after, id) < at
      }
    }
  }
}
