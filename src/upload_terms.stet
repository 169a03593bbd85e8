// What the rules about an upload mean, in terms of the stored rows. Only claims use these, so keep
// them apart from the code that they judge.
part of dating

// Whether the stored pack has this upload's region, month and bytes, even if it's withdrawn.
pub spec fn Upload.repeats(self, state: State, id: Text) -> Bool {
  has_contents(state, id, (@region, @month, @file.sha256))
}

pub spec fn Upload.has_good_copy(self, state: State, id: Text) -> Bool {
  @repeats(state, id) and not is_withdrawn(state, id)
}

// Whether a stored copy that isn't withdrawn is dated this late.
pub spec fn Upload.has_copy_since(self, state: State, revision: Int) -> Bool {
  any id: Text {
    @has_good_copy(state, id) and state.packs.row(id) is some(pack) and pack.as_of >= revision
  }
}

// Whether every stored copy, withdrawn or not, is dated this late.
pub spec fn Upload.has_no_copy_before(self, state: State, revision: Int) -> Bool {
  every id: Text {
    if @repeats(state, id) { state.packs.row(id) is some(pack) and pack.as_of >= revision }
  }
}

// Whether its bytes were first sent before this revision, and no copy now counts for it.
pub spec fn Upload.repeats_bytes_from_before(self, state: State, revision: Int) -> Bool {
  not @has_no_copy_before(state, revision) and not @has_copy_since(state, revision)
}

pub spec fn Upload.has_copy_dated(self, state: State, revision: Int) -> Bool {
  any id: Text {
    @repeats(state, id) and state.packs.row(id)?.as_of == revision
  }
}

// Whether it's vouched for, and no copy has been withdrawn since it began.
pub spec fn Upload.has_vouching(self, state: State) -> Bool {
  @is_vouched_for and every id: Text {
    if @repeats(state, id) and is_withdrawn(state, id) { @withdrawn_before.has(id) }
  }
}

// New bytes, and those that an editor vouches for, date from when their upload began. Sending the
// same bytes again, as a retry or a nightly job does, leaves them with their last upload's date. If
// that was withdrawn, they take the earliest date of any copy, which owes nothing to vouching.
pub spec fn Upload.usually_dates_from(self, state: State, revision: Int) -> Bool {
  if @has_vouching(state) or every id: Text { not @repeats(state, id) } {
    return revision == @began
  }

  any last: Text {
    @repeats(state, last)
      and (every other: Text {
        if @repeats(state, other) { other <= last }
      })
      and if is_withdrawn(state, last) {
        @has_copy_dated(state, revision) and @has_no_copy_before(state, revision)
      } else {
        state.packs.row(last)?.as_of == revision
      }
  }
}

// An upload takes the earlier of that date and its `built_from`.
pub spec fn Upload.dates_from(self, state: State, revision: Int) -> Bool {
  any usual: Int {
    @usually_dates_from(state, usual) and revision == min(usual, @built_from else usual)
  }
}

// Whether the upload, and each copy of it that isn't withdrawn, dates from before the pack on
// offer.
pub spec fn Upload.is_older_than_offer(self, state: State) -> Bool {
  any id: Text {
    is_offer_for(state, id, @region, @month)
      and (any own: Int { @dates_from(state, own) and own < date_of(state, id) })
      and not @has_copy_since(state, date_of(state, id))
  }
}

// Whether its vouching would pass over a correction that a narrower offer was made for.
pub spec fn Upload.would_undo_correction(self, state: State) -> Bool {
  @has_vouching(state) and any at: Int {
    has_narrower_offer_for(state, @region, @month, at)
      and @repeats_bytes_from_before(state, at)
      and at <= min(@began, @built_from else @began)
  }
}

// Whether the pack's file was the damaged one, and all that has changed is that it's now this one.
pub spec fn Upload.mends(self, was: StoredPack, now: StoredPack) -> Bool {
  was.status is :offered(before)
    and @damaged == before
    and now.status is :offered(after)
    and after == @file
    and now.differs_only_in_status(was)
}
