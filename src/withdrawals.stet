// The route that withdraws a pack, along with its copies.
import error
import server/http { Request, Response, SignedIn }
import server/verbs { Verbs }
import ./state { database, State, StoredPack }
import ./terms { is_good_copy, is_withdrawn }

pub fn add_routes(edit router: http.Router<Text>) { router.write("DELETE /packs/:id", take_back) }

// Takes back a pack that's wrong, as when it was uploaded for another region.
fn take_back(editor: SignedIn<Text>, request: Request, id: Str) -> Response {
  database.write(request, editor, (state, _) => {
    withdraw_pack(edit state, id)
    http.empty(204)
  })
}

fn withdraw_pack(edit state: State, id: Str) {
  claim fails == ((old state).packs.row(id) is none)

  // Neither it nor any copy is left, and no other pack changes.
  claim if (old state).packs.row(id) is some(pack) and pack.status is not :withdrawn {
    every other: Text {
      if is_good_copy(old state, other, pack) {
        is_withdrawn(state, other)
      } else {
        state.packs.row(other) == (old state).packs.row(other)
      }
    }
  }

  // Any copy that came after its withdrawal is a new pack, so a repeat has to change nothing.
  claim if is_withdrawn(old state, id) { identical(state, old state) }

  pack = error.found(state.packs.get(id))
  if pack.status is not :withdrawn { withdraw_copies(edit state, pack) }
}

// Withdraws every pack with this one's region, month and bytes.
fn withdraw_copies(edit state: State, pack: StoredPack) {
  claim every id: Text {
    if is_good_copy(old state, id, pack) {
      state.packs.row(id) is some(row) and row.status is :withdrawn
    } else {
      state.packs.row(id) == (old state).packs.row(id)
    }
  }

  ids = state.packs.all_with_key(it => it.contents, pack.contents()).keys()
  for done, id in ids {
    invariant every other: Text {
      if ids[..done].has(other) {
        is_withdrawn(state, other)
          and state.packs.row(other) is some(row)
          and (old state).packs.row(other) is some(was)
          and row == StoredPack { ..was, status: :withdrawn }
      } else {
        state.packs.row(other) == (old state).packs.row(other)
      }
    }

    _ = state.packs.update(id, each_copy => { each_copy.status = :withdrawn })
  }
}
