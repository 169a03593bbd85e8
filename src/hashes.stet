// Looks up the packs that were accepted with a hash, in every region and month.
import ./state { Place, State }
import ./terms { has_contents, is_accepted_with, is_last_accepted }

// The id of the last pack to be accepted with this hash, for each region and month that has one.
pub fn last_accepted(state: State, sha256: Str) -> List<Text> {
  claim every id: Text {
    result.has(id) == (state.packs.row(id)?.sha256 == sha256 and is_last_accepted(state, id))
  }

  claim every id: Text {
    if state.packs.row(id) is some(pack) and is_accepted_with(state, id, sha256) {
      any last in result { has_contents(state, last, (pack.region, pack.month, sha256)) }
    }
  }

  places_of(state, sha256).map(place => {
    last_accepted_at(state, place, sha256) else panic("each of those places has a copy")
  })
}

fn last_accepted_at(state: State, place: Place, sha256: Str) -> Text? {
  claim if result is some(id) {
    has_contents(state, id, (place.region, place.month, sha256))
      and is_accepted_with(state, id, sha256)
  }

  claim every other: Text {
    if has_contents(state, other, (place.region, place.month, sha256))
        and is_accepted_with(state, other, sha256) {
      result is some(id) and other <= id
    }
  }

  accepted = state.packs.all_with_key(it => it.places, (sha256, place.region, place.month))
  accepted.reversed().limit(1).keys().first()
}

// The regions and months that have accepted a pack with this hash.
fn places_of(state: State, sha256: Str) -> List<Place> {
  claim every id: Text {
    if state.packs.row(id) is some(pack) and is_accepted_with(state, id, sha256) {
      result.has(pack.place())
    }
  }

  // There's usually just one, and then its copies aren't read. Vouching can leave any number.
  (first, last) = first_and_last_place(state, sha256) else return []
  if first == last { return [first] }
  same_bytes = state.packs.all_by(it => it.places).under(sha256).to_list()
  Set.of(same_bytes.map(((_, pack)) => pack.place())).keys()
}

fn first_and_last_place(state: State, sha256: Str) -> (Place, Place)? {
  claim every id: Text {
    if state.packs.row(id) is some(pack) and is_accepted_with(state, id, sha256) {
      result is some((first, last)) and first <= pack.place() <= last
    }
  }

  same_bytes = state.packs.all_by(it => it.places).under(sha256)
  first = place_of(state, try same_bytes.limit(1).keys().first())
  last = place_of(state, same_bytes.reversed().limit(1).keys()[0])
  prove every id: Text {
    if state.packs.row(id) is some(pack) and is_accepted_with(state, id, sha256) {
      first <= pack.place()
    }
  }

  prove every id: Text {
    if state.packs.row(id) is some(pack) and is_accepted_with(state, id, sha256) {
      pack.place() <= last
    }
  }

  (first, last)
}

fn place_of(state: State, id: Str) -> Place {
  state.packs.get(id)?.place() else panic("an index has only stored packs")
}
