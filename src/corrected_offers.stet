// Finds the packs on offer that were made for a correction, which vouching mustn't pass over.
import time { YearMonth }
import ./copies
import ./state { State }
import ./terms { has_narrower_offer_for, is_offer_for, parent_of, was_corrected, was_made_for }

// Whether a pack on offer for part of the region was made for a correction in these revisions.
pub fn any_within(state: State, region: Str, month: YearMonth, after: Int, through: Int) -> Bool {
  claim result == any at: Int {
    after < at <= through and has_narrower_offer_for(state, region, month, at)
  }

  if through <= after { return false }
  children(state, region).any(child => {
    has_offer_made_for(state, child, month, after, through)
      or children(state, child).any(part => has_offer_made_for(state, part, month, after, through))
  })
}

fn has_offer_made_for(
  state: State,
  region: Str,
  month: YearMonth,
  after: Int,
  through: Int,
) -> Bool {
  claim result == any id: Text {
    is_offer_for(state, id, region, month)
      and state.packs.row(id) is some(pack)
      and any at: Int { after < at <= through and was_made_for(state, pack, at) }
  }

  (_, pack) = state.offered_pack(region, month) else return false
  latest = min(through, copies.earliest_date(state, pack))
  is_corrected(state, region, month, after, latest)
    or children(state, region).any(district => is_corrected(state, district, month, after, latest))
}

fn is_corrected(state: State, district: Str, month: YearMonth, after: Int, through: Int) -> Bool {
  claim result == any at: Int {
    after < at <= through and was_corrected(state, district, month, at)
  }

  for ((_, at), correction) in state.corrections.all()
      .under(district)
      .after((district, after))
      .to_list() {
    if at <= through and correction.applies_to(month) {
      prove was_corrected(state, district, month, at)
      prove after < at
      return true
    }
  }

  false
}

fn children(state: State, region: Str) -> List<Text> {
  claim every id: Text { result.has(id) == (parent_of(state, id) == region) }

  state.regions.all_with_key(it => it.parent, region).keys()
}
