// The route that a phone asks for a plan. Nothing about the phone or its trip is saved.
import error
import json { Json }
import time { YearMonth }
import server/http { Anyone, Request }
import server/verbs { Verbs }
import ./catalog
import ./cheapest { bytes_of }
import ./coverage { Pack }
import ./packs { PackView }
import ./planner { GapReason }
import ./state { database, RegionId, State }

// Enough for each of Indonesia's 514 districts, for over a year and a half.
const max_needs = 10_000
const max_held = 10_000

pub fn add_routes(edit router: http.Router<Text>) {
  router.with(http.Options { max_body: 2 << 20 }, group => group.read("POST /plan", plan))
}

type HeldIds = List<Text> where it.size <= max_held, "can have at most 10,000 packs"

data Stay { district: RegionId, months: List<YearMonth> }
data Trip is Json { held: HeldIds = [], needs: List<Stay> }

data Governing { district: Text, month: YearMonth, pack: Text }
data GapView { district: Text, month: YearMonth, reason: GapReason, fallback: Text? }
GapView is Json { writes_null = true }

data PlanView is Json {
  fetch: List<PackView>,
  fetch_bytes: Int,
  governing: List<Governing>,
  gaps: List<GapView>,
  discard_now: List<Text>,
  discard_after_fetch: List<Text>,
  unknown: List<Text>,
}

fn plan(_: Anyone, request: Request, trip: Trip) -> PlanView {
  if trip.needs.sum(stay => stay.months.size) > max_needs {
    too_many = error.bad_request("can have at most 10,000 months in all", code: "too_many_needs")
    fail error.with_field(too_many, "needs")
  }

  database.read(request, state => plan_trip(state, trip))
}

fn plan_trip(state: State, trip: Trip) -> PlanView {
  wanted = district_months(state, trip.needs)
  needs = wanted.map(((district, month)) => catalog.need_of(state, district, month))
  held = catalog.look_up_held(state, trip.held)
  made = planner.plan(needs, held.usable, catalog.offers_for(state, wanted))

  var governing = List<Governing>(), gaps = List<GapView>()
  for at, (district, month) in wanted {
    match made.outcomes[at] {
      :governed_by(pack) => governing.push(Governing { district, month, pack: pack.id })
      :gap(gap) =>
        gaps.push(GapView { district, month, reason: gap.reason, fallback: gap.fallback?.id })
    }
  }

  PlanView {
    fetch: made.fetch.map(pack => {
      packs.view(pack.id, state.packs.get(pack.id) else panic("an offer is a stored pack"))
    }),
    fetch_bytes: bytes_of(made.fetch),
    governing,
    gaps,
    discard_now: ids_of(made.discard_now) + held.withdrawn,
    discard_after_fetch: ids_of(made.discard_after_fetch),
    unknown: held.unknown,
  }
}

// Each district and month once, in the order that they were first asked for. A district that isn't
// known fails the whole request, since there's no telling which held packs it needs.
fn district_months(state: State, stays: [Stay]) -> List<(Text, YearMonth)> {
  var wanted = Set<(Text, YearMonth)>()
  for at, stay in stays {
    if state.regions.get(stay.district)?.level != :district {
      unknown = error.new(422, "isn't a known district", code: "unknown_district")
      fail error.with_field(unknown, "needs[{at}].district")
    }

    for month in stay.months { wanted.add((stay.district, month)) }
  }

  wanted.keys()
}

fn ids_of(listed: [Pack]) -> List<Text> { listed.map(pack => copy pack.id) }
