// The route that a phone asks for a plan. Nothing about the phone or its trip is saved.
part promises, file_promises, proofs/plans, proofs/files

import error
import json { Json }
import time { YearMonth }
import server/http { Anyone, Request }
import server/verbs { Verbs }
import ./allowance { MaxBytes }
import ./catalog { DistrictMonth, Held, Inputs }
import ./cheapest { bytes_of }
import ./coverage { Need, Pack, is_covered, is_spanned, total_bytes }
import ./held_files { HeldFiles }
import ./packs { PackView }
import ./planner { GapReason, Outcome, Plan }
import ./state { database, RegionId, State }
import ./terms {
  are_packs_of, bytes_in, counts_as, covers, date_of, is_good_copy, is_hash_of, is_in_doubt,
  is_known, is_newest, is_offered, is_shared, is_withdrawn, spans, was_accepted, was_corrected,
}

// Enough for each of Indonesia's 514 districts, for over a year and a half.
const max_needs = 10_000
const max_held = 10_000

pub fn add_routes(edit router: http.Router<Text>) {
  router.with(http.Options { max_body: 2 << 20 }, group => group.read("POST /plan", plan))
}

type HeldEntries = List<Text> where it.size <= max_held, "can have at most 10,000 packs"

data Stay { district: RegionId, months: List<YearMonth> }
data Trip is Json { held: HeldEntries = [], needs: List<Stay>, max_bytes: MaxBytes? = none }

data Governing { district: Text, month: YearMonth, pack: Text }
data GapView { district: Text, month: YearMonth, reason: GapReason, fallback: Text? }
GapView is Json { writes_null = true }

data PlanView is Json {
  fetch: List<PackView>,
  fetch_bytes: Int,
  full_bytes: Int,
  later_bytes: Int,
  governing: List<Governing>,
  gaps: List<GapView>,
  discard_now: List<Text>,
  discard_after_fetch: List<Text>,
  unknown: List<Text>,
}

fn plan(_: Anyone, request: Request, trip: Trip) -> PlanView {
  // The reply is the plan for just what the phone sent.
  claim before plan_for_files(_, wanted, held, max_bytes) {
    lists_once(wanted, trip.needs)
      and wanted == first_mentions(mentions(trip.needs))
      and held == trip.held
      and max_bytes == trip.max_bytes
  }

  claim if succeeds {
    any plan_for_files(_, _, _, _) returned reply { reply == result }
  }

  if trip.needs.sum(stay => stay.months.size) > max_needs {
    too_many = error.bad_request("can have at most 10,000 months in all", code: "too_many_needs")
    fail error.with_field(too_many, "needs")
  }

  database.read(
    request,
    state => plan_for_files(state, district_months(state, trip.needs), trip.held, trip.max_bytes),
  )
}

// `held` has an entry for each of the phone's files, which is an id or a hash.
fn plan_for_files(
  state: State,
  wanted: [DistrictMonth],
  held: [Text],
  max_bytes: MaxBytes?,
) -> PlanView {
  // It's the plan for the packs that those files count as. That and the next are rules 11 and 12.
  claim any plan_for(seen, asked, ids, limit) returned by_id {
    identical(seen, state)
      and asked == wanted
      and limit == max_bytes
      and are_packs_of(state, ids, held)
      and is_same_plan(result, by_id, state, held)
  }

  claim files_have_their_times(result, state) and names_are_the_phones(result, held)

  // Rule 4
  claim just_the_unread_files_go(result, state, wanted, held)
  claim any plan_for(_, _, ids, _) returned _ {
    are_packs_of(state, ids, held) and files_wait_while_read(result, state, wanted, held, ids)
  }

  claim later_bytes_suit_the_files(result, state, wanted, held)

  files = held_files.look_up(state, held)
  made = plan_for(state, wanted, files.ids, max_bytes)
  spec by_id = made
  in_doubt = files.in_doubt_for(state, wanted)
  reply = by_file(made, files, in_doubt)
  proof names_agree(state, held, files)
  proof read_files_are_right(state, held, files, in_doubt, by_id, reply)
  proof unread_files_are_discarded(state, wanted, held, files, in_doubt, by_id, reply)
  proof read_files_wait(state, wanted, held, files, in_doubt, by_id, reply)
  proof later_bytes_carry_over(state, wanted, held, files, in_doubt, by_id, reply)
  reply
}

// Gives each held pack its file's name. A file can count as several packs, so it's discarded only
// when all of them can be. A hash that counts as none is discarded too, unless it's `in_doubt`.
fn by_file(take by_id: PlanView, files: HeldFiles, in_doubt: [Text]) -> PlanView {
  claim renames(result, old by_id, files, in_doubt)

  governing = by_id.governing.map(entry => Governing { ..entry, pack: files.name_of(entry.pack) })
  gaps =
    by_id.gaps.map(gap => GapView { ..gap, fallback: gap.fallback.map(id => files.name_of(id)) })
  in_use = governing.map(entry => copy entry.pack) + gaps.filter_map(gap => copy gap.fallback)
  var kept = Set.of(in_use)
  kept.extend(in_doubt)
  waiting = Set.of(by_id.discard_after_fetch.map(id => files.name_of(id)))
  others = Set.of(by_id.discard_now.map(id => files.name_of(id)) + files.hashes)
  PlanView {
    ..by_id,
    governing,
    gaps,
    discard_now: others.keys().filter(name => not kept.has(name) and not waiting.has(name)),
    discard_after_fetch: waiting.keys().filter(name => not kept.has(name)),
    unknown: files.unknown,
  }
}

// The plan for a phone that has a file for each of these stored packs.
fn plan_for(state: State, wanted: [DistrictMonth], held: [Text], max_bytes: MaxBytes?) -> PlanView {
  // Rule 1
  claim answers_each_need(result, wanted)
  claim governors_cover(result, state, held)
  claim gaps_are_real(result, state, held)
  claim newest_is_read(result, state, held)

  // Rule 2
  claim downloads_are_offers(result, state)
  claim no_download_is_smaller(result, state, held)
  claim no_copy_is_fetched(result, state, held)

  // Rule 3
  claim nothing_outdated_governs(result, state)

  // Rule 4
  claim just_the_unread_go(result, held)
  claim discards_wait_while_read(result, state, wanted, held)
  claim lost_signal_loses_nothing(result, state, wanted, held)
  claim times_get_no_older(result, state, held)

  // Rule 7
  claim withdrawn_packs_go(result, state, held)

  // Rule 10
  claim if max_bytes is some(limit) { result.fetch.sum(pack => pack.bytes) <= limit }
  claim only_what_cannot_fit_is_put_off(result, state, wanted, held, max_bytes)

  claim is_whole_download(result.full_bytes, state, wanted, held)
  claim is_whole_download(result.later_bytes, state, wanted, result.leaves(held))

  inputs = catalog.inputs_for(state, wanted, held)
  made = planner.plan(inputs.needs, inputs.held.usable, inputs.offers, max_bytes)
  reply = view(state, wanted, inputs.held, made)
  proof needs_are_met(state, wanted, held, max_bytes, inputs, made, reply)
  proof downloads_are_new(state, wanted, held, max_bytes, inputs, made, reply)
  proof downloads_are_smallest(state, wanted, held, max_bytes, inputs, made, reply)
  proof newest_is_chosen(state, wanted, held, max_bytes, inputs, made, reply)
  proof unread_packs_are_discarded(state, wanted, held, max_bytes, inputs, made, reply)
  proof read_packs_wait(state, wanted, held, max_bytes, inputs, made, reply)
  proof newest_times_are_kept(state, wanted, held, max_bytes, inputs, made, reply)
  proof put_off_needs_cannot_fit(state, wanted, held, max_bytes, inputs, made, reply)
  proof unread_packs_are_no_newer(reply, state, held)
  proof totals_are_whole_downloads(state, wanted, held, max_bytes, inputs, made, reply)
  reply
}

fn view(state: State, wanted: [DistrictMonth], held: Held, made: Plan) -> PlanView {
  claim shows(result, state, wanted, held, made)

  var governing = List<Governing>(), gaps = List<GapView>()
  for at, (district, month) in wanted {
    invariant show_outcomes(governing, gaps, wanted, made.outcomes, at)

    match made.outcomes[at] {
      :governed_by(pack) => governing.push(Governing { district, month, pack: pack.id })
      :gap(gap) =>
        gaps.push(GapView { district, month, reason: gap.reason, fallback: gap.fallback?.id })
    }
  }

  PlanView {
    fetch: made.fetch.map(pack => {
      packs.view(pack.id, state.packs.get(pack.id) else panic("an offer is a stored pack"))
    }),
    fetch_bytes: bytes_of(made.fetch),
    full_bytes: bytes_of(made.full_fetch),
    later_bytes: bytes_of(made.later_fetch),
    governing,
    gaps,
    discard_now: ids_of(made.discard_now) + held.withdrawn,
    discard_after_fetch: ids_of(made.discard_after_fetch),
    unknown: [],
  }
}

// Whether `wanted` has each of the stays' districts and months once, and nothing else.
spec fn lists_once(wanted: [DistrictMonth], stays: [Stay]) -> Bool {
  wanted.all_distinct(each => each)
    and every each: DistrictMonth { wanted.has(each) == is_asked_for(each, stays) }
}

spec fn is_asked_for(asked: DistrictMonth, stays: [Stay]) -> Bool {
  any stay in stays { stay.district == asked.0 and stay.months.has(asked.1) }
}

spec fn mentions(stays: [Stay]) -> [DistrictMonth] {
  stays.flat_map(stay => stay.months.map(month => (stay.district, month)))
}

// The list without its repeats, which is the order of urgency.
spec fn first_mentions(listed: [DistrictMonth]) -> [DistrictMonth] {
  last = listed.last() else return []
  earlier = first_mentions(listed[..listed.size - 1])
  if earlier.has(last) { earlier } else { earlier + [last] }
}

// Each district and month once, in the order that they were first asked for. A district that isn't
// known fails the whole request, since there's no telling which held packs it needs.
fn district_months(state: State, stays: [Stay]) -> List<DistrictMonth> {
  claim fails == any stay in stays { state.regions.row(stay.district)?.level != :district }
  claim if succeeds {
    lists_once(result, stays) and result == first_mentions(mentions(stays))
  }

  var wanted = Set<DistrictMonth>()
  for at, stay in stays {
    invariant every each: DistrictMonth { wanted.has(each) == is_asked_for(each, stays[..at]) }
    invariant wanted.keys() == first_mentions(mentions(stays[..at]))

    if state.regions.get(stay.district)?.level != :district {
      unknown = error.new(422, "isn't a known district", code: "unknown_district")
      fail error.with_field(unknown, "needs[{at}].district")
    }

    for done, month in stay.months {
      invariant every each: DistrictMonth {
        wanted.has(each)
          == (is_asked_for(each, stays[..at])
            or (each.0 == stay.district and stay.months[..done].has(each.1)))
      }

      invariant wanted.keys() == first_mentions(
        mentions(stays[..at]) + stay.months[..done].map(each => (stay.district, each))
      )

      wanted.add((stay.district, month))
    }
  }

  wanted.keys()
}

fn ids_of(listed: [Pack]) -> List<Text> { listed.map(pack => copy pack.id) }
