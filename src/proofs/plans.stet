// Carries the planner's claims over to the stored rows and the reply.
part of plans

// Whether `made` is the planner's answer for this request, and `reply` shows it.
spec fn is_planned(
  state: State,
  wanted: [DistrictMonth],
  held: [Text],
  max_bytes: MaxBytes?,
  inputs: Inputs,
  made: Plan,
  reply: PlanView,
) -> Bool {
  catalog.are_inputs(state, inputs, wanted, held)
    and shows(reply, state, wanted, inputs.held, made)
    and planner.plan(inputs.needs, inputs.held.usable, inputs.offers, max_bytes) returns _
    and planner.plan(inputs.needs, inputs.held.usable, inputs.offers, max_bytes) == made
}

spec fn Governing.shows(self, asked: DistrictMonth, outcome: Outcome) -> Bool {
  @district == asked.0 and @month == asked.1 and outcome is :governed_by(pack) and @pack == pack.id
}

spec fn GapView.shows(self, asked: DistrictMonth, outcome: Outcome) -> Bool {
  @district == asked.0
    and @month == asked.1
    and outcome is :gap(gap)
    and @reason == gap.reason
    and @fallback == gap.fallback?.id
}

// Whether the entries are for just these needs and their outcomes.
spec fn show_outcomes(
  governing: [Governing],
  gaps: [GapView],
  wanted: [DistrictMonth],
  outcomes: [Outcome],
  count: Int,
) -> Bool {
  count <= wanted.size
    and count <= outcomes.size
    and governing.size + gaps.size == count
    and (every entry in governing {
      any at in 0..count { entry.shows(wanted[at], outcomes[at]) }
    })
    and (every gap in gaps {
      any at in 0..count { gap.shows(wanted[at], outcomes[at]) }
    })
    and every at in 0..count {
      (any entry in governing { entry.shows(wanted[at], outcomes[at]) })
        or any gap in gaps { gap.shows(wanted[at], outcomes[at]) }
    }
}

spec fn has_id(listed: [Pack], id: Text) -> Bool {
  any pack in listed { pack.id == id }
}

spec fn shows(
  reply: PlanView,
  state: State,
  wanted: [DistrictMonth],
  held: Held,
  made: Plan,
) -> Bool {
  show_outcomes(reply.governing, reply.gaps, wanted, made.outcomes, wanted.size)
    and reply.fetch.size == made.fetch.size
    and (every at, pack in made.fetch {
      reply.fetch[at].id == pack.id and is_shown_as_stored(reply.fetch[at], state)
    })
    and reply.fetch_bytes == total_bytes(made.fetch)
    and reply.full_bytes == total_bytes(made.full_fetch)
    and reply.later_bytes == total_bytes(made.later_fetch)
    and (every id: Text {
      reply.discard_now.has(id) == (held.withdrawn.has(id) or has_id(made.discard_now, id))
    })
    and (every id: Text {
      reply.discard_after_fetch.has(id) == has_id(made.discard_after_fetch, id)
    })
}

proof fn needs_are_met(
  state: State,
  wanted: [DistrictMonth],
  held: [Text],
  max_bytes: MaxBytes?,
  inputs: Inputs,
  made: Plan,
  reply: PlanView,
) {
  require is_planned(state, wanted, held, max_bytes, inputs, made, reply)
  claim answers_each_need(reply, wanted)
  claim governors_cover(reply, state, held)
  claim gaps_are_real(reply, state, held)
  claim nothing_outdated_governs(reply, state)

  catalog.inputs_agree(state, inputs, wanted, held)
}

proof fn downloads_are_new(
  state: State,
  wanted: [DistrictMonth],
  held: [Text],
  max_bytes: MaxBytes?,
  inputs: Inputs,
  made: Plan,
  reply: PlanView,
) {
  require is_planned(state, wanted, held, max_bytes, inputs, made, reply)
  claim downloads_are_offers(reply, state)
  claim no_copy_is_fetched(reply, state, held)

  // A copy would have reached the planner with the offer's own scope and date.
  prove every offer in made.fetch {
    every pack in inputs.held.usable {
      if state.packs.row(offer.id) is some(stored) and is_good_copy(state, pack.id, stored) {
        pack.scope == offer.scope and pack.as_of == offer.as_of
      }
    }
  } by {
    catalog.copies_look_alike(state, offer, pack)
  }
}

// The offers that have these ids.
spec fn offers_with(state: State, offers: [Pack], ids: [Text]) -> [Pack] {
  claim result.size <= ids.size and every pack in result { offers.has(pack) }
  claim every id in ids {
    if has_id(offers, id) { has_id(result, id) }
  }

  claim if every pack in offers { catalog.is_stored(state, pack) } {
    total_bytes(result) <= bytes_in(state, ids)
  }

  last = ids.last() else return []
  earlier = offers_with(state, offers, ids[..ids.size - 1])
  at = offers.find_where(pack => pack.id == last) else return earlier
  earlier + [offers[at]]
}

proof fn cover_carries_over(
  state: State,
  wanted: [DistrictMonth],
  held: [Text],
  inputs: Inputs,
  other: [Text],
  at: Int,
) {
  require catalog.are_inputs(state, inputs, wanted, held), 0 <= at < wanted.size
  require every id in other { is_offered(state, id) }
  claim if any id in held { covers(state, id, wanted[at].0, wanted[at].1) } {
    is_covered(inputs.needs[at], inputs.held.usable)
  }

  claim if any id in other { covers(state, id, wanted[at].0, wanted[at].1) } {
    is_covered(inputs.needs[at], offers_with(state, inputs.offers, other))
  }

  catalog.inputs_agree(state, inputs, wanted, held)
}

proof fn would_take_carries_over(
  state: State,
  wanted: [DistrictMonth],
  held: [Text],
  max_bytes: MaxBytes?,
  inputs: Inputs,
  made: Plan,
  reply: PlanView,
  other: [Text],
  count: Int,
) {
  require is_planned(state, wanted, held, max_bytes, inputs, made, reply)
  require every id in other { is_offered(state, id) }
  require every at, asked in wanted {
    if at < count and reply.governs(asked) {
      any_covers(state, held, asked) or any_covers(state, other, asked)
    }
  }

  claim planner.could_replace(
    offers_with(state, inputs.offers, other),
    made.fetch,
    count,
    inputs.needs,
    inputs.held.usable,
    inputs.offers,
  )

  prove every at, need in inputs.needs {
    if at < count and is_covered(need, made.fetch) {
      is_covered(need, inputs.held.usable)
        or is_covered(need, offers_with(state, inputs.offers, other))
    }
  } by {
    prove made.outcomes[at] is :governed_by(_)
    cover_carries_over(state, wanted, held, inputs, other, at)
  }
}

proof fn downloads_are_smallest(
  state: State,
  wanted: [DistrictMonth],
  held: [Text],
  max_bytes: MaxBytes?,
  inputs: Inputs,
  made: Plan,
  reply: PlanView,
) {
  require is_planned(state, wanted, held, max_bytes, inputs, made, reply)
  claim no_download_is_smaller(reply, state, held)

  // Any ids that would do name offers that would do for the planner, and no larger.
  prove every other: List<Text> {
    if would_do(other, reply, state, held) { reply.fetch_bytes <= bytes_in(state, other) }
  } by {
    would_take_carries_over(state, wanted, held, max_bytes, inputs, made, reply, other, wanted.size)
  }
}

// Whether these are the packs with those ids, apart from any that span nothing.
spec fn stand_for(state: State, listed: [Pack], ids: [Text]) -> Bool {
  (every pack in listed { catalog.is_stored(state, pack) and ids.has(pack.id) })
    and every id in ids {
      state.packs.row(id) is none or is_withdrawn(state, id) or has_id(listed, id)
    }
}

proof fn newest_agrees(
  state: State,
  listed: [Pack],
  ids: [Text],
  need: Need,
  asked: DistrictMonth,
) {
  require stand_for(state, listed, ids), catalog.is_need(state, need, asked.0, asked.1)
  claim every pack in listed {
    pack.is_newest(need, listed) == is_newest(state, pack.id, ids, asked.0, asked.1)
  }

  claim is_spanned(need, listed) == any id in ids { spans(state, id, asked.0, asked.1) }

  catalog.each_agrees(state, listed, need, asked)
}

proof fn newest_is_chosen(
  state: State,
  wanted: [DistrictMonth],
  held: [Text],
  max_bytes: MaxBytes?,
  inputs: Inputs,
  made: Plan,
  reply: PlanView,
) {
  require is_planned(state, wanted, held, max_bytes, inputs, made, reply)
  claim newest_is_read(reply, state, held)

  spec listed = inputs.held.usable + made.fetch
  spec finally = held + reply.fetch.map(pack => pack.id)
  prove stand_for(state, listed, finally)
  prove every at, (district, month) in wanted {
    match made.outcomes[at].pack() {
      some(pack) => is_newest(state, pack.id, finally, district, month)
      none => every id in finally { not spans(state, id, district, month) }
    }
  } by {
    newest_agrees(state, listed, finally, inputs.needs[at], wanted[at])
  }
}

proof fn unread_packs_are_discarded(
  state: State,
  wanted: [DistrictMonth],
  held: [Text],
  max_bytes: MaxBytes?,
  inputs: Inputs,
  made: Plan,
  reply: PlanView,
) {
  require is_planned(state, wanted, held, max_bytes, inputs, made, reply)
  claim withdrawn_packs_go(reply, state, held)
  claim just_the_unread_go(reply, held)

  prove every id: Text {
    reply.reads(id) == any each in made.outcomes { each.pack()?.id == id }
  }

  prove every each in made.outcomes {
    if each.pack() is some(pack) { catalog.is_stored(state, pack) }
  }
}

proof fn read_packs_wait(
  state: State,
  wanted: [DistrictMonth],
  held: [Text],
  max_bytes: MaxBytes?,
  inputs: Inputs,
  made: Plan,
  reply: PlanView,
) {
  require is_planned(state, wanted, held, max_bytes, inputs, made, reply)
  claim discards_wait_while_read(reply, state, wanted, held)

  spec usable = inputs.held.usable
  prove every at, (district, month) in wanted {
    every pack in usable {
      pack.is_newest(inputs.needs[at], usable) == is_newest(state, pack.id, held, district, month)
    }
  } by {
    newest_agrees(state, usable, held, inputs.needs[at], wanted[at])
  }

  prove every pack in made.discard_now {
    every at, (district, month) in wanted { not is_newest(state, pack.id, held, district, month) }
  } by {
    prove not pack.is_newest(inputs.needs[at], usable)
  }
}

proof fn newest_times_are_kept(
  state: State,
  wanted: [DistrictMonth],
  held: [Text],
  max_bytes: MaxBytes?,
  inputs: Inputs,
  made: Plan,
  reply: PlanView,
) {
  require is_planned(state, wanted, held, max_bytes, inputs, made, reply)
  claim lost_signal_loses_nothing(reply, state, wanted, held)

  prove every at, asked in wanted { keeps_times(reply, state, held, asked.0, asked.1) } by {
    spec usable = inputs.held.usable
    catalog.each_agrees(state, usable, inputs.needs[at], asked)
    kept_packs_carry_over(
      reply,
      state,
      held,
      inputs.held,
      made.discard_now,
      inputs.needs[at],
      asked,
    )
  }
}

proof fn kept_packs_carry_over(
  reply: PlanView,
  state: State,
  ids: [Text],
  held: Held,
  discarded: [Pack],
  need: Need,
  asked: DistrictMonth,
) {
  require catalog.is_held(state, held, ids), catalog.all_agree(state, held.usable, need, asked)
  require planner.keeps_newest(need, held.usable, discarded)
  require every id in reply.discard_now { held.withdrawn.has(id) or has_id(discarded, id) }
  claim keeps_times(reply, state, ids, asked.0, asked.1)
}

proof fn put_off_needs_cannot_fit(
  state: State,
  wanted: [DistrictMonth],
  held: [Text],
  max_bytes: MaxBytes?,
  inputs: Inputs,
  made: Plan,
  reply: PlanView,
) {
  require is_planned(state, wanted, held, max_bytes, inputs, made, reply)
  claim only_what_cannot_fit_is_put_off(reply, state, wanted, held, max_bytes)

  prove every at in 0..wanted.size {
    if made.outcomes[at] is :gap(gap) and gap.reason is :over_limit {
      is_over_limit(at, reply, state, wanted, held, max_bytes)
    }
  } by {
    prove planner.cannot_fit(
      at, made.fetch, inputs.needs, inputs.held.usable, inputs.offers, max_bytes,
    )
    prove every other: List<Text> {
      if would_take(other, at, reply, state, wanted, held) {
        max_bytes is some(limit) and bytes_in(state, other) > limit
      }
    } by {
      would_take_carries_over(state, wanted, held, max_bytes, inputs, made, reply, other, at)
      cover_carries_over(state, wanted, held, inputs, other, at)
    }
  }
}

proof fn unread_packs_are_no_newer(reply: PlanView, state: State, held: [Text]) {
  require newest_is_read(reply, state, held), just_the_unread_go(reply, held)
  claim times_get_no_older(reply, state, held)
}

proof fn offers_agree(state: State, wanted: [DistrictMonth], held: [Text], inputs: Inputs) {
  require catalog.are_inputs(state, inputs, wanted, held)
  claim every at, asked in wanted {
    is_covered(inputs.needs[at], inputs.offers) == is_on_offer(state, asked.0, asked.1)
  }

  claim every at, asked in wanted {
    is_covered(inputs.needs[at], inputs.held.usable) == any_covers(state, held, asked)
  }

  catalog.inputs_agree(state, inputs, wanted, held)
}

// `listed` and `on_phone` are the same packs, as far as the needs go.
proof fn total_carries_over(
  state: State,
  wanted: [DistrictMonth],
  held: [Text],
  inputs: Inputs,
  listed: [Pack],
  on_phone: [Text],
  fetch: List<Pack>,
) {
  require catalog.are_inputs(state, inputs, wanted, held), fetch.size <= 1 << 48
  require every at, asked in wanted {
    is_covered(inputs.needs[at], listed) == any_covers(state, on_phone, asked)
  }

  require planner.is_just_enough(fetch, inputs.needs, listed, inputs.offers)
  claim is_whole_download(total_bytes(fetch), state, wanted, on_phone)

  offers_agree(state, wanted, held, inputs)
  spec ids = fetch.map(pack => pack.id)
  prove every pack in fetch { inputs.offers.has(pack) and catalog.is_stored(state, pack) }
  prove every at, asked in wanted {
    if is_covered(inputs.needs[at], fetch) { any_covers(state, ids, asked) }
  } by {
    catalog.each_agrees(state, fetch, inputs.needs[at], asked)
  }

  prove every other: List<Text> {
    if leave_nothing_out(other, state, wanted, on_phone) {
      total_bytes(fetch) <= bytes_in(state, other)
    }
  } by {
    spec chosen = offers_with(state, inputs.offers, other)
    prove every at, need in inputs.needs {
      if is_covered(need, inputs.offers) { is_covered(need, listed) or is_covered(need, chosen) }
    } by {
      cover_carries_over(state, wanted, held, inputs, other, at)
    }
  }
}

proof fn totals_are_whole_downloads(
  state: State,
  wanted: [DistrictMonth],
  held: [Text],
  max_bytes: MaxBytes?,
  inputs: Inputs,
  made: Plan,
  reply: PlanView,
) {
  require is_planned(state, wanted, held, max_bytes, inputs, made, reply)
  require governors_cover(reply, state, held), just_the_unread_go(reply, held)
  claim is_whole_download(reply.full_bytes, state, wanted, held)
  claim is_whole_download(reply.later_bytes, state, wanted, reply.leaves(held))

  offers_agree(state, wanted, held, inputs)
  total_carries_over(state, wanted, held, inputs, inputs.held.usable, held, made.full_fetch)

  spec listed = inputs.held.usable + made.fetch
  prove every at, asked in wanted {
    is_covered(inputs.needs[at], listed) == any_covers(state, reply.leaves(held), asked)
  } by {
    catalog.each_agrees(state, listed, inputs.needs[at], asked)
    prove if is_covered(inputs.needs[at], listed) {
      made.outcomes[at] is :governed_by(_) and reply.governs(asked)
    }

    // The discards uncover nothing, since each need keeps the pack that governs it.
    governors_are_left(reply, state, held, asked)
    prove stand_for(state, listed, held + reply.fetch.map(pack => pack.id))
  }

  total_carries_over(state, wanted, held, inputs, listed, reply.leaves(held), made.later_fetch)
}

proof fn governors_are_left(reply: PlanView, state: State, held: [Text], asked: DistrictMonth) {
  require governors_cover(reply, state, held), just_the_unread_go(reply, held)
  claim if reply.governs(asked) { any_covers(state, reply.leaves(held), asked) }
}
