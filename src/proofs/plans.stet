// Carries the planner's claims over to the stored rows and the reply.
part of plans

// Whether `made` is the planner's answer for this request, and `reply` shows it.
spec fn is_planned(
  state: State,
  wanted: [DistrictMonth],
  held: [Text],
  inputs: Inputs,
  made: Plan,
  reply: PlanView,
) -> Bool {
  catalog.are_inputs(state, inputs, wanted, held)
    and shows(reply, state, wanted, inputs.held, made)
    and planner.plan(inputs.needs, inputs.held.usable, inputs.offers) returns _
    and planner.plan(inputs.needs, inputs.held.usable, inputs.offers) == made
}

spec fn Governing.shows(self, asked: DistrictMonth, outcome: Outcome) -> Bool {
  @district == asked.0 and @month == asked.1 and outcome is :governed_by(pack) and @pack == pack.id
}

spec fn GapView.shows(self, asked: DistrictMonth, outcome: Outcome) -> Bool {
  @district == asked.0
    and @month == asked.1
    and outcome is :gap(gap)
    and @reason == gap.reason
    and @fallback == gap.fallback?.id
}

// Whether the entries are for just these needs and their outcomes.
spec fn show_outcomes(
  governing: [Governing],
  gaps: [GapView],
  wanted: [DistrictMonth],
  outcomes: [Outcome],
  count: Int,
) -> Bool {
  count <= wanted.size
    and count <= outcomes.size
    and governing.size + gaps.size == count
    and (every entry in governing {
      any at in 0..count { entry.shows(wanted[at], outcomes[at]) }
    })
    and (every gap in gaps {
      any at in 0..count { gap.shows(wanted[at], outcomes[at]) }
    })
    and every at in 0..count {
      (any entry in governing { entry.shows(wanted[at], outcomes[at]) })
        or any gap in gaps { gap.shows(wanted[at], outcomes[at]) }
    }
}

spec fn has_id(listed: [Pack], id: Text) -> Bool {
  any pack in listed { pack.id == id }
}

spec fn shows(
  reply: PlanView,
  state: State,
  wanted: [DistrictMonth],
  held: Held,
  made: Plan,
) -> Bool {
  show_outcomes(reply.governing, reply.gaps, wanted, made.outcomes, wanted.size)
    and reply.fetch.size == made.fetch.size
    and (every at, pack in made.fetch {
      reply.fetch[at].id == pack.id and reply.fetch[at].describes(state)
    })
    and reply.fetch_bytes == total_bytes(made.fetch)
    and (every id: Text {
      reply.discard_now.has(id) == (held.withdrawn.has(id) or has_id(made.discard_now, id))
    })
    and (every id: Text {
      reply.discard_after_fetch.has(id) == has_id(made.discard_after_fetch, id)
    })
    and reply.unknown == held.unknown
}

proof fn needs_are_met(
  state: State,
  wanted: [DistrictMonth],
  held: [Text],
  inputs: Inputs,
  made: Plan,
  reply: PlanView,
) {
  require is_planned(state, wanted, held, inputs, made, reply)
  claim answers_each_need(reply, wanted)
  claim governors_cover(reply, state, held)
  claim gaps_are_real(reply, state, held)
  claim nothing_outdated_governs(reply, state)

  catalog.inputs_agree(state, inputs, wanted, held)
}
