// The planner's words mean the same as those in terms.stet.
part of catalog

proof fn months_print_differently(first: YearMonth, second: YearMonth) {
  claim (first.printed() == second.printed()) == (first == second)
}

pub proof fn terms_agree(state: State, pack: Pack, need: Need, district: Text, month: YearMonth) {
  require is_stored(state, pack), is_need(state, need, district, month)
  claim pack.spans(need) == spans(state, pack.id, district, month)
  claim pack.covers(need) == covers(state, pack.id, district, month)

  // A scope has its month as text.
  if state.packs.row(pack.id) is some(stored) { months_print_differently(stored.month, month) }
}

pub proof fn copies_look_alike(state: State, first: Pack, second: Pack) {
  require is_stored(state, first), is_stored(state, second)
  require state.packs.row(first.id) is some(stored) and is_good_copy(state, second.id, stored)
  claim first.scope == second.scope and first.as_of == second.as_of
}

pub spec fn all_agree(state: State, packs: [Pack], need: Need, asked: DistrictMonth) -> Bool {
  every pack in packs {
    pack.spans(need) == spans(state, pack.id, asked.0, asked.1)
      and pack.covers(need) == covers(state, pack.id, asked.0, asked.1)
  }
}

pub proof fn inputs_agree(state: State, inputs: Inputs, wanted: [DistrictMonth], held: [Text]) {
  require are_inputs(state, inputs, wanted, held)
  claim every at, asked in wanted {
    all_agree(state, inputs.held.usable, inputs.needs[at], asked)
  }

  claim every at, asked in wanted { all_agree(state, inputs.offers, inputs.needs[at], asked) }
}

pub proof fn each_agrees(state: State, packs: [Pack], need: Need, asked: DistrictMonth) {
  require is_need(state, need, asked.0, asked.1), every pack in packs { is_stored(state, pack) }
  claim all_agree(state, packs, need, asked)

  prove every pack in packs {
    pack.spans(need) == spans(state, pack.id, asked.0, asked.1)
      and pack.covers(need) == covers(state, pack.id, asked.0, asked.1)
  } by {
    // The lemma above says this of one pack.
    terms_agree(state, pack, need, asked.0, asked.1)
  }
}
