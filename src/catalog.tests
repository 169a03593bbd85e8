import ./state { Correction }

fn month(text: Str) -> YearMonth { YearMonth.parse(text) else panic("not a month") }

fn correction(from: Str?, through: Str?) -> Correction {
  Correction {
    from: from.map(text => month(text)),
    through: through.map(text => month(text)),
    note: "",
    marked_at: Moment.epoch(),
  }
}

fn tree() -> State {
  var state = State {}
  state.regions.put("jawa", Region { name: "A", level: :island, parent: none, added: 1 })
  state.regions.put("jabar", Region { name: "A", level: :province, parent: "jawa", added: 2 })
  state.regions.put("bogor", Region { name: "A", level: :district, parent: "jabar", added: 3 })
  state
}

test "a district that was never corrected last changed when it was added" {
  expect need_of(tree(), "bogor", month("2027-03"))
    == Need { scope: ["2027-03", "jawa", "jabar", "bogor"], changed: 3 }
}

test "a need last changed at the latest correction of its own district and month" {
  var state = tree()
  state.corrections.put(("bogor", 4), correction(none, none))
  state.corrections.put(("bogor", 5), correction("2027-12", "2028-01"))
  state.corrections.put(("bogor", 6), correction(none, "2027-02"))
  state.corrections.put(("bogor", 7), correction("2028-03", none))
  state.corrections.put(("bogor-kota", 8), correction(none, none))
  months = ["0001-01", "2027-02", "2027-03", "2027-12", "2028-01", "2028-02", "2028-03", "9999-12"]
  expect months.map(text => need_of(state, "bogor", month(text)).changed)
    == [6, 6, 4, 5, 5, 4, 7, 7]
}
