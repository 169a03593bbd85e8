// Finishes the withdrawals of an older version, which withdrew one id at a time.
import server/rules
import ./state { database, Contents, State }

// Older data may have a withdrawn pack whose earlier copies aren't. Call this before serving it.
pub fn withdraw_missed_copies() {
  missed = missed_copies(database.state())
  if missed.is_empty() { return }
  database.change(rules.no_caller(), (state, tx) => {
    tx.allow_when_full()
    for id in missed {
      _ = state.packs.update(id, pack => { pack.status = :withdrawn })
    }
  })
}

// The packs that aren't withdrawn, though a copy that was uploaded after them is.
fn missed_copies(state: State) -> List<Text> {
  var withdrawn = Set<Contents>(), missed = List<Text>()
  for row in state.packs.all().reversed() {
    pack = row.value()
    contents = pack.contents()
    if pack.status is :withdrawn {
      withdrawn.add(contents)
    } else if withdrawn.has(contents) {
      missed.push(row.key())
    }
  }

  missed
}
