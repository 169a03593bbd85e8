// The routes that mark a district's times as corrected, and say how far the corrections have got.
import error
import json { Json }
import time { YearMonth }
import server/http { Anyone, Request, Response, SignedIn }
import server/verbs { Verbs }
import ./paging { Page, WantedPage }
import ./state { database, Correction, CorrectionNote }

pub fn add_routes(edit router: http.Router<Text>) {
  router.read("GET /regions/:id/corrections", list)
  router.write("POST /regions/:id/corrections", mark)
  router.read("GET /revision", show_revision)
}

data RevisionView is Json { revision: Int }

fn show_revision(_: Anyone) -> RevisionView { RevisionView { revision: database.state().revision } }

data CorrectionView {
  district: Text,
  from: YearMonth?,
  through: YearMonth?,
  note: Text,
  marked_at: Moment,
}

CorrectionView is Json { writes_null = true }

fn view(district: Str, correction: Correction) -> CorrectionView {
  Correction { from, through, note, marked_at } = correction
  CorrectionView { district, from, through, note, marked_at }
}

fn list(_: Anyone, request: Request, id: Str, wanted: WantedPage) -> Page<CorrectionView> {
  database.read(request, state => {
    if not state.regions.has(id) { fail error.not_found() }
    newest_first = state.corrections.all().under(id).reversed()
    page = newest_first.page(wanted.from, wanted.limit, (_, correction) => view(id, correction))
    Page { items: page.items, next: page.next }
  })
}

data NewCorrection is Json { from: YearMonth?, through: YearMonth?, note: CorrectionNote = "" }

fn mark(editor: SignedIn<Text>, request: Request, id: Str, new: NewCorrection) -> Response {
  if new.from is some(first) and new.through is some(last) and last < first {
    fail error.with_field(error.bad_request("can't be before from", code: "bad_months"), "through")
  }

  database.write(request, editor, (state, tx) => {
    if error.found(state.regions.get(id)).level != :district {
      fail error.new(422, "only a district can be corrected", code: "not_a_district")
    }

    correction = Correction {
      from: new.from,
      through: new.through,
      note: new.note,
      marked_at: tx.now,
    }

    state.revision += 1
    state.corrections.insert((id, state.revision), correction)
    http.json_of(201, view(id, correction))
  })
}
