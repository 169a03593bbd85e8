// The routes that list and show packs. The service never looks inside one.
import error
import json { Json }
import time { YearMonth }
import server/http { Anyone, Request }
import server/verbs { Verbs }
import ./paging { Page, WantedPage }
import ./state { database, StoredPack }

pub fn add_routes(edit router: http.Router<Text>) {
  router.read("GET /regions/:id/packs", list)
  router.read("GET /packs/:id", show)
}

pub data PackView {
  id: Text,
  region: Text,
  month: YearMonth,
  bytes: Int,
  sha256: Text,
  uploaded_at: Moment,
  status: Text,
  url: Text?,
}

pub PackView is Json { writes_null = true }

pub fn view(id: Str, pack: StoredPack) -> PackView {
  (status, url) = match pack.status {
    :offered(_) => ("offered", some("/packs/{id}/content"))
    :replaced => ("replaced", none)
    :withdrawn => ("withdrawn", none)
    :refused => ("refused", none)
  }

  PackView {
    id,
    region: pack.region,
    month: pack.month,
    bytes: pack.bytes,
    sha256: pack.sha256,
    uploaded_at: pack.uploaded_at,
    status,
    url,
  }
}

// The packs that a region has on offer, by month.
fn list(_: Anyone, request: Request, id: Str, wanted: WantedPage) -> Page<PackView> {
  database.read(request, state => {
    if not state.regions.has(id) { fail error.not_found() }
    offered = state.packs.all_by(it => it.offered).under(id)
    page = offered.page(wanted.from, wanted.limit, (pack_id, pack) => view(pack_id, pack))
    Page { items: page.items, next: page.next }
  })
}

fn show(_: Anyone, request: Request, id: Str) -> PackView {
  database.read(request, state => view(id, error.found(state.packs.get(id))))
}
