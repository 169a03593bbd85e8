// The routes for the tree of islands, provinces and districts.
import error
import json { Json }
import server/http { Anyone, Request, Response, SignedIn }
import server/verbs { Verbs }
import ./paging { Page, WantedPage }
import ./state { database, Level, Region, RegionId, RegionName, check_region_id }

pub fn add_routes(edit router: http.Router<Text>) {
  router.read("GET /regions", list)
  router.read("GET /regions/:id", show)
  router.write("PUT /regions/:id", put)
  router.write("DELETE /regions/:id", remove)
}

data RegionView { id: Text, name: Text, level: Level, parent: Text? }
RegionView is Json { writes_null = true }

fn view(id: Str, region: Region) -> RegionView {
  RegionView { id, name: region.name, level: region.level, parent: region.parent }
}

fn list(_: Anyone, request: Request, wanted: WantedPage) -> Page<RegionView> {
  database.read(request, state => {
    page = state.regions.all().page(wanted.from, wanted.limit, (id, region) => view(id, region))
    Page { items: page.items, next: page.next }
  })
}

fn show(_: Anyone, request: Request, id: Str) -> RegionView {
  database.read(request, state => view(id, error.found(state.regions.get(id))))
}

data WantedRegion is Json { name: RegionName, level: Level, parent: RegionId? }

// Adds a region, or renames one.
fn put(editor: SignedIn<Text>, request: Request, id: Str, wanted: WantedRegion) -> Response {
  check_region_id(id)
  database.write(request, editor, (state, _) => {
    if state.regions.get(id) is some(existing) {
      if existing.level != wanted.level or existing.parent != wanted.parent {
        fail error.conflict("a region's level and parent can't change", code: "region_fixed")
      }

      renamed = Region { ..existing, name: wanted.name }
      state.regions.put(id, renamed)
      return http.json_of(200, view(id, renamed))
    }

    if not state.has_place_for(wanted.level, wanted.parent) {
      fail error.new(
        422,
        "a district's parent must be a province, a province's an island, and an island has none",
        code: "bad_parent",
      )
    }

    state.revision += 1
    region = Region {
      name: wanted.name,
      level: wanted.level,
      parent: wanted.parent,
      added: state.revision,
    }

    state.regions.insert(id, region)
    http.json_of(201, view(id, region))
  })
}

// Takes back a region that was added by mistake.
fn remove(editor: SignedIn<Text>, request: Request, id: Str) -> Response {
  database.write(request, editor, (state, _) => {
    if not state.regions.has(id) { fail error.not_found() }
    if state.refers_to(id) or state.has_times_for(id) {
      fail error.conflict("the region is in use", code: "region_in_use")
    }

    state.regions.remove(id)
    http.empty(204)
  })
}
