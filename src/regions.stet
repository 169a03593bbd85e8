// The routes for the tree of islands, provinces and districts.
import error
import json { Json }
import server/http { Request, Response, SignedIn }
import server/verbs { Verbs }
import ./state { database, Level, Region, RegionId, RegionName }

pub fn add_routes(edit router: http.Router<Text>) { router.write("PUT /regions/:id", put) }

data RegionView { id: Text, name: Text, level: Level, parent: Text? }
RegionView is Json { writes_null = true }

fn view(id: Str, region: Region) -> RegionView {
  RegionView { id, name: region.name, level: region.level, parent: region.parent }
}

data WantedRegion is Json { name: RegionName, level: Level, parent: RegionId? }

// Adds a region, or renames one.
fn put(editor: SignedIn<Text>, request: Request, id: Str, wanted: WantedRegion) -> Response {
  _ = error.check_field("id", RegionId.of(id), "must be 1 to 64 of a-z, 0-9, - and .")
  database.write(request, editor, (state, _) => {
    if state.regions.get(id) is some(existing) {
      if existing.level != wanted.level or existing.parent != wanted.parent {
        fail error.conflict("a region's level and parent can't change", code: "region_fixed")
      }

      renamed = Region { ..existing, name: wanted.name }
      state.regions.put(id, renamed)
      return http.json_of(200, view(id, renamed))
    }

    if not state.has_place_for(wanted.level, wanted.parent) {
      fail error.new(
        422,
        "a district's parent must be a province, a province's an island, and an island has none",
        code: "bad_parent",
      )
    }

    region = Region { name: wanted.name, level: wanted.level, parent: wanted.parent }
    state.regions.insert(id, region)
    http.json_of(201, view(id, region))
  })
}
