// The route that sends a pack's bytes.
import error
import server/attachments
import server/http { Anyone, Request, Stream }
import server/saved_state
import server/verbs { Verbs }
import ./state { database, State, StoredPack }

pub fn add_routes(edit router: http.Router<Text>) {
  router.stream("GET /packs/:id/content", download)
}

fn download(_: Anyone, edit out: Stream, request: Request, id: Str) {
  // The file that's sent has the size and hash that are stored under this id.
  claim before attachments.send(_, _, file, _, _, _) {
    any stored_pack(asked) returned some(pack) {
      asked == id and file.sha256 == pack.sha256 and file.blob.size == pack.bytes
    }
  }

  pack = error.found(stored_pack(id))
  :offered(file) = pack.status else fail gone()
  name = "{pack.region}-{pack.month}.pack"
  folder = database.upload_folder()
  attachments.send(request, folder, file, "application/octet-stream", name, edit out) catch e {
    // The pack may have been replaced, and its file freed, since it was looked up.
    fail if stored_pack(id)?.status is some(:offered(_)) { e } else { gone() }
  }
}

fn stored_pack(id: Str) -> StoredPack? {
  claim any saved_state.Database<State>.state(_) returned state { result == state.packs.row(id) }

  database.state().packs.get(id)
}

fn gone() -> error.Error { error.new(410, "it's no longer on offer", code: "gone") }
