// A service that stores prayer timetable packs, and plans the smallest download for a traveler.
// NOTES.md lists the rules that must always hold, and README.md says what checks each of them.

import cores
import settings
import system
import server/attachments
import server/auth
import server/config
import server/http
import server/saved_state
import ./corrections
import ./damage { OwnAddress }
import ./downloads
import ./packs
import ./plans
import ./regions
import ./startup_repair
import ./state { database }
import ./uploads
import ./withdrawals

fn add_routes(edit router: http.Router<Text>) {
  // A route that can change anything needs an editor's token.
  claim before http.Router.adds(_, route, _) { not route.writes or route.entry is :credential }

  regions.add_routes(edit router)
  packs.add_routes(edit router)
  uploads.add_routes(edit router)
  downloads.add_routes(edit router)
  withdrawals.add_routes(edit router)
  corrections.add_routes(edit router)
  plans.add_routes(edit router)
  router.health("/healthz", () => true)
}

fn main() {
  system.private_file_modes()
  host = settings.host("HOST") else "127.0.0.1"
  port = settings.port("PORT") else 8080

  // Only editors sign in. Phones have no accounts.
  editors = config.tokens_from_env("EDITOR_TOKENS")
  http_config = http.Config { max_body: 65_536, logged_params: ["id", "month"] }

  // Check the settings first, since opening the data may upgrade it, and that can't be undone.
  http_config.validate(host)

  // Editors are trusted to fill the disk, short of what the store needs.
  files = attachments.Options {
    max_bytes_per_owner: system.no_limit,
    max_files_per_owner: 1_000_000,
  }

  with saved_state.Store = database.open(saved_state.Options { files }),
      settings.Given = settings.give(OwnAddress { host, port }) {
    startup_repair.withdraw_missed_copies()
    cores.each(config.core_count(port), _ => {
      http.serve(
        host,
        port,
        http_config,
        request => auth.by_token(request.bearer(), editors),
        http.coded_errors,
        add_routes,
        store: database.upkeep(),
      )
    })
  }
}
