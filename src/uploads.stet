// The route that receives a pack.
import error
import time { YearMonth }
import server/attachments
import server/http { Request, SignedIn, Stream }
import server/rules
import server/saved_state
import server/verbs { Verbs }
import ./copies
import ./coverage { Revision, max_pack_bytes }
import ./damage
import ./dating { Upload }
import ./publishing { publish }
import ./state { database, State }
import ./upload_outcomes { late_refusal }
import ./upload_query { UploadOptions, refuse_unknown_names }

pub fn add_routes(edit router: http.Router<Text>) {
  router.with(
    http.Options { max_body: max_pack_bytes, stream_body: true, time_limit: 1h },
    group => { group.write_stream("PUT /regions/:id/packs/:month", upload) },
  )
}

fn upload(
  editor: SignedIn<Text>,
  edit out: Stream,
  request: Request,
  id: Str,
  month: YearMonth,
  options: UploadOptions,
) {
  // A correction that's marked while the bytes are on their way can't be in them. So `began` is
  // read once, before they are.
  claim before attachments.receive { current_revision called }
  claim current_revision.calls.size <= 1
  claim before publish(_, _, arrived) {
    arrived.region == id
      and arrived.month == month
      and arrived.is_vouched_for == options.up_to_date
      and (any current_revision() returned revision { arrived.began == revision })
      and any UploadOptions.built_revision(sent, _) returned named {
        sent == options and arrived.built_from == named
      }
  }

  // The withdrawn packs are read then too, since a later withdrawal takes back its vouching.
  claim before attachments.receive {
    if options.up_to_date { withdrawn_so_far called }
  }

  claim withdrawn_so_far.calls.size <= 1
  claim before publish(_, _, arrived) {
    if options.up_to_date {
      any withdrawn_so_far(region, its_month) returned ids {
        region == id and its_month == month and arrived.withdrawn_before == ids
      }
    }
  }

  refuse_unknown_names(request)
  began = current_revision()
  built_from = options.built_revision(began)
  withdrawn_before = if options.up_to_date { withdrawn_so_far(id, month) } else { Set<Text>() }

  // A change can't read files, so this is found out first, in case these are the same bytes.
  damaged = damage.damaged_offer(id, month, request.header("content-length")?.to_int())
  attachments.receive(
    request,
    rules.caller(editor),
    database.upload_folder(),
    max_pack_bytes,
    edit out,
    database,
    (state, _) => {
      if not state.regions.has(id) { fail error.not_found() }
      "editors"  // Whose quota the file counts against.
    },
    (state, tx, file) => {
      arrived = Upload {
        region: id,
        month,
        file,
        began,
        built_from,
        is_vouched_for: options.up_to_date,
        withdrawn_before,
        damaged,
      }

      publish(edit state, edit tx, arrived).reply()
    },
  )

  // Nothing is sent until the handler returns, so an error can still take that reply's place.
  if late_refusal(out.status(), id, month, damaged) is some(refusal) {
    out.abort()
    fail refusal.error()
  }
}

fn current_revision() -> Revision {
  claim any saved_state.Database<State>.state(_) returned state { result == state.revision }

  database.state().revision
}

fn withdrawn_so_far(region: Str, month: YearMonth) -> Set<Text> {
  claim any saved_state.Database<State>.state(_) returned state {
    result == copies.withdrawn_packs(state, region, month)
  }

  copies.withdrawn_packs(database.state(), region, month)
}
