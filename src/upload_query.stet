// What an upload's query may say.
import error
import url
import server/http { Request }
import ./coverage { Revision }

// With `up_to_date`, the editor vouches that bytes from an earlier upload have every correction.
// With `built_from`, they say that the bytes have none after that revision. It's text, so that a
// number too large for an Int is still an unknown revision.
pub data UploadOptions { up_to_date: Bool = false, built_from: Text? }

// An empty `built_from`, as from a script's unset variable, mustn't pass for one that's left out.
pub UploadOptions is http.Query { null_is_none = false }

// The server ignores a query's other names, so a misspelled `built_from` would date a pack too
// late.
pub fn refuse_unknown_names(request: Request) {
  query = request.target().cut('?').1 else return
  for param in url.parse_query(query) {
    if param.name is not "built_from" | "up_to_date" {
      unknown = error.bad_request("isn't a known name", code: "unknown_name")
      fail error.with_field(unknown, param.name)
    }
  }
}

// The revision that `built_from` names, which can't be after `began`.
pub fn UploadOptions.built_revision(self, began: Revision) -> Revision? {
  claim if succeeds {
    match @built_from {
      none => result is none
      some(text) =>
        result is some(named) and named <= began and text.bytes.parse_size_clamped() == named
    }
  }

  text = try @built_from
  named = error.check_field(
    "built_from",
    text.bytes.parse_size_clamped(),
    "must be a whole number, and not negative",
  )

  if named > began {
    unknown = error.new(422, "is above the current revision", code: "unknown_revision")
    fail error.with_field(unknown, "built_from")
  }

  named
}
