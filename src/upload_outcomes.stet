// Every way that an upload can end once its bytes have arrived, and what the editor is told.
import error
import time { YearMonth }
import server/attachments { File }
import server/http { Response }
import ./damage
import ./packs { PackView }

pub type Outcome =
  // It's on offer as a new pack.
  | added(PackView)
  // Its bytes were on offer already, and their file is mended if it was damaged.
  | already_offered(PackView)
  // Its bytes are new, but older than the offer. It's refused, and only its date is saved.
  | recorded_as_older
  // It's refused, and nothing is saved.
  | refused(Refusal)

pub type Refusal = empty | newer_on_offer | corrected_on_offer | damaged_file

pub fn Refusal.error(self) -> error.Error {
  match self {
    :empty => error.bad_request("a pack can't be empty", code: "empty_pack")
    :newer_on_offer => error.conflict("a newer pack is on offer", code: "newer_on_offer")
    :corrected_on_offer =>
      error.conflict("a corrected pack is on offer for part of it", code: "corrected_on_offer")
    :damaged_file => error.unavailable("the pack's stored file is damaged")
  }
}

// The store discards a change that answers 409, so `recorded_as_older` answers with this status.
// It's never sent, but it's stored under idempotency keys, so it can't change.
const recorded_status = 202

// The reply that's saved with the upload's change. Failing discards the change.
pub fn Outcome.reply(self) -> Response {
  claim fails == (self is :refused(_))

  match self {
    :added(pack) => http.json_of(201, pack)
    :already_offered(pack) => http.json_of(200, pack)
    :recorded_as_older => http.empty(recorded_status)
    :refused(refusal) => fail refusal.error()
  }
}

// The refusal to send in place of a saved reply, if any. It goes by the reply's status, since a
// repeat under an idempotency key gets the first reply and has no outcome of its own. `damaged` is
// the file that was found damaged as the upload began.
pub fn late_refusal(status: u16, region: Str, month: YearMonth, damaged: File?) -> Refusal? {
  if status == recorded_status { return :newer_on_offer }
  is_left_damaged = match damaged {
    // Such a repeat mends nothing.
    some(file) => damage.offered_file(region, month)?.1 == file
    // It may have been damaged while the bytes were on their way.
    none => status == 200 and damage.damaged_offer(region, month) is not none
  }

  if is_left_damaged { :damaged_file } else { none }
}
