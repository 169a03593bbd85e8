// An upload that has arrived, and the revision that it dates from.
part upload_terms

import time { YearMonth }
import server/attachments { File }
import ./copies
import ./coverage { Revision }
import ./state { Contents, State, StoredPack }
import ./terms { date_of, has_contents, has_narrower_offer_for, is_offer_for, is_withdrawn }

pub data Upload {
  region: Text,
  month: YearMonth,
  file: File,
  began: Revision,
  built_from: Revision?,
  is_vouched_for: Bool,
  withdrawn_before: Set<Text>,  // If it's vouched for, what `withdrawn_so_far` gave as it began.
  damaged: File?,               // The file that was on offer then, if it couldn't be read.
}

fn Upload.contents(self) -> Contents { (@region, @month, @file.sha256) }

pub fn Upload.as_of(self, state: State) -> Revision {
  claim @dates_from(state, result)

  usual = @usual_date(state)
  min(usual, @built_from else usual)
}

fn Upload.usual_date(self, state: State) -> Revision {
  claim @usually_dates_from(state, result)

  if @is_vouched_for and not @was_withdrawn_meanwhile(state) { return @began }
  last = copies.last(state, @contents()) else return @began
  pack = state.packs.get(last) else panic("a copy is a stored pack")
  if pack.status is :withdrawn { copies.earliest_date(state, pack) } else { pack.as_of }
}

fn Upload.was_withdrawn_meanwhile(self, state: State) -> Bool {
  stored = state.packs.all_with_key(it => it.contents, @contents()).to_list()
  stored.any(((id, pack)) => pack.status is :withdrawn and not @withdrawn_before.has(id))
}
