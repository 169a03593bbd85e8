// The stored data, and the rules that every change to it has to follow.
import error
import json { Json }
import time { YearMonth }
import server/attachments { File }
import server/saved_state { Tx }
import server/store
import ./copies
import ./coverage { PackSize, Revision }
import ./terms { covers, is_in, is_offer_for }

const id_characters = ascii_set("abcdefghijklmnopqrstuvwxyz0123456789-.")

fn is_region_id(text: Str) -> Bool {
  1 <= text.size <= 64 and text[0] != '.' and text.bytes.all(byte => id_characters.has(byte))
}

// Chosen by editors, as in "kota-bandung" or "32.73".
pub type RegionId = Text
  where is_region_id(it), "must be 1 to 64 of a-z, 0-9, - and ., with no . first"

// Refuses a path's id as RegionId refuses a body's. Each message has to be a literal, so a test
// keeps the two the same.
pub fn check_region_id(id: Str) {
  _ = error.check_field(
    "id",
    RegionId.of(id),
    "must be 1 to 64 of a-z, 0-9, - and ., with no . first",
  )
}

pub type RegionName = Text where not it.is_blank() and it.size <= 200, "must be 1 to 200 bytes"

pub type Level = island | province | district
pub Level is Json

// The level that a region's parent has, or none if it has no parent.
pub table Level.above(self) -> Level? {
  :island   => none
  :province => :island
  :district => :province
}

// `added` is the revision that began when the region was added.
pub data Region { name: RegionName, level: Level, parent: RegionId?, added: Revision }

pub data RegionIndexes { parent: store.Index<Text> }

RegionIndexes is store.Indexes<Text, Region> {
  fn add_keys(edit self, _id: Text, region: Region) {
    if region.parent is some(parent) { @parent.add(parent) }
  }
}

// Only a pack on offer keeps its file. The rest keep their rows, since phones may still hold them.
// A replaced pack is still good on a phone that has it, and a withdrawn one isn't. New bytes that
// were `refused` as older than the offer have a row only for their date. In older data, those are
// `replaced`.
pub type Status = offered(File) | replaced | withdrawn | refused

pub data StoredPack {
  region: Text,
  month: YearMonth,
  bytes: PackSize,
  sha256: Text,
  as_of: Revision,  // It counts as having the corrections up to this one, and no later ones.
  uploaded_at: Moment,
  status: Status,
} where status is not :offered(file) or (file.blob.size == bytes and file.sha256 == sha256)

// Giving both the same status compares all the rest, including any field that's added later. It's
// one with no file, since an offered file has to match its own pack's size and hash.
pub fn StoredPack.differs_only_in_status(self, other: StoredPack) -> Bool {
  StoredPack { ..self, status: :replaced } == StoredPack { ..other, status: :replaced }
}

// What a pack is for: one month, in a region at any level.
pub data Place { region: Text, month: YearMonth }
pub Place is Ordered

pub fn StoredPack.place(self) -> Place { Place { region: @region, month: @month } }

// A region, a month and a hash. Packs with the same contents are copies of each other.
pub type Contents = (Text, YearMonth, Text)

pub fn StoredPack.contents(self) -> Contents { (@region, @month, @sha256) }

// This and `add_keys` are part of the saved type, so they spell out their keys.
pub data PackIndexes {
  region: store.Index<Text>,
  offered: store.Index<(Text, YearMonth)>,
  contents: store.Index<(Text, YearMonth, Text)>,
  // The copies that aren't withdrawn, by their `as_of`.
  good_copies: store.Index<(Text, YearMonth, Text, Int)>,
  // The regions and months that each hash was accepted for.
  places: store.Index<(Text, Text, YearMonth)>,
}

PackIndexes is store.Indexes<Text, StoredPack> {
  fn add_keys(edit self, _id: Text, pack: StoredPack) {
    @region.add(pack.region)
    @contents.add((pack.region, pack.month, pack.sha256))
    if pack.status is not :refused { @places.add((pack.sha256, pack.region, pack.month)) }
    if pack.status is :offered(_) { @offered.add_unique((pack.region, pack.month)) }
    if pack.status is not :withdrawn {
      @good_copies.add((pack.region, pack.month, pack.sha256, pack.as_of))
    }
  }
}

pub type CorrectionNote = Text where it.size <= 1_000

// Its months include both ends, and an end that's none is open.
pub data Correction {
  from: YearMonth?,
  through: YearMonth?,
  note: CorrectionNote,
  marked_at: Moment,
}

pub fn Correction.applies_to(self, month: YearMonth) -> Bool {
  if @from is some(first) and month < first { return false }
  if @through is some(last) and month > last { return false }
  true
}

pub type State {
  pub regions: store.Table<Text, Region, store.InMemory, RegionIndexes> = store.Table(),
  pub packs: store.Table<Text, StoredPack, store.InMemory, PackIndexes> = store.Table(),
  // By district, and the revision that the correction began.
  pub corrections: store.Table<(Text, Int), Correction> = store.Table(),
  pub revision: Revision = 0,
}

pub State is store.Tables

pub const database = saved_state.Database<State>.new()

// Whether a region of this level may have this parent.
pub fn State.has_place_for(self, level: Level, parent: Str?) -> Bool {
  claim result == match level {
    :island => parent is none
    :province => parent is some(id) and @regions.row(id)?.level == :island
    :district => parent is some(id) and @regions.row(id)?.level == :province
  }

  above = level.above() else return parent is none
  parent is some(id) and @regions.get(id)?.level == above
}

// Whether any row depends on this region.
pub fn State.refers_to(self, region: Str) -> Bool {
  // The route that removes a region and the rule that judges it both rely on this.
  claim every id: Text {
    if @regions.row(id) is some(child) and child.parent == region { result }
  }

  claim every id: Text {
    if @packs.row(id)?.region == region { result }
  }

  claim every at: Int {
    if @corrections.row((region, at)) is not none { result }
  }

  @regions.count_by(it => it.parent, region) > 0
    or @packs.count_by(it => it.region, region) > 0
    or @corrections.count_under(region) > 0
}

// Whether this is a district that some pack, at any level, has times for. Phones may be using them.
pub fn State.has_times_for(self, id: Str) -> Bool {
  // The route that removes a region and the rule that judges it both rely on this.
  claim every pack: Text {
    every month: YearMonth {
      if @regions.row(id)?.level == :district and covers(self, pack, id, month) { result }
    }
  }

  claim if result {
    @regions.row(id) is some(district) and district.level == :district and any other: Text {
      @packs.row(other) is some(pack)
        and pack.status is not :withdrawn
        and is_in(self, id, pack.region)
        and pack.as_of >= district.added
    }
  }

  district = @regions.get(id) else return false
  if district.level != :district { return false }
  if @has_pack_since(id, district.added) { return true }
  province = district.parent else return false
  if @has_pack_since(province, district.added) { return true }
  island = @regions.get(province)?.parent else return false
  @has_pack_since(island, district.added)
}

fn State.has_pack_since(self, region: Str, revision: Revision) -> Bool {
  packs = @packs.all_with_key(it => it.region, region).to_list()
  packs.any(((_, pack)) => pack.status is not :withdrawn and pack.as_of >= revision)
}

pub fn State.offered_pack(self, region: Str, month: YearMonth) -> (Text, StoredPack)? {
  claim if result is some((id, pack)) {
    @packs.row(id) == pack and is_offer_for(self, id, region, month)
  }

  claim every other: Text {
    if is_offer_for(self, other, region, month) { result is some((id, _)) and id == other }
  }

  @packs.find(it => it.offered, (region, month))
}

pub State is saved_state.Stored {
  keeps_files = true

  fn rules(before: State, after: State, edit tx: Tx) {
    State { regions, packs, corrections, revision } = after

    in_place = regions.all_changes(before.regions, (_, old_region, new_region) => {
      region = new_region else return true
      if old_region is some(was) {
        return region.level == was.level
          and region.parent == was.parent
          and region.added == was.added
      }

      after.has_place_for(region.level, region.parent)
        and before.revision < region.added <= revision
    })

    kept_in_place = tx.keeps_rule(
      "a region begins a new revision, one level below its parent, and never moves",
      in_place,
    )
    proved require kept_in_place

    none_orphaned =
      regions.all_changes(before.regions, (id, _, _) => regions.has(id) or not after.refers_to(id))
    kept_none_orphaned = tx.keeps_rule("a region that's in use is never removed", none_orphaned)
    proved require kept_none_orphaned

    none_stranded = regions.all_changes(
      before.regions,
      (id, _, _) => regions.has(id) or not before.has_times_for(id),
    )
    kept_none_stranded =
      tx.keeps_rule("a district that a pack has times for is never removed", none_stranded)
    proved require kept_none_stranded

    has_region = packs.all_new_values(before.packs, pack => pack.region, id => regions.has(id))
    tx.guard_rule("a pack is for a region that exists", has_region)

    not_ahead =
      packs.all_new_values(before.packs, pack => pack.as_of, as_of => as_of <= before.revision)
    tx.guard_rule("a pack is older than every correction that's still to come", not_ahead)

    packs_fixed = packs.all_changes(before.packs, (_, old_pack, new_pack) => {
      was = old_pack else return true
      new_pack is some(pack) and pack.differs_only_in_status(was)
    })

    kept_packs_fixed =
      tx.keeps_rule("a pack is never forgotten, and only its status changes", packs_fixed)
    proved require kept_packs_fixed

    stays_withdrawn = packs.all_old_rows(before.packs, pack => pack.status is not :withdrawn)
    kept_stays_withdrawn = tx.keeps_rule("a withdrawn pack stays withdrawn", stays_withdrawn)
    proved require kept_stays_withdrawn

    // Only the latest withdrawn copy has to take the rest with it. So one that an earlier
    // withdrawal missed may go without the new packs that came afterward.
    no_copy_left = packs.all_changes(before.packs, (id, _, new_pack) => {
      pack = new_pack else return true
      pack.status is not :withdrawn
        or copies.newest(after, pack) is none
        or copies.has_later_withdrawn(after, id, pack)
    })

    tx.guard_rule("a pack is withdrawn together with its copies", no_copy_left)

    corrections_in_order = before.revision <= revision
      and corrections.all_changes(before.corrections, ((_, at), old_correction, _) => {
        old_correction is none and before.revision < at <= revision
      })

    kept_corrections =
      tx.keeps_rule("a correction begins a new revision, and is final", corrections_in_order)
    proved require kept_corrections
  }
}
