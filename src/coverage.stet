// What it means for a pack to cover a need.

// Counts the changes that can outdate a pack. It orders packs and corrections without a clock,
// which can tie or be set back.
pub type Revision = Int where it >= 0

pub const max_pack_bytes = 256 << 20
pub type PackSize = Int where 1 <= it <= max_pack_bytes

// A month, and then the regions from an island down, as in ["2027-03", "jawa", "jabar"].
pub type Scope = List<Text>

// A pack has the times of every district in its scope, as they were at revision `as_of`.
pub data Pack { id: Text, scope: Scope, as_of: Revision, bytes: PackSize }

// One district in one month. Its times last changed at revision `changed`.
pub data Need { scope: Scope, changed: Revision }

// Whether the need is in the pack's month and region, however old the pack is.
pub fn Pack.spans(self, need: Need) -> Bool {
  @scope.size <= need.scope.size and need.scope[..@scope.size] == @scope
}

pub fn Pack.covers(self, need: Need) -> Bool {
  // A pack that predates a correction never covers it.
  claim if @as_of < need.changed { not result }

  @as_of >= need.changed and @spans(need)
}

pub spec fn is_covered(need: Need, packs: [Pack]) -> Bool {
  any pack in packs { pack.covers(need) }
}

pub spec fn is_spanned(need: Need, packs: [Pack]) -> Bool {
  any pack in packs { pack.spans(need) }
}

// Between packs of one revision, the later upload is the newer. Ids sort in that order.
pub spec fn Pack.is_as_new_as(self, other: Pack) -> Bool {
  @as_of > other.as_of or (@as_of == other.as_of and @id >= other.id)
}

// Whether this is the newest of the packs that span the need.
pub spec fn Pack.is_newest(self, need: Need, packs: [Pack]) -> Bool {
  packs.has(self) and @spans(need) and every other in packs {
    if other.spans(need) { @is_as_new_as(other) }
  }
}

pub spec fn total_bytes(packs: [Pack]) -> Int { packs.sum(pack => pack.bytes) }
