// Plans for a phone that names files by their hashes, through the whole server.
import server/scenarios { kill, start }
import ./scenes {
  Gap, Governed, Plan, add_java, add_pack, ask, ask_for, both, correct, fetched, fetches_for,
  governed, governs_both, hash_of, jabar_times, outdated, plan_holding, plan_in, put_pack,
  read_revision, stay, totals, vouch, with_server, withdraw,
}

with scenarios

const jabar_hash = "sha256:332e5860ead0d6c9c1611d25aee5e0742afbd1a27c3bcbb978128d6faf285dee"
const bandung_hash = hash_of("Bandung times")
const bogor_hash = hash_of("Bogor times")

// The ids of the packs for March 2027.
data Packs { bandung: Text, bogor: Text, jabar: Text }

fn with_packs(scene: fn(Packs)) {
  with_server(() => {
    add_java()
    scene(Packs {
      bandung: add_pack("bandung", "Bandung times"),
      bogor: add_pack("bogor", "Bogor times"),
      jabar: add_pack("jabar", jabar_times),
    })
  })
}

fn governs_each(bandung: Str, bogor: Str) -> Plan {
  Plan { governing: governed(["bandung"], bandung) + governed(["bogor"], bogor) }
}

test "a file that's named by its hash governs, and counts once, even after a restart" {
  with_packs(_ => {
    for _ in 0..2 {
      for count in 1..=2 {
        made = ask(both, List.filled(count, jabar_hash))
        expect plan_in(made) == governs_both(jabar_hash) and totals(made) == (0, 0, 0)
      }

      kill()
      start([])
    }
  })
}

test "the rest is fetched or put off, and a file that isn't needed is discarded by its hash" {
  with_packs(packs => {
    made = ask(both, [bandung_hash])
    expect totals(made) == (11, 11, 0)
    expect plan_in(made) == Plan {
      ..governs_each(bandung_hash, packs.bogor),
      fetch: fetched([packs.bogor]),
      fetch_bytes: 11,
    }

    limited = ask_for([stay("bandung"), stay("bogor")], "10", [bandung_hash])
    expect totals(limited) == (0, 11, 11)
    expect plan_in(limited) == Plan {
      governing: governed(["bandung"], bandung_hash),
      gaps: [Gap { district: "bogor", reason: "over_limit", fallback: none }],
    }

    expect plan_in(ask(["bogor"], [bandung_hash, bandung_hash]))
      == Plan { ..fetches_for(["bogor"], packs.bogor, 11), discard_now: [bandung_hash] }
  })
}

test "an outdated file is a fallback by its hash, and then waits for the download" {
  with_packs(_ => {
    _ = correct("bogor")
    expect plan_in(ask(["bogor"], [bogor_hash])) == Plan { gaps: [outdated("bogor", bogor_hash)] }

    corrected = add_pack("bogor", "Corrected Bogor times")
    expect plan_in(ask(["bogor"], [bogor_hash]))
      == Plan { ..fetches_for(["bogor"], corrected, 21), discard_after_fetch: [bogor_hash] }
  })
}

test "a file counts as the latest of its copies, even once that's replaced" {
  with_packs(packs => {
    _ = correct("bogor")
    expect vouch("jabar", jabar_times).status() == 201
    expect plan_holding([jabar_hash]) == governs_both(jabar_hash)
    expect plan_holding([packs.jabar, jabar_hash])
      == Plan { ..governs_both(jabar_hash), discard_now: [packs.jabar] }

    _ = add_pack("jabar", "New West Java times")
    expect plan_holding([jabar_hash]) == governs_both(jabar_hash)
  })
}

test "a hash is a spare copy beside the id of that very upload, and mixes with other ids" {
  with_packs(packs => {
    keeps_id = Plan { ..governs_both(packs.jabar), discard_now: [jabar_hash] }
    expect plan_holding([packs.jabar, jabar_hash]) == keeps_id
    expect plan_holding([jabar_hash, packs.jabar]) == keeps_id
    expect plan_holding([packs.bandung, bogor_hash]) == governs_each(packs.bandung, bogor_hash)
  })
}

test "a withdrawn file goes at once, and is good again once a new copy is accepted" {
  with_packs(packs => {
    withdraw(packs.jabar)
    expect plan_holding([jabar_hash]) == Plan {
      ..governs_each(packs.bandung, packs.bogor),
      fetch: fetched([packs.bandung, packs.bogor]),
      fetch_bytes: 24,
      discard_now: [jabar_hash],
    }

    again = add_pack("jabar", jabar_times)
    expect plan_holding([jabar_hash]) == governs_both(jabar_hash)
    expect plan_holding([packs.jabar])
      == Plan { ..fetches_for(both, again, 15), discard_now: [packs.jabar] }
  })
}

test "a hash that matches nothing, or is in any other form, is unknown as it was sent" {
  with_packs(packs => {
    digits = jabar_hash.trim_prefix("sha256:")
    unknown: List<Text> = [
      hash_of("West Java time"),
      "sha256:{digits.upper_ascii()}",
      digits,
      jabar_hash[..jabar_hash.size - 1],
      "SHA256:{digits}",
      "sha256:",
      "sha256:{jabar_hash}",
      "sha256:{packs.jabar}",
      " {jabar_hash}",
      "{jabar_hash}0",
      "{jabar_hash}\u{0}",
      "sha256:{digits.repeat(1_000)}",
    ]

    for count in [4, unknown.size] {
      expect plan_holding(unknown[..count])
        == Plan { ..fetches_for(both, packs.jabar, 15), unknown: unknown[..count] }
    }
  })
}

test "ids and hashes share the limit of 10,000" {
  with_packs(packs => {
    held = [copy packs.bandung] + List.filled_by(10_000, n => "sha256:{n.zero_pad(64)}")
    expect ask(both, held[..10_000]).int_at("unknown.size") == 9_999
    refused = ask(both, held)
    expect refused.status() == 400 and refused.text_at("field") == "held"
  })
}

test "one file counts for each region and month that its bytes were uploaded for" {
  with_packs(_ => {
    _ = add_pack("bogor", "Bandung times")
    _ = put_pack("bandung", "2027-04", "Bandung times")
    held = [bandung_hash]
    expect plan_holding(held) == governs_both(bandung_hash)
    expect plan_in(ask([each(both)], held)).discard_now.is_empty()
    expect plan_in(ask([], held)) == Plan { discard_now: held }
    expect plan_in(ask_for([stay("bandung", ["2027-04"]), stay("bogor", ["2027-04"])], none, held))
      == Plan {
        governing: [Governed { district: "bandung", month: "2027-04", pack: bandung_hash }],
        gaps: [Gap { district: "bogor", month: "2027-04", reason: "no_pack", fallback: none }],
      }
  })
}

test "a file that's withdrawn from the wrong region is kept for the right one" {
  with_packs(packs => {
    withdraw(add_pack("bogor", "Bandung times"))
    expect plan_in(ask(["bandung"], [bandung_hash]))
      == Plan { governing: governed(["bandung"], bandung_hash) }
    expect plan_in(ask(["bogor"], [bandung_hash]))
      == Plan { ..fetches_for(["bogor"], packs.jabar, 15), discard_now: [bandung_hash] }
  })
}

test "a file isn't a spare copy while it's read for a region that the id isn't for" {
  with_packs(packs => {
    _ = add_pack("bogor", "Bandung times")
    held = [copy packs.bandung, bandung_hash]
    expect plan_holding(held) == governs_each(packs.bandung, bandung_hash)
    expect plan_in(ask(["bandung"], held))
      == Plan { governing: governed(["bandung"], packs.bandung), discard_now: [bandung_hash] }
  })
}

test "a file that's outdated for one region is kept for another" {
  with_packs(_ => {
    _ = add_pack("bogor", "Bandung times")
    _ = correct("bogor")
    bogor = add_pack("bogor", "Corrected")
    expect plan_holding([bandung_hash])
      == Plan { ..governs_each(bandung_hash, bogor), fetch: fetched([bogor]), fetch_bytes: 9 }
    expect plan_in(ask(["bogor"], [bandung_hash])) == fetches_for(["bogor"], bogor, 9)
  })
}

test "a file that's outdated in two regions waits for the download, and is never discarded twice" {
  with_packs(_ => {
    _ = add_pack("bogor", "Bandung times")
    for district in both { _ = correct(district) }
    jabar = add_pack("jabar", "Corrected")
    expect plan_in(ask(["bogor"], [bandung_hash]))
      == Plan { ..fetches_for(["bogor"], jabar, 9), discard_after_fetch: [bandung_hash] }
    expect plan_holding([bandung_hash])
      == Plan { ..fetches_for(both, jabar, 9), discard_after_fetch: [bandung_hash] }
  })
}

test "bytes that were only ever refused are unknown by their hash, and keep their date" {
  with_packs(_ => {
    built = read_revision()
    _ = correct("bogor")
    corrected = add_pack("bogor", "Corrected Bogor times")
    expect put_pack("bogor", "2027-03?built_from={built}", "Stale").status() == 409
    held = [hash_of("Stale")]
    expect plan_in(ask(["bogor"], held))
      == Plan { ..fetches_for(["bogor"], corrected, 21), unknown: held }

    // Once they're accepted, they count from when they were first sent.
    withdraw(corrected)
    expect put_pack("bogor", "2027-03", "Stale").status() == 201
    expect plan_in(ask(["bogor"], held)) == Plan { gaps: [outdated("bogor", held[0])] }
  })
}

test "a file counts for nothing where it was refused, and as usual where it was accepted" {
  with_server(() => {
    add_java()
    built = read_revision()
    bandung = add_pack("bandung", "Bandung times")
    _ = correct("bogor")
    _ = add_pack("jabar", jabar_times)
    for query in ["?built_from={built}", ""] {
      expect put_pack("jabar", "2027-03{query}", "Bogor times").text_at("error") == "newer_on_offer"
    }

    expect plan_in(ask(["bandung"], [bandung, bogor_hash]))
      == Plan { governing: governed(["bandung"], bandung), unknown: [bogor_hash] }

    _ = add_pack("bogor", "Bogor times")
    _ = add_pack("bogor", "New Bogor times")
    kill()
    start([])
    expect plan_holding([bogor_hash])
      == Plan { ..governs_each(bandung, bogor_hash), fetch: fetched([bandung]), fetch_bytes: 13 }
    expect plan_in(ask(["bandung"], [bandung, bogor_hash]))
      == Plan { governing: governed(["bandung"], bandung), discard_now: [bogor_hash] }
  })
}

test "a file that was misfiled and then replaced counts only where it's on offer" {
  with_server(() => {
    add_java()
    bandung = add_pack("bandung", "Bandung times")
    _ = add_pack("bogor", "Bogor times")
    _ = add_pack("bandung", "Bogor times")
    again = add_pack("bandung", "Bandung times")
    expect plan_holding([bandung, bogor_hash]) == governs_each(bandung, bogor_hash)
    expect plan_holding([bogor_hash])
      == Plan { ..governs_each(again, bogor_hash), fetch: fetched([again]), fetch_bytes: 13 }
    expect plan_in(ask_for([stay("bandung"), stay("bogor")], "0", [bogor_hash])) == Plan {
      governing: governed(["bogor"], bogor_hash),
      gaps: [Gap { district: "bandung", reason: "over_limit", fallback: none }],
    }
  })
}

test "a shared file isn't read where it was replaced, but is kept while it may be right there" {
  with_server(() => {
    add_java()
    shared_id = add_pack("bandung", "Shared times")
    _ = add_pack("bogor", "Shared times")
    hash = hash_of("Shared times")
    expect plan_holding([hash]) == governs_both(hash)

    bandung = add_pack("bandung", "Bandung times")
    expect plan_in(ask(["bandung"], [hash])) == fetches_for(["bandung"], bandung, 13)
    expect plan_in(ask_for([stay("bandung", ["2027-04"])], none, [hash])) == Plan {
      gaps: [Gap { district: "bandung", month: "2027-04", reason: "no_pack", fallback: none }],
      discard_now: [hash],
    }

    by_id = Plan { governing: governed(["bandung"], shared_id) }
    expect plan_in(ask(["bandung"], [shared_id])) == by_id
    expect plan_in(ask(["bandung"], [shared_id, hash])) == by_id
  })
}

test "a file is shared even if one of its two places has withdrawn it" {
  with_server(() => {
    add_java()
    _ = add_pack("jawa", "Wrong")
    jawa = add_pack("jawa", "Java times")
    hash = hash_of("Wrong")
    expect plan_holding([hash]) == governs_both(hash)
    withdraw(add_pack("jabar", "Wrong"))
    expect plan_holding([hash]) == fetches_for(both, jawa, 10)
  })
}

test "a file that went to the wrong month, and was replaced, isn't read for it" {
  with_packs(_ => {
    _ = put_pack("bogor", "2027-04", "Bogor times")
    april = put_pack("bogor", "2027-04", "April").text_at("id")
    expect plan_in(ask_for([stay("bogor", ["2027-04"])], none, [bogor_hash])) == Plan {
      fetch: fetched([april]),
      fetch_bytes: 5,
      governing: [Governed { district: "bogor", month: "2027-04", pack: april }],
    }
  })
}
