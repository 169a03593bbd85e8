// Plans with a `max_bytes`, through the whole server.
import server/scenarios { Reply }
import ./scenes {
  Gap, Governed, Plan, add_pack, ask_for, correct, fetched, governed, outdated, plan_in, put_pack,
  put_region, stay, totals, with_server, withdraw,
}

with scenarios

const all_four = ["bandung", "bogor", "depok", "solo"]

// The ids of the packs for March 2027.
data Packs { bandung: Text, bogor: Text, depok: Text, solo: Text, jabar: Text, jawa: Text }

fn bytes(size: Size) -> Text { "x".repeat(size) }

fn with_packs(scene: fn(Packs)) {
  with_server(() => {
    expect put_region("jawa", "island", none).status() == 201
    for id in ["jabar", "jateng"] { expect put_region(id, "province", "jawa").status() == 201 }
    for id in all_four {
      expect put_region(id, "district", if id == "solo" { "jateng" } else { "jabar" }).status()
        == 201
    }

    scene(Packs {
      bandung: add_pack("bandung", bytes(10)),
      bogor: add_pack("bogor", bytes(9)),
      depok: add_pack("depok", bytes(7)),
      solo: add_pack("solo", bytes(5)),
      jabar: add_pack("jabar", bytes(16)),
      jawa: add_pack("jawa", bytes(20)),
    })
  })
}

fn ask(districts: [Str], max_bytes: Str?, held: [Text] = []) -> Reply {
  ask_for(districts.map(district => stay(district)), max_bytes, held)
}

fn put_off(district: Str, fallback: Text? = none) -> Gap {
  Gap { district, reason: "over_limit", fallback }
}

test "a limit that has room for everything changes nothing" {
  with_packs(packs => {
    for limit in [none, some("null"), some("20"), some("20.0"), some("1000000000000")] {
      made = ask(all_four, limit)
      expect totals(made) == (20, 20, 0)
      expect plan_in(made) == Plan {
        fetch: fetched([packs.jawa]),
        fetch_bytes: 20,
        governing: governed(all_four, packs.jawa),
      }
    }
  })
}

test "one byte less puts off the least urgent district" {
  with_packs(packs => {
    made = ask(all_four, "19")
    expect totals(made) == (16, 20, 5)
    expect plan_in(made) == Plan {
      fetch: fetched([packs.jabar]),
      fetch_bytes: 16,
      governing: governed(all_four[..3], packs.jabar),
      gaps: [put_off("solo")],
    }

    expect made.json_at("gaps")
      == `[{"district":"solo","month":"2027-03","reason":"over_limit","fallback":null}]`
  })
}

test "a later district is taken after others are put off, and the rest can be fetched later" {
  with_packs(packs => {
    made = ask(all_four, "15")
    expect totals(made) == (15, 20, 16)
    expect plan_in(made) == Plan {
      fetch: fetched([packs.bandung, packs.solo]),
      fetch_bytes: 15,
      governing: governed(["bandung"], packs.bandung) + governed(["solo"], packs.solo),
      gaps: [put_off("bogor"), put_off("depok")],
    }

    later = plan_in(ask(all_four, none, [packs.bandung, packs.solo]))
    expect later.fetch == fetched([packs.jabar]) and later.fetch_bytes == 16
  })
}

test "a limit of 0 puts off everything" {
  with_packs(_ => {
    made = ask(all_four, "0")
    expect totals(made) == (0, 20, 20)
    expect plan_in(made) == Plan { gaps: all_four.map(district => put_off(district)) }
  })
}

test "the order of the needs decides what's taken, and the order of the downloads" {
  with_packs(packs => {
    made = ask(["solo", "bogor", "bandung", "depok"], "16")
    expect totals(made) == (14, 20, 16)
    expect plan_in(made) == Plan {
      fetch: fetched([packs.solo, packs.bogor]),
      fetch_bytes: 14,
      governing: governed(["solo"], packs.solo) + governed(["bogor"], packs.bogor),
      gaps: [put_off("bandung"), put_off("depok")],
    }
  })
}

test "a district that's listed twice has each month where it's first asked for" {
  with_packs(packs => {
    april = put_pack("bandung", "2027-04", bytes(10)).text_at("id")
    stays = [stay("bandung", ["2027-04"]), stay("solo"), stay("bandung", ["2027-03", "2027-04"])]
    expect plan_in(ask_for(stays, none)).fetch == fetched([april, packs.solo, packs.bandung])
    made = ask_for(stays, "15")
    expect totals(made) == (15, 25, 10)
    expect plan_in(made) == Plan {
      fetch: fetched([april, packs.solo]),
      fetch_bytes: 15,
      governing: [
        Governed { district: "bandung", month: "2027-04", pack: april },
        Governed { district: "solo", pack: packs.solo },
      ],
      gaps: [put_off("bandung")],
    }
  })
}

test "a district that's put off falls back on the newest outdated pack that the phone will have" {
  with_packs(packs => {
    _ = correct("bogor")
    _ = add_pack("bogor", bytes(12))
    kept = ask(["bandung", "bogor"], "12", [packs.bogor])
    expect totals(kept) == (10, 22, 12)
    expect plan_in(kept) == Plan {
      fetch: fetched([packs.bandung]),
      fetch_bytes: 10,
      governing: governed(["bandung"], packs.bandung),
      gaps: [put_off("bogor", packs.bogor)],
    }

    replaced = ask(["bandung", "depok", "bogor"], "16", [packs.bogor])
    expect totals(replaced) == (16, 28, 12)
    expect plan_in(replaced) == Plan {
      fetch: fetched([packs.jabar]),
      fetch_bytes: 16,
      governing: governed(["bandung", "depok"], packs.jabar),
      gaps: [put_off("bogor", packs.jabar)],
      discard_after_fetch: [packs.bogor],
    }
  })
}

test "a need that nothing covers keeps its reason, and uses none of the limit" {
  with_packs(packs => {
    _ = correct("solo")
    made = ask_for([stay("solo", ["2027-04", "2027-03"]), stay("bandung")], "10")
    expect totals(made) == (10, 10, 0)
    expect plan_in(made) == Plan {
      fetch: fetched([packs.bandung]),
      fetch_bytes: 10,
      governing: governed(["bandung"], packs.bandung),
      gaps: [
        Gap { district: "solo", month: "2027-04", reason: "no_pack", fallback: none },
        outdated("solo"),
      ],
    }
  })
}

test "a held pack governs at any limit, until it's withdrawn" {
  with_packs(packs => {
    _ = correct("bogor")
    expect put_pack("jabar", "2027-03?up_to_date=true", bytes(16)).status() == 201
    vouched = ask(all_four, "0", [packs.jabar])
    expect totals(vouched) == (0, 5, 5)
    expect plan_in(vouched)
      == Plan { governing: governed(all_four[..3], packs.jabar), gaps: [put_off("solo")] }

    withdraw(packs.jabar)
    withdrawn = ask(all_four, "10", [packs.jabar])
    expect totals(withdrawn) == (10, 20, 12)
    expect plan_in(withdrawn) == Plan {
      fetch: fetched([packs.bandung]),
      fetch_bytes: 10,
      governing: governed(["bandung"], packs.bandung),
      gaps: [outdated("bogor"), put_off("depok"), put_off("solo")],
      discard_now: [packs.jabar],
    }
  })
}

test "a limit that isn't a whole number from 0 to 1,000,000,000,000 is refused" {
  with_packs(_ => {
    for limit in [
      "-1",
      "1.5",
      `"15"`,
      "1000000000001",
      "99999999999999999999",
      "1e1",
      `""`,
      "true",
      "[15]",
      `{}`,
    ] {
      refused = ask(all_four, limit)
      expect refused.status() == 400 and refused.text_at("error") == "bad_request"
      expect refused.text_at("field") == "max_bytes"
    }
  })
}
