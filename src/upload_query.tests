// What an upload's query may say.
import server/scenarios { anonymous }
import ./scenes {
  Plan, add_java, ask, correct, id_of_new, outdated, overtake, plan_in, put_pack, read_revision,
  with_server,
}

with scenarios

fn expect_bad_query(query: Str, status: Int, code: Str, field: Str) {
  reply = put_pack("bogor", "2027-03?{query}", "x")
  expect (reply.status(), reply.text_at("error"), reply.text_at("field")) == (status, code, field)
  expect anonymous().get("/regions/bogor/packs").int_at("items.size") == 0
}

test "built_from has to be spelled right, and be a revision that the service has reached" {
  with_server(() => {
    add_java()
    for value in ["soon", "1.5", "-1", "", "1e0", "1&built_from=2"] {
      expect_bad_query("built_from={value}", 400, "bad_request", "built_from")
    }

    for value in ["{read_revision() + 1}", "9".repeat(30)] {
      expect_bad_query("built_from={value}", 422, "unknown_revision", "built_from")
    }

    for (query, name) in [
      ("built_form=1", "built_form"),
      ("built_from=1&up_to_date=true&Built_From", "Built_From"),
      ("up_to_date=true&built+from=1", "built from"),
      ("built_from%3D1", "built_from=1"),
      ("?built_from=1", "?built_from"),
    ] {
      expect_bad_query(query, 400, "unknown_name", name)
    }

    // None of those left a date behind.
    _ = correct("bogor")
    id = id_of_new(put_pack("bogor", "2027-03", "x"))
    expect ask(["bogor"]).text_at("governing.0.pack") == id
    expect put_pack("bogor", "2027-03?built_from=0", "x").status() == 200
  })
}

test "a revision that's only reached while the upload is on its way is unknown" {
  with_server(() => {
    add_java()
    (slow, _) =
      overtake("bogor", "2027-03?built_from={read_revision() + 1}", "x", () => correct("bogor"))

    expect slow.text_at("error") == "unknown_revision"
  })
}

test "an escaped name is read as built_from, and an empty pair is no name" {
  with_server(() => {
    add_java()
    built = read_revision()
    _ = correct("bogor")
    _ = id_of_new(put_pack("bogor", "2027-03?&built%5Ffrom={built}&", "old"))
    expect plan_in(ask(["bogor"])) == Plan { gaps: [outdated("bogor")] }
  })
}
