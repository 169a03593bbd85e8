// Vouching that a withdrawal takes back.
import server/scenarios { Reply, kill, start }
import ./scenes {
  Fetched, Plan, add_java, add_pack, ask, correct, id_of_new, outdated, overtake, plan_in, put_pack,
  read_revision, with_server, withdraw,
}

with scenarios

fn send_old(query: Str = "") -> Reply { put_pack("bogor", "2027-03?{query}", "old") }

fn add_old(query: Str = "") -> Text { id_of_new(send_old(query)) }

// Uploads old times, corrects bogor, and vouches for them by mistake. Returns the second id.
fn vouch_by_mistake() -> Text {
  add_java()
  _ = add_old()
  _ = correct("bogor")
  add_old("up_to_date=true")
}

fn expect_to_govern(id: Str) {
  made = plan_in(ask(["bogor"]))
  expect made.fetch == [Fetched { id }] and made.governing.map(entry => copy entry.pack) == [id]
}

fn expect_outdated() {
  expect plan_in(ask(["bogor"])) == Plan { gaps: [outdated("bogor")] }
}

test "bytes whose vouching was withdrawn don't replace the corrected pack" {
  with_server(() => {
    withdraw(vouch_by_mistake())
    corrected = add_pack("bogor", "corrected")
    kill()
    start([])
    expect send_old().status() == 409
    expect send_old("built_from={read_revision()}").status() == 409
    expect_to_govern(corrected)
    expect_to_govern(add_old("up_to_date=true"))
  })
}

test "vouching after a withdrawal counts as usual" {
  with_server(() => {
    mistake = vouch_by_mistake()
    withdraw(mistake)
    _ = add_old()
    expect_outdated()
    _ = add_old("up_to_date=true")
    expect put_pack("bogor", "2027-03", "other").status() == 201
    withdraw(mistake)  // A repeat changes nothing.
    expect_to_govern(add_old())
    expect send_old("up_to_date=true").status() == 200
  })
}

test "withdrawn bytes take the earliest date of any copy, which needn't be the first or the last" {
  with_server(() => {
    add_java()
    built = read_revision()
    _ = correct("bogor")
    withdraw(add_old())
    _ = add_old("built_from={built}")
    withdraw(add_old("up_to_date=true"))
    _ = add_old()
    expect_outdated()
  })
}

test "a withdrawal takes back vouching that's still on its way" {
  with_server(() => {
    add_java()
    first = add_old()
    _ = correct("bogor")
    is_corrected = each(true, false)
    (slow, corrected) = overtake("bogor", "2027-03?up_to_date=true", "old", () => {
      withdraw(first)
      if is_corrected { some(add_pack("bogor", "corrected")) } else { none }
    })

    if corrected is some(id) {
      expect slow.status() == 409
      expect_to_govern(id)
    } else {
      expect slow.status() == 201
      expect_outdated()
    }
  })
}

test "vouching that's on its way outlasts a repeated withdrawal, and one of other bytes" {
  with_server(() => {
    mistake = vouch_by_mistake()
    withdraw(mistake)
    (slow, _) = overtake("bogor", "2027-03?up_to_date=true", "old", () => {
      withdraw(mistake)
      withdraw(add_pack("bogor", "other"))
    })

    expect_to_govern(slow.text_at("id"))
  })
}
