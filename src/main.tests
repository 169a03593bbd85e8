// Generated requests, for every route of the server.
import server/access_test { Customer }
import server/request_search
import server/scenarios { anonymous }
import ./scenes { add_java, add_pack, ask, correct, editor, with_server }

with scenarios

// Editors all share one catalog, so the second "customer" finds it already made.
fn set_up_catalog(name: Str) -> Customer {
  if anonymous().get("/regions/jawa").status() == 404 { add_java() }
  held = add_pack("jabar", name)
  _ = correct("bogor")
  _ = add_pack("bogor", name)
  _ = ask(["bogor", "bandung"], [held])
  Customer { people: [editor()] }
}

test "no sequence of requests breaks a rule or gets a 500" (seed: request_search.Seed) {
  request_search.run(with_server, seed, set_up_catalog)
}
