fn pack(scope: Str, as_of: Revision) -> Pack {
  Pack { id: "a", scope: scope.words().map(part => copy part), as_of, bytes: 1 }
}

test "a pack covers the districts in its region, in its month, unless they've changed since" {
  need = Need { scope: ["2027-03", "jawa", "jabar", "bogor"], changed: 5 }
  for scope in ["2027-03 jawa", "2027-03 jawa jabar", "2027-03 jawa jabar bogor"] {
    expect pack(scope, 5).covers(need) and pack(scope, 6).covers(need)
    expect pack(scope, 4).spans(need) and not pack(scope, 4).covers(need)
  }

  for scope in ["2027-04 jawa", "2027-03 jaw", "2027-03 jawa jatim", "2027-03 jawa jabar depok"] {
    expect not pack(scope, 9).covers(need)
  }
}
