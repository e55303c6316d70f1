fn ledger_of(addresses: [Str]) -> Ledger {
  var ledger = Ledger()
  for address in addresses { _ = ledger.add(address, none) }
  ledger
}

test "an address is listed once, however often it's found" {
  var ledger = ledger_of(["a", "b"])
  ledger.settle(0, :saved("a.html"))
  expect ledger.add("a", 1) == 0
  expect ledger.entries.size == 2
  expect ledger.entries[0] == Entry { address: "a", found_on: none, state: :saved("a.html") }
}

test "an alias leads straight to a saved page, or else isn't an alias" {
  ledger = ledger_of(["a", "b", "c"])
  first: Fate = :aliased(1, "redirects to")
  second: Fate = :aliased(2, "redirects to")
  expect ledger.follow_aliases([first, second, :saved("c.html")])[0] == second
  expect ledger.follow_aliases([first, second, :failed("HTTP 404")])[0]
    == :failed("redirects to c, which failed: HTTP 404")
  expect ledger.follow_aliases([first, second, :skipped("on another site")])[0]
    == :skipped("redirects to c, which was skipped: on another site")
  expect ledger.follow_aliases([first, second, first])[0] == :failed("too many redirects")
}
