// Serves two endless lines, and returns how many requests the second one got.
fn share_of_second(first: Yield, second: Yield, requests: Int) -> Int {
  var schedule = Schedule(30), count = 0
  schedule.add("first", 0)
  schedule.add("second", 1)
  for _ in 0..requests {
    id = schedule.next() else break
    name = if id == 0 { "first" } else { "second" }
    schedule.record(name, if id == 0 { first } else { second })
    schedule.add(name, id)
    count += id
  }

  count
}

test "requests go to the lines that keep yielding" {
  expect share_of_second(:much_new, :much_new, 100) == 50
  expect share_of_second(:much_new, :little_new, 90) == 10
  expect share_of_second(:much_new, :empty, 100) == 3
  expect share_of_second(:much_new, :empty, 100_000) == 30
}

test "a line is abandoned just when its latest results were all dry" (yields: List<Yield>) {
  var schedule = Schedule(3)
  schedule.add("p", 7)
  for yield in yields { schedule.record("p", yield) }
  is_spent = yields.size >= 3 and yields.last_items(3).all(yield => yield.is_dry())
  expect schedule.is_abandoned("p") == is_spent
  expect (schedule.next() is none) == is_spent
}

test "checks neither stall a good line nor abandon it" {
  var schedule = Schedule(3)
  schedule.add("p", 0)
  schedule.record("p", :much_new)
  for _ in 0..9 { schedule.record_check("p") }
  expect schedule.lines["p"].rest == 1 and not schedule.is_abandoned("p")
}

test "an abandoned line keeps its addresses, and can be revived" {
  var schedule = Schedule(1)
  for id in 0..2 { schedule.add("p", id) }
  expect schedule.next() == 0
  schedule.record("p", :empty)
  expect schedule.next() is none
  schedule.revive("p")
  expect schedule.next() == 1
}

test "lines that are kept going share the requests by how often each has brought something" {
  var schedule = Schedule(3), served = [0, 0]
  (names, results_per_find) = (["often", "seldom"], [10, 40])
  for id in 0..2 { schedule.add(names[id], id) }
  for _ in 0..2000 {
    id = schedule.next() else panic("neither is abandoned")
    schedule.record(
      names[id],
      if served[id] % results_per_find[id] == 0 { :much_new } else { :empty },
    )
    schedule.keep_pace(names[id])
    schedule.add(names[id], id)
    served[id] += 1
  }

  expect served[0] > 3 * served[1] > 0
}

test "a line's last looks start again only if more patience takes it up again" {
  var schedule = Schedule(2)
  for _ in 0..3 { schedule.record("p", :empty) }
  expect schedule.count_last_look("p") == 1
  (patience, looks) = each((1, 1), (3, 1), (4, 0))
  expect schedule.with_patience(patience).lines["p"].last_looks == looks
}
