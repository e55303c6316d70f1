// Carries on rescues of a forum whose robots.txt changes between runs.
import /src/robots
import ./forums { Count, mixed_forum }
import ./sites { Rescue, prose }

table Barred  | path: Str {
  home        | "/$"
  topics      | "/t"
  other_views | "/*v=b"
  everything  | "/"
}

fn disallowing(barred: Barred) -> robots.Robots {
  robots.parse("User-agent: *\nDisallow: {barred.path}")
}

test "what's newly disallowed isn't requested for any reason, and stays saved if it was" (
  spell: Count,
  length: Count,
  barred: Barred,
) {
  set_time_limit(120s)
  var rescue = Rescue()
  before = rescue.run(length, request => mixed_forum(request, spell))
  rescue.terms.robots = disallowing(barred)
  after = rescue.run(1000, request => mixed_forum(request, spell))
  expect after.is_finished
  expect after.requested[length..].all(target => rescue.terms.robots.allows(target))
  for id, fate in before.fates {
    if fate is :saved(_) and not before.files[id].contains("Too busy") {
      expect after.fates[id] == fate
    }
  }
}

test "an alias that's newly disallowed is still an alias" {
  var rescue = Rescue()
  before = rescue.run(60, request => mixed_forum(request, 1000))
  expect before.fates.any(fate => fate is :aliased(_, why) and why.starts_with("differs"))
  rescue.terms.robots = disallowing(:everything)
  after = rescue.run(1000, request => mixed_forum(request, 1000))
  for id, fate in before.fates {
    if fate is :aliased(_, _) { expect after.fates[id] == fate }
  }
}

test "what was disallowed is saved once it's permitted, whenever it was discovered" (
  length: Count,
  more: Count,
  barred: Barred,
  is_barred_at_first: Bool,
  is_ignored: Bool,
) {
  set_time_limit(120s)
  var rescue = Rescue()
  if not is_barred_at_first {
    _ = rescue.run(length, request => mixed_forum(request, 1000))
  }

  rescue.terms.robots = disallowing(barred)
  _ = rescue.run(length + more, request => mixed_forum(request, 1000))
  if is_ignored {
    rescue.terms.ignore_disallow = true
  } else {
    rescue.terms.robots = robots.absent()
  }

  run = rescue.run(1000, request => mixed_forum(request, 1000))
  expect run.is_finished and not run.fates.has(:skipped("disallowed by robots.txt"))
  for topic in 0..30 {
    expect run.files.any((_, file) => file.contains(prose(topic)))
  }
}
