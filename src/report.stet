// The tables and the account that a run leaves for people to read.
import csv
import ./crawl { Crawl }
import ./exclusion
import ./ledger { Fate, Id, Ledger }
import ./rule { Rule }
import ./schedule { Line, Schedule, Yield }

// A link's text comes from the site, and this writer keeps a spreadsheet from running it.
fn table_with(header: [Text]) -> csv.Writer {
  var writer = csv.Writer.for_people(',', line_ending: :lf)
  writer.write_row(header)
  writer
}

pub fn address_table(ledger: Ledger, fates: [Fate]) -> Text {
  var writer = table_with(["address", "status", "detail", "found_on"])
  for id, entry in ledger.entries {
    (status, detail): (Str, Text) = match fates[id] {
      :saved(file) => ("saved", file)
      :aliased(to, why) => ("aliased", "{why} {ledger.entries[to].address}")
      :failed(why) => ("failed", why)
      :skipped(why) => ("skipped", why)
    }

    found_on: Str = if entry.found_on is some(page) { ledger.entries[page].address } else { "" }
    writer.write_row([entry.address, status, detail, found_on])
  }

  writer.take_text()
}

pub fn alias_table(ledger: Ledger, fates: [Fate]) -> Text {
  var writer = table_with(["alias", "why", "saved_address", "file"])
  for id, entry in ledger.entries {
    :aliased(to, why) = fates[id] else continue
    :saved(file) = fates[to] else panic("an alias leads straight to a saved page")
    writer.write_row([entry.address, why, ledger.entries[to].address, file])
  }

  writer.take_text()
}

pub fn summary(fates: [Fate], requests: Int, ending: Str) -> Text {
  counts: [Text] = [
    "{fates.count(fate => fate is :saved(_))} saved",
    "{fates.count(fate => fate is :aliased(_, _))} aliased",
    "{fates.count(fate => fate is :failed(_))} failed",
    "{fates.count(fate => fate is :skipped(_))} skipped",
  ]
  "Stopped after {requests.with_noun("request", "requests")}: {ending}.\n"
    + "{fates.size.with_noun("address", "addresses")}: {counts.join(", ")}.\n"
}

pub fn share_of_run(requests: Int) -> Text {
  "This run made {requests.with_noun("request", "requests")}.\n"
}

// A text that has left out nothing gets its line too, since it may be mistyped.
pub fn exclusion_counts(texts: [Text], fates: [Fate]) -> Text {
  var lines = ""
  for text in texts {
    left_out = Fate.skipped(exclusion.detail(text))
    count = fates.count(fate => fate == left_out)
    lines.add("--exclude {text} left out {count.with_noun("address", "addresses")}.\n")
  }

  lines
}

pub fn spell_warning(crawl: Crawl) -> Text {
  if not crawl.is_cut_off() { return "" }
  "The site had stopped showing its pages, and the run ended before it could fetch them again.\n"
}

// A forum that writes its links that way would otherwise be lost with no hint.
pub fn near_miss_warning(crawl: Crawl) -> Text {
  near_misses = crawl.near_misses()
  example = near_misses.first() else return ""
  "Skipped {near_misses.size.with_noun("address", "addresses")} on the same host by another "
    + "scheme, or with www. added or dropped, such as {example}\n"
}

// Says of each pattern what it yielded, and how many of its addresses were passed over.
pub fn pattern_account(crawl: Crawl, fates: [Fate]) -> Text {
  var skipped = Map<Text, List<Id>>()
  for id, entry in crawl.ledger.entries {
    if entry.state is :waiting and fates[id] is :skipped(_) {
      skipped.get_or_insert(crawl.line_of(id).name, []).push(id)
    }
  }

  var abandoned = "", others = "", variants = ""
  for name, _ in crawl.lineup.usual.lines {
    entry = line_account(crawl, crawl.lineup.usual, name, skipped)
    if crawl.lineup.usual.is_abandoned(name) { abandoned.add(entry) } else { others.add(entry) }
  }

  for group, _ in crawl.lineup.spare.lines {
    variants.add(line_account(crawl, crawl.lineup.spare, group, skipped))
  }

  account = section("Abandoned patterns", abandoned) + section("Other patterns", others)
  if variants.is_empty() {
    account
  } else {
    account + section("Variants of fetched pages", variants)
  }
}

fn line_account(crawl: Crawl, schedule: Schedule, name: Str, skipped: Map<Text, List<Id>>) -> Text {
  line = schedule.lines[name]
  var entry = "  {name}\n    {yields_of(line)}\n"
  ids = skipped.get(name) else []
  if ids.first() is some(example) {
    count = ids.size.with_noun("address", "addresses")
    entry.add("    Skipped {count}, such as {crawl.address_of(example)}\n")
  }

  if schedule.is_abandoned(name) {
    entry.add("    The last {line.dry_run} in a row had nothing new.\n")
  }

  entry
}

fn yields_of(line: Line) -> Text {
  var counts = Yield.all.filter_map(yield => "{try line.yields.get(yield)} with {yield.label}")
  if line.checks > 0 { counts.push("{line.checks} as a check") }
  if line.troubles > 0 { counts.push("{line.troubles} with an error worth retrying") }
  if counts.is_empty() { return "Fetched none." }
  "Fetched {line.yields.values().sum() + line.checks + line.troubles}: {counts.join(", ")}."
}

// Says what the comparisons showed about each part.
pub fn part_account(crawl: Crawl) -> Text {
  var entries = ""
  for name, route in crawl.routes {
    if not route.rules.is_empty() { entries.add("  {name}\n") }
    for part, rule in route.rules { entries.add("    {part} {verdict(rule, crawl)}\n") }
  }

  section("Address parts", entries)
}

fn verdict(rule: Rule, crawl: Crawl) -> Text {
  agreed = "{rule.agreements.size.with_noun("comparison", "comparisons")} agreed"
  standing = match rule.counterexample {
    some(pair) =>
      "matters: {crawl.address_of(pair.earlier)} and {crawl.address_of(pair.later)} differ"
    none if rule.is_ignored => "is ignored: {agreed}"
    none if rule.has_enough_agreements() => "is undecided: {agreed}, but on too few different pages"
    none => "is undecided: {agreed}"
  }

  if rule.withdrawals == 0 { return standing }
  "{standing}\n      A counterexample withdrew its rule {rule.withdrawals.with_noun("time", "times")}."
}

fn section(title: Str, entries: Str) -> Text {
  "\n{title}\n{if entries.is_empty() { "  None.\n" } else { entries }}"
}
