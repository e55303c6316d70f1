// The tables and the account that a run leaves for people to read.
import csv
import ./ledger { Fate, Ledger }

// A link's text comes from the site, and this writer keeps a spreadsheet from running it.
fn table_with(header: [Text]) -> csv.Writer {
  var writer = csv.Writer.for_people(',', line_ending: :lf)
  writer.write_row(header)
  writer
}

pub fn address_table(ledger: Ledger, fates: [Fate]) -> Text {
  var writer = table_with(["address", "status", "detail", "found_on"])
  for id, entry in ledger.entries {
    (status, detail): (Str, Text) = match fates[id] {
      :saved(file) => ("saved", file)
      :aliased(to, why) => ("aliased", "{why} {ledger.entries[to].address}")
      :failed(why) => ("failed", why)
      :skipped(why) => ("skipped", why)
    }

    found_on: Str = if entry.found_on is some(page) { ledger.entries[page].address } else { "" }
    writer.write_row([entry.address, status, detail, found_on])
  }

  writer.take_text()
}

pub fn alias_table(ledger: Ledger, fates: [Fate]) -> Text {
  var writer = table_with(["alias", "why", "saved_address", "file"])
  for id, entry in ledger.entries {
    :aliased(to, why) = fates[id] else continue
    :saved(file) = fates[to] else panic("an alias leads straight to a saved page")
    writer.write_row([entry.address, why, ledger.entries[to].address, file])
  }

  writer.take_text()
}

pub fn summary(fates: [Fate], requests: Int, ending: Str) -> Text {
  counts: [Text] = [
    "{fates.count(fate => fate is :saved(_))} saved",
    "{fates.count(fate => fate is :aliased(_, _))} aliased",
    "{fates.count(fate => fate is :failed(_))} failed",
    "{fates.count(fate => fate is :skipped(_))} skipped",
  ]
  "Stopped after {requests.with_noun("request", "requests")}: {ending}.\n"
    + "{fates.size.with_noun("address", "addresses")}: {counts.join(", ")}.\n"
}
