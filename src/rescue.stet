// One run, from robots.txt to the reports.
import io
import ./address
import ./archive { Archive }
import ./crawl { Crawl }
import ./journal { Journal }
import ./packing
import ./report
import ./retries
import ./robots { Robots }
import ./visitor { Stop, Visitor }

// RFC 9309 asks a crawler to follow this many.
const max_robots_redirects = 5

const progress_interval = 100

pub data UnknownPauses { why: Text }

// Until this succeeds, the pauses that the site wants aren't known, so nothing else is requested.
// `earlier` is what was in force in the last run.
pub fn read_robots(
  edit visitor: Visitor,
  edit record: Journal,
  origin: Str,
  earlier: Robots?,
) -> Robots {
  known = earlier else return fetch_robots(edit visitor, edit record, origin)
  known.updated_by(fetch_robots(edit visitor, edit record, origin) catch UnknownPauses(unknown) {
    Log.line("can't read robots.txt, so its earlier reading stays in force: {unknown.why}")
    return known
  })
}

fn fetch_robots(edit visitor: Visitor, edit record: Journal, origin: Str) -> Robots {
  var target = "{origin}/robots.txt", redirects = 0, troubles = 0
  loop {
    match visitor.get(target, edit record) {
      :document(document) if packing.is_packed(document.body) => {
        fail UnknownPauses { why: "it came as a .gz file" }
      }
      :document(document) => return robots.parse(document.body)
      :gone(_) | :refused(_) => return robots.absent()
      :unreadable(why) => fail UnknownPauses { why }
      :trouble(why) => {
        troubles += 1
        if troubles == retries.max_attempts { fail UnknownPauses { why } }
      }
      :redirect(location) => {
        some(:web(next)) = address.resolve(target, location) else return robots.absent()
        if address.origin(next) != origin {
          // A closing site often sends every unknown address to its new home page.
          if not next.cut('?').0.ends_with("/robots.txt") { return robots.absent() }
          fail UnknownPauses { why: "it has moved to {next}, so start from that site" }
        }

        if redirects == max_robots_redirects { return robots.absent() }
        redirects += 1
        target = next
      }
    }
  }
}

pub type Ending = finished | stopped(Stop) | cannot_save(io.Error) | unknown_pauses(why: Text)

fn Ending.text(self) -> Text {
  match self {
    :finished => "nothing more was worth a request"
    :stopped(stop) => stop.text
    :cannot_save(_) => "a page couldn't be written to the disk"
    :unknown_pauses(why) => why
  }
}

// Fails if the record or a page can't be written.
pub fn save_pages(
  edit crawl: Crawl,
  edit visitor: Visitor,
  edit record: Journal,
  archive: Archive,
) -> Ending {
  visitor.tell_backoff(:crawl_begins)
  while crawl.next() is some(id) {
    target = copy crawl.address_of(id)
    answer = visitor.get(target, edit record) catch Stop(stop) { return :stopped(stop) }
    finding = crawl.read(id, answer)
    record.add(:finding(id, finding.without_body()))
    was_down = crawl.lookout.is_site_down

    // What's in the record is finished even after Ctrl-C.
    as_cleanup(
      () => crawl.record(
        id,
        finding,
        (shelf, page, _) => archive.save_page(shelf, id, target, page),
        notice => archive.discard_page(notice),
      )
    )

    if crawl.renewal is not none {
      visitor.tell_backoff(:renewal)
    } else if crawl.lookout.is_site_down {
      if not was_down {
        Log.line("the site has stopped showing its pages, so waiting for it")
      }

      visitor.tell_backoff(:overload)
    }

    if visitor.spent % progress_interval == 0 {
      Log.line("{visitor.spent} requests made, {crawl.ledger.entries.size} addresses found")
    }
  }

  :finished
}

pub data Outcome { summary: Text, is_anything_saved: Bool }

pub fn write_reports(crawl: Crawl, requests: Int, ending: Ending, archive: Archive) -> Outcome {
  fates = crawl.fates(ending.text())
  summary = report.summary(fates, requests, ending.text())
    + report.exclusion_counts(crawl.scope.exclusions, fates)
    + report.spell_warning(crawl)
    + report.near_miss_warning(crawl)
  archive.save_report("addresses.csv", report.address_table(crawl.ledger, fates))
  archive.save_report("aliases.csv", report.alias_table(crawl.ledger, fates))
  account = summary + report.pattern_account(crawl, fates) + report.part_account(crawl)
  archive.save_report("report.txt", account)
  Outcome { summary, is_anything_saved: fates.any(fate => fate is :saved(_)) }
}
