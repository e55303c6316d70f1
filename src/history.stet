// Rebuilds a rescue from its record. A crawl uses no ports, so the same findings lead it to just
// where it was.
import io
import ./archive { Stock }
import ./crawl { Crawl }
import ./finding { Finding }
import ./frames
import ./journal { Entry, Journal, Terms }
import ./ledger { Id }
import ./visitor { Past, Pauses }

pub data History {
  start: Text,
  record_size: Size = 0,  // It's 0 for a new rescue.
  past: Past = Past {},
  terms: Terms? = none,  // The latest.
  crawl: Crawl? = none,  // There's none until robots.txt has been read.
  stock: Stock = Stock(),
  // The pages that this run has found to be lost. The crawl knows, but the record doesn't yet.
  lost: List<Id> = [],
}

pub fn History.is_new(self) -> Bool { @record_size == 0 }

// Why a run can't use a folder.
pub type Refusal =
  | not_a_rescue
  | needs_resume
  | other_start(Text)
  | damaged
  | other_version
  | other_requests

pub fn Refusal.text(self) -> Text {
  match self {
    :not_a_rescue => "it isn't empty, and holds no rescue that can be resumed"
    :needs_resume => "it holds a rescue, so add --resume to carry that on"
    :other_start(start) => "its rescue started from {start}, so give that address"
    :damaged => "its rescue's record is damaged"
    :other_version => "its rescue's record wasn't written by this version of salvage"
    :other_requests => {
      Refusal.other_version.text()
        + ", which would have made other requests, so use the one that began it, or a new folder"
    }
  }
}

// Reads the folder's rescue, or begins one in memory if the folder is unused.
pub fn load(folder: Path, start: Str, may_resume: Bool) -> History {
  // No page counts as saved if its file wasn't found whole.
  claim if succeeds {
    every Stock.lost_in returned lost {
      if result.crawl is some(crawl) { crawl.has_none_saved(lost) }
    }
  }

  var history = History { start }
  if archive.is_unused(folder) { return history }
  if not io.exists(journal.path_in(folder)) { fail Refusal.not_a_rescue }
  if not may_resume { fail Refusal.needs_resume }

  file = io.read(journal.path_in(folder))
  written = frames.split(file) else fail Refusal.damaged
  first = written.first() else fail Refusal.damaged
  some(:start(began_at)) = journal.decode(first.payload) else fail Refusal.other_version
  if began_at != start { fail Refusal.other_start(began_at) }

  history.record_size = first.end()
  for frame in written[1..] {
    entry = journal.decode(frame.payload) else fail Refusal.other_version
    if frame.at == written.last()?.at and history.was_cut_off(entry, folder) { break }
    history.add(entry)
    history.record_size = frame.end()
  }

  // Each file is in the record before it's written, so the record has lost its end.
  known = history.stock.ids()
  if archive.ids_in(folder).any(id => not known.has(id)) { fail Refusal.damaged }

  lost = history.stock.lost_in(folder)
  history.add(:lost(lost))
  history.lost = lost
  history.past.is_site_down = history.crawl?.lookout.is_site_down else false
  history
}

// Whether the run ended after it had recorded this finding, and before it had written its file.
fn History.was_cut_off(self, last: Entry, folder: Path) -> Bool {
  if last is not :finding(_, _) { return false }
  var later = copy self
  later.add(last)
  page = later.stock.kept.values().last() else return false
  if @stock.kept.get(page.id) == page { return false }
  size = page.size_in(folder) else return true

  // The file may still be one that the address had before.
  size != page.size and @stock.ids().has(page.id)
}

pub fn History.open_record(self, folder: Path) -> Journal {
  if @is_new() { journal.create(folder, @start) } else { journal.open(folder, @record_size) }
}

pub fn History.add(edit self, take entry: Entry) {
  claim @past.requests == old @past.requests + (if entry is :request(_) { 1 } else { 0 })

  match take entry {
    :start(_) => fail Refusal.other_version
    // Unless its response follows, all that's known is when it must have ended.
    :request(latest_end) => {
      @past.requests += 1
      @past.pauses = Pauses { answered: latest_end }
    }
    :response(pauses) => @past.pauses = pauses
    :lost(ids) => @lose(ids)
    :terms(terms) => _ = @begin_run(terms)
    :finding(id, finding) => @replay(id, finding)
    :stop => {}
  }
}

// Returns the crawl, ready for a run with these terms.
pub fn History.begin_run(edit self, terms: Terms) -> edit Crawl {
  if edit @crawl is some(crawl) {
    crawl.carry_on(terms.obeyed(), terms.patience, terms.exclusions)
  } else {
    @crawl = Crawl(@start, terms.obeyed(), terms.patience, terms.exclusions)
  }

  @past.crawl_delay = terms.robots.delay else 0s
  @terms = terms
  @crawl else panic("it has just been made")
}

fn History.lose(edit self, ids: [Id]) {
  claim if succeeds and @crawl is some(crawl) { crawl.has_none_saved(ids) }

  if not ids.all(id => @stock.kept.has(id)) { fail Refusal.other_version }
  if edit @crawl is some(crawl) { @stock.unlist(crawl.lose(ids)) }
}

fn History.replay(edit self, id: Id, finding: Finding) {
  edit crawl = @crawl else fail Refusal.other_version
  if crawl.next() != id { fail Refusal.other_requests }
  target = copy crawl.address_of(id)
  var saved: archive.Filed? = none
  crawl.record(
    id,
    finding,
    (shelf, document, size) => {
      page = archive.filed(shelf, id, target, document.media_type, size)
      saved = page
      page.file()
    },
    notice => @stock.discard(notice),
  )
  if saved is some(page) { @stock.add(page) }
}
