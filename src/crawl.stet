// Decides what to request next, and learns from each answer. It uses no ports.
import ./address { Link }
import ./archive { Shelf }
import ./ledger { Fate, Id, Ledger }
import ./library { Library, Reading }
import ./page
import ./robots { Robots }
import ./visitor { Answer, Document, Stop }

pub const max_attempts = 3

pub type Crawl {
  origin: Text,
  robots: Robots,
  pub readonly ledger: Ledger = Ledger(),
  library: Library = Library(),
  line: Deque<Id> = Deque(),
  troubles: Map<Id, Int> = Map(),  // How many attempts at an address have gone wrong.
}

pub fn Crawl.new(start: Str, take robots: Robots) -> Crawl {
  var crawl = Crawl { origin: address.origin(start), robots }
  _ = crawl.discover(:web(start), none)
  crawl
}

pub fn Crawl.address_of(self, id: Id) -> Str { @ledger.entries[id].address }

// Returns none when nothing is left that's worth a request.
pub fn Crawl.next(edit self) -> Id? { @line.pop_front() }

// Takes in the answer for an address. `keep` saves a document and returns its file's name. If that
// fails, the address isn't recorded as saved, and the crawl has to end.
pub fn Crawl.record<E>(
  edit self,
  id: Id,
  answer: Answer,
  keep: fn(Shelf, Document) -> Text fails E,
) {
  match answer {
    :document(document) => @record_document(id, document, keep)
    :redirect(location) => @record_redirect(id, location)
    :gone(why) | :refused(why) => @ledger.settle(id, :failed(why))
    :trouble(why) => @record_trouble(id, why)
  }
}

fn Crawl.record_document<E>(
  edit self,
  id: Id,
  document: Document,
  keep: fn(Shelf, Document) -> Text fails E,
) {
  (reading, links) = @read(id, document)
  novelty = @library.add(id, reading)
  if novelty is :copy_of(original) {
    _ = keep(:copies, document)
    @ledger.settle(id, :copy_of(original))
  } else {
    @ledger.settle(id, :saved(keep(:pages, document)))
  }

  for link in links { _ = @discover(link, id) }
}

fn Crawl.read(self, id: Id, document: Document) -> (Reading, List<Link>) {
  contents = page.read(@address_of(id), document.media_type, document.body)
    else return (library.read_file(document.body), [])
  (library.read_text(contents.blocks), contents.links)
}

fn Crawl.record_redirect(edit self, id: Id, location: Str) {
  link = address.resolve(@address_of(id), location)
    else return @ledger.settle(id, :failed("redirects to {location}"))
  target = @discover(link, id)
  @ledger.settle(id, :redirected(target))
}

fn Crawl.record_trouble(edit self, id: Id, why: Str) {
  @troubles.increment(id)
  if @troubles[id] < max_attempts { return @line.push_back(id) }
  @ledger.settle(id, :failed("{why}, on the last of {max_attempts} attempts"))
}

fn Crawl.discover(edit self, link: Link, found_on: Id?) -> Id {
  text = match link {
    :web(found) | :malformed(found) => found
  }

  if @ledger.find(text) is some(known) { return known }

  id = @ledger.add(text, found_on)
  if @reason_to_skip(link) is some(why) {
    @ledger.settle(id, :skipped(why))
  } else {
    @line.push_back(id)
  }

  id
}

fn Crawl.reason_to_skip(self, link: Link) -> Text? {
  :web(found) = link else return "not a valid address"
  if address.origin(found) != @origin { return "on another site" }
  if not @robots.allows(address.path_and_query(found)) { return "disallowed by robots.txt" }
  none
}

// The fate of each address in the ledger, if the run ends now. `ending` says why it does.
pub fn Crawl.fates(self, ending: Str) -> List<Fate> {
  @ledger.follow_aliases(List.filled_by(@ledger.entries.size, id => @fate(id, ending)))
}

fn Crawl.fate(self, id: Id, ending: Str) -> Fate {
  match @ledger.entries[id].state {
    :waiting => :skipped(ending)
    :saved(file) => :saved(file)
    :copy_of(original) => :aliased(original, "has the same text as")
    :redirected(target) => :aliased(target, "redirects to")
    :failed(why) => :failed(why)
    :skipped(why) => :skipped(why)
  }
}
