// Rebuilds a rescue from its record. A crawl uses no ports, so the same findings lead it to just
// where it was.
import ./archive { Shelf }
import ./crawl { Crawl }
import ./finding { Finding }
import ./journal { Entry, Terms }
import ./ledger { Id }
import ./visitor { Document }

// The entry can't have come next in this version of the program.
pub data Unfit {}

pub data History {
  start: Text,
  terms: Terms? = none,  // The latest.
  crawl: Crawl? = none,  // There's none until robots.txt has been read.
}

pub fn History.add(edit self, take entry: Entry) {
  match take entry {
    :start(_) => fail Unfit {}
    :terms(terms) => {
      @crawl = @crawl_under(terms)
      @terms = terms
    }
    :finding(id, finding) => @replay(id, finding)
  }
}

// Hands over the crawl, for a run with these terms.
pub fn History.crawl_under(edit self, terms: Terms) -> Crawl {
  var crawl = @crawl.take() else return Crawl(@start, terms.obeyed(), terms.patience)
  crawl.carry_on()
  crawl
}

fn History.replay(edit self, id: Id, finding: Finding) {
  edit crawl = @crawl else fail Unfit {}
  if crawl.next() != id { fail Unfit {} }
  target = copy crawl.address_of(id)
  crawl.record(
    id,
    finding,
    (shelf, page, _) => archive.file_of(shelf, id, target, page.media_type),
    _ => {},
  )
}
