// Rates what each request brought, and counts that for or against a line.
part of crawl

fn Crawl.yield_of(self, id: Id, novelty: Novelty) -> Yield {
  // A page with new words never counts against its pattern.
  claim if novelty is :words(_) { not result.is_dry() }

  match novelty {
    :words(bytes) if bytes >= 1000 => :much_new
    :words(bytes) if bytes >= 200 => :some_new
    :words(_) => :little_new
    :numbers if @feeds_itself(id) => :stamped_out
    :numbers => :new_numbers
    :dates => :stamped_out
    :repeats => :repeats
    :copy_of(_) => :copy_of_other
    :empty => :empty
  }
}

// Pages that differ only in their numbers may be data, such as scores. But if each leads to the
// next, they may also go on for ever. This goes by lines and not by patterns, since it's a line
// that would never be abandoned, and a trap's line has many patterns.
fn Crawl.feeds_itself(self, id: Id) -> Bool {
  @ledger.trail(@ledger.as_linked(id), trail_length)
    .any(page => @lineup.usual_line(page) == @lineup.usual_line(id))
}

fn Crawl.record_yield(edit self, id: Id, yield: Yield) {
  line = @line_of(id)
  is_excused = line.tier is :usual and yield.is_dry() and @is_link_to_own_page(id)
  @lineup.record(line, if is_excused { :excused(yield) } else { :rated(yield) })
  @rate_redirects(id, yield)
}

// Whether an address was found on a page with new words, has that page's form, and has led to it
// again, as a post's link does. The topic's later pages may have that form too.
fn Crawl.is_link_to_own_page(self, id: Id) -> Bool {
  link = @ledger.as_linked(id)
  finder = @ledger.entries[link].found_on else return false
  page = @stand_in(finder)?.id else finder
  if not @fresh.has(page) or not @have_same_pattern(link, page) { return false }
  end = @ledger.destination(id)
  shown = if @library.has(end) { end } else { @alias_of(end)?.id else return false }
  shown == page
    or (@library.is_repeat_of(shown, page) and @library.extra(shown, page) is not :new_text)
}
