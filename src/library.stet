// Remembers the text of each fetched page, to tell which pages are the same and which add anything.
part library_extras, library_lines

import bytes { Bytes }
import xxh
import ./changing { Cue, Line, Opening, Place }
import ./ledger { Id }
import ./lookout { Sight }
import ./outline

// A block is part of a menu once it's on this many of the pages that had new words, and also on one
// in `menu_share` of them. Copies don't count, or a page's own text would soon pass for a menu.
const min_menu_pages = 4
const menu_share = 10

// A post may be shown in a second route, such as a view for printing, but seldom in a third.
const min_menu_routes = 3

// Only hashes are kept, so that a large site fits in memory.
data Block { text: u64, outline: u64, size: Size, has_date: Bool, is_label: Bool }

// A list of titles counts for little, or it would get as many requests as the topics that it lists.
fn Block.weight(self) -> Size {
  if @is_label { 1 } else { @size }
}

pub type Reading { route: Text, blocks: List<Block>, openings: List<Opening> }
pub Reading is Bytes

pub fn read_text(route: Str, blocks: [Text], labels: Set<Text> = Set()) -> Reading {
  Reading {
    route,
    blocks: blocks.map(text => block_of(text, labels.has(text))),
    openings: blocks.map(text => changing.opening_of(text)),
  }
}

fn Reading.texts(self) -> Set<u64> { Set.of(@blocks.map(block => block.text)) }

fn block_of(text: Text, is_label: Bool) -> Block {
  shape = outline.of(text)
  Block {
    text: xxh.xxh64(text),
    outline: xxh.xxh64(shape.text),
    size: text.size,
    has_date: shape.has_date,
    is_label,
  }
}

// A picture or a download is one block, which counts as a little new material whatever its size.
pub fn read_file(route: Str, body: [u8]) -> Reading {
  hash = xxh.xxh64(body)
  block = Block { text: hash, outline: hash, size: 1, has_date: false, is_label: false }
  Reading { route, blocks: [block], openings: [hash] }
}

// What a page looks like, whatever its numbers. Changing lines are kept, so that a look means the
// same all through a run.
pub fn Reading.sight(self) -> Sight {
  outlines = @blocks.map(block => block.outline)
  Sight {
    look: :page(xxh.xxh64(outlines.flat_map(shape => shape.le_bytes()))),
    route: @route,
    outlines: Set.of(outlines),
    size: @blocks.sum(block => block.size),
  }
}

// What a page adds to those before it.
pub type Novelty =
  | words(bytes: Size)  // Text whose outline hasn't been seen.
  | numbers             // Familiar text with new numbers, which aren't dates.
  | dates               // Familiar text with new dates.
  | repeats             // Only text that's on other pages.
  | copy_of(Id)
  | empty  // Nothing but menus.

// Two pages that are both empty say nothing about whether their addresses mean the same.
pub type Likeness = same | different | both_empty

// Where a block has been seen, leaving out copies.
data Sightings {
  pages: List<Id> = [],
  fresh_pages: Size = 0,
  routes: List<u64> = [],  // The hashes of up to `min_menu_routes` of them.
}

pub type Library {
  readings: Map<Id, Reading> = Map(),
  sightings: Map<u64, Sightings> = Map(),
  outlines: Set<u64> = Set(),
  fresh_pages: Size = 0,  // How many pages had new words.
  // For each route, the outlines whose numbers change by themselves.
  counters: Map<Text, Set<u64>> = Map(),
  clocks: Set<u64> = Set(),  // The counters that change singly, and are on the start page once.
  // The pages that have room for a line beside their own text, which files and dead links don't.
  pages_by_route: Map<Text, List<Id>> = Map(),
  lines: Set<Line> = Set(),
  // For each page that has been fetched again, where it had changed, apart from the known lines.
  changes: Map<Id, Set<Place>> = Map(),
  swapped: Set<Id> = Set(),  // Those that had nothing left of their own, as when the site is down.
}

pub fn Library.new() -> Library { Library {} }

pub fn Library.add(edit self, id: Id, take reading: Reading) -> Novelty {
  novelty = @novelty_of(reading)
  if novelty is not :copy_of(_) { @index(id, reading, is_fresh: novelty is :words(_)) }
  if reading.blocks.size > 1 { @pages_by_route.get_or_insert(reading.route, []).push(id) }
  @readings[id] = reading
  novelty
}

pub fn Library.has(self, id: Id) -> Bool { @readings.has(id) }

// Leaves it as if these pages had never been added.
pub fn Library.forget(edit self, ids: Set<Id>) {
  @readings.retain((id, _) => not ids.has(id))
  @changes.retain((id, _) => not ids.has(id))
  @swapped = @swapped.difference(ids)
  @reread()
}

// Takes in an address of `route` that redirects to a page, as if it had shown that page itself.
pub fn Library.add_redirect(edit self, id: Id, route: Str, page: Id) {
  _ = @add(id, Reading { ..@readings[page], route })
}

fn Library.index(edit self, id: Id, reading: Reading, is_fresh: Bool) {
  if is_fresh { @fresh_pages += 1 }
  route = xxh.xxh64(reading.route)
  for block in reading.blocks {
    @outlines.add(block.outline)
    edit seen = @sightings.get_or_insert(block.text, Sightings {})
    if seen.pages.last() == id { continue }
    seen.pages.push(id)
    if is_fresh { seen.fresh_pages += 1 }
    if seen.routes.size < min_menu_routes { seen.routes.push_unique(route) }
  }
}

fn Library.novelty_of(self, reading: Reading) -> Novelty {
  content = @content(reading)
  if content.is_empty() { return :empty }

  unseen = content.filter(block => not @sightings.has(block.text))
  new_bytes = unseen.filter(block => not @outlines.has(block.outline)).sum(block => block.weight())
  if new_bytes > 0 { return :words(new_bytes) }
  if unseen.any(block => block.has_date) { return :dates }
  if not unseen.is_empty() { return :numbers }
  :copy_of(@find_original(reading, content) else return :repeats)
}

// An original has every block of its copy, so only the pages with the rarest one need a look.
fn Library.find_original(self, reading: Reading, content: [Block]) -> Id? {
  rarest = try content.min_by(block => @sightings[block.text].pages.size)
  wording = @wording(reading)
  @sightings[rarest.text].pages.first_where(id => @wording(@readings[id]) == wording)
}

// A page of the same route that shares some text with this one alone, and differs only in numbers.
pub fn Library.near_original(self, id: Id) -> Id? {
  reading = @readings[id]
  for block in @content(reading) {
    [earlier, _] = @sightings[block.text].pages else continue
    other = @readings[earlier]
    if other.route == reading.route and @outlines_of(other) == @outlines_of(reading) {
      return earlier
    }
  }

  none
}

// Menus are included, because one minute's clock may be on enough pages to pass for one.
fn Library.outlines_of(self, reading: Reading) -> List<u64> {
  @without_lines(reading).map(block => block.outline).sorted()
}

// Pages are compared afresh each time, because more is known about the menus as the run goes on.
pub fn Library.compare(self, a: Id, b: Id) -> Likeness {
  if @content(@readings[a]).is_empty() and @content(@readings[b]).is_empty() { return :both_empty }
  if @wording(@readings[a]) == @wording(@readings[b]) { :same } else { :different }
}

// Takes in a second fetch of the same address, which may reveal a changing line. Numbers that have
// changed are clocks or counters, and are left out of the route's comparisons from now on. Returns
// true if nothing else has changed.
pub fn Library.recheck(edit self, id: Id, again: Reading) -> Bool {
  @learn_lines(id, again)
  gone = Set.of(outlines_only_in(@readings[id], again))
  var changed = Map<u64, Int>()
  for shape in outlines_only_in(again, @readings[id]) {
    if gone.has(shape) { changed.increment(shape) }
  }

  for shape, count in changed {
    @counters.get_or_insert(again.route, Set()).add(shape)
    is_clock = count == 1 and @readings[@start_page()].count_outline(shape) == 1
    if is_clock { @clocks.add(shape) } else { @clocks.swap_remove(shape) }
  }

  @wording(@readings[id]) == @wording(again)
}

// The outlines of the blocks that the other reading lacks. Known lines are included, since a clock
// that's one of them may not be found in its place on every page.
fn outlines_only_in(reading: Reading, other: Reading) -> List<u64> {
  shared_texts = other.texts()
  reading.blocks.filter(block => not shared_texts.has(block.text)).map(block => block.outline)
}

// It's sorted, so that a list in another order reads the same.
fn Library.wording(self, reading: Reading) -> List<u64> {
  @compared_blocks(reading).map(block => block.text).sorted()
}

fn Library.compared_blocks(self, reading: Reading) -> List<Block> {
  @steady_blocks(reading).filter(block => not @is_surely_menu(block))
}

// What may count as new.
fn Library.content(self, reading: Reading) -> List<Block> {
  @steady_blocks(reading).filter(block => not @is_menu(block))
}

// The blocks that don't change by themselves. A page has one clock, so a second is likely a post.
fn Library.steady_blocks(self, reading: Reading) -> List<Block> {
  counters = @counters.get(reading.route)
  ambiguous = @clocks.keys().filter(shape => reading.count_outline(shape) > 1)
  @without_lines(reading).filter(block => {
    is_counter = counters is some(outlines) and outlines.has(block.outline)
    not is_counter or ambiguous.has(block.outline)
  })
}

fn Reading.count_outline(self, shape: u64) -> Int { @blocks.count(block => block.outline == shape) }

fn Library.is_menu(self, block: Block) -> Bool {
  seen = @sightings.get(block.text) else return false
  seen.fresh_pages >= min_menu_pages and seen.fresh_pages * menu_share >= @fresh_pages
}

// A common reply, such as "Thanks", can pass for a menu, and it may be all that tells two pages
// apart.
fn Library.is_surely_menu(self, block: Block) -> Bool {
  if not @is_menu(block) { return false }
  seen = @sightings[block.text]
  block.is_label
    or seen.routes.size == min_menu_routes
    or (seen.pages[0] == @start_page() and seen.fresh_pages * 2 > @fresh_pages)
}

fn Library.start_page(self) -> Id { @readings.key_at(0) }
