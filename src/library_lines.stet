// Learns the site's changing lines from second fetches, and leaves them out of the pages.
part of library

fn Library.without_lines(self, reading: Reading) -> List<Block> {
  @positions_without_lines(reading).map(at => reading.blocks[at])
}

fn Library.positions_without_lines(self, reading: Reading) -> List<Size> {
  lines = @lines.filter_map(line => line.position(reading.route, reading.openings))
  List.filled_by(reading.blocks.size, at => Size(at)).filter(at => not lines.has(at))
}

// The blocks whose text the other reading lacks, and whether each is a known line.
fn Library.positions_only_in(self, reading: Reading, other: Reading) -> List<(Size, Bool)> {
  (texts, unknown) = (other.texts(), Set.of(@positions_without_lines(reading)))
  List
    .filled_by(reading.blocks.size, at => Size(at))
    .filter(at => not texts.has(reading.blocks[at].text))
    .map(at => (at, not unknown.has(at)))
}

// The blocks in whose place the other reading has other text, by their positions. A line is only
// left out if it's known in both, since it may have been learned by a neighbor that has changed.
fn Library.replaced(self, reading: Reading, other: Reading) -> Map<Size, Place> {
  var new_cues = Set<Cue>(), unknown_cues = Set<Cue>(), places = Map<Size, Place>()
  for (at, is_known) in @positions_only_in(other, reading) {
    new_cues.extend(changing.words_at(other.openings, at))
    if not is_known { unknown_cues.extend(changing.words_at(other.openings, at)) }
  }

  for (at, is_known) in @positions_only_in(reading, other) {
    words = changing.words_at(reading.openings, at)
      .filter(cue => if is_known { unknown_cues.has(cue) } else { new_cues.has(cue) })
    if not words.is_empty() {
      places[at] = words + changing.distances_at(reading.openings, at)
    }
  }

  places
}

// An earlier page of the route that has other words where this one's may be a changing line, if
// this one has no new words anywhere else. It's an old one, since a line may change only slowly.
pub fn Library.page_with_other_line(self, id: Id) -> Id? {
  reading = @readings[id]
  pages = try @pages_by_route.get(reading.route)
  earlier = pages[pages.size / 4]
  old_outlines = Set.of(@readings[earlier].blocks.map(block => block.outline))
  replaced = @replaced(reading, @readings[earlier])
  var is_suspect = false
  for at in @positions_without_lines(reading) {
    block = reading.blocks[at]
    if old_outlines.has(block.outline) { continue }
    if replaced.has(at) {
      is_suspect = true
    } else if @sightings.get(block.text)?.pages.first() == id {
      return none
    }
  }

  if is_suspect { earlier } else { none }
}

// A post can be edited, but that doesn't change another kind of page in the same place. The start
// page is a kind of its own, for the sake of sites that have just one route.
fn Library.are_different_kinds(self, a: Id, b: Id) -> Bool {
  start = @start_page()
  a != b and (a == start or b == start or @readings[a].route != @readings[b].route)
}

// A page to fetch again, which would show whether the changes in this one are the site's lines.
// It's the oldest of those that haven't been fetched again yet, if there are any.
pub fn Library.witness_for(self, id: Id) -> Id? {
  cues = Set.of(@changes[id].keys().flat_map(place => place))
  @readings.keys()
    .filter(other => @are_different_kinds(id, other) and @readings[other].has_any(cues))
    .min_by(other => @changes.has(other))
}

fn Reading.has_any(self, cues: Set<Cue>) -> Bool {
  for at in 0..@openings.size {
    if changing.words_at(@openings, at).any(cue => cues.has(cue)) { return true }
  }

  false
}

// Whether a second fetch has nothing left of a page's own text.
pub fn Library.has_lost_its_text(self, id: Id, again: Reading) -> Bool {
  texts = again.texts()
  not @content(@readings[id]).any(block => texts.has(block.text))
}

// Whether less than half of a page's own text is left, whatever its numbers are now.
pub fn Library.has_lost_most_text(self, id: Id, again: Reading) -> Bool {
  (content, outlines) = (@content(@readings[id]), again.sight().outlines)
  left = content.filter(block => outlines.has(block.outline))
  left.sum(block => block.size) * 2 < content.sum(block => block.size)
}

// A line is learned when two kinds of page have changed in one place, which most pages of their
// routes have. One of them has to have kept some text, or a notice may have replaced them both.
fn Library.learn_lines(edit self, id: Id, again: Reading) {
  places = @replaced(@readings[id], again).values()
  if @has_lost_its_text(id, again) { @swapped.add(id) }
  known = @lines.size
  for other, other_places in @changes {
    if not @are_different_kinds(id, other) { continue }
    if @swapped.has(id) and @swapped.has(other) { continue }
    routes = [again.route, @readings[other].route]
    var lines = Set<Line>()
    for place in places {
      for other_place in other_places {
        lines.extend(changing.lines_behind(place, other_place, routes))
      }
    }

    for line in lines {
      if routes.all(route => @is_on_most_pages(line.place, route)) { @lines.add(line) }
    }
  }

  @changes.get_or_insert(id, Set()).extend(places)
  if @lines.size > known { @reread() }
}

fn Library.is_on_most_pages(self, place: Place, route: Str) -> Bool {
  pages = @pages_by_route.get(route) else return false
  pages.count(id => changing.find(place, @readings[id].openings) is not none) * 2 > pages.size
}

// Until a line was known, copies seemed to have new words, and so their text could pass for a menu.
fn Library.reread(edit self) {
  readings = replace(edit @readings, Map())
  self = Library {
    counters: @counters,
    clocks: @clocks,
    lines: @lines,
    changes: @changes,
    swapped: @swapped,
  }

  for id, reading in take readings { _ = @add(id, reading) }
}
