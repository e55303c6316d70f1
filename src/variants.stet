// Learns which changes to an address keep bringing nothing new, even if the pages aren't the same.
// An address that differs from a fetched one only by such a change is a *variant* of it. That makes
// it no alias, and only means that it can wait. It's learned for each usual line apart.
import ./harmless { HarmlessParts }
import ./ledger { Id }
import ./library { Library }
import ./pattern { Layout }
import ./route { Route }
import ./schedule { LineName }

// How many more results without new text it takes for a change to count as fruitless. Each find
// adds one, so a few deleted topics don't outweigh all those before them.
const first_credit = 3
const max_credit = 10
type Credit = Int where 0 <= it <= max_credit

// Every deleted topic shows the same apology, so one page can't show that a part is beside the
// point. It takes this many in one route, anywhere on the site.
const min_originals = 2

// Some parts of a route's addresses, which vary together.
data Change {
  parts: List<Text>,
  // The fetched pages, by their addresses without the parts.
  first_with_key: Map<Text, Id> = Map(),
  originals: Set<Id> = Set(),  // Those that it has only repeated.
  credits: Map<LineName, Credit> = Map(),
  // For each line in which it has had a find, how many addresses were known at the latest.
  known_at_find: Map<LineName, Size> = Map(),
}

fn Change.key(self, layout: Layout) -> Text { layout.key(part => @parts.has(part)) }

fn Change.index(edit self, id: Id, layout: Layout) {
  _ = @first_with_key.get_or_insert(@key(layout), id)
}

fn Change.credit(self, line: Str) -> Credit { @credits.get(line) else first_credit }

fn Change.is_within(self, other: Change) -> Bool {
  @parts.size < other.parts.size and @parts.all(part => other.parts.has(part))
}

pub type Variants {
  changes: Map<Text, List<Change>> = Map(),   // By route.
  beside_the_point: Set<List<Text>> = Set(),  // The parts of each change that has enough originals.
}

pub fn Variants.new() -> Variants { Variants {} }

// An address, with the name of its usual line.
pub data Subject { id: Id, layout: Layout, line: LineName }

// What the rest of the crawl has learned. `route` is the subject's, and `known` is how many
// addresses have been discovered.
pub data Evidence {
  route: read Route,
  harmless: read HarmlessParts,
  library: read Library,
  known: Size,
}

// `group` names the variants that share a line and a change. One that was discovered before a
// find among them is never given up.
pub data Variant { original: Id, parts: List<Text>, group: LineName, precedes_find: Bool }

// An ignored session code doesn't split a group. Any other ignored part does, since its rule may be
// wrong, and its few variants would be lost among the code's thousands.
fn Change.telling_parts(self, route: Route, harmless: HarmlessParts) -> List<Text> {
  unruled = @parts.filter(part => not route.ignores(part))
  if unruled.is_empty() { return @parts }
  @parts.filter(part => not unruled.all(other => harmless.in_more_routes(part, than: other)))
}

fn group_of(line: Str, change: Change, route: Route, harmless: HarmlessParts) -> LineName {
  "{line}, differing only in {change.telling_parts(route, harmless).join(" and ")}"
}

pub fn Variants.find(self, subject: Subject, route: Route, harmless: HarmlessParts) -> Variant? {
  // It takes another fetched page, and a change that has used up its tries in this line.
  claim if result is some(variant) {
    variant.original != subject.id
      and @beside_the_point.has(variant.parts)
      and any change in @changes[subject.layout.route] {
        change.parts == variant.parts and change.credit(subject.line) == 0
      }
  }

  (at, original) = try @nearest_change(subject, none)
  changes = @changes[subject.layout.route]
  change = changes[at]
  if not @is_fruitless(change, subject.line) { return none }

  // The find may be filed under another change, if a session code was ignored then or is now.
  precedes_find = changes.any(other => {
    subject.id < (other.known_at_find.get(subject.line) else 0)
      and other.telling_parts(route, harmless).all(part => change.parts.has(part))
  })

  Variant {
    original,
    parts: change.parts,
    group: group_of(subject.line, change, route, harmless),
    precedes_find,
  }
}

fn Variants.is_fruitless(self, change: Change, line: Str) -> Bool {
  change.credit(line) == 0 and @beside_the_point.has(change.parts)
}

// The position of the smallest change that leads to the address from another fetched page, and that
// page. If there are several, it's the one that's least likely to pick out a page. `behind` is the
// change that's known to have led from the page that this one repeats, if there is one.
fn Variants.nearest_change(self, subject: Subject, behind: List<Text>?) -> (Int, Id)? {
  claim if result is some((at, page)) {
    @changes.get(subject.layout.route) is some(changes)
      and 0 <= at < changes.size
      and page != subject.id
  }

  changes = try @changes.get(subject.layout.route)
  var fits = List<(Int, Id)>()
  for at, change in changes {
    if change.first_with_key.get(change.key(subject.layout)) is some(page) and page != subject.id {
      fits.push((at, page))
    }
  }

  fits
    .filter(((at, _)) => not fits.any(((other, _)) => changes[other].is_within(changes[at])))
    .max_by(((at, _)) => {
      change = changes[at]
      (@is_fruitless(change, subject.line), behind == change.parts, -change.credit(subject.line))
    })
}

pub type Lesson =
  | nothing
  | put_off(lines: List<LineName>)  // These have variants that can wait, as of now.
  | back_in_line(groups: List<LineName>)

// Takes in a page that has just been added to the library and to its route.
pub fn Variants.learn(edit self, page: Subject, evidence: Evidence) -> Lesson {
  // A page that has text of its own is counted as a find, and never against its change.
  claim after Variants.nearest_change returned some((_, original)) {
    if evidence.library.extra(page.id, original) is :new_text {
      last Variants.count_find returned lesson and result == lesson
    }
  }

  (id, name) = (page.id, page.layout.route)
  behind = change_behind(id, page.layout, evidence.route, evidence.library)
  if behind is some(parts) { @watch(name, parts, evidence.route) }
  for edit change in @changes.get_or_insert(name, []) { change.index(id, page.layout) }
  (at, original) = @nearest_change(page, behind) else return :nothing
  match evidence.library.extra(id, original) {
    :new_text => @note_find(page, at, evidence)
    // They may be another page of a list, or a box of random topics.
    :new_links => :nothing
    :common_text | :nothing => {
      repeated: Id? = if evidence.library.is_repeat_of(id, original) { original } else { none }
      @count_fruitless(name, at, page.line, repeated)
    }
  }
}

// Takes in an address that has led by a redirect to `page`, which has just been added to the
// library.
pub fn Variants.learn_redirect(edit self, hop: Subject, page: Id, evidence: Evidence) -> Lesson {
  (at, original) = @nearest_change(hop, none) else return :nothing
  if evidence.library.extra(page, original) is not :new_text { return :nothing }
  @note_find(hop, at, evidence)
}

// The subject has brought new text, by the change at this position in its route.
fn Variants.note_find(edit self, subject: Subject, at: Int, evidence: Evidence) -> Lesson {
  name = subject.layout.route
  @changes[name][at].known_at_find[subject.line] = evidence.known
  @count_find(name, at, subject.line, evidence.route, evidence.harmless)
}

// From now on, nothing is a variant of these pages.
pub fn Variants.forget(edit self, ids: Set<Id>) {
  for _, edit changes in @changes {
    for edit change in changes {
      change.first_with_key.retain((_, page) => not ids.has(page))
      change.originals = change.originals.difference(ids)
    }
  }
}

// The parts in which an address differs from that of a page to which it adds nothing.
fn change_behind(id: Id, layout: Layout, route: Route, library: Library) -> List<Text>? {
  original = try library.closest(id)
  if library.extra(id, original) is :new_text | :new_links { return none }
  other = route.layout_of(original)
  differing = layout.parts_differing_from(other)
  if differing.is_empty() or not route.names_page_alike(layout, other, differing) { return none }

  // That start=0 can be left out says nothing of start=20.
  differing.filter(part => not differing.any(default => default.starts_with("{part}=")))
}

fn Variants.watch(edit self, name: Str, parts: [Text], route: Route) {
  edit changes = @changes.get_or_insert(name, [])
  if changes.any(change => change.parts == parts) { return }
  var change = Change { parts }
  for id, layout in route.retired { change.index(id, layout) }
  for id, layout in route.samples { change.index(id, layout) }
  changes.push(change)
}

// A find also counts for each change that has the same parts and more.
fn Variants.count_find(
  edit self,
  name: Str,
  at: Int,
  line: Str,
  route: Route,
  harmless: HarmlessParts,
) -> Lesson {
  require 0 <= at < @changes[name].size

  // The change gets its tries back, and if its variants were waiting, their group is named.
  claim @changes[name][at].credit(line) >= 3
  claim if (old self).is_fruitless((old @changes)[name][at], line) {
    result is :back_in_line(named)
      and named.has(group_of(line, (old @changes)[name][at], route, harmless))
  }

  var groups = List<LineName>()
  spec found = @changes[name][at]
  for other in 0..@changes[name].size {
    invariant @changes.has(name) and @changes[name].size == (old @changes)[name].size
    invariant identical(@beside_the_point, old @beside_the_point)
    invariant if other <= at {
      identical(@changes[name][at], found)
    } else {
      @changes[name][at].credit(line) >= 3
        and if (old self).is_fruitless(found, line) {
          groups.has(group_of(line, found, route, harmless))
        }
    }

    if other != at and not @changes[name][at].is_within(@changes[name][other]) { continue }
    was_fruitless = @is_fruitless(@changes[name][other], line)
    edit change = @changes[name][other]
    change.credits[line] = (change.credit(line) + 1).clamp(first_credit, max_credit)
    if was_fruitless { groups.push_unique(group_of(line, change, route, harmless)) }
  }

  if groups.is_empty() { :nothing } else { :back_in_line(groups) }
}

fn Variants.count_fruitless(edit self, route: Str, at: Int, line: Str, repeated: Id?) -> Lesson {
  // One result costs one try.
  claim @changes[route][at].credit(line) >= (old @changes)[route][at].credit(line) - 1

  parts = copy @changes[route][at].parts
  before = @fruitless_lines(parts)
  edit change = @changes[route][at]
  change.credits[line] = max(change.credit(line) - 1, 0)
  if repeated is some(original) { change.originals.add(original) }
  if change.originals.size >= min_originals { @beside_the_point.add(parts) }
  lines = @fruitless_lines(parts).difference(before).keys()
  if lines.is_empty() { :nothing } else { :put_off(lines) }
}

// The lines, in any route, in which changing these parts is fruitless.
fn Variants.fruitless_lines(self, parts: [Text]) -> Set<LineName> {
  var lines = Set<LineName>()
  for _, changes in @changes {
    change = changes.first_where(change => change.parts == parts) else continue
    lines.extend(change.credits.keys().filter(line => @is_fruitless(change, line)))
  }

  lines
}
