// Recognizes the lines that a site puts on its pages and whose words change by themselves, such as
// who is online. Their text is no guide, so they're known by where they stand.
import xxh
import ./outline

// The hash of a block's first word. A page is seen here as the list of its blocks' openings.
pub type Opening = u64

// Stands for the opening of what's above a page's first block, or below its last.
const edge: Opening = 0

pub fn opening_of(text: Str) -> Opening { xxh.xxh64(outline.of(text.cut(' ').0).text) }

pub type Cue =
  | above(Opening)  // How the block just above begins.
  | own(Opening)
  | below(Opening)
  | from_top(Int)  // How many blocks are above.
  | from_bottom(Int)

pub fn distances_at(page: [Opening], at: Size) -> [Cue; 2] {
  [:from_top(at), :from_bottom(page.size - 1 - at)]
}

pub fn words_at(page: [Opening], at: Size) -> [Cue; 3] {
  [:above(page.get(at - 1) else edge), :own(page[at]), :below(page.get(at + 1) else edge)]
}

// The cues that stayed the same while a block's text changed.
pub type Place = List<Cue>

// Returns none if two blocks fit, because one of them is then likely to be a post.
pub fn find(place: Place, page: [Opening]) -> Size? {
  claim if result is some(found) {
    every at in 0..page.size { fits(place, page, at) == (at == found) }
  }

  var found: Size? = none
  for at in 0..page.size {
    if not fits(place, page, at) { continue }
    if found is not none { return none }
    found = at
  }

  found
}

fn fits(place: Place, page: [Opening], at: Size) -> Bool {
  place.all(cue => words_at(page, at).has(cue) or distances_at(page, at).has(cue))
}

// Without a first word of its own, a line can't be told from a post in the same place. So it's only
// looked for in a route where it has been seen to change.
pub data Line { place: Place, only_in: Text? }

// The ways to find a line that would explain a change in each of two routes. Its words find it on
// a page of any shape, and its distance from an end tells it from a post that has the same words.
pub fn lines_behind(one: Place, other: Place, routes: [Text]) -> List<Line> {
  exact = one.filter(cue => other.has(cue))
  words = exact.filter(cue => cue is not :from_top(_) | :from_bottom(_))
  if words.is_empty() or own_cue(one) != own_cue(other) { return [] }
  [words, exact].flat_map(place => {
    if own_cue(place) is not none { return [Line { place, only_in: none }] }
    routes.map(route => Line { place, only_in: route })
  })
}

fn own_cue(place: Place) -> Cue? { place.first_where(cue => cue is :own(_)) }

pub fn Line.position(self, route: Str, page: [Opening]) -> Size? {
  if @only_in is some(only) and only != route { none } else { find(@place, page) }
}
