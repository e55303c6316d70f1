// Measures what a page adds to another that's nearly the same, such as one with an older list of
// the latest posts.
part of library

// The most that a page has, and the other lacks.
pub type Extra =
  | new_text     // Text that no earlier page had, other than that of links.
  | new_links    // It's mostly other text, and some of its links are new.
  | common_text  // Text from other pages of this route alone, which may be a reply like "Thanks".
  | nothing

pub fn Library.extra(self, id: Id, other: Id) -> Extra {
  blocks = @compared_blocks(@readings[id])
  texts = @readings[other].texts()
  own = blocks.filter(block => not texts.has(block.text))
  unseen = own.filter(block => @sightings[block.text].pages[0] == id)
  if unseen.any(block => not block.is_label) { return :new_text }

  is_mostly_own = own.sum(block => block.size) * 2 > blocks.sum(block => block.size)
  if is_mostly_own and not unseen.is_empty() { return :new_links }
  if own.any(block => not block.is_label and @sightings[block.text].routes.size == 1) {
    return :common_text
  }

  :nothing
}

// Whether a page has common text that the other lacks, and isn't just some third page again, as a
// link to one of that page's posts would show.
pub fn Library.may_add_a_reply(self, id: Id, other: Id) -> Bool {
  [other, @closest(id) else other].all(page => @extra(id, page) is :common_text)
}

// Of the pages that brought this one's text to its route, the one that has the most of it.
pub fn Library.closest(self, id: Id) -> Id? {
  reading = @readings[id]
  blocks = @compared_blocks(reading)
  sources = blocks.filter_map(block => {
    @sightings[block.text].pages.first_where(page => @readings[page].route == reading.route)
  })

  Set.of(sources).keys().filter(page => page != id).max_by(page => @weight_on(page, blocks))
}

// Whether most of a page is on the other one, and came from there. Having nothing new isn't enough,
// since a box may have shown all the titles on another page of a list.
pub fn Library.is_repeat_of(self, id: Id, other: Id) -> Bool {
  blocks = @compared_blocks(@readings[id])
  @closest(id) == other and @weight_on(other, blocks) * 2 > blocks.sum(block => block.weight())
}

// Whether either page has most of the other, as a topic does before and after a reply.
pub fn Library.are_versions(self, a: Id, b: Id) -> Bool {
  [(a, b), (b, a)].any(((page, other)) => {
    blocks = @compared_blocks(@readings[page])
    @weight_on(other, blocks) * 2 >= blocks.sum(block => block.weight())
  })
}

fn Library.weight_on(self, page: Id, blocks: [Block]) -> Int {
  texts = @readings[page].texts()
  blocks.filter(block => texts.has(block.text)).sum(block => block.weight())
}
