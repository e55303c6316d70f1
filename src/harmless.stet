// Where each address part has made no difference, anywhere on the site.
import ./ledger { Id }

// One text isn't enough, since every deleted topic shows the same apology.
const min_texts = 2

data Sightings { texts: Set<Id> = Set(), routes: Set<Text> = Set() }

pub type HarmlessParts { by_name: Map<Text, Sightings> = Map() }

pub fn HarmlessParts.new() -> HarmlessParts { HarmlessParts {} }

// `original` is the page that was shown again, if it was copied.
pub fn HarmlessParts.add(edit self, part: Str, route: Str, original: Id?) {
  edit seen = @by_name.get_or_insert(part, Sightings {})
  seen.routes.add(route)
  if original is some(text) { seen.texts.add(text) }
}

pub fn HarmlessParts.forget(edit self, ids: Set<Id>) {
  for _, edit seen in @by_name { seen.texts = seen.texts.difference(ids) }
}

pub fn HarmlessParts.names(self) -> List<Text> { @by_name.keys() }

pub fn HarmlessParts.has_enough_texts(self, part: Str) -> Bool {
  (@by_name.get(part)?.texts.size else 0) >= min_texts
}

// A session code is harmless all over the site, and that sets it apart from a route's own parts.
pub fn HarmlessParts.in_more_routes(self, part: Str, than: Str) -> Bool {
  (@by_name.get(part)?.routes.size else 0) > (@by_name.get(than)?.routes.size else 0)
}
