// The addresses that the user has named with --exclude.
import ./address

pub spec fn is_named(target: Str, texts: [Text]) -> Bool {
  any text in texts { address.path_and_query(target).contains(text) }
}

// The first of the texts that excludes a resolved address, if any does.
pub fn first_match(texts: [Text], target: Str) -> Text? {
  claim (result is not none) == is_named(target, texts)

  path = address.path_and_query(target)
  texts.first_where(text => path.contains(text))
}

// What addresses.csv says of an address that this text has left out.
pub fn detail(text: Str) -> Text { "excluded by --exclude {text}" }
