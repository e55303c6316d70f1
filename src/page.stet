// Reads the text and the links of a page.
import html
import html/appearance
import ./address { Link }
import ./encoding
import ./references

// `blocks` has the text of each paragraph, cell, heading and so on, and a line for each file
// that the page shows or offers. `labels` has the blocks that are mostly the text of links.
pub data Page { blocks: List<Text> = [], labels: Set<Text> = Set(), links: List<Link> = [] }

// A value this long in a file's query is likely to be a session code.
const min_code_size = 16

pub fn is_html(media_type: Str, body: [u8]) -> Bool {
  media_type.contains("html") or (media_type == "" and body.trim().starts_with("<"))
}

// Returns none for a file that isn't text, such as a picture. `charset` is the response's.
pub fn read(page_address: Str, media_type: Str, body: [u8], charset: Text? = none) -> Page? {
  if is_html(media_type, body) {
    return read_html(page_address, encoding.decode(body), charset)
  }

  if not (media_type.starts_with("text/") or media_type.ends_with("xml")) { return none }

  source = encoding.decode(body)
  named = if media_type == "text/css" { references.in_style(source) } else { List<Text>() }
  Page {
    blocks: source.lines().filter(line => not line.is_blank()).map(line => copy line.trim()),
    links: resolve_all(page_address, named, charset),
  }
}

fn resolve_all(base: Str, named: [Text], charset: Text?) -> List<Link> {
  named.filter_map(link => address.resolve(base, encoding.as_requested(link, charset)))
}

// The elements whose text isn't shown.
type Code = script | style

fn read_html(page_address: Str, source: Str, response_charset: Text? = none) -> Page {
  var page = Page {}, named = List<Text>(), base: Text? = none, charset = response_charset
  var draft = Draft {}, code: Code? = none, is_in_link = false
  for token in html.tokenizer(source) {
    match token {
      :start(tag) => {
        if appearance.separates_words(tag.name) { page.end_block(edit draft) }
        code = Code.from_name(tag.name)
        if tag.name == "a" { is_in_link = tag.get("href") is not none }
        named.append(references.in_tag(tag))
        if references.exhibit(tag) is some(file) { page.add_file(tag.name, file) }
        if tag.name == "base" and base is none { base = base_in(tag, page_address, charset) }
        if tag.name == "meta" and charset is none { charset = charset_in(tag) }
      }
      :end(name) => {
        if appearance.separates_words(name) or name == "title" { page.end_block(edit draft) }
        if name == "a" { is_in_link = false }
        code = none
      }
      :text(css) if code is some(:style) => named.append(references.in_style(css))
      :text(more) => if code is none {
        draft.text.add(more)
        if is_in_link { draft.link_bytes += more.trim().size }
      }
      :comment(_) => {}
    }
  }

  page.end_block(edit draft)
  base_address: Text = base else page_address
  Page { ..page, links: resolve_all(base_address, named, charset) }
}

// The block that's being read.
data Draft { text: Text = "", link_bytes: Int = 0 }

fn Page.end_block(edit self, edit draft: Draft) {
  block = draft.text.replace("\u{a0}", " ").words().list().join(" ")
  if not block.is_blank() {
    if draft.link_bytes * 2 > block.size { @labels.add(block) }
    @blocks.push(block)
  }

  draft = Draft {}
}

// The pages of a gallery, or of a list of downloads, may differ in nothing but their files.
fn Page.add_file(edit self, tag_name: Str, file: Str) {
  (path, query) = file.cut('?')
  pairs = (query else "").split('&').filter(pair => not is_session_code(pair.cut('=').1 else ""))
  block = "<{tag_name} {path.cut(';').0}?{pairs.join("&")}>"
  if tag_name == "a" { @labels.add(block) }
  @blocks.push(block)
}

fn is_session_code(value: Str) -> Bool {
  value.size >= min_code_size and not references.is_file_name(value)
}

fn base_in(tag: html.Tag, page_address: Str, charset: Text?) -> Text? {
  href = encoding.as_requested(try tag.get("href"), charset)
  :web(base) = try address.resolve(page_address, href) else return none
  base
}

fn charset_in(meta: html.Tag) -> Text? {
  if meta.get("charset") is some(label) { return label }
  encoding.named_in(try meta.get("content"))
}
