// The folder that a rescue leaves behind.
import csv
import file_trees
import io
import ./address
import ./ledger { Id }
import ./visitor { Document }

// How much of an address goes into its file's name.
const max_name_hint = 80

// A page that's judged to be a copy is still kept, in case the judgment was wrong.
pub type Shelf = pages | copies

pub type Archive { folder: Path }

// A killed run keeps its lock for as long as the system takes to end it.
const lock_wait = 200ms

// Keeps other runs out until it's dropped, or the program ends. It leaves no file.
pub fn lock(folder: Path) -> io.Lock {
  io.make_folders(folder)
  io.lock("{folder}/", lock_wait)
}

// A run that was killed as it began may have left a save unfinished.
pub fn is_unused(folder: Path) -> Bool {
  io.list_names(folder).all(name => file_trees.is_unfinished(name))
}

pub fn open(folder: Path) -> Archive {
  io.append_lines("{folder}/index.csv", [], header: csv_line(["address", "file"]))
  for shelf in Shelf.all { io.make_folders("{folder}/{shelf.name}") }
  Archive { folder }
}

// Returns the file's path inside the archive. index.csv is kept up as pages are saved, so that they
// can be identified even if the program is killed before it writes its reports.
pub fn Archive.save_page(
  self,
  shelf: Shelf,
  id: Id,
  page_address: Str,
  document: Document,
) -> Text {
  claim if succeeds {
    any io.save(_, bytes, _) returned _ { bytes == document.body }
  }

  name = file_name(id, page_address, document.media_type)
  io.save("{@folder}/{shelf.name}/{name}", document.body)
  file = file_of(shelf, id, page_address, document.media_type)
  io.append_lines("{@folder}/index.csv", csv_line([page_address, file]))
  file
}

// Removes an address's file, and its row in index.csv.
pub fn Archive.discard_page(self, id: Id) {
  index: Path = "{@folder}/index.csv"
  prefix = name_prefix(id)
  rows = io.read_text(index)
  kept = rows.lines().filter(row => not (row.cut_last('/').1 else "").starts_with(prefix))
  io.save(index, kept.map(row => "{row}\n").join(""))
  for shelf in Shelf.all {
    for name in io.list_names("{@folder}/{shelf.name}") {
      if name.starts_with(prefix) { io.remove("{@folder}/{shelf.name}/{name}") }
    }
  }
}

pub fn Archive.save_report(self, name: Str, text: Str) { io.save("{@folder}/{name}", text) }

// A page's path inside the archive.
pub fn file_of(shelf: Shelf, id: Id, page_address: Str, media_type: Str) -> Text {
  "{shelf.name}/{file_name(id, page_address, media_type)}"
}

fn csv_line(cells: [Text]) -> Text {
  var writer = csv.Writer.for_programs(',', :lf)
  writer.write_row(cells)
  writer.take_text()
}

// The id makes the name unique. The rest only helps a person to find the page.
fn file_name(id: Id, page_address: Str, media_type: Str) -> Text {
  path = address.path_and_query(page_address)
  hint = path.split_in(not_alphanumeric).filter(word => not word.is_empty()).join("-")
  "{name_prefix(id)}{hint.first_bytes(max_name_hint)}.{extension(media_type, path)}"
}

fn name_prefix(id: Id) -> Text { "{id.zero_pad(6)}-" }

const not_alphanumeric = ascii_set_where(c => not (c.is_letter() or c.is_digit()))

fn extension(media_type: Str, path: Str) -> Str {
  if media_type.contains("html") { return "html" }
  ending = path.cut('?').0.cut_last('.').1 else ""
  if 1 <= ending.size <= 5 and ending.find_in(not_alphanumeric) is none { ending } else { "bin" }
}
