// The folder that a rescue leaves behind.
import csv
import file_changes
import file_trees
import io
import ./address
import ./ledger { Id }
import ./visitor { Document }

// How much of an address goes into its file's name.
const max_name_hint = 80

// A page that's judged to be a copy is still kept, in case the judgment was wrong.
pub type Shelf = pages | copies

// A page's file.
pub data Filed { id: Id, page_address: Text, shelf: Shelf, name: Text, size: Size }

pub fn filed(shelf: Shelf, id: Id, page_address: Str, media_type: Str, size: Size) -> Filed {
  Filed { id, page_address, shelf, name: file_name(id, page_address, media_type), size }
}

// Its path inside the archive.
pub fn Filed.file(self) -> Text { "{@shelf.name}/{@name}" }

fn Filed.path_in(self, folder: Path) -> Path { "{folder}/{@shelf.name}/{@name}" }

pub fn Filed.size_in(self, folder: Path) -> Int? { io.stat(@path_in(folder))?.size }

pub fn Filed.is_whole_in(self, folder: Path) -> Bool {
  @size_in(folder) is some(size) and size >= @size
}

fn Filed.index_row(self) -> Text { csv_line([@page_address, @file()]) }

// The files that earlier runs have written.
pub type Stock {
  pub readonly kept: Map<Id, Filed> = Map(),  // Oldest first.
  leftovers: Map<Id, Filed> = Map(),          // These stay until they're fetched again.
  discarded: List<Filed> = [],
}

pub fn Stock.new() -> Stock { Stock {} }

pub fn Stock.add(edit self, take page: Filed) {
  if @leftovers.swap_remove(page.id) is some(earlier) { @discarded.push(earlier) }
  @kept[page.id] = page
}

pub fn Stock.discard(edit self, id: Id) {
  @discarded.push(@kept.get(id) else return)
  @kept.retain((other, _) => other != id)
}

pub fn Stock.unlist(edit self, ids: Set<Id>) {
  for id, page in @kept {
    if ids.has(id) { @leftovers[id] = page }
  }

  @kept.retain((id, _) => not ids.has(id))
}

pub fn Stock.ids(self) -> Set<Id> {
  Set.of(@kept.keys() + @leftovers.keys() + @discarded.map(page => page.id))
}

// The saved pages whose files are missing or have been cut short.
pub fn Stock.lost_in(self, folder: Path) -> List<Id> {
  @kept.keys().filter(id => @kept[id].shelf is :pages and not @kept[id].is_whole_in(folder))
}

pub type Archive { folder: Path, leftovers: Map<Id, Filed> }

// A killed run keeps its lock for as long as the system takes to end it.
const lock_wait = 200ms

// Keeps other runs out until it's dropped, or the program ends. It leaves no file.
pub fn lock(folder: Path) -> io.Lock {
  io.make_folders(folder)
  io.lock("{folder}/", lock_wait)
}

// A run that was killed as it began may have left a save unfinished.
pub fn is_unused(folder: Path) -> Bool {
  io.list_names(folder).all(name => file_trees.is_unfinished(name))
}

// The addresses that have a file, as far as the names show.
pub fn ids_in(folder: Path) -> List<Id> {
  var ids = List<Id>()
  for shelf in Shelf.all {
    if not io.exists("{folder}/{shelf.name}") { continue }
    ids.extend(io.list_names("{folder}/{shelf.name}").filter_map(name => id_in(name)))
  }

  ids
}

// Finishes or clears away whatever a killed run was in the middle of.
pub fn open(folder: Path, stock: Stock) -> Archive {
  _ = file_changes.remove_temps(folder)
  for shelf in Shelf.all {
    io.make_folders("{folder}/{shelf.name}")
    _ = file_changes.remove_temps("{folder}/{shelf.name}")
    io.sync("{folder}/{shelf.name}")
  }

  for page in stock.discarded {
    is_replaced = (stock.kept.get(page.id) else stock.leftovers.get(page.id))?.file() == page.file()
    if not is_replaced and io.exists(page.path_in(folder)) { io.remove(page.path_in(folder)) }
  }

  rows = stock.kept.values().filter(page => page.is_whole_in(folder)).map(page => page.index_row())
  io.save("{folder}/index.csv", csv_line(["address", "file"]) + rows.join(""))
  Archive { folder, leftovers: stock.leftovers }
}

// Returns the file's path inside the archive. index.csv is kept up as pages are saved, so that they
// can be identified even if the program is killed before it writes its reports.
pub fn Archive.save_page(
  self,
  shelf: Shelf,
  id: Id,
  page_address: Str,
  document: Document,
) -> Text {
  claim if succeeds {
    any io.save(_, bytes, _) returned _ { bytes == document.body }
  }

  page = filed(shelf, id, page_address, document.media_type, document.body.size)
  io.save(page.path_in(@folder), document.body)
  io.append_lines("{@folder}/index.csv", page.index_row())
  if @leftovers.get(id) is some(earlier) and earlier.file() != page.file() {
    io.remove(earlier.path_in(@folder))
  }

  page.file()
}

// Removes an address's file, and its row in index.csv.
pub fn Archive.discard_page(self, id: Id) {
  index: Path = "{@folder}/index.csv"
  prefix = name_prefix(id)
  rows = io.read_text(index)
  kept = rows.lines().filter(row => not (row.cut_last('/').1 else "").starts_with(prefix))
  io.save(index, kept.map(row => "{row}\n").join(""))
  for shelf in Shelf.all {
    for name in io.list_names("{@folder}/{shelf.name}") {
      if name.starts_with(prefix) { io.remove("{@folder}/{shelf.name}/{name}") }
    }
  }
}

pub fn Archive.save_report(self, name: Str, text: Str) { io.save("{@folder}/{name}", text) }

fn csv_line(cells: [Text]) -> Text {
  var writer = csv.Writer.for_programs(',', :lf)
  writer.write_row(cells)
  writer.take_text()
}

// The id makes the name unique. The rest only helps a person to find the page.
fn file_name(id: Id, page_address: Str, media_type: Str) -> Text {
  path = address.path_and_query(page_address)
  hint = path.split_in(not_alphanumeric).filter(word => not word.is_empty()).join("-")
  "{name_prefix(id)}{hint.first_bytes(max_name_hint)}.{extension(media_type, path)}"
}

fn name_prefix(id: Id) -> Text { "{id.zero_pad(6)}-" }

fn id_in(name: Str) -> Id? {
  id = try name.cut('-').0.to_int()
  if id >= 0 and name.starts_with(name_prefix(id)) { id } else { none }
}

const not_alphanumeric = ascii_set_where(c => not (c.is_letter() or c.is_digit()))

fn extension(media_type: Str, path: Str) -> Str {
  if media_type.contains("html") { return "html" }
  ending = path.cut('?').0.cut_last('.').1 else ""
  if 1 <= ending.size <= 5 and ending.find_in(not_alphanumeric) is none { ending } else { "bin" }
}
