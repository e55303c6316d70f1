import system { FakeDisk }

with Fs, Disk, FileInfo, FileControl = FakeDisk.new()

fn create(folder: Path) -> Archive {
  io.make_folders(folder)
  open(folder, Stock())
}

test "a page is saved as it came, and listed in the index" {
  document = Document { media_type: "text/html", body: [0xe9, '\r'] }
  file = create("out").save_page(:pages, 7, "http://forum.example/view.php?t=1,2", document)
  expect file == "pages/000007-view-php-t-1-2.html"
  expect io.read("out/pages/000007-view-php-t-1-2.html") == document.body
  expect io.read_text("out/index.csv")
    == "address,file\n\"http://forum.example/view.php?t=1,2\",{file}\n"
}

test "a folder that's in use is refused" {
  _lock = lock("out")
  expect lock("out") fails io.Error { reason: :busy, .. }
  expect is_unused("out")
  _ = open("out", Stock())
  expect not is_unused("out")
}

test "an address can't choose an awkward file name" {
  expect file_name(0, "http://forum.example/", "text/html") == "000000-.html"
  expect file_name(1, "http://forum.example/a/logo.png?v=1.2", "") == "000001-a-logo-png-v-1-2.png"
  expect file_name(2, "http://forum.example/a./b?../..", "") == "000002-a-b.bin"
  expect file_name(3, "http://forum.example/{"x".repeat(999)}", "").size < 100
}

test "a page that's discarded leaves neither its file nor its row" {
  archive = create("out")
  document = Document { media_type: "text/html", body: [] }
  _ = archive.save_page(each(Shelf.all), 7, "http://forum.example/busy", document)
  file = archive.save_page(:pages, 70, "http://forum.example/000007-", document)
  archive.discard_page(7)
  expect io.read_text("out/index.csv") == "address,file\nhttp://forum.example/000007-,{file}\n"
  expect io.list_names("out/pages") + io.list_names("out/copies") == ["000070-000007.html"]
}

test "opening a folder leaves it as the stock has it" {
  archive = create("out")
  document = Document { media_type: "text/html", body: [] }
  var stock = Stock()
  for id in [2, 1, 3] {
    _ = archive.save_page(:pages, id, "http://forum.example/{id}", document)
    stock.add(filed(:pages, id, "http://forum.example/{id}", "text/html", 0))
  }

  stock.discard(1)
  stock.discard(2)
  stock.add(filed(:pages, 2, "http://forum.example/2", "text/html", 0))
  io.save("out/pages/2027-notes.txt", "Mine")
  _ = open("out", stock)
  expect io.list_names("out/pages") == ["000002-2.html", "000003-3.html", "2027-notes.txt"]
  expect ids_in("out") == [2, 3]
  expect io.read_text("out/index.csv").lines()[1..] == [
    "http://forum.example/3,pages/000003-3.html",
    "http://forum.example/2,pages/000002-2.html",
  ]
}
