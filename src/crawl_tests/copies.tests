// Crawls sites whose pages differ in little: a file that each shows or offers, or one short post.
import ./sites { Run, crawl_site, html, numbered, prose }

const exhibits = 60

// `markup` has FILE in the place of the file's address. The pages for replies all ask the visitor
// to log in, so they show that `id` can be harmless.
fn crawl_gallery(markup: Str, file: fn(Int) -> Text) -> Run {
  crawl_site(1000, request => match request.path {
    "/" => html(
      prose(-1),
      numbered(9, i => "/reply?id={i}") + numbered(exhibits, i => "/show?id={i}"),
    )
    "/reply" => html("Please log in")
    "/show" => html("Gallery<p>{markup.replace("FILE", file(request.number("id")))}")
    else => html(prose(request.serial))
  })
}

test "pages that offer different downloads aren't copies" {
  run = crawl_gallery("<a href='FILE'>Download</a>", i => "/file/{i}.zip")
  expect run.saved_under("/file") == exhibits
}

const embeddings: [Str] = [
  "<img src='FILE'>",
  "<video src='FILE'></video>",
  "<audio><source src='FILE'></audio>",
  "<embed src='FILE'>",
  "<object data='FILE'></object>",
  "<iframe src='FILE'></iframe>",
  "<frameset><frame src='FILE'></frameset>",
  "<meta http-equiv=refresh content='0; url=FILE'>",
]

const named_files: [Str] = ["/file/N.jpg", "/file?name=summer-holiday-N.JPG", "/file/N.mp3?v=2"]

test "pages that show or offer different files are all saved, and so are the files" {
  (markup, file) = if each(true, false) {
    (each(embeddings), each(named_files + ["/file?n=N"]))
  } else {
    ("<a href='FILE'>Download</a>", each(named_files))
  }

  run = crawl_gallery(markup, i => file.replace("N", "{i}"))
  expect run.saved_under("/show") == exhibits and run.saved_under("/file") == exhibits
}

test "a session code in a file's address doesn't make another page" {
  markup = each(embeddings + ["<a href='FILE'>Download</a>"])
  file = each("/file/1.zip?sid=CODE", "/file/1.zip;jsessionid=CODE", "/file?n=1&s=CODE.node1")
  run = crawl_gallery(markup, i => file.replace("CODE", prose(i).replace(" ", "").first_bytes(32)))
  expect run.saved_under("/show") == 1
}

test "pages that differ only in a common reply aren't copies" {
  run = crawl_site(1000, request => {
    id = request.number("id")
    if request.path == "/" {
      return html(prose(-1), numbered(40, i => "/t?id={i / 2}&v={i % 2}"))
    }

    reply: Str = if (id + request.number("v")) % 2 == 0 { "Thanks" } else { "Agreed" }
    html("{prose(id)}<p>{reply}")
  })

  expect run.saved_under("/t") == 40
}

test "a post that looks like the clock still counts" {
  topics = numbered(40, i => "/t?id={i / 2}&v={i % 2}")
  run = crawl_site(1000, request => {
    id = request.number("id")
    footer = "10:{request.serial}<p>Powered by bees"
    if request.path == "/" { return html("Welcome<p>{footer}", topics) }
    html("{prose(id)}<p>{id}:{request.number("v")}<p>{footer}")
  })

  expect run.saved_under("/t") == 40
}
