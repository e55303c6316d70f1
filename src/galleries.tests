// Crawls sites whose pages differ in nothing but the file that each shows or offers.
import ./sites { Run, crawl_site, html, numbered, prose }

const exhibits = 60

// `markup` has FILE in the place of the file's address. The pages for replies all ask the visitor
// to log in, so they show that `id` can be harmless.
fn crawl_gallery(markup: Str, file: fn(Int) -> Text) -> Run {
  crawl_site(1000, request => match request.path {
    "/" => html(
      prose(-1),
      numbered(9, i => "/reply?id={i}") + numbered(exhibits, i => "/show?id={i}"),
    )
    "/reply" => html("Please log in")
    "/show" => html("Gallery<p>{markup.replace("FILE", file(request.number("id")))}")
    else => html(prose(request.serial))
  })
}

test "pages that offer different downloads aren't copies" {
  run = crawl_gallery("<a href='FILE'>Download</a>", i => "/file/{i}.zip")
  expect run.saved_under("/file") == exhibits
}
