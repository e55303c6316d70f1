// Crawls forums whose links lead to their pages by way of redirects.
import ./sites { Request, Run, crawl_site, html, numbered, prose }
import ./visitor { Answer }

const topics = 60

test "topics are saved although their links redirect twice" {
  run = crawl_site(1000, request => match request.path {
    "/" => html(prose(-1), numbered(topics, i => "/old?id={i}"))
    "/old" => :redirect("/new?{request.query}")
    "/new" => :redirect("/t?{request.query}")
    else => html(prose(request.number("id")))
  })

  expect run.saved_under("/t") == topics
}
