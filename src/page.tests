const here = "http://forum.example/a/"

test "text is cut into blocks, without markup or scripts" {
  source = `
    <title>Bees</title><style>p { color: red }</style><script>if (a < b) go()</script>
    <ul><li><a href="/">Home</a><li>Help</ul><p>Honey  is <b>sweet</b>&nbsp;&amp; sticky<br>Ann
    `
  expect read_html(here, source).blocks
    == ["Bees", "Home", "Help", "Honey is sweet & sticky", "Ann"]
}

test "a block that's mostly a link is a label" {
  source =
    `<li><a href=t>Winter feeding</a> by Ann<li>I read <a href=t>this</a> twice<li><a>Top</a>`
  expect read_html(here, source).labels.keys() == ["Winter feeding by Ann"]
}

test "a picture counts as text, without its session code" {
  source = `<img src="file.php?id=5&amp;sid=0123456789abcdef">`
  expect read_html(here, source).blocks == ["<img file.php?id=5>"]
}

test "links are resolved against the first base" {
  source = `
    <a href="t?x=1&amp;y=2">t</a><base href="/b/"><base href="/c/"><img src="i.png">
    <a href="mailto:ann@forum.example">Ann</a><a name="top"></a><form action="post"></form>
    <meta http-equiv="Refresh" content="0; URL='next'">
    `
  expect read_html(here, source).links == [
    :web("http://forum.example/b/t?x=1&y=2"),
    :web("http://forum.example/b/i.png"),
    :web("http://forum.example/b/next"),
  ]
}

test "pages that aren't UTF-8 are still told apart" {
  expect read(here, "text/html", [0xe9]) != read(here, "text/html", [0xe8])
}

test "other text is read by lines, and a style sheet has links" {
  expect read(here, "text/calendar", "BEGIN\r\n\r\nEND") == Page { blocks: ["BEGIN", "END"] }
  expect read(here, "text/css", `a { background: url( 'b.png' ), url(data:,x) }`)?.links
    == [:web("http://forum.example/a/b.png")]
  expect read(here, "", " <p>Hi")?.blocks == ["Hi"]
  expect read(here, "image/png", "<a href='x'>") is none
}

expect read_html(here, "<p>\u{b}</p>").blocks.is_empty()

test "any bytes can be read" (body: List<u8>) {
  expect read(here, each("text/html", "text/css"), body) is some(page)
    and page.blocks.all(block => not block.is_blank())
}

test "an imported style sheet and a background are links" {
  source = `<style>@import url("skin.css");</style><td background="tile.gif">`
  expect read_html(here, source).links == [:web("{here}skin.css"), :web("{here}tile.gif")]
}
