const here = "http://forum.example/a/"

test "text is cut into blocks, without markup or scripts" {
  source = `
    <title>Bees</title><style>p { color: red }</style><script>if (a < b) go()</script>
    <ul><li><a href="/">Home</a><li>Help</ul><p>Honey  is <b>sweet</b>&nbsp;&amp; sticky<br>Ann
    `
  expect read_html(here, source).blocks
    == ["Bees", "Home", "Help", "Honey is sweet & sticky", "Ann"]
}

test "a block that's mostly a link is a label" {
  source =
    `<li><a href=t>Winter feeding</a> by Ann<li>I read <a href=t>this</a> twice<li><a>Top</a>`
  expect read_html(here, source).labels.keys() == ["Winter feeding by Ann"]
}

test "a picture counts as text, without its session code" {
  source = `<img src="file.php?id=5&amp;sid=0123456789abcdef">`
  expect read_html(here, source).blocks == ["<img file.php?id=5>"]
}

test "a link to a file counts as a link's text, and a link to a page doesn't" {
  page = read_html(here, `<a href="hive.zip"></a><a href="hive.php"></a>`)
  expect page.blocks == ["<a hive.zip?>"] and page.labels.keys() == page.blocks
}

test "links are resolved against the first base" {
  source = `
    <a href="t?x=1&amp;y=2">t</a><base href="/b/"><base href="/c/"><img src="i.png">
    <a href="mailto:ann@forum.example">Ann</a><a name="top"></a><form action="post"></form>
    <meta http-equiv="Refresh" content="0; URL='next'">
    `
  expect read_html(here, source).links == [
    :web("http://forum.example/b/t?x=1&y=2"),
    :web("http://forum.example/b/i.png"),
    :web("http://forum.example/b/next"),
  ]
}

test "pages that aren't UTF-8 are still told apart" {
  expect read(here, "text/html", [0xe9]) != read(here, "text/html", [0xe8])
}

test "other text is read by lines, and a style sheet has links" {
  expect read(here, "text/calendar", "BEGIN\r\n\r\nEND") == Page { blocks: ["BEGIN", "END"] }
  expect read(here, "text/css", `a { background: url( 'b.png' ), url(data:,x) }`)?.links
    == [:web("http://forum.example/a/b.png")]
  expect read(here, "", " <p>Hi")?.blocks == ["Hi"]
  expect read(here, "image/png", "<a href='x'>") is none
}

expect read_html(here, "<p>\u{b}</p>").blocks.is_empty()

test "any bytes can be read" (body: List<u8>) {
  expect read(here, each("text/html", "text/css"), body) is some(page)
    and page.blocks.all(block => not block.is_blank())
}

test "an imported style sheet and a background are links" {
  source = `<style>@import url("skin.css");</style><td background="tile.gif">`
  expect read_html(here, source).links == [:web("{here}skin.css"), :web("{here}tile.gif")]
}

// The ways to name a file, which stands in the place of FILE.
const in_css: [Str] = [
  `p { background: url(FILE) }`,
  `p { background: URL( "FILE" ) }`,
  `@font-face { src: url('FILE') }`,
  `@import url(FILE);`,
  `@import "FILE";`,
  `@IMPORT'FILE' screen;`,
]

const in_html: [Str] = [
  `<a href="FILE">`,
  `<link rel=stylesheet href="FILE">`,
  `<script src="FILE"></script>`,
  `<img src="FILE">`,
  `<img srcset="data:,x 1x,FILE 2x">`,
  `<source srcset="FILE, data:,x 2x">`,
  `<input type=image src="FILE">`,
  `<body background="FILE">`,
  `<div style="background: url('FILE')">`,
  `<video poster="FILE">`,
  `<track src="FILE">`,
  `<object data="FILE">`,
  `<iframe src="FILE"></iframe>`,
]

test "a file is found however a page names it" {
  (media_type, source) = each(
    in_css.map(css => ("text/css", copy css))
      + in_css.map(css => ("text/html", "<style>{css}</style>"))
      + in_html.map(markup => ("text/html", copy markup))
  )

  path = each("b/c.png", "c,d.png?v=1")
  expect read(here, media_type, source.replace("FILE", path))?.links == [:web("{here}{path}")]
}

test "a quoted name in a style sheet may have brackets" {
  expect read(here, "text/css", `p { background: url("b(1).png") }`)?.links
    == [:web("{here}b(1).png")]
}

test "one broken character doesn't spoil a page's links" {
  body = concat([`<a href="thé">Tea</a><p>Caf`, [0xc3], "..."])
  expect read(here, "text/html", body)?.links == [:web("{here}th%C3%A9")]
}

test "a link in an old encoding is requested as a browser would request it" {
  body = concat([`<meta charset=windows-1251><a href="`, [0xff], "?q=", [0xff], `">`])
  expect read(here, "text/html", body)?.links == [:web("{here}%D1%8F?q=%FF")]
}

type HighByte = u8 where it >= 0x80

test "stray bytes change nothing but their own paragraph" (stray: List<HighByte>, word: Text) {
  clean = "<a href='{word}é?q=é'></a><p>Thé</p><p>x"
  expected = read(here, "text/html", clean) else panic("it's HTML")
  page =
    read(here, "text/html", concat([clean, stray.map(byte => u8(byte))])) else panic("it's HTML")
  expect page.links == expected.links and page.blocks.has("Thé") == expected.blocks.has("Thé")
}

test "different bytes are different text" (a: List<HighByte>, b: List<HighByte>) {
  pages = [a, b].map(bytes => read(here, "text/plain", concat(["x", bytes.map(byte => u8(byte))])))
  expect (pages[0] == pages[1]) == (a == b)
}

// A word in each encoding, as bytes and in UTF-8.
table Encoding | label: Str     | raw: Str       | word: Str {
  western      | "iso-8859-1"   | "%E9t%E9"      | "été"
  russian      | "windows-1251" | "%EC%B8%E4"    | "мёд"
  old_russian  | "KOI8-R"       | "%CD%A3%C4"    | "мёд"
  japanese     | "Shift_JIS"    | "%96%A8"       | "蜜"
  chinese      | "gbk"          | "%B7%E4%C3%DB" | "蜂蜜"
}

test "in any encoding, a link's path is sent in UTF-8, and its query as it's written" {
  encoding = each(Encoding.all)
  meta = each(
    "<meta charset={encoding.label}>",
    "<meta http-equiv=Content-Type content='text/html; Charset={encoding.label}'>",
  )

  raw = encoding.raw.bytes.percent_decode() else panic("it's well formed")
  body = concat([meta, "<a href='", raw, "?q=", raw, "'>"])
  expect read(here, "text/html", body)?.links
    == [:web("{here}{encoding.word.percent_encode()}?q={encoding.raw}")]
}

test "the response's encoding comes before the page's, and Windows-1252 last" {
  link = concat(["<a href='", [0xff], "'>"])
  expect read(here, "text/html", concat(["<meta charset=koi8-r>", link]), "windows-1251")?.links
    == [:web("{here}%D1%8F")]
  expect read(here, "text/html", link)?.links == [:web("{here}%C3%BF")]
}
