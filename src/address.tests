const page = "http://forum.example/a/b.php?t=1"

test "a link is made absolute, with one spelling" {
  expect resolve(page, "c.php?t=2#post7") == :web("http://forum.example/a/c.php?t=2")
  expect resolve(page, "#top") == :web(page)
  expect resolve(page, " ../x\n/y z ") == :web("http://forum.example/x/y%20z")
  expect resolve(page, "HTTP://Forum.Example:80") == :web("http://forum.example/")
  expect resolve(page, "//other.example:443/") == :web("http://other.example:443/")
  expect resolve(page, "?at=10:30") == :web("http://forum.example/a/b.php?at=10:30")
}

test "other schemes aren't addresses, and a broken link is kept for the record" {
  expect resolve(page, each("mailto:ann@forum.example", "JavaScript:go(1)", "data:,x")) is none
  expect resolve(page, "http://exa mple/") == :malformed("http://exa mple/")
}

test "any link that resolves splits into an origin and a path" (reference: Text) {
  if resolve(page, reference) is some(:web(address)) {
    expect origin(address) + path_and_query(address) == address
    expect path_and_query(address).starts_with("/")
    expect not is_near_miss(address, address)
  }
}

expect split("https://forum.example:8443/a?b=/c") == ("https://forum.example:8443", "/a?b=/c")

test "a backslash before the query is a slash, as it is to a browser" {
  expect resolve(page, `..\img\c.gif?x=\`) == :web("http://forum.example/img/c.gif?x=%5C")
}

test "another scheme or a www. is a near miss, and another host or port isn't" {
  near: Str = each("https://a.example/", "https://a.example:81/t", "http://WWW.a.example/")
  expect is_near_miss(near, "http://a.example") and is_near_miss("http://a.example", near)
  far: Str = each("http://a.example:81/", "https://b.example/", "https://img.a.example/")
  expect not is_near_miss(far, "http://a.example")
}
