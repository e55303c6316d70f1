const topic = "http://forum.example:8080/topic?t=15&v=caf%C3%A9"

test "a text matches anywhere in the path and the query" {
  text: Text = each("/", "/topic", "pic?t", "t=1", "5&v", "%C3%A9")
  expect first_match([text], topic) == text
}

test "the match is exact, and the scheme, host and port aren't looked at" {
  text: Text = each("/Topic", "t=*", "t=.5", "é", "%c3", "http", "forum", "8080", "0/topic", "//")
  expect first_match([text], topic) is none
}

expect first_match(["/member", "t=15", "/topic"], topic) == "t=15"
expect first_match([], topic) is none
