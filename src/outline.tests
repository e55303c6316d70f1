test "numbers and codes are masked, and words aren't" {
  expect of("Page 12 of 30") == Outline { text: "Page # of #", has_date: false }
  expect of("topic12-3rd.html a9f3 abcdefabcdefabc7").text == "topic#-#.html # #"
  expect of("蜂蜜は2瓶").text == "蜂蜜は#瓶"
}

test "dates are masked and noticed" {
  expect of("Sun 3 March") == Outline { text: "# # #", has_date: true }
  expect of("2031-03-04").has_date
  expect not of("Marching on Sunset Street 12").has_date
}

test "an outline has no digits" (text: Text) { expect of(text).text.find_in(digits) is none }
