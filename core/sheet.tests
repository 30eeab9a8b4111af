fn mirror_of(source: Size, cell: Size, width: Size = 1) -> Mirror {
  Mirror { number: source, cell, source: Span { first: source, end: source + width } }
}

test "a mirror repeats all the cells of its source" {
  var sheet = Sheet(["a", "b", "=", ""], [mirror_of(0, 3, width: 2)])
  expect sheet.text == "ab=ab"
  sheet.write(["x", "", "=", "ab"])
  expect sheet.text == "x=x"
}

test "a change reaches the end of a chain of mirrors, whichever way it runs" {
  var sheet = Sheet(["", "<", "", ">", "a"], [mirror_of(1, 0, width: 3), mirror_of(4, 2)])
  expect sheet.text == "<a><a>a"
  sheet.write(["<a>", "<", "a", ">", "b"])
  expect sheet.text == "<b><b>b"
}

test "mirrors that wait for themselves or each other are refused" {
  expect Sheet(["a", ""], [mirror_of(0, 1, width: 2)]) fails Loop { number: 0 }
  expect Sheet(["", ""], [mirror_of(1, 0), mirror_of(0, 1)]) fails Loop { number: 1 }
}
