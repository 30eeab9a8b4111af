// Which blank a move makes active. Moves to an empty blank are in empty_blanks.tests.
import ./editor { snippet_at_1 }

test "a click in a blank makes it active, and Tab goes on from there" {
  var editor = snippet_at_1("[1:a] [2:bb] [3:c]")
  editor.click(4)
  expect editor.marks() == "1=a *2=bb 3=c" and editor.screen() == "<a b|b c>"
  editor.tab()
  expect editor.screen() == "<a bb [c]>"
}

test "a click in a mirror makes its blank active" {
  var editor = snippet_at_1("[1:a] [2:bb] $2")
  editor.click(7)
  expect editor.marks() == "1=a *2=bb *$2=bb"
}

test "a caret where two blanks touch stays with the one that it came from" {
  var editor = snippet_at_1("[1:aa][2:bb]")
  editor.click(3)
  expect editor.marks() == "*1=aa 2=bb"
  editor.click(4)
  editor.click(3)
  editor.type_in("x")
  expect editor.marks() == "1=aa *2=xbb"
}

test "a caret or a selection that's in no blank changes nothing" {
  var editor = snippet_at_1("[1:a], [2:b]")
  (start, end) = each((0, 0), (3, 3), (1, 5), (0, 6))
  editor.select(start, end)
  expect editor.marks() == "*1=a 2=b"
}
