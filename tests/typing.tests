// Which blank gets an edit. Empty blanks, mirrors and rewording have their own files.
import ./editor { snippet_at_1 }

test "typing where two blanks touch goes to the active one" {
  var editor = snippet_at_1("[1:a][2:b]")
  editor.replace(2, 2, "x")
  expect editor.marks() == "*1=ax 2=b"
  editor.tab()
  editor.replace(3, 3, "y")
  expect editor.marks() == "1=ax *2=yb"
}

test "empty blanks at one offset each get their own text" {
  var editor = snippet_at_1("[2:][1:][3:]")
  for text in ["b", "a", "c"] {
    editor.type_in(text)
    editor.tab()
  }

  expect editor.screen() == "<abc|>"
}

test "typing where a blank and one inside it touch goes to the active one" {
  var editor = snippet_at_1("[1:a[2:b]]")
  editor.replace(3, 3, "x")
  expect editor.marks() == "*1=abx 2=b"
  editor.tab()
  editor.replace(2, 2, "y")
  expect editor.marks() == "1=aybx *2=yb"
}

test "an edit in another blank makes the innermost one active, or the left of two" {
  var editor = snippet_at_1("[1:a] [2:b[3:c]][4:d]")
  editor.replace(5, 5, "x")
  expect editor.marks() == "1=a 2=bcx *3=cx 4=d"
}

test "an edit that's really inside a nested blank goes to it" {
  var editor = snippet_at_1("[1:f([2:ab])] $2")
  editor.replace(4, 4, "x")
  expect editor.marks() == "1=f(axb) *2=axb *$2=axb"
}

test "literal text can be reworded" {
  var editor = snippet_at_1("Hi [1:a], [2:b]")
  editor.replace(2, 3, "ello")
  editor.tab()
  expect editor.screen() == "<Hello a, [b]>"
}

test "an edit that replaces nothing with nothing is ignored" {
  var editor = snippet_at_1("[1:a] [2:b]")
  at = each(0, 3)
  editor.replace(at, at, "")
  expect editor.marks() == "*1=a 2=b"
}
