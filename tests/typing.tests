// Which blank gets an edit. Empty blanks, mirrors and rewording have their own files.
import snippet { Edit, Range }
import ./editor { snippet_at_0, snippet_at_1 }

test "typing where two blanks touch goes to the active one" {
  var editor = snippet_at_1("[1:a][2:b]")
  editor.replace(2, 2, "x")
  expect editor.marks() == "*1=ax 2=b"
  editor.tab()
  editor.replace(3, 3, "y")
  expect editor.marks() == "1=ax *2=yb"
}

test "empty blanks at one offset each get their own text" {
  var editor = snippet_at_1("[2:][1:][3:]")
  for text in ["b", "a", "c"] {
    editor.type_in(text)
    editor.tab()
  }

  expect editor.screen() == "<abc|>"
}

test "typing where a blank and one inside it touch goes to the active one" {
  var editor = snippet_at_1("[1:a[2:b]]")
  editor.replace(3, 3, "x")
  expect editor.marks() == "*1=abx 2=b"
  editor.tab()
  editor.replace(2, 2, "y")
  expect editor.marks() == "1=aybx *2=yb"
}

test "an edit in another blank makes the innermost one active, or the left of two" {
  var editor = snippet_at_1("[1:a] [2:b[3:c]][4:d]")
  editor.replace(5, 5, "x")
  expect editor.marks() == "1=a 2=bcx *3=cx 4=d"
}

test "an edit that's really inside a nested blank goes to it" {
  var editor = snippet_at_1("[1:f([2:ab])] $2")
  editor.replace(4, 4, "x")
  expect editor.marks() == "1=f(axb) *2=axb *$2=axb"
}

test "literal text can be reworded" {
  var editor = snippet_at_1("Hi [1:a], [2:b]")
  editor.replace(2, 3, "ello")
  editor.tab()
  expect editor.screen() == "<Hello a, [b]>"
}

test "an edit that's outside the snippet, even partly, ends the session and stands as it is" {
  var editor = snippet_at_1("([1:a] $1)")
  (start, end, screen) = each(
    (0, 0, "x|<(a a)>"),
    (1, 1, "<x|(a a)>"),
    (0, 3, "x| a)>"),
    (4, 7, "<(a x|"),
    (6, 6, "<(a a)x|>"),
  )

  editor.replace(start, end, "x")
  expect editor.screen() == screen
  expect not editor.session.is_active() and editor.marks() == ""
}

test "an edit that replaces nothing with nothing is ignored" {
  var editor = snippet_at_1("[1:a] [2:b]")
  at = each(0, 3)
  editor.replace(at, at, "")
  expect editor.marks() == "*1=a 2=b"
}

test "a range that splits a character is refused, and the session carries on" {
  var editor = snippet_at_1("[1:é] $1")
  expect editor.session.edited(Edit { range: Range.at(2), text: "x" }) fails :splits_character(2)
  editor.type_in("e")
  expect editor.screen() == "<e| e>"
}

test "a copy of the session can be restored along with the text, for undo" {
  var editor = snippet_at_1("[1:a[2:b]] $1")
  saved = editor
  editor.type_in("x")
  editor = copy saved
  editor.tab()
  editor.type_in("c")
  expect editor.screen() == "<ac| ac>"
}

test "a restored copy of the session carries its rewording on" {
  var editor = snippet_at_0("Hi [1:Ann]. Bye $1")
  editor.select(8, 12)
  editor.type_in("Ci")
  saved = editor
  editor.tab()
  expect not editor.session.is_active()
  editor = copy saved
  editor.type_in("ao ")
  expect editor.document == "Hi Ann. Ciao Ann"
}
