// A session is a plain value, which an editor can save and restore.
import ./editor { snippet_at_0, snippet_at_1 }

test "a copy of the session can be restored along with the text, for undo" {
  var editor = snippet_at_1("[1:a[2:b]] $1")
  saved = editor
  editor.type_in("x")
  editor = copy saved
  editor.tab()
  editor.type_in("c")
  expect editor.screen() == "<ac| ac>"
}

test "a restored copy of the session carries its rewording on" {
  var editor = snippet_at_0("Hi [1:Ann]. Bye $1")
  editor.select(8, 12)
  editor.type_in("Ci")
  saved = editor
  editor.tab()
  expect not editor.session.is_active()
  editor = copy saved
  editor.type_in("ao ")
  expect editor.document == "Hi Ann. Ciao Ann"
}
