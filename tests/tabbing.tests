import snippet { Range }
import ./editor { Editor, snippet_at_1 }

test "Tab visits the blanks by number, and then the exit" {
  var editor = snippet_at_1("[7:c] [1:a[2:b]]($0) $1")
  expect editor.screen() == "<c [ab]() ab>"
  expect editor.marks() == "7=c *1=ab 2=b *$1=ab"
  editor.tab()
  expect editor.screen() == "<c a[b]() ab>"
  editor.tab()
  expect editor.screen() == "<[c] ab() ab>"
  editor.tab()
  expect editor.screen() == "<c ab(|) ab>"
  expect not editor.session.is_active() and editor.marks() == ""
}

test "Shift-Tab goes back, and stops at the first blank" {
  var editor = snippet_at_1("[1:a] [2:b].")
  editor.tab()
  editor.shift_tab()
  expect editor.screen() == "<[a] b.>"
  editor.shift_tab()
  expect editor.screen() == "<[a] b.>" and editor.marks() == "*1=a 2=b"
}

test "without an exit, the caret ends up after the snippet" {
  var editor = snippet_at_1("[1:a].")
  editor.tab()
  expect editor.screen() == "<a.|>"
}

test "a template without blanks is finished at once" {
  editor = snippet_at_1("f($0)")
  expect editor.screen() == "<f(|)>" and not editor.session.is_active()
}

test "a template replaces the selection" {
  var editor = Editor { document: "say hi!", selection: Range { start: 4, end: 6 } }
  editor.insert("héllo [1:Zoë]")
  expect editor.screen() == "say héllo [Zoë]!"
}
