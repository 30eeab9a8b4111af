// An editor may report a caret that the user hasn't moved, and that changes nothing.
import snippet { Range }
import ./editor { snippet_at_0, snippet_at_1 }

test "an editor may report the selection that it was just told to make" {
  var editor = snippet_at_1("[1:[2:a]][3:][4:]")
  for marks in ["*1=a 2=a 3= 4=", "1=a *2=a 3= 4=", "1=a 2=a *3= 4=", "1=a 2=a 3= *4="] {
    editor.select(editor.selection.start, editor.selection.end)
    expect editor.marks() == marks
    editor.tab()
  }
}

test "reporting the caret after a nested template doesn't make Tab skip a blank" {
  var editor = snippet_at_0("[1:Ann], re [2:it] on [3:day]")
  editor.select(5, 8)
  editor.insert("[1:about] ")
  editor.tab()
  expect editor.selection == Range.at(11)
  editor.click(11)
  editor.tab()
  expect editor.screen() == "Ann, about [it] on day"
}

test "reporting the caret at an exit that touches an earlier blank doesn't make Tab go back" {
  var editor = snippet_at_0("[1:Ann], re [2:it] on [3:day]")
  editor.tab()
  editor.select(3, 8)
  editor.insert("$0: [1:about] ")
  editor.tab()
  expect editor.selection == Range.at(3)
  editor.click(3)
  editor.tab()
  expect editor.screen() == "Ann: about it on [day]"
}

test "reporting the caret after a choice or a nested template leaves their blank active" {
  var editor = snippet_at_0("(1?a,b)[2:]")
  if each(false, true) {
    editor.choose(1)
  } else {
    editor.insert("([1:x])")
    editor.tab()
  }

  editor.click(editor.selection.end)
  expect editor.active_number() == 1
}

test "reporting the caret during a rewording doesn't make an empty blank there active" {
  var editor = snippet_at_0("[1:a] re [2:], $2")
  editor.select(2, 5)
  editor.reports_keys = true
  editor.type_in("on ")
  expect editor.document == "a on , " and editor.marks() == "*1=a 2= $2="
  editor.tab()
  editor.type_in("x")
  expect editor.document == "a on x, x"
}
