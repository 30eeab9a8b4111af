// An editor may report a caret that the user hasn't moved.
import snippet { Range }
import ./editor { Editor, alone }

test "reporting the caret after a nested template doesn't make Tab skip a blank" {
  var editor = alone("[1:Ann], re [2:it] on [3:day]")
  editor.select(5, 8)
  editor.insert("[1:about] ")
  editor.tab()
  expect editor.selection == Range.at(11)
  editor.click(11)
  editor.tab()
  expect editor.screen() == "Ann, about [it] on day"
}

test "nor does it make Tab go back, if the exit touches an earlier blank" {
  var editor = alone("[1:Ann], re [2:it] on [3:day]")
  editor.tab()
  editor.select(3, 8)
  editor.insert("$0: [1:about] ")
  editor.tab()
  expect editor.selection == Range.at(3)
  editor.click(3)
  editor.tab()
  expect editor.screen() == "Ann: about it on [day]"
}

// Corrects some text, and then reports the editor's own caret.
fn Editor.fix(edit self, start: Int, end: Int, text: Str, caret: Int) {
  @replace(start, end, text)
  for _ in 0..each(1, 2) { @click(caret) }
}

fn typed_in(notation: Str, keys: Str) -> Editor {
  var editor = alone(notation)
  editor.reports_keys = each(false, true)
  editor.type_in(keys)
  editor
}

test "after a spelling fix in a blank, the rest of the word goes there too" {
  var editor = typed_in("[1:Ann][2:]. Bye $1", "bo")
  editor.fix(0, 1, "B", caret: 2)
  editor.type_in("b")
  expect editor.document == "Bob. Bye Bob"
}

test "so it does after a fix in the literal text" {
  var editor = typed_in("Helo [1:Ann][2:]. Bye $1", "Bo")
  editor.fix(0, 4, "Hello", caret: 8)
  editor.type_in("b")
  expect editor.document == "Hello Bob. Bye Bob"
}

test "the blank that was active before a fix is active again" {
  var editor = typed_in("[1:Ann][2:]. Bye $1", "bo")
  editor.tab()
  editor.fix(0, 1, "B", caret: 2)
  expect editor.marks() == "1=Bo *2= $1=Bo"
  editor.type_in(" Lee")
  expect editor.document == "Bo Lee. Bye Bo"
}

test "a rewording carries on after a fix" {
  var editor = typed_in("Hi [1:Ann]. Bye $1", "")
  editor.select(8, 12)
  editor.type_in("ci")
  editor.fix(8, 9, "C", caret: 10)
  editor.type_in("ao ")
  expect editor.document == "Hi Ann. Ciao Ann"
}
