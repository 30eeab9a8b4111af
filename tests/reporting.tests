// An editor may report a caret that the user hasn't moved.
import snippet { Range }
import ./editor { alone }

test "reporting the caret after a nested template doesn't make Tab skip a blank" {
  var editor = alone("[1:Ann], re [2:it] on [3:day]")
  editor.select(5, 8)
  editor.insert("[1:about] ")
  editor.tab()
  expect editor.selection == Range.at(11)
  editor.click(11)
  editor.tab()
  expect editor.screen() == "Ann, about [it] on day"
}

test "nor does it make Tab go back, if the exit touches an earlier blank" {
  var editor = alone("[1:Ann], re [2:it] on [3:day]")
  editor.tab()
  editor.select(3, 8)
  editor.insert("$0: [1:about] ")
  editor.tab()
  expect editor.selection == Range.at(3)
  editor.click(3)
  editor.tab()
  expect editor.screen() == "Ann: about it on [day]"
}
