// A template that's inserted in the literal text is a way of rewording it.
import ./editor { Editor, alone }

fn with_bye_selected() -> Editor {
  var editor = alone("Hi [1:Ann]. Bye $1")
  editor.reports_keys = each(false, true)
  editor.select(8, 12)
  editor
}

test "typing over a template in the literal text doesn't spill into the name" {
  var editor = with_bye_selected()
  editor.insert("[1:Ciao] ")
  editor.select(8, 13)
  editor.type_in("Love ")
  expect editor.document == "Hi Ann. Love Ann"
}

test "nor does a template at a rewording's caret, or what's typed after it" {
  var editor = with_bye_selected()
  editor.replace(8, 12, "")
  editor.insert("Ciao ")
  expect editor.screen() == "Hi Ann. Ciao |Ann"
  editor.type_in("dear ")
  expect editor.document == "Hi Ann. Ciao dear Ann"
}
