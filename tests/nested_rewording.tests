// A template that's inserted in the literal text is a way of rewording it.
import ./editor { Editor, snippet_at_0 }

fn with_bye_selected() -> Editor {
  var editor = snippet_at_0("Hi [1:Ann]. Bye $1")
  editor.reports_keys = each(false, true)
  editor.select(8, 12)
  editor
}

test "typing over a template in the literal text doesn't spill into the name" {
  var editor = with_bye_selected()
  editor.insert("[1:Ciao] ")
  editor.select(8, 13)
  editor.type_in("Love ")
  expect editor.document == "Hi Ann. Love Ann"
}

test "neither a template at a rewording's caret nor what's typed after it spills into the name" {
  var editor = with_bye_selected()
  editor.replace(8, 12, "")
  editor.insert("Ciao ")
  expect editor.screen() == "Hi Ann. Ciao |Ann"
  editor.type_in("dear ")
  expect editor.document == "Hi Ann. Ciao dear Ann"
}

test "a rewording starts at the template's end, whether Tab or a move finishes it" {
  var editor = with_bye_selected()
  editor.insert("[1:Ciao] ")
  if each(false, true) { editor.tab() } else { editor.click(13) }
  editor.type_in("dear ")
  expect editor.document == "Hi Ann. Ciao dear Ann" and editor.marks() == "*1=Ann *$1=Ann"
}

test "no rewording starts if a template finishes with the caret away from its end" {
  var editor = snippet_at_0("[1:Ann], bye $1")
  editor.select(3, 4)
  editor.insert("$0([1:x])")
  if each(false, true) { editor.tab() } else { editor.replace(3, 5, "") }
  editor.type_in("e")
  expect editor.marks() == "*1=Anne *$1=Anne"
}

test "no rewording starts after a template that stood in a blank" {
  var editor = snippet_at_0("[1:a]$1")
  editor.insert(each("b", "[1:b]"))
  if editor.marks().has('~') { editor.tab() }
  editor.type_in("c")
  expect editor.marks() == "*1=bc *$1=bc"
}

test "a template carries a rewording on at the snippet's end" {
  var editor = snippet_at_0("[1:a] x")
  editor.replace(2, 3, "")
  editor.insert("([1:b])")
  expect editor.marks() == "~1=a *1=b"
  editor.tab()
  editor.type_in("!")
  expect editor.document == "a (b)!" and editor.marks() == "*1=a"
}

test "where two blanks touch at a rewording's caret, the active one gets a template" {
  var editor = snippet_at_0("[1:a] [2:b] $1")
  editor.replace(1, 2, "")
  editor.insert("-")
  expect editor.marks() == "*1=a- 2=b *$1=a-"
}

test "a move that finishes a template at its end starts a rewording, though a blank is there" {
  var editor = snippet_at_0("[1:Ann], re [2:] ($2)")
  editor.select(5, 8)
  editor.insert("[1:about] ")
  editor.click(11)
  expect editor.marks() == "1=Ann *2= *$2="
  editor.type_in("our ")
  expect editor.document == "Ann, about our  ()" and editor.marks() == "1=Ann *2= *$2="
  editor.click(0)
  editor.click(15)
  editor.type_in("plan")
  expect editor.document == "Ann, about our plan (plan)"
}
