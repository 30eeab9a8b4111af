// Rewording the literal text carries on where it was, though the next key is at an edge.
import snippet { Range }
import ./editor { Editor }

fn alone(notation: Str) -> Editor {
  var editor = Editor { document: "", selection: Range.at(0) }
  editor.insert(notation)
  editor
}

// Types as in an editor that reports the caret after every key.
fn Editor.type_and_report(edit self, text: Str) {
  for char in text.chars {
    @type_in("{char}")
    @click(@selection.end)
  }
}

test "rewording the text before a mirror leaves it and its blank alone" {
  var editor = alone("Hi [1:Ann]. Bye $1")
  if each(false, true) {
    editor.select(8, 12)
  } else {
    editor.click(12)
    for _ in 0..4 { editor.backspace() }
  }

  if each(false, true) { editor.type_and_report("Ciao ") } else { editor.type_in("Ciao ") }
  expect editor.screen() == "Hi Ann. Ciao |Ann" and editor.selection == Range.at(13)
  expect editor.marks() == "*1=Ann *$1=Ann"
}

test "the active blank only gets a key at its edge once the caret has moved" {
  var editor = alone("Dear [1:Ann], thanks. Bye $1")
  editor.click(9)
  editor.backspace()
  editor.type_in(":")
  expect editor.document == "Dear Ann: thanks. Bye Ann"
  editor.click(8)
  editor.type_in("e")
  expect editor.document == "Dear Anne: thanks. Bye Anne"
}

test "the snippet's end counts as inside, until the rewording is over" {
  var editor = alone("Dear [1:Ann], about [2:it]. Thanks")
  editor.select(20, 26)
  editor.type_in("Cheers")
  editor.tab()
  expect editor.screen() == "Dear Ann, about [it]. Cheers"
  editor.click(26)
  editor.type_in("!")
  expect editor.document == "Dear Ann, about it. Cheers!" and not editor.session.is_active()
}

test "so does its start" {
  var editor = alone("Hi [1:Ann], about [2:it].")
  editor.click(2)
  editor.backspace()
  editor.backspace()
  editor.type_in("Yo")
  editor.tab()
  expect editor.screen() == "Yo Ann, about [it]."
}

test "reporting the caret beside an empty blank doesn't make it active" {
  var editor = alone("[1:a] re [2:], $2")
  editor.select(2, 5)
  editor.type_and_report("on ")
  expect editor.document == "a on , " and editor.marks() == "*1=a 2= $2="
  editor.tab()
  editor.type_in("x")
  expect editor.document == "a on x, x"
}

test "an empty blank stays in front of what's typed in place of the text after it" {
  var editor = alone("Dear [1:], thanks $1")
  editor.click(6)
  editor.backspace()
  editor.type_in(":")
  editor.click(5)
  editor.type_in("Bo")
  expect editor.document == "Dear Bo: thanks Bo"
}

test "a nested template can be reworded, and the outer mirrors keep up" {
  var editor = alone("([1:x]) $1")
  editor.insert("Hi [1:Ann]. Bye $1")
  editor.select(9, 13)
  editor.type_in("Ciao ")
  expect editor.document == "(Hi Ann. Ciao Ann) Hi Ann. Ciao Ann"
  expect editor.marks() == "~1=Hi Ann. Ciao Ann ~$1=Hi Ann. Ciao Ann *1=Ann *$1=Ann"
}

test "where two blanks touch, the active one still gets the key" {
  var editor = alone("[1:a] [2:b] $1")
  editor.select(1, 2)
  editor.backspace()
  editor.type_in("-")
  expect editor.document == "a-b a-" and editor.marks() == "*1=a- 2=b *$1=a-"
}
