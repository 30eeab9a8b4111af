// What's empty takes up no room, but it's still on one side of the text that it touches.
import ./editor { snippet_at_0, snippet_at_1 }

test "rewording what follows an empty blank leaves the blank in front of it" {
  var editor = snippet_at_1("[1:a] Dear [2:], thanks")
  editor.replace(8, 9, ":")
  editor.tab()
  editor.type_in("Ann")
  expect editor.screen() == "<a Dear Ann|: thanks>"
}

test "rewording what follows an empty mirror leaves the mirror in front of it" {
  var editor = snippet_at_1(each("[1:] Bye $1.", "[1:] [2:Bye $1.]"))
  editor.replace(6, 7, "!")
  editor.replace(1, 1, "Ann")
  expect editor.screen() == "<Ann| Bye Ann!>"
}

test "an empty blank stays in front of an edit that goes on to swallow or trim another blank" {
  var editor = snippet_at_1(each("[1:a] [2:][3:bc]d.", "[1:a] [2:]b[3:cd.]"))
  editor.replace(3, 6, "!")
  editor.tab()
  editor.type_in("x")
  expect editor.screen() == "<a x|!.>"
}

test "an empty blank stays in front of a template that replaces the text after it" {
  var editor = snippet_at_1("[1:a] [2:], thanks")
  editor.select(3, 4)
  editor.insert("([1:b])")
  editor.tab()
  editor.tab()
  editor.type_in("Ann")
  expect editor.screen() == "<a Ann|(b) thanks>"
}

test "rewording what comes before an empty blank leaves the blank after it" {
  var editor = snippet_at_1("[1:a] Dear [2:], thanks")
  editor.replace(3, 8, "Hi ")
  editor.tab()
  editor.type_in("Ann")
  expect editor.screen() == "<a Hi Ann|, thanks>"
}

test "an empty blank stays in front of what's typed in place of the text after it" {
  var editor = snippet_at_0("Dear [1:], thanks $1")
  editor.click(6)
  editor.backspace()
  editor.type_in(":")
  editor.click(5)
  editor.type_in("Bo")
  expect editor.document == "Dear Bo: thanks Bo"
}

test "an empty mirror and the exit stay on their own sides of a rewording" {
  (notation, screen) = each(("[1:] $1$0x.", "A A|yz."), ("[1:] x$0$1.", "A yz|A."))
  var editor = snippet_at_0(notation)
  editor.select(1, 2)
  editor.backspace()
  editor.type_in("yz")
  editor.replace(0, 0, "A")
  editor.tab()
  expect editor.screen() == screen
}

test "an empty styled copy stays on its own side" {
  (start, document) = each((2, "-a xyA."), (3, "-a (Axy"))
  var editor = snippet_at_0("[1:-] (<1 pascal>.")
  editor.replace(start, start + 1, "")
  editor.type_in("xy")
  editor.replace(1, 1, "a")
  expect editor.document == document
}
