// What ends a session, other than the last Tab.
import ./editor { snippet_at_0, snippet_at_1 }

test "Escape ends the session, and an idle one ignores every key" {
  var editor = snippet_at_1("[1:a] [2:b]")
  editor.carry_out(editor.session.cancel())
  editor.tab()
  editor.shift_tab()
  expect editor.screen() == "<[a] b>" and editor.marks() == ""
}

test "an edit that's outside the snippet, even partly, ends the session and stands as it is" {
  var editor = snippet_at_1("([1:a] $1)")
  (start, end, screen) = each(
    (0, 0, "x|<(a a)>"),
    (1, 1, "<x|(a a)>"),
    (0, 3, "x| a)>"),
    (4, 7, "<(a x|"),
    (6, 6, "<(a a)x|>"),
  )

  editor.replace(start, end, "x")
  expect editor.screen() == screen
  expect not editor.session.is_active() and editor.marks() == ""
}

test "an edit outside the outermost snippet ends every template" {
  var editor = snippet_at_1("[1:] $1")
  editor.insert("[1:x]")
  editor.replace(0, 1, "")
  expect editor.screen() == "|x x>" and not editor.session.is_active()
}

test "the session ends when no blank is left" {
  var editor = snippet_at_1("[1:a] $1 [2:]")
  editor.replace(1, 5, "")
  expect editor.screen() == "<|>" and not editor.session.is_active()
}

test "replacing all of the snippet ends the session, even if all of it is literal text" {
  var editor = snippet_at_0("Dear [1:]")
  editor.replace(0, 5, "Hi ")
  expect editor.document == "Hi " and not editor.session.is_active()
}
