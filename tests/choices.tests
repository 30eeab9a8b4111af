import snippet { Edit, Range, Session }
import ./editor { snippet_at_1, template_of }

test "a choice offers its options only while it's active" {
  var editor = snippet_at_1("[1:a] (2?get,set)")
  expect editor.options.is_empty()
  editor.tab()
  expect editor.options == ["get", "set"] and editor.screen() == "<a [get]>"
  editor.tab()
  expect editor.options.is_empty()
}

test "choosing replaces the blank and its mirrors, as often as the user likes" {
  var editor = snippet_at_1("$1 (1?Hi,,Hello)[2:!]")
  editor.choose(1)
  expect editor.screen() == "< |!>"
  editor.choose(1)
  editor.choose(2)
  expect editor.screen() == "<Hello Hello|!>" and editor.marks() == "*$1=Hello *1=Hello 2=!"
}

test "the user may type something else in a choice, and then choose after all" {
  var editor = snippet_at_1("(1?a,b) $1")
  editor.type_in("xy")
  expect editor.screen() == "<xy| xy>"
  editor.choose(0)
  expect editor.screen() == "<a| a>"
}

test "an option that isn't on offer is refused" {
  (notation, index) = each(("(1?a,b)", 2), ("(1?a,b)", -1), ("[1:a]", 0), ("a", 0))
  var editor = snippet_at_1(notation)
  expect editor.session.choose(index) fails :no_such_option(index)
}

test "a choice that runs past the largest offset that a caller may give can still be chosen" {
  var session = Session()
  start = 1 << 56
  expect session.insert(template_of("(1?a,bc)"), Range.at(start)).options == ["a", "bc"]
  expect session.choose(1).edits == [Edit { range: Range { start, end: start + 1 }, text: "bc" }]
}

test "there's nothing to choose once the active choice has been removed" {
  var editor = snippet_at_1("[2:x] (1?a,b) [3:y]")
  editor.replace(2, 5, "-")
  expect editor.marks() == "2=x 3=y" and editor.options.is_empty()
  expect editor.session.choose(0) fails :no_such_option(0)
}
