// A range that can't be in the document is refused.
import snippet { Edit, Range, Session }
import ./editor { snippet_at_1, template_of }

test "a template can't be inserted at an impossible range" {
  var session = Session.new()
  (start, end) = each((-1, 0), (2, 1), (Int.max_value(), Int.max_value()))
  range = Range { start, end }
  expect session.insert(template_of("[1:a]"), range) fails :impossible_range(_)
  expect not session.is_active()
}

test "a range that splits a character is refused, and the session carries on" {
  var editor = snippet_at_1("[1:é] $1")
  expect editor.session.edited(Edit { range: Range.at(2), text: "x" }) fails :splits_character(2)
  editor.type_in("e")
  expect editor.screen() == "<e| e>"
}

test "a selection has to run forward, between characters" {
  var editor = snippet_at_1("[1:é]")
  expect editor.session.moved(Range { start: 3, end: 1 }) fails :impossible_range(_)
  expect editor.session.moved(Range { start: 1, end: 2 }) fails :splits_character(2)
}
