// An editor may report a caret that the user hasn't moved, and that changes nothing.
import random
import snippet { Range, Template }
import ./editor { expect_alike, snippet_at_0, snippet_at_1 }
import ./generators { some_editors, some_parts, some_range }

test "an editor may report the selection that it was just told to make" {
  var editor = snippet_at_1("[1:[2:a]][3:][4:]")
  for marks in ["*1=a 2=a 3= 4=", "1=a *2=a 3= 4=", "1=a 2=a *3= 4=", "1=a 2=a 3= *4="] {
    editor.select(editor.selection.start, editor.selection.end)
    expect editor.marks() == marks
    editor.tab()
  }
}

test "reporting the caret after a nested template doesn't make Tab skip a blank" {
  var editor = snippet_at_0("[1:Ann], re [2:it] on [3:day]")
  editor.select(5, 8)
  editor.insert("[1:about] ")
  editor.tab()
  expect editor.selection == Range.at(11)
  editor.click(11)
  editor.tab()
  expect editor.screen() == "Ann, about [it] on day"
}

test "reporting the caret at an exit that touches an earlier blank doesn't make Tab go back" {
  var editor = snippet_at_0("[1:Ann], re [2:it] on [3:day]")
  editor.tab()
  editor.select(3, 8)
  editor.insert("$0: [1:about] ")
  editor.tab()
  expect editor.selection == Range.at(3)
  editor.click(3)
  editor.tab()
  expect editor.screen() == "Ann: about it on [day]"
}

test "reporting the caret after a choice or a nested template leaves their blank active" {
  var editor = snippet_at_0("(1?a,b)[2:]")
  if each(false, true) {
    editor.choose(1)
  } else {
    editor.insert("([1:x])")
    editor.tab()
  }

  editor.click(editor.selection.end)
  expect editor.active_number() == 1
}

test "reporting the caret during a rewording doesn't make an empty blank there active" {
  var editor = snippet_at_0("[1:a] re [2:], $2")
  editor.select(2, 5)
  editor.reports_keys = true
  editor.type_in("on ")
  expect editor.document == "a on , " and editor.marks() == "*1=a 2= $2="
  editor.tab()
  editor.type_in("x")
  expect editor.document == "a on x, x"
}

test "reporting the selection that a call gave, or reporting it twice, changes nothing" (
  seed: u64,
) {
  var rng = random.new(seed)
  for editor in some_editors(15, edit rng) {
    range = some_range(editor, edit rng)
    for call in 0..4 {
      var plain = copy editor
      match call {
        0 => plain.tab()
        1 => plain.carry_out(plain.session.insert(Template(some_parts(edit rng)), range))
        2 => plain.replace(range.start, range.end, "x")
        else => plain.select(range.start, range.end)
      }

      var reported = copy plain
      reported.select(plain.selection.start, plain.selection.end)
      expect reported.highlights == plain.highlights
      reported.type_in("!")
      plain.type_in("!")
      expect_alike(reported, plain)
    }
  }
}
