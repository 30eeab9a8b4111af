// A mirror follows its blank for as long as it's linked.
import snippet { Edit, Range }
import ./editor { snippet_at_0, snippet_at_1 }

test "mirrors before and after a blank follow each key" {
  var editor = snippet_at_1("$1 [1:name], $1.")
  editor.type_in("Z")
  expect editor.screen() == "<Z Z|, Z.>"
  editor.type_in("oë🙂")
  expect editor.screen() == "<Zoë🙂 Zoë🙂|, Zoë🙂.>"
  expect editor.marks() == "*$1=Zoë🙂 *1=Zoë🙂 *$1=Zoë🙂"
}

test "only the mirrors that changed get an edit" {
  var editor = snippet_at_1("$1 [1:a] $1 [2:b] $2")
  update = editor.session.edited(Edit { range: Range.at(4), text: "xy" })
  expect update.edits == [
    Edit { range: Range { start: 1, end: 2 }, text: "axy" },
    Edit { range: Range { start: 9, end: 10 }, text: "axy" },
  ]
}

test "the caret stays in a blank that its own mirrors touch" {
  var editor = snippet_at_1("$1[1:]$1")
  editor.type_in("ab")
  expect editor.screen() == "<abab|ab>"
}

test "an edit in a nested blank reaches mirrors of mirrors" {
  var editor = snippet_at_1("$3 [3:get_$2] [2:my_[1:x]]")
  editor.type_in("id")
  expect editor.screen() == "<get_my_id get_my_id my_id|>"
}

test "an edit across a mirror's edge unlinks only that mirror" {
  var editor = snippet_at_1("[1:ab] $1 $1")
  editor.replace(3, 5, "")
  expect editor.screen() == "<ab|b ab>" and editor.marks() == "*1=ab *$1=ab"
}

test "backspacing into a mirror in a default unlinks it, and spares its blank" {
  var editor = snippet_at_1("[1:name] [2:get_$1]")
  editor.tab()
  editor.replace(13, 14, "")
  expect editor.screen() == "<name get_nam|>" and editor.marks() == "1=name *2=get_nam"
}

test "adding to a default leaves the mirror in it linked" {
  var editor = snippet_at_1("[1:a] [2:$1]")
  editor.replace(4, 4, "s")
  editor.shift_tab()
  editor.type_in("cat")
  expect editor.screen() == "<cat| cats>"
}

test "a mirror in a default is unlinked even by a template with no text" {
  var editor = snippet_at_0("[1:ab] [2:$1]")
  editor.click(4)
  editor.insert("")
  expect editor.marks() == "1=ab *2=ab"
}
