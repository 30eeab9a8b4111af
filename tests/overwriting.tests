// What an edit removes: the blanks in a default, the links to them and the exit.
import ./editor { snippet_at_0, snippet_at_1 }

test "overwriting a default takes the blanks in it out of the tab order" {
  var editor = snippet_at_1("[1:new [2:Map<[3:K]>]] [4:end]")
  editor.type_in("x")
  expect editor.marks() == "*1=x 4=end"
  editor.tab()
  expect editor.screen() == "<x [end]>"
  editor.shift_tab()
  expect editor.screen() == "<[x] end>"
}

test "overwriting a default removes blanks that are empty, at an edge, or as large as it is" {
  var editor = snippet_at_1(each("[1:[2:]a[3:]]", "[1:[2:a]]", "[1:[2:[3:]]]"))
  editor.replace(editor.selection.start, editor.selection.end, each("x", "longer"))
  expect editor.highlights.map(each => each.number) == [1]
}

test "deleting a default overwrites it" {
  var editor = snippet_at_1("[1:a[2:b]] [3:c]")
  editor.replace(1, 3, "")
  expect editor.marks() == "*1= 3=c"
}

test "the mirrors of a removed blank keep their text" {
  var editor = snippet_at_1("[1:int [2:i]]; $2++ $1")
  editor.type_in("j")
  expect editor.screen() == "<j|; i++ j>" and editor.marks() == "*1=j *$1=j"
}

test "a mirror in an overwritten default doesn't come back" {
  var editor = snippet_at_1("[1:$2] [2:a]")
  editor.type_in("x")
  editor.tab()
  editor.type_in("y")
  expect editor.screen() == "<x y|>"
}

test "an edit of part of a default only removes the blanks that it swallows" {
  var editor = snippet_at_1("[1:[2:ab]-[3:c[4:]]-[5:de]] $2 $5")
  editor.replace(2, 7, "X")
  expect editor.screen() == "<aX|e a e>"
  expect editor.marks() == "*1=aXe 2=a 5=e $2=a $5=e"
}

test "if the active blank is removed, Tab goes on from where it was" {
  var editor = snippet_at_1("[1:a] [2:b] [3:c]")
  editor.tab()
  editor.replace(2, 5, "-")
  expect editor.marks() == "1=a 3=c"
  editor.tab()
  expect editor.screen() == "<a-[c]>"
}

test "an exit that's overwritten gives way to the snippet's end" {
  var editor = snippet_at_1("([1:a$0b])")
  editor.type_in("x")
  editor.tab()
  expect editor.screen() == "<(x)|>"
}

test "an exit in the literal text can be overwritten, but not by an edit that only touches it" {
  var editor = snippet_at_1("[1:]ab$0cd")
  (start, end, screen) = each((2, 4, "<axd|>"), (2, 3, "<ax|cd>"), (3, 4, "<ab|xd>"))
  editor.replace(start, end, "x")
  editor.tab()
  expect editor.screen() == screen
}

test "erasing a default key by key leaves a nested blank that gets the last key" {
  var editor = snippet_at_0("[1:x[2:ab]] [3:c]")
  editor.replace(0, 1, "")
  editor.tab()
  editor.click(2)
  editor.backspace()
  editor.backspace()
  expect editor.document == " c" and editor.marks() == "1= *2= 3=c"
  editor.shift_tab()
  expect editor.marks() == "*1= 2= 3=c"
  editor.tab()
  expect editor.marks() == "1= *2= 3=c"
}
